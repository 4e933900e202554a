#!/usr/bin/env python3
"""Plans a whole district, the largest schools and nearly right ones on the built server."""
import concurrent.futures
import random
import sys

sys.dont_write_bytecode = True
from support.schools import ALLOWED, check_plan, make_school, score
from support.server import Client, running_server, send_all


def test_several_technicians_plan_a_district_at_once():
    wings = [("2.4", 25, 5), ("5", 25, 8), ("5", 6, 3), ("6", 3, 1)]
    batches = [[make_school(100 * n + i, wings, 1 + i) for i in range(40)] for n in range(4)]
    with concurrent.futures.ThreadPoolExecutor(4) as pool:
        for schools, replies in zip(batches, pool.map(send_all, batches)):
            for school in schools:
                check_plan(school, replies)


def test_the_largest_schools():
    shapes = [[("6", 2000, 50)], [("6", 316, 315)], [("6", 2, 1)] * 1000]
    schools = [make_school(i, wings, 2**63 - 1) for i, wings in enumerate(shapes)]
    replies = send_all(schools)
    for school in schools:
        check_plan(school, replies)


def test_a_larger_school_is_refused():
    [refusal] = send_all([make_school(1, [("6", 2000, 51)], 1)])
    assert "at most 100000 measurements" in refusal["message"], refusal


def test_the_largest_cluster_is_annealed():
    """Greedy moves alone take this ring's score down to 2.1 million, and annealing to 0.8."""
    school = make_school(1, [("5", 2000, 7)], 2000)
    replies = send_all([school])
    check_plan(school, replies)
    assert replies[-1]["after"] < 1_300_000, replies[-1]["after"]


def test_nearly_right_schools_are_repaired_under_any_limit():
    """Moving every fifth point back a channel clears each of them."""
    points = [{"name": f"p{at}", "band": "2.4", "channel": [1, 6, 11][(at + (at % 5 == 0)) % 3],
               "load": at % 30} for at in range(120)]
    schools = []
    for seed in range(30):
        rng = random.Random(seed)
        pairs = sorted({(rng.randrange(120), rng.randrange(120)) for _ in range(360)})
        heard = [{"point": f"p{a}", "hears": f"p{b}", "dbm": rng.randint(-90, -50)}
                 for a, b in pairs if a % 3 != b % 3]
        schools += [{"call": "plan", "id": 1000 * seed + most, "school": f"{seed} {most}",
                     "max_changes": most, "allowed": ALLOWED, "points": points,
                     "measurements": heard} for most in (24, 120)]
    totals = [reply for reply in send_all(schools) if reply["reply"] == "done"]
    misses = [done for done in totals if done["after"] > 0 or done["changed"] > 24]
    assert len(totals) == 60 and not misses, misses


def test_a_long_search_holds_up_neither_a_small_cluster_nor_a_quick_call():
    school = make_school(1, [("5", 1990, 50), ("2.4", 3, 2)], 200)
    change = {"point": "0-0", "channel": 149, "width": 20}
    with Client() as client:
        client.send(school)
        assert client.read()["reply"] == "opened"
        assert client.read()["points"] == ["1-0", "1-1", "1-2"]
        client.send({"call": "score", "id": 2, "school": school["school"], **change})
        scored = client.read()
        assert scored["reply"] == "scored" and scored["after"] == score(school, [change])
        assert [client.read()["reply"] for _ in range(2)] == ["cluster", "done"]


with running_server():
    test_several_technicians_plan_a_district_at_once()
    test_the_largest_schools()
    test_a_larger_school_is_refused()
    test_the_largest_cluster_is_annealed()
    test_nearly_right_schools_are_repaired_under_any_limit()
    test_a_long_search_holds_up_neither_a_small_cluster_nor_a_quick_call()
