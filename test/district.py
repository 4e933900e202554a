#!/usr/bin/env python3
"""Runs the built server on real sockets, with a whole district and with the largest schools.

Every plan is checked against the measure and the rules as README.md words them.
"""
import concurrent.futures
import random
import sys
import time

sys.dont_write_bytecode = True
from support.elm import ELM_SCORED, PLAN_ELM, SCORE_ELM, check_elm
from support.schools import check_plan, make_school, score
from support.server import Client, encode, running_server, send_all, send_file


def test_a_file_that_ends_with_an_empty_line_gets_its_plan():
    check_elm(send_file(encode(PLAN_ELM) + b"\n"), [])


def test_blank_lines_get_no_reply():
    data = b"\n" + encode(PLAN_ELM) + b" \t\n\r\n" + encode(SCORE_ELM) + b"  "
    check_elm(send_file(data), [ELM_SCORED])


def test_a_plan_outlives_a_later_line_that_is_not_a_call():
    for ending in (b"", b"\n"):
        replies = send_file(encode(PLAN_ELM) + b"hello" + ending)
        [refusal] = [reply for reply in replies if "id" not in reply]
        assert refusal["code"] == "invalid", refusal
        check_elm(replies, [refusal])
    assert [reply["code"] for reply in send_file(b"hello\n" + encode(PLAN_ELM))] == ["invalid"]


def test_a_blank_line_is_ignored_up_to_the_longest_line():
    for mark in (b"", b"\xef\xbb\xbf"):
        for ending in (b"", b"\n", b"\r\n"):
            check_elm(send_file(encode(PLAN_ELM) + mark + b" " * 2**24 + ending), [])
            replies = send_file(mark + b" " * (2**24 + 1) + ending)
            assert [reply["code"] for reply in replies] == ["too_long"], (mark, ending, replies)


def test_a_blank_line_needs_no_memory_for_parsing():
    data = encode(PLAN_ELM) + b" " * 2**22 + b"\n" + encode(SCORE_ELM)
    check_elm(send_file(data), [ELM_SCORED])


def test_several_technicians_plan_a_district_at_once():
    wings = [("2.4", 25, 5), ("5", 25, 8), ("5", 6, 3), ("6", 3, 1)]
    batches = [[make_school(100 * n + i, wings, 1 + i) for i in range(40)] for n in range(4)]
    with concurrent.futures.ThreadPoolExecutor(4) as pool:
        for schools, replies in zip(batches, pool.map(send_all, batches)):
            for school in schools:
                check_plan(school, replies)


def test_the_largest_schools():
    shapes = [[("6", 2000, 50)], [("6", 316, 315)], [("6", 2, 1)] * 1000]
    schools = [make_school(i, wings, 2**63 - 1) for i, wings in enumerate(shapes)]
    replies = send_all(schools)
    for school in schools:
        check_plan(school, replies)


def test_the_largest_cluster_is_annealed():
    """Greedy moves alone take this ring's score down to 2.1 million, and annealing to 0.8."""
    school = make_school(1, [("5", 2000, 7)], 2000)
    replies = send_all([school])
    check_plan(school, replies)
    assert replies[-1]["after"] < 1_300_000, replies[-1]["after"]


def test_anything_larger_is_refused():
    [refusal] = send_all([make_school(1, [("6", 2000, 51)], 1)])
    assert "at most 100000 measurements" in refusal["message"], refusal
    with Client() as client:
        client.send_bytes(b" " * (16 * 2**20 + 2))
        assert client.read()["code"] == "too_long"


def test_a_long_search_holds_up_neither_a_small_cluster_nor_a_quick_call():
    school = make_school(1, [("5", 1990, 50), ("2.4", 3, 2)], 200)
    change = {"point": "0-0", "channel": 149, "width": 20}
    with Client() as client:
        client.send(school)
        assert client.read()["reply"] == "opened"
        assert client.read()["points"] == ["1-0", "1-1", "1-2"]
        client.send({"call": "score", "id": 2, "school": school["school"], **change})
        scored = client.read()
        assert scored["reply"] == "scored" and scored["after"] == score(school, [change])
        assert [client.read()["reply"] for _ in range(2)] == ["cluster", "done"]


def test_a_shutdown_interrupts_a_search(server):
    with Client() as client:
        client.send(make_school(1, [("5", 2000, 50)], 200))
        assert client.read()["reply"] == "opened"
        server.terminate()
        assert [reply.get("code") for reply in client.read_until_closed()] == ["shutting_down"]
    assert server.wait(10) == 0


def test_a_shutdown_does_not_wait_for_a_client_that_has_finished_sending(server):
    with Client() as client:
        for call_id in range(8):
            client.send(make_school(call_id, [("6", 40, 3)] * 50, 2000))
        client.finish_sending()
        while (reply := client.read())["reply"] != "opened" or reply["id"] != 7:
            pass
        time.sleep(0.5)  # The server sees the close after it has sent that reply.
        started = time.monotonic()
        server.terminate()
        assert client.read_until_closed()[-1]["code"] == "shutting_down"
    assert server.wait(10) == 0
    assert time.monotonic() - started < 2, "it waited for its time limit"


def test_a_school_is_refused_when_memory_is_short():
    """The refusal costs the connection nothing, and closing schools makes room again."""
    school = make_school(1, [("6", 2000, 10)], 0)
    change = {"point": "0-0", "channel": 1, "width": 20}
    with Client() as client:
        count = 0
        while (reply := client.ask({**school, "school": f"s{count}"})[-1])["reply"] == "done":
            count += 1
        assert (reply["id"], reply["code"]) == (1, "full") and count >= 4, (count, reply)

        quick_call = {"call": "score", "id": 2, **change}
        assert client.ask({**quick_call, "school": f"s{count}"})[0]["code"] == "unknown_school"
        for at in range(count):
            [scored] = client.ask({**quick_call, "school": f"s{at}"})
            assert scored["after"] == score(school, [change])
            assert client.ask({"call": "close", "id": 3, "school": f"s{at}"})[0]["reply"] == "closed"
        assert client.ask(school)[-1]["reply"] == "done"


def test_a_call_that_is_too_large_for_memory_is_refused():
    small, large = make_school(1, [("5", 10, 2)], 2), make_school(2, [("6", 2000, 50)], 2)
    replies = send_all([small, large])
    check_plan(small, replies)
    assert [reply.get("code") for reply in replies if reply["id"] == 2] == ["full"]


def test_a_call_that_runs_out_of_memory_as_it_is_parsed_is_refused_under_its_id():
    """This line is short enough to be let in, but takes far more memory than most of its size."""
    dense = {"call": "plan", "id": 7, "school": "oak", "max_changes": 0, "points": [],
             "measurements": [], "allowed": [{"band": "2.4", "channels": [1] * 800_000}]}
    with Client() as client:
        check_elm(client.ask(PLAN_ELM), [])
        client.send(dense, compact=True)
        refusal = client.read()
        assert (refusal.get("id"), refusal.get("code")) == (7, "full"), refusal
        assert client.ask(SCORE_ELM) == [ELM_SCORED]


def test_a_shortage_of_memory_only_ends_the_call_that_meets_it(seed):
    small = ([("2.4", 20, 10)], 5)
    costly_to_parse = [([("2.4", 40, heard)] * 50, 1) for heard in (5, 10, 30)]
    costly_to_search = [([("6", 2000, 1)], 1), ([("6", 10, 3)] + [("6", 1, 0)] * 1990, 2000)]
    rng = random.Random(seed)
    change = {"point": "0-0", "channel": 3, "width": 40}
    with Client() as client:
        open_schools, refused = [], []
        for call_id in range(12):
            shape = rng.choice(costly_to_parse + costly_to_search) if open_schools else small
            school = make_school(call_id, *shape)
            own = client.ask(school)
            if own[-1]["reply"] == "error":
                assert own[-1]["code"] == "full", own[-1]
                refused.append(school)
            else:
                check_plan(school, own)
                open_schools.append(school)

        assert refused, "memory never ran short"
        quick_call = {"call": "score", "id": -1, **change}
        for school in open_schools:
            [scored] = client.ask({**quick_call, "school": school["school"]})
            assert scored["after"] == score(school, [change])
        for school in refused:
            [refusal] = client.ask({**quick_call, "school": school["school"]})
            assert refusal["code"] == "unknown_school"


def main():
    with running_server() as server:
        test_a_file_that_ends_with_an_empty_line_gets_its_plan()
        test_blank_lines_get_no_reply()
        test_a_plan_outlives_a_later_line_that_is_not_a_call()
        test_a_blank_line_is_ignored_up_to_the_longest_line()
        test_several_technicians_plan_a_district_at_once()
        test_the_largest_schools()
        test_the_largest_cluster_is_annealed()
        test_anything_larger_is_refused()
        test_a_long_search_holds_up_neither_a_small_cluster_nor_a_quick_call()
        test_a_shutdown_interrupts_a_search(server)
    with running_server() as server:
        test_a_shutdown_does_not_wait_for_a_client_that_has_finished_sending(server)
    with running_server(STET_MEMORY="48M"):
        test_a_school_is_refused_when_memory_is_short()
    with running_server(STET_MEMORY="32M"):
        test_a_call_that_is_too_large_for_memory_is_refused()
        test_a_blank_line_needs_no_memory_for_parsing()
    with running_server(STET_MEMORY="32M"):
        test_a_call_that_runs_out_of_memory_as_it_is_parsed_is_refused_under_its_id()
    for megabytes in (24, 32, 40):
        with running_server(STET_MEMORY=f"{megabytes}M"):
            test_a_shortage_of_memory_only_ends_the_call_that_meets_it(seed=megabytes)


main()
