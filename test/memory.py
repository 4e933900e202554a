#!/usr/bin/env python3
"""Runs the built server short of memory. A call that doesn't fit may cost only its own."""
import concurrent.futures
import contextlib
import random
import sys
import time

sys.dont_write_bytecode = True
from support import server
from support.elm import (ELM_SCORED, PLAN_ELM, SCORE_ELM, check_elm, check_elm_is_kept,
                         check_long_mistakes_cost_nothing, start_with_elm)
from support.schools import check_plan, make_school, score
from support.server import Client, encode, ends_its_call, running_server, send_all, send_file


def test_a_blank_line_needs_no_memory_for_parsing():
    data = encode(PLAN_ELM) + b" " * 2**22 + b"\n" + encode(SCORE_ELM)
    check_elm(send_file(data), [ELM_SCORED])


def test_no_mistake_in_a_line_that_is_too_long_to_parse_costs_a_change():
    check_long_mistakes_cost_nothing(size=2**21)


def test_a_call_that_is_too_large_for_memory_is_refused():
    small, large = make_school(1, [("5", 10, 2)], 2), make_school(2, [("6", 2000, 50)], 2)
    replies = send_all([small, large])
    check_plan(small, replies)
    assert [reply.get("code") for reply in replies if reply["id"] == 2] == ["full"]


def test_a_call_that_runs_out_of_memory_as_it_is_parsed_is_refused_under_its_id():
    """This line is short enough to be let in, but takes far more memory than most of its size."""
    dense = {"call": "plan", "id": 7, "school": "oak", "max_changes": 0, "points": [],
             "measurements": [], "allowed": [{"band": "2.4", "channels": [1] * 800_000}]}
    with Client() as client:
        check_elm(client.ask(PLAN_ELM), [])
        client.send(dense, compact=True)
        refusal = client.read()
        assert (refusal.get("id"), refusal.get("code")) == (7, "full"), refusal
        assert client.ask(SCORE_ELM) == [ELM_SCORED]


def test_a_school_is_refused_when_memory_is_short():
    """The refusal costs the connection nothing, and closing schools makes room again."""
    school = make_school(1, [("6", 2000, 10)], 0)
    change = {"point": "0-0", "channel": 1, "width": 20}
    with Client() as client:
        count = 0
        while (reply := client.ask({**school, "school": f"s{count}"})[-1])["reply"] == "done":
            count += 1
        assert (reply["id"], reply["code"]) == (1, "full") and count >= 4, (count, reply)

        quick_call = {"call": "score", "id": 2, **change}
        assert client.ask({**quick_call, "school": f"s{count}"})[0]["code"] == "unknown_school"
        for at in range(count):
            [scored] = client.ask({**quick_call, "school": f"s{at}"})
            assert scored["after"] == score(school, [change])
            [closed] = client.ask({"call": "close", "id": 3, "school": f"s{at}"})
            assert closed["reply"] == "closed"
        assert client.ask(school)[-1]["reply"] == "done"


def test_a_shortage_of_memory_only_ends_the_call_that_meets_it(seed):
    small = ([("2.4", 20, 10)], 5)
    costly_to_parse = [([("2.4", 40, heard)] * 50, 1) for heard in (5, 10, 30)]
    costly_to_search = [([("6", 2000, 1)], 1), ([("6", 10, 3)] + [("6", 1, 0)] * 1990, 2000)]
    rng = random.Random(seed)
    change = {"point": "0-0", "channel": 3, "width": 40}
    with Client() as client:
        open_schools, refused = [], []
        for call_id in range(12):
            shape = rng.choice(costly_to_parse + costly_to_search) if open_schools else small
            school = make_school(call_id, *shape)
            own = client.ask(school)
            if own[-1]["reply"] == "error":
                assert own[-1]["code"] == "full", own[-1]
                refused.append(school)
            else:
                check_plan(school, own)
                open_schools.append(school)

        assert refused, "memory never ran short"
        quick_call = {"call": "score", "id": -1, **change}
        for school in open_schools:
            [scored] = client.ask({**quick_call, "school": school["school"]})
            assert scored["after"] == score(school, [change])
        for school in refused:
            [refusal] = client.ask({**quick_call, "school": school["school"]})
            assert refusal["code"] == "unknown_school"


def test_a_replan_that_is_short_of_memory_leaves_its_school_open():
    """Other schools fill memory, and it replans after each until that's refused at once."""
    school, filler = make_school(1, [("2.4", 600, 45)], 1), make_school(9, [("2.4", 2000, 1)], 0)
    for point in filler["points"]:
        point["pinned"] = True
    change = {"point": "0-0", "channel": 11, "width": 20}
    replan = {"call": "replan", "id": 3, "school": school["school"], "keep": ["0-0"]}
    with Client() as client:
        assert client.ask(school)[-1]["reply"] == "done"
        client.ask({"call": "apply", "id": 2, "school": school["school"], "changes": [change],
                    "even_if_worse": True})

        count = 0
        while (own := client.ask(replan))[0]["reply"] == "opened":
            assert own[-1]["reply"] == "done", own[-1]
            assert client.ask({**filler, "school": f"s{count}"})[-1]["reply"] == "done"
            count += 1
        assert own[0]["code"] == "full" and count >= 10, (count, own)

        [status] = client.ask({"call": "status", "id": 4, "school": school["school"]})
        assert (status["changes"], status["after"]) == ([change], score(school, [change]))
        for at in range(count):
            client.ask({"call": "close", "id": 5, "school": f"s{at}"})
        assert client.ask(replan)[-1]["reply"] == "done"


def plan(school, size, name_size=0, max_changes=1):
    points = [{"name": f"p{at}".rjust(name_size, "x"), "band": "2.4", "channel": 1}
              for at in range(size)]
    return {"call": "plan", "school": school, "max_changes": max_changes, "points": points,
            "measurements": [], "allowed": [{"band": "2.4", "channels": [1, 6, 11]}]}


def test_plans_fill_memory_and_cost_no_other_school(size):
    """One connection after another opens its schools and stays open, until a call gets full."""
    with contextlib.ExitStack() as stack:
        clients, endings = [], set()
        while "full" not in endings:
            client = stack.enter_context(Client())
            start_with_elm(client)
            clients.append(client)
            for at in range(63):
                [[*_, last]] = client.ask_together([plan(f"s{at}", size)])
                endings.add(last.get("code", last["reply"]))
        assert endings == {"done", "full"}, endings
        for client in clients:
            check_elm_is_kept(client)


def test_a_silent_client_gives_up_its_place_when_the_server_is_full():
    """24 MB has room for three connections."""
    with Client() as technician, Client(), Client():
        start_with_elm(technician)
        time.sleep(6)
        with Client() as newcomer:
            start_with_elm(newcomer)
        check_elm_is_kept(technician)


def test_replanning_every_school_at_once_costs_none_of_them():
    school = make_school(1, [("2.4", 300, 30)], 0)
    with Client() as client:
        count = 0
        while client.ask({**school, "school": f"s{count}"})[-1]["reply"] == "done":
            count += 1
        calls = [{"call": "replan", "school": f"s{at}"} for at in range(count)]
        endings = [replies[-1] for replies in client.ask_together(calls)]
        assert {ending.get("code", "done") for ending in endings} == {"done", "full"}, endings
        for at in range(count):
            [status] = client.ask({"call": "status", "id": 2, "school": f"s{at}"})
            assert status["reply"] == "status", status


class Technician:
    """Makes random calls, many of which take far more memory than their lines do."""

    def __init__(self, client, seed):
        start_with_elm(client)
        self.client, self.rng = client, random.Random(seed)
        self.sent, self.changed = {}, {}  # Each open school's plan call, and its number of changes.
        self.full_count = 0

    def random_calls(self, scale):
        """A line has at most about 85 KB, times the scale."""
        rng, open_schools = self.rng, list(self.sent)
        size, name_size = rng.choice([(2000, 0), (1400, 0), (700, 64)])
        fresh = plan(f"s{rng.randrange(63)}", int(scale * size), name_size, rng.choice([1, 2000]))
        if not open_schools:
            return [fresh]
        school = rng.choice(open_schools)
        count = min(int(scale * rng.randrange(900)), self.sent[school]["max_changes"])
        changes = [{"point": point["name"], "channel": 6}
                   for point in self.sent[school]["points"][:count]]
        padding = [1] * int(scale * 30_000)
        return rng.choice([[fresh]] * 5 + [
            [{**fresh, "points": [], "allowed": [{"band": "2.4", "channels": padding}]}],
            [{"call": "replan", "school": school, "keep": padding}],
            [{"call": "replan", "school": each} for each in open_schools[:rng.randrange(20)]],
            [{"call": "status", "school": each} for each in open_schools],
            [{"call": "apply", "school": school, "changes": changes}],
            [{"call": "try", "school": school, "changes": changes}],
        ])

    def call(self, scale):
        calls = self.random_calls(scale)
        for call, replies in zip(calls, self.client.ask_together(calls)):
            first, last = replies[0], replies[-1]
            school, code = call["school"], last.get("code")
            self.full_count += code == "full"
            assert code in ("full", "invalid" if call.get("keep") else None), last
            if call["call"] == "plan" and first["reply"] == "opened":
                self.sent[school], self.changed[school] = call, 0
                if code == "full":
                    del self.sent[school], self.changed[school]
            if last["reply"] == "applied":
                self.changed[school] = max(self.changed[school], len(call["changes"]))

    def check_schools_are_kept(self):
        check_elm_is_kept(self.client)
        for school, changed in self.changed.items():
            call = {"call": "status", "school": school}
            [[status]] = self.client.ask_together([call])
            assert len(status["changes"]) == changed, status


def test_no_call_that_is_short_of_memory_costs_another_school(seeds):
    """Long lines take turns, since README.md allows a reset while one is read beside a search."""
    with contextlib.ExitStack() as stack, concurrent.futures.ThreadPoolExecutor() as pool:
        technicians = [Technician(stack.enter_context(Client()), seed) for seed in seeds]
        for _ in range(8):
            for technician in technicians * 10:
                technician.call(scale=1)
            list(pool.map(lambda each: [each.call(scale=0.1) for _ in range(10)], technicians))

        for technician in technicians:
            assert technician.full_count > 0, "memory never ran short"
            technician.check_schools_are_kept()


def test_a_search_that_does_not_fit_costs_no_plan_beside_it():
    """Dividing 2,000 changes among 2,000 clusters takes more memory than there is."""
    with Client() as client:
        start_with_elm(client)
        for call in [plan("greedy", 2000), make_school(1, [("6", 200, 3)] * 3, 0),
                     {"call": "limit", "school": "greedy", "max_changes": 2000},
                     {"call": "limit", "school": "school 1", "max_changes": 20}]:
            client.ask_together([call])
        for _ in range(2):
            client.send({"call": "replan", "id": 1, "school": "school 1"})
            ending = None
            while not ending:
                client.send({"call": "replan", "id": 2, "school": "greedy"})
                replies = client.read_until_ended(2)
                own = [reply.get("code", reply["reply"]) for reply in replies if reply["id"] == 2]
                assert own in (["full"], ["opened", "full"]), own
                ending = next(filter(ends_its_call, replies[:-1]), None)
            assert ending["reply"] == "done", ending


# Each test gets a server of its own, with this many megabytes.
ONE_CALL_AT_A_TIME = [
    (32, test_a_blank_line_needs_no_memory_for_parsing),
    (24, test_no_mistake_in_a_line_that_is_too_long_to_parse_costs_a_change),
    (32, test_a_call_that_is_too_large_for_memory_is_refused),
    (32, test_a_call_that_runs_out_of_memory_as_it_is_parsed_is_refused_under_its_id),
    (48, test_a_school_is_refused_when_memory_is_short),
    (24, test_a_shortage_of_memory_only_ends_the_call_that_meets_it, 24),
    (32, test_a_shortage_of_memory_only_ends_the_call_that_meets_it, 32),
    (40, test_a_shortage_of_memory_only_ends_the_call_that_meets_it, 40),
    (32, test_a_replan_that_is_short_of_memory_leaves_its_school_open),
    (24, test_plans_fill_memory_and_cost_no_other_school, 1500),
    (24, test_plans_fill_memory_and_cost_no_other_school, 2000),
    (32, test_plans_fill_memory_and_cost_no_other_school, 2000),
    (64, test_plans_fill_memory_and_cost_no_other_school, 800),
    (24, test_a_silent_client_gives_up_its_place_when_the_server_is_full),
]
CALLS_THAT_COMPETE = [
    (24, test_replanning_every_school_at_once_costs_none_of_them),
    (24, test_no_call_that_is_short_of_memory_costs_another_school, [0, 1, 2]),
    (32, test_no_call_that_is_short_of_memory_costs_another_school, [3, 4, 5, 6]),
    (24, test_a_search_that_does_not_fit_costs_no_plan_beside_it),
]


def run(tests, port):
    server.PORT = port
    for megabytes, test, *arguments in tests:
        with running_server(STET_MEMORY=f"{megabytes}M"):
            test(*arguments)


# One after the other, the two lists would take over a minute.
if __name__ == "__main__":
    with concurrent.futures.ProcessPoolExecutor(2) as processes:
        ports = [server.PORT, server.PORT + 1]
        list(processes.map(run, [ONE_CALL_AT_A_TIME, CALLS_THAT_COMPETE], ports))
