#!/usr/bin/env python3
"""Fills the built server's memory with schools. A call that doesn't fit may cost only its own."""
import concurrent.futures
import contextlib
import random
import sys
import time

sys.dont_write_bytecode = True
from support.elm import check_elm_is_kept, start_with_elm
from support.schools import make_school
from support.server import Client, ends_its_call, running_server


def plan(school, size, name_size=0, max_changes=1):
    points = [{"name": f"p{at}".rjust(name_size, "x"), "band": "2.4", "channel": 1}
              for at in range(size)]
    return {"call": "plan", "school": school, "max_changes": max_changes, "points": points,
            "measurements": [], "allowed": [{"band": "2.4", "channels": [1, 6, 11]}]}


def test_plans_fill_memory_and_cost_no_other_school(size):
    """One connection after another opens its schools and stays open, until a call gets full."""
    with contextlib.ExitStack() as stack:
        clients, endings = [], set()
        while "full" not in endings:
            client = stack.enter_context(Client())
            start_with_elm(client)
            clients.append(client)
            for at in range(63):
                [[*_, last]] = client.ask_together([plan(f"s{at}", size)])
                endings.add(last.get("code", last["reply"]))
        assert endings == {"done", "full"}, endings
        for client in clients:
            check_elm_is_kept(client)


class Technician:
    """Makes random calls, many of which take far more memory than their lines do."""

    def __init__(self, client, seed):
        start_with_elm(client)
        self.client, self.rng = client, random.Random(seed)
        self.sent, self.changed = {}, {}  # Each open school's plan call, and its number of changes.
        self.full_count = 0

    def random_calls(self, scale):
        """A line has at most about 85 KB, times the scale."""
        rng, open_schools = self.rng, list(self.sent)
        size, name_size = rng.choice([(2000, 0), (1400, 0), (700, 64)])
        fresh = plan(f"s{rng.randrange(63)}", int(scale * size), name_size, rng.choice([1, 2000]))
        if not open_schools:
            return [fresh]
        school = rng.choice(open_schools)
        count = min(int(scale * rng.randrange(900)), self.sent[school]["max_changes"])
        changes = [{"point": point["name"], "channel": 6}
                   for point in self.sent[school]["points"][:count]]
        padding = [1] * int(scale * 30_000)
        return rng.choice([[fresh]] * 5 + [
            [{**fresh, "points": [], "allowed": [{"band": "2.4", "channels": padding}]}],
            [{"call": "replan", "school": school, "keep": padding}],
            [{"call": "replan", "school": each} for each in open_schools[:rng.randrange(20)]],
            [{"call": "status", "school": each} for each in open_schools],
            [{"call": "apply", "school": school, "changes": changes}],
            [{"call": "try", "school": school, "changes": changes}],
        ])

    def call(self, scale):
        calls = self.random_calls(scale)
        for call, replies in zip(calls, self.client.ask_together(calls)):
            first, last = replies[0], replies[-1]
            school, code = call["school"], last.get("code")
            self.full_count += code == "full"
            assert code in ("full", "invalid" if call.get("keep") else None), last
            if call["call"] == "plan" and first["reply"] == "opened":
                self.sent[school], self.changed[school] = call, 0
                if code == "full":
                    del self.sent[school], self.changed[school]
            if last["reply"] == "applied":
                self.changed[school] = max(self.changed[school], len(call["changes"]))

    def check_schools_are_kept(self):
        check_elm_is_kept(self.client)
        for school, changed in self.changed.items():
            call = {"call": "status", "school": school}
            [[status]] = self.client.ask_together([call])
            assert len(status["changes"]) == changed, status


def test_no_call_that_is_short_of_memory_costs_another_school(seeds):
    """Long lines take turns, since README.md allows a reset while one is read beside a search."""
    with contextlib.ExitStack() as stack, concurrent.futures.ThreadPoolExecutor() as pool:
        technicians = [Technician(stack.enter_context(Client()), seed) for seed in seeds]
        for _ in range(8):
            for technician in technicians * 10:
                technician.call(scale=1)
            list(pool.map(lambda each: [each.call(scale=0.1) for _ in range(10)], technicians))

        for technician in technicians:
            assert technician.full_count > 0, "memory never ran short"
            technician.check_schools_are_kept()


def test_a_search_that_does_not_fit_costs_no_plan_beside_it():
    """Dividing 2,000 changes among 2,000 clusters takes more memory than there is."""
    with Client() as client:
        start_with_elm(client)
        for call in [plan("greedy", 2000), make_school(1, [("6", 200, 3)] * 3, 0),
                     {"call": "limit", "school": "greedy", "max_changes": 2000},
                     {"call": "limit", "school": "school 1", "max_changes": 20}]:
            client.ask_together([call])
        for _ in range(2):
            client.send({"call": "replan", "id": 1, "school": "school 1"})
            ending = None
            while not ending:
                client.send({"call": "replan", "id": 2, "school": "greedy"})
                replies = client.read_until_ended(2)
                own = [reply.get("code", reply["reply"]) for reply in replies if reply["id"] == 2]
                assert own in (["full"], ["opened", "full"]), own
                ending = next(filter(ends_its_call, replies[:-1]), None)
            assert ending["reply"] == "done", ending


def test_a_silent_client_gives_up_its_place_when_the_server_is_full():
    """24 MB has room for three connections."""
    with Client() as technician, Client(), Client():
        start_with_elm(technician)
        time.sleep(6)
        with Client() as newcomer:
            start_with_elm(newcomer)
        check_elm_is_kept(technician)


def main():
    with running_server(STET_MEMORY="24M"):
        test_a_silent_client_gives_up_its_place_when_the_server_is_full()
    with running_server(STET_MEMORY="24M"):
        test_a_search_that_does_not_fit_costs_no_plan_beside_it()
    for megabytes, size in [(24, 1500), (24, 2000), (32, 2000), (64, 800)]:
        with running_server(STET_MEMORY=f"{megabytes}M"):
            test_plans_fill_memory_and_cost_no_other_school(size)
    for megabytes, seeds in [(24, [0, 1, 2]), (32, [3, 4, 5, 6])]:
        with running_server(STET_MEMORY=f"{megabytes}M"):
            test_no_call_that_is_short_of_memory_costs_another_school(seeds)


main()
