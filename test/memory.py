#!/usr/bin/env python3
"""Fills the built server's memory with schools. A call that doesn't fit may cost only its own."""
import contextlib
import json
import sys

sys.dont_write_bytecode = True
from district import check_elm_is_kept, connect, running_server, start_with_elm


def plan(school, size, name_size=0, max_changes=1):
    points = [{"name": f"p{at}".rjust(name_size, "x"), "band": "2.4", "channel": 1}
              for at in range(size)]
    return {"call": "plan", "school": school, "max_changes": max_changes, "points": points,
            "measurements": [], "allowed": [{"band": "2.4", "channels": [1, 6, 11]}]}


def ask_together(client, replies, calls):
    """Returns the first and the last reply to each call."""
    client.sendall("".join(json.dumps({**call, "id": at}, separators=(",", ":")) + "\n"
                           for at, call in enumerate(calls)).encode())
    first, last = {}, {}
    while len(last) < len(calls):
        reply = next(replies)
        first.setdefault(reply["id"], reply)
        if reply["reply"] not in ("opened", "cluster"):
            last[reply["id"]] = reply
    return [(first[at], last[at]) for at in range(len(calls))]


def test_plans_fill_memory_and_cost_no_other_school(size):
    """One connection after another opens its schools and stays open, until a call gets full."""
    with contextlib.ExitStack() as stack:
        clients, endings = [], set()
        while "full" not in endings:
            client = stack.enter_context(connect())
            replies = start_with_elm(client)
            clients.append((client, replies))
            for at in range(63):
                [(_, last)] = ask_together(client, replies, [plan(f"s{at}", size)])
                endings.add(last.get("code", last["reply"]))
        assert endings == {"done", "full"}, endings
        for client, replies in clients:
            check_elm_is_kept(client, replies)


def main():
    for megabytes, size in [(24, 1500), (24, 2000), (32, 2000), (64, 800)]:
        with running_server(STET_MEMORY=f"{megabytes}M"):
            test_plans_fill_memory_and_cost_no_other_school(size)


main()
