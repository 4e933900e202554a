#!/usr/bin/env python3
"""Waits out the idle limit in real time, after plans that take minutes. It runs for 40 minutes.

    PROGRAM=tmp/main PORT=7400 slow/idle.py
"""
import concurrent.futures
import pathlib
import sys
import time

sys.dont_write_bytecode = True
sys.path.insert(0, str(pathlib.Path(__file__).parent.parent / "test"))
from support.elm import check_elm_is_kept, start_with_elm
from support.schools import make_school
from support.server import Client, running_server


def wait_for_plans(client):
    """Returns when the client's last plan ended."""
    start_with_elm(client)
    school = make_school(1, [("6", 50, 8)] * 40, 2000)
    client.send(*({**school, "id": at, "school": f"s{at}"} for at in range(24)))
    sent_at = time.monotonic()
    assert sum(reply["reply"] == "done" for reply in client.read_until_ended(*range(24))) == 24
    assert time.monotonic() - sent_at > 120, "the plans were too quick to show anything"
    return time.monotonic()


def test_my_changes_are_kept_29_minutes_after_the_last_plan():
    with Client(timeout=3600) as client:
        wait_for_plans(client)
        time.sleep(29 * 60)
        check_elm_is_kept(client)


def test_idle_comes_30_minutes_after_the_last_plan():
    with Client(timeout=3600) as client:
        ended_at = wait_for_plans(client)
        assert client.read()["code"] == "idle"
        assert abs(time.monotonic() - ended_at - 30 * 60) < 5


with running_server(), concurrent.futures.ThreadPoolExecutor() as pool:
    for test in [pool.submit(test_my_changes_are_kept_29_minutes_after_the_last_plan),
                 pool.submit(test_idle_comes_30_minutes_after_the_last_plan)]:
        test.result()
