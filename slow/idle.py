#!/usr/bin/env python3
"""Waits out the idle limit in real time, after plans that take minutes. It runs for 40 minutes.

    PROGRAM=tmp/main PORT=7400 slow/idle.py
"""
import concurrent.futures
import pathlib
import sys
import time

sys.dont_write_bytecode = True
sys.path.insert(0, str(pathlib.Path(__file__).parent.parent / "test"))
from support.elm import check_elm_is_kept, start_with_elm
from support.schools import make_school
from support.server import connect, encode, running_server


def wait_for_plans(client):
    """Returns the client's later replies, and when its last plan ended."""
    client.settimeout(3600)
    replies, school = start_with_elm(client), make_school(1, [("6", 50, 8)] * 40, 2000)
    client.sendall(b"".join(encode({**school, "school": f"s{at}"}) for at in range(24)))
    sent_at = time.monotonic()
    for _ in range(24):
        assert any(reply["reply"] == "done" for reply in replies)
    assert time.monotonic() - sent_at > 120, "the plans were too quick to show anything"
    return replies, time.monotonic()


def test_my_changes_are_kept_29_minutes_after_the_last_plan():
    with connect() as client:
        replies, _ = wait_for_plans(client)
        time.sleep(29 * 60)
        check_elm_is_kept(client, replies)


def test_idle_comes_30_minutes_after_the_last_plan():
    with connect() as client:
        replies, ended_at = wait_for_plans(client)
        assert next(replies)["code"] == "idle"
        assert abs(time.monotonic() - ended_at - 30 * 60) < 5


with running_server(), concurrent.futures.ThreadPoolExecutor() as pool:
    for test in [pool.submit(test_my_changes_are_kept_29_minutes_after_the_last_plan),
                 pool.submit(test_idle_comes_30_minutes_after_the_last_plan)]:
        test.result()
