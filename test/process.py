#!/usr/bin/env python3
"""Starts and stops the built server, as whoever runs it would."""
import subprocess
import sys
import time

sys.dont_write_bytecode = True
from support.schools import make_school
from support.server import PORT, PROGRAM, Client, running_server


def check_does_not_start(options, exit_code):
    ended = subprocess.run([PROGRAM, *options], capture_output=True, timeout=30)
    assert (ended.returncode, ended.stdout) == (exit_code, b"") and ended.stderr.strip(), ended


def test_a_bad_option_exits_with_2():
    check_does_not_start([], exit_code=2)
    check_does_not_start(["--listen", "nonsense"], exit_code=2)


def test_a_port_that_is_in_use_exits_with_1():
    check_does_not_start(["--listen", f"127.0.0.1:{PORT}"], exit_code=1)


def test_a_shutdown_interrupts_a_search(server):
    with Client() as client:
        client.send(make_school(1, [("5", 2000, 50)], 200))
        assert client.read()["reply"] == "opened"
        server.terminate()
        assert [reply.get("code") for reply in client.read_until_closed()] == ["shutting_down"]
    assert server.wait(10) == 0


def test_a_shutdown_does_not_wait_for_a_client_that_has_finished_sending(server):
    with Client() as client:
        for call_id in range(8):
            client.send(make_school(call_id, [("6", 40, 3)] * 50, 2000))
        client.finish_sending()
        while (reply := client.read())["reply"] != "opened" or reply["id"] != 7:
            pass
        time.sleep(0.5)  # The server sees the close after it has sent that reply.
        started = time.monotonic()
        server.terminate()
        assert client.read_until_closed()[-1]["code"] == "shutting_down"
    assert server.wait(10) == 0
    assert time.monotonic() - started < 2, "it waited for its time limit"


test_a_bad_option_exits_with_2()
with running_server() as server:
    test_a_port_that_is_in_use_exits_with_1()
    test_a_shutdown_interrupts_a_search(server)
with running_server() as server:
    test_a_shutdown_does_not_wait_for_a_client_that_has_finished_sending(server)
