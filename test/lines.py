#!/usr/bin/env python3
"""Sends the built server lines that are blank, wrong or very long, and files of them."""
import sys

sys.dont_write_bytecode = True
from support.elm import ELM_SCORED, PLAN_ELM, SCORE_ELM, check_elm, check_long_mistakes_cost_nothing
from support.server import Client, encode, running_server, send_file


def test_a_file_that_ends_with_an_empty_line_gets_its_plan():
    check_elm(send_file(encode(PLAN_ELM) + b"\n"), [])


def test_blank_lines_get_no_reply():
    data = b"\n" + encode(PLAN_ELM) + b" \t\n\r\n" + encode(SCORE_ELM) + b"  "
    check_elm(send_file(data), [ELM_SCORED])


def test_a_plan_outlives_a_later_line_that_is_not_a_call():
    for ending in (b"", b"\n"):
        replies = send_file(encode(PLAN_ELM) + b"hello" + ending)
        [refusal] = [reply for reply in replies if "id" not in reply]
        assert refusal["code"] == "invalid", refusal
        check_elm(replies, [refusal])
    assert [reply["code"] for reply in send_file(b"hello\n" + encode(PLAN_ELM))] == ["invalid"]


def test_a_blank_line_is_ignored_up_to_the_longest_line():
    for mark in (b"", b"\xef\xbb\xbf"):
        for ending in (b"", b"\n", b"\r\n"):
            check_elm(send_file(encode(PLAN_ELM) + mark + b" " * 2**24 + ending), [])
            replies = send_file(mark + b" " * (2**24 + 1) + ending)
            assert [reply["code"] for reply in replies] == ["too_long"], (mark, ending, replies)


def test_a_line_is_refused_as_soon_as_it_is_too_long():
    with Client() as client:
        client.send_bytes(b" " * (16 * 2**20 + 2))
        assert client.read()["code"] == "too_long"


def test_no_mistake_in_the_longest_line_costs_a_change():
    check_long_mistakes_cost_nothing(size=2**24)


with running_server():
    test_a_file_that_ends_with_an_empty_line_gets_its_plan()
    test_blank_lines_get_no_reply()
    test_a_plan_outlives_a_later_line_that_is_not_a_call()
    test_a_blank_line_is_ignored_up_to_the_longest_line()
    test_a_line_is_refused_as_soon_as_it_is_too_long()
    test_no_mistake_in_the_longest_line_costs_a_change()
