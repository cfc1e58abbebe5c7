#!/usr/bin/env python3
"""Nodes that write without reading until the relay gives up on them, which takes a minute each.

    stet build && PROGRAM=tmp/main PORT=7400 slow/bursts.py
"""
import contextlib
import pathlib
import sys

sys.path.insert(0, str(pathlib.Path(__file__).parent.parent / "test"))
from harness import node, run

BODY = "x" * 1_000_000


def write_and_leave(a, text):
    a.write(text)
    a.wait_until_transmitted()  # A close with replies unread discards the rest.
    a.leave("")


def a_burst_of_small_messages_is_listed(control):
    control.ask("on a b x notify")
    write_and_leave(node("a"), "send b x hello world\n" * 990_000)
    assert control.ask("wait trigger 1 990000 30000") == ["ok 990000 a:990000"]
    assert control.ask("messages")[-1] == "ok 990000"


def a_burst_of_large_messages_is_listed(control):
    control.ask("on a b x notify")
    a = node("a")
    node("c").flood(f"send a x {BODY}\n", 2)
    write_and_leave(a, f"send b x {BODY}\n" * 20)
    assert control.ask("wait trigger 1 20 30000") == ["ok 20 a:20"]
    assert control.ask("messages")[-1] == "ok 22"


def a_stalled_nodes_write_fails_once_it_passes_the_limit(control):
    control.ask("held")  # A controller has to speak within its first minute.
    a = node("a")
    node("c").flood(f"send a x {BODY}\n", 10)
    with contextlib.suppress(ConnectionError):
        for count in range(1000):
            a.write(f"send b x {BODY}\n")
    assert count < 999
    assert control.ask("crash a")[0].startswith("ok ")  # So its last lines have been handled.
    assert control.ask("held")[-1] == f"ok {((8 + 64) << 20) // len(BODY)}"


run([
    a_burst_of_small_messages_is_listed,
    a_burst_of_large_messages_is_listed,
    a_stalled_nodes_write_fails_once_it_passes_the_limit,
])
