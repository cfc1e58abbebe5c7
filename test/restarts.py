#!/usr/bin/env python3
"""Restarts nodes on real sockets, while the built relay is still busy with their last lines."""
from harness import NODE_PORT, Client, node, run


def sends(first, last):
    return "".join(f"send b x {number}\n" for number in range(first, last + 1))


def messages(first, last):
    return [f"message a:{number} x {number}" for number in range(first, last + 1)]


def a_node_reads_ok_once_its_last_lines_are_handled(control):
    for _ in range(20):
        control.ask("reset")
        control.ask("on a b x skip 1999 hold")
        node("a").leave(sends(1, 2000))
        a = node("a")
        assert control.ask("wait trigger 1 1 0") == ["ok 1 a:2000"]
        assert a.ask("send b back", "sent") == ["sent a:2001"]
        assert control.ask("messages")[-1] == "ok 2001"


def a_node_restarts_fifty_times(_control):
    for life in range(50):
        node("a").leave(sends(500 * life + 1, 500 * life + 500))
    b = node("b")
    assert [b.read() for _ in range(25_000)] == messages(1, 25_000)


def a_node_restarts_fifty_times_without_reading_its_ok(control):
    for life in range(50):
        Client(NODE_PORT).leave("node a\n" + sends(50 * life + 1, 50 * life + 50))
    b = node("b")
    assert control.ask("wait message a:2500 5000") == ["ok delivered"]
    assert control.ask("messages")[-1] == "ok 2500"

    # The connections may be taken in any order, but the lines of each stay together.
    numbers = [int(line.split()[-1]) for line in b.ping()]
    lives = sorted(numbers[at:at + 50] for at in range(0, 2500, 50))
    assert sum(lives, []) == list(range(1, 2501))


def an_older_connection_that_is_still_open_is_ended(_control):
    first, second = node("a"), Client(NODE_PORT)
    first.write("send b x 1\nsend b x 2\nsend b x 3")
    assert second.ask("node a\nsend b y", "sent") == ["ok", "sent a:3"]
    assert first.file.read().splitlines()[-1] == "error session_ended"
    assert node("b").ping() == [*messages(1, 2), "message a:3 y"]


run([
    a_node_reads_ok_once_its_last_lines_are_handled,
    a_node_restarts_fifty_times,
    a_node_restarts_fifty_times_without_reading_its_ok,
    an_older_connection_that_is_still_open_is_ended,
])
