#!/usr/bin/env python3
"""What reaches a node on real sockets, where a cut races with the messages around it."""
import time

from harness import background, node, run


def a_body_keeps_its_spaces(_control):
    a, b = node("a"), node("b")
    a.write("send b x  two  \n")
    assert b.read() == "message a:1 x  two  "


def a_trigger_cuts_a_broadcast_short(control):
    a, b, c = node("a"), node("b"), node("c")
    for turn in range(200):
        control.ask("heal all")
        control.ask("on a * commit skip 1 times 1 isolate a")
        a.flood("send b commit\nsend c commit\n", 1)
        assert (b.ping(), c.ping()) == ([f"message a:{2 * turn + 1} commit"], [])


def nothing_new_arrives_during_a_cut(control):
    a, b = node("a"), node("b")
    heard = []
    with background(lambda: a.flood("send b beat\n" * 100, 500)):
        for _ in range(100):
            control.ask("cut a b")
            heard += b.ping()
            time.sleep(0.002)
            assert b.ping() == []
            control.ask("heal all")
            time.sleep(0.002)
    heard += b.ping()
    listed = [line.split() for line in control.ask("messages")[:-1]]
    assert len(listed) == 50_000
    assert [line.split()[1] for line in heard] == [w[1] for w in listed if w[4] == "delivered"]


run([
    a_body_keeps_its_spaces,
    a_trigger_cuts_a_broadcast_short,
    nothing_new_arrives_during_a_cut,
])
