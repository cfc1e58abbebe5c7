#!/usr/bin/env python3
"""Pipes scripts into the built relay, where a release and the next command come in one write."""
from harness import node, run


def pipe(control, commands, reply_count):
    control.write("".join(f"{command}\n" for command in commands))
    return [control.read() for _ in range(reply_count)]


def a_release_comes_before_the_next_cut(control):
    for _ in range(100):
        control.ask("reset")
        a, b = node("a"), node("b")
        control.ask("on a b x hold")
        a.flood("send b x 1\nsend b x 2\nsend b x 3\nsend b x 4\n", 1)
        script = ["release a:2", "cut a b", "release a:4", "heal all", "release all", "cut a b", "held"]
        assert pipe(control, script, 7) == ["ok", "ok", "ok", "ok", "ok 2", "ok", "ok 0"]
        assert b.ping() == ["message a:2 x 2", "message a:1 x 1", "message a:3 x 3"]
        assert control.ask("wait message a:4 0") == ["ok dropped cut"]


def a_release_does_not_wait_for_an_absent_receiver(control):
    control.ask("on a b x hold")
    node("a").ask("send b x 1", "sent")
    replies = pipe(control, ["release a:1", "cut a b", "held"], 4)
    assert replies == ["ok", "ok", "message a:1 b x held queued", "ok 1"]
    assert node("b").ping() == []
    assert control.ask("wait message a:1 0") == ["ok dropped cut"]


run([
    a_release_comes_before_the_next_cut,
    a_release_does_not_wait_for_an_absent_receiver,
])
