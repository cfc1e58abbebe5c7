#!/usr/bin/env python3
"""Pipes scripts into the built relay, where a release and the next command come in one write."""
import random
import time

from harness import node, run, send_bulk, slow_down, within


def pipe(control, commands, reply_count):
    control.write("".join(f"{command}\n" for command in commands))
    return [control.read() for _ in range(reply_count)]


def a_release_comes_before_the_next_cut(control):
    for _ in range(100):
        control.ask("reset")
        a, b = node("a"), node("b")
        control.ask("on a b x hold")
        a.flood("send b x 1\nsend b x 2\nsend b x 3\nsend b x 4\n", 1)
        script = ["release a:2", "cut a b", "release a:4", "heal all", "release all", "cut a b", "held"]
        assert pipe(control, script, 7) == ["ok", "ok", "ok", "ok", "ok 2", "ok", "ok 0"]
        assert b.ping() == ["message a:2 x 2", "message a:1 x 1", "message a:3 x 3"]
        assert control.ask("wait message a:4 0") == ["ok dropped cut"]


def a_release_does_not_wait_for_an_absent_receiver(control):
    control.ask("on a b x hold")
    node("a").ask("send b x 1", "sent")
    replies = pipe(control, ["release a:1", "cut a b", "held"], 4)
    assert replies == ["ok", "ok", "message a:1 b x held queued", "ok 1"]
    assert node("b").ping() == []
    assert control.ask("wait message a:1 0") == ["ok dropped cut"]


def a_script_does_the_same_typed_or_piped(control):
    """A simulation lets a receiver's task run between any two commands, so it misses some races."""

    def outcome_of(script, replay, is_piped):
        control.ask("reset")
        a, b = node("a"), node("b")
        control.ask("on a b * hold")
        if replay:
            steps = [f"sent a:{number} b {kind}" for number, kind in enumerate("xy" * 3, 1)]
            lines = [replay, *steps, "delivered a:3", "delivered a:1", "ok 8"]
            assert control.ask("\n".join(lines)) == ["ok"]
        a.flood("send b x\nsend b y\n", 3)
        if is_piped:
            return pipe(control, script, len(script)), b.ping(), control.ask("messages")
        replies, heard = [], []
        for command in script:
            replies += control.ask(command)
            heard += b.ping()
        return replies, heard, control.ask("messages")

    commands = ["release a:{}"] * 4 + ["release all", "drop a:{}", "cut a b", "heal all", "resume"]
    for seed in range(600):
        draw = random.Random(seed)
        replay = [None, "replay", "replay passing y", "replay timed x passing y"][seed % 4]
        script = [draw.choice(commands).format(draw.randint(1, 6)) for _ in range(8)]
        assert outcome_of(script, replay, True) == outcome_of(script, replay, False), (replay, script)


def a_release_of_many_batches_comes_before_the_next_cut(control):
    receivers = {name: node(name) for name in "bcd"}
    control.ask("on a * x hold")
    node("a").flood("send b x\nsend c x\nsend d x\n" * 1000, 3)
    assert pipe(control, ["release all", "cut a *", "held"], 3) == ["ok 9000", "ok", "ok 0"]
    for first, receiver in enumerate(receivers.values(), 1):
        assert receiver.ping() == [f"message a:{number} x" for number in range(first, 9001, 3)]


def a_node_is_idle_as_soon_as_it_has_read_its_reply(control):
    a = node("a")
    for number in range(1, 501):
        control.ask("heal all")
        control.ask("on a b x times 1 hold")
        a.ask("send b x", "sent")
        b = node("b")
        if number % 2:
            b.ask("send away hello", "sent")
        pipe(control, [f"release a:{number}", "cut a b"], 2)
        assert b.ping() == [f"message a:{number} x"]


def a_receiver_that_has_caught_up_is_idle_again(control):
    a, b = node("a"), node("b")
    control.ask("on a b x hold")
    a.ask("send b x", "sent")
    send_bulk(a, "b")
    for _ in range(50):  # It reads slowly, so that even the last write has to wait.
        time.sleep(0.01)
        assert b.read().endswith("x")
    assert pipe(control, ["release a:1", "cut a b", "held"], 3) == ["ok", "ok", "ok 0"]
    assert b.ping() == ["message a:1 x"]


def a_release_does_not_wait_for_a_receiver_that_stops_reading(control):
    _b = node("b")
    control.ask("on a b bulk hold")
    send_bulk(node("a"), "b")
    assert within(10, lambda: pipe(control, ["release all", "cut a b"], 2)) == ["ok 50", "ok"]
    assert control.ask("held")[-2] == "message a:50 b bulk held queued"


def a_release_does_not_wait_behind_a_backlog(control):
    a, other = node("a"), node("other")
    a.flood("send b x\n" * 1000, 100)
    control.ask("on other b x hold")
    other.ask("send b x", "sent")
    slow_down(control, 999)
    control.ask("cut a b")
    control.write("wait message a:1000 60000\nrelease other:1\nwait message a:100000 0\n")
    _b = node("b")
    assert [control.read() for _ in range(3)] == ["ok dropped cut", "ok", "error timed_out"]


run([
    a_release_comes_before_the_next_cut,
    a_release_does_not_wait_for_an_absent_receiver,
    a_script_does_the_same_typed_or_piped,
    a_release_of_many_batches_comes_before_the_next_cut,
    a_node_is_idle_as_soon_as_it_has_read_its_reply,
    a_receiver_that_has_caught_up_is_idle_again,
    a_release_does_not_wait_for_a_receiver_that_stops_reading,
    a_release_does_not_wait_behind_a_backlog,
])
