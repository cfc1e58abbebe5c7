#!/usr/bin/env python3
"""Interrupts the built relay's long jobs, which take no time in a simulation."""
import itertools

from harness import CONTROL_PORT, NODE_PORT, Client, background, node, run, send_bulk, slow_down


def a_release_goes_on_past_a_message_that_another_controller_drops(control):
    releaser = Client(CONTROL_PORT)
    control.ask("on * * * hold")
    node("a").flood("send c x\n" * 1000, 300)
    control.ask("cut a c")
    releaser.write("release all\n")
    assert control.ask("wait message a:1 5000") == ["ok dropped cut"]  # So it has begun.
    was_dropped = control.ask("drop a:299999") == ["ok"]
    assert releaser.read() == f"ok {300_000 - was_dropped}"
    assert control.ask("held") == ["ok 0"]


def a_release_that_a_reset_overtakes_frees_nothing_in_the_new_run(control):
    releaser, resetter, b = Client(CONTROL_PORT), Client(CONTROL_PORT), Client(NODE_PORT)
    control.ask("on * * * hold")
    node("a").flood("send c x\n" * 1000, 300)
    node("b").ask("send c old", "sent")
    control.ask("cut a c")
    releaser.write("release all\n")
    assert control.ask("wait message a:1 5000") == ["ok dropped cut"]  # So it has begun.
    resetter.write("reset\n")
    resetter.read()
    control.ask("on * * * hold")
    assert b.ask("node b\nsend c new", "sent") == ["ok", "sent b:1"]
    assert releaser.read().startswith("ok ")
    assert control.ask("messages") == ["message b:1 c new held trigger 1", "ok 1"]


def a_controller_is_answered_while_a_cut_drops_a_backlog(control):
    node("a").flood("send b x\n" * 1000, 100)
    slow_down(control, 999)
    control.ask("cut a b")
    control.write("wait message a:1 60000\nwait message a:100000 0\n")
    _b = node("b")
    assert (control.read(), control.read()) == ("ok dropped cut", "error timed_out")


def a_controller_is_answered_during_a_backlog_whatever_becomes_of_it(control):
    count = 30_000
    for fate, request in itertools.product(["cut", "dropped", "delivered"], ["", "ping\n"]):
        control.ask("reset")
        a, ends = node("a"), node("ends")
        ends.ask("send b first", "sent")
        a.flood("send b x\n" * count, 1)
        ends.ask("send b last", "sent")
        slow_down(control, 998)
        control.ask("cut ends b")
        if fate == "cut":
            control.ask("cut a b")
        if fate == "dropped":
            control.flood("".join(f"drop a:{number + 1}\n" for number in range(count)), 1)

        control.write("wait message ends:1 60000\nwait message ends:2 0\n")
        b = Client(NODE_PORT)
        b.write(f"node b\n{request}")
        replies = control.read(), control.read()
        assert replies == ("ok dropped cut", "error timed_out"), (fate, request, replies)

        # It carries on to the end, too.
        heard = [f"message a:{number + 1} x" for number in range(count) if fate == "delivered"]
        assert b.ping() == ["ok", *heard]
        assert control.ask("held") == ["ok 0"]


def a_shutdown_handles_more_lines_than_it_has_time_to_answer(relay):
    a, b, count = node("a"), node("b"), 900_000
    send_bulk(b, "a")
    a.write("send c x\n" * count)
    a.wait_until_transmitted()
    with background(a.read_to_end):
        relay.terminate()
        printed = relay.communicate(timeout=120)[0].splitlines()
    from_a = [line for line in printed if line.startswith("message a:")]
    assert len(from_a) == count, len(from_a)
    assert from_a == [f"message a:{number} c x held queued" for number in range(1, count + 1)]


run([
    a_release_goes_on_past_a_message_that_another_controller_drops,
    a_release_that_a_reset_overtakes_frees_nothing_in_the_new_run,
    a_controller_is_answered_while_a_cut_drops_a_backlog,
    a_controller_is_answered_during_a_backlog_whatever_becomes_of_it,
])
run([], a_shutdown_handles_more_lines_than_it_has_time_to_answer)
