#!/usr/bin/env python3
"""Crashes nodes on real sockets, while they are behind, still writing or dialing in again."""
import time

from harness import (
    CONTROL_PORT,
    NODE_PORT,
    Client,
    fill_memory,
    node,
    run,
    send_bulk,
    slow_down,
    within,
    writing_until_closed,
)


def a_name_that_is_only_crashed_takes_no_place(control):
    assert control.ask("crash nobody") == ["ok 0"]
    nodes = [node(f"n{index}") for index in range(128)]
    nodes[0].ask("send extra x", "sent")
    assert (control.ask("crash extra"), control.ask("crash n0")) == (["ok 1"], ["ok 0"])
    assert Client(NODE_PORT).ask("node extra") == ["error too_many_nodes"]
    assert [each.ping() for each in nodes[1:]] == [[]] * 127


def a_crashed_node_that_has_stopped_reading_gets_just_what_was_delivered(control):
    a, b, body = node("a"), node("b"), "x" * 1_000_000
    a.flood(f"send b x {body}\n", 100)
    [reply] = within(2, lambda: control.ask("crash b"))
    delivered = 100 - int(reply.removeprefix("ok "))
    assert delivered < 100
    assert control.ask("messages")[:-1] == [
        f"message a:{number} b x {'delivered' if number <= delivered else 'dropped controller'}"
        for number in range(1, 101)
    ]
    assert b.file.read().splitlines() == [
        *(f"message a:{number} x {body}" for number in range(1, delivered + 1)),
        "error session_ended",
    ]


def lines_that_had_arrived_are_listed_once_a_crash_replies(control):
    for turn in range(100):
        control.ask("reset")
        b = node("b")
        b.write("send c x\n" * 200 + "send c unended")
        b.wait_until_transmitted()
        if turn % 2:
            b.leave("")
        assert control.ask("crash b") == ["ok 0"]
        assert control.ask("messages")[-1] == "ok 200"


def a_node_that_never_stops_writing_is_silent_once_a_crash_replies(control):
    b = node("b")
    control.ask("on b b x notify")
    with writing_until_closed(b, "send b x\n"):
        assert control.ask("wait trigger 1 10 20000")[0].startswith("ok ")
        [reply] = control.ask("crash b")
        listing = control.ask("messages")
        time.sleep(0.2)
        assert control.ask("messages") == listing
    assert reply == f"ok {sum(line.endswith('dropped controller') for line in listing)}"
    assert control.ask("held") == ["ok 0"]


COUNT = 300_000


def begin_a_long_crash(control):
    """Returns the controller that is waiting for its reply, and the connection that it ends."""
    slow_down(control, 200)
    control.ask("on b c x notify")
    crasher, b = Client(CONTROL_PORT), node("b")
    send_bulk(node("a"), "b")
    b.write("send c x\n" * COUNT + "send b timer\n")
    b.wait_until_transmitted()
    crasher.write("crash b\n")
    assert control.ask("wait trigger 1 1 20000")[0].startswith("ok ")
    return crasher, b


def a_node_that_dials_in_during_a_crash_stays_and_gets_nothing_old(control):
    crasher, _older = begin_a_long_crash(control)
    b = node("b")
    assert b.ask("send b fresh", "message") == [f"sent b:{COUNT + 2}", f"message b:{COUNT + 2} fresh"]
    listing = control.ask("messages")
    assert f"message b:{COUNT + 1} b timer dropped controller" in listing
    assert crasher.read() == f"ok {sum(line.endswith('dropped controller') for line in listing)}"


def a_second_crash_waits_for_the_same_lines(control):
    crasher, _older = begin_a_long_crash(control)
    crasher.leave("")
    assert control.ask("crash b") == ["ok 0"]
    assert control.ask(f"wait message b:{COUNT + 1} 0") == ["ok dropped controller"]


def a_crash_that_a_reset_overtakes_leaves_the_new_run_alone(control):
    crasher, _older = begin_a_long_crash(control)
    control.ask("reset")
    node("a").ask("send b new", "sent")
    assert crasher.read() == "ok 0"
    assert node("b").ping() == ["message a:1 new"]


def a_million_messages_are_dropped_and_later_crashes_cost_nothing(control):
    node("a").flood("send b x\nsend c x\n" + "send b x\n" * 998, 1000)
    assert within(5, lambda: control.ask("crash b")) == ["ok 999000"]
    assert within(5, lambda: control.flood("crash b\n" * 1000, 10)) == "ok 0"
    assert control.ask("held")[-1] == "ok 1000"
    assert node("b").ping() == []


def a_shutdown_during_a_crash_lists_every_connections_lines(relay):
    _connections = begin_a_long_crash(Client(CONTROL_PORT))
    waiting = Client(NODE_PORT)
    waiting.write("node b\nsend c waiting\n")
    node("d")  # So the relay has taken the greeting before this one.
    relay.terminate()
    printed = relay.communicate(timeout=120)[0].splitlines()
    assert [line for line in printed if line.split()[2] == "c"] == [
        *(f"message b:{number} c x held queued" for number in range(1, COUNT + 1)),
        f"message b:{COUNT + 2} c waiting held queued",
    ]


def a_run_that_fills_the_memory_can_still_be_crashed(control):
    a, name = node("a" * 64), "b" * 64
    count = fill_memory(control, a, f"send {name} x\n")
    assert control.ask(f"crash {name}") == [f"ok {count}"]


run([
    a_name_that_is_only_crashed_takes_no_place,
    a_crashed_node_that_has_stopped_reading_gets_just_what_was_delivered,
    lines_that_had_arrived_are_listed_once_a_crash_replies,
    a_node_that_never_stops_writing_is_silent_once_a_crash_replies,
    a_node_that_dials_in_during_a_crash_stays_and_gets_nothing_old,
    a_second_crash_waits_for_the_same_lines,
    a_crash_that_a_reset_overtakes_leaves_the_new_run_alone,
    a_million_messages_are_dropped_and_later_crashes_cost_nothing,
], a_shutdown_during_a_crash_lists_every_connections_lines)
run([a_run_that_fills_the_memory_can_still_be_crashed], STET_MEMORY="128M")
