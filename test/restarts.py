#!/usr/bin/env python3
"""Restarts nodes on real sockets, while the built relay is still busy with their last lines."""
import time

from harness import (
    CONTROL_PORT,
    LARGEST_BODY,
    NODE_PORT,
    Client,
    node,
    run,
    send_bulk,
    slow_down,
    timed,
    within,
    writing_until_closed,
)


def sends(first, last):
    return "".join(f"send b x {number}\n" for number in range(first, last + 1))


def messages(first, last):
    return [f"message a:{number} x {number}" for number in range(first, last + 1)]


def a_node_reads_ok_once_its_last_lines_are_handled(control):
    for _ in range(20):
        control.ask("reset")
        control.ask("on a b x skip 1999 hold")
        node("a").leave(sends(1, 2000))
        a = node("a")
        assert control.ask("wait trigger 1 1 0") == ["ok 1 a:2000"]
        assert a.ask("send b back", "sent") == ["sent a:2001"]
        assert control.ask("messages")[-1] == "ok 2001"


def a_node_restarts_fifty_times(_control):
    for life in range(50):
        node("a").leave(sends(500 * life + 1, 500 * life + 500))
    b = node("b")
    assert [b.read() for _ in range(25_000)] == messages(1, 25_000)


def a_node_restarts_fifty_times_without_reading_its_ok(control):
    for life in range(50):
        Client(NODE_PORT).leave("node a\n" + sends(50 * life + 1, 50 * life + 50))
    b = node("b")
    assert control.ask("wait message a:2500 5000") == ["ok delivered"]
    assert control.ask("messages")[-1] == "ok 2500"

    # The connections may be taken in any order, but the lines of each stay together.
    numbers = [int(line.split()[-1]) for line in b.ping()]
    lives = sorted(numbers[at:at + 50] for at in range(0, 2500, 50))
    assert sum(lives, []) == list(range(1, 2501))


def an_older_connection_that_is_still_open_is_ended(_control):
    first, second = node("a"), Client(NODE_PORT)
    first.write("send b x 1\nsend b x 2\nsend b x 3")
    assert second.ask("node a\nsend b y", "sent") == ["ok", "sent a:3"]
    assert first.file.read().splitlines()[-1] == "error session_ended"
    assert node("b").ping() == [*messages(1, 2), "message a:3 y"]


def behind_with(count):
    """Returns a connection of a's that has stopped reading, and has this many lines unhandled."""
    a = node("a")
    send_bulk(node("bulk"), "a")
    a.write("send c x\n" * count)
    a.wait_until_transmitted()
    return a


def dial_in_during_a_long_handover(control, count):
    """Returns the older connection and the waiting one, which has written a line of its own."""
    slow_down(control, 200)
    control.ask("on a c x notify")
    older, waiting = behind_with(count), Client(NODE_PORT)
    waiting.write("node a\nsend c waiting\n")
    assert control.ask("wait trigger 1 1 20000")[0].startswith("ok ")
    return older, waiting


def an_older_connection_that_has_stopped_reading_delays_nobody_and_is_told_in_the_end(control):
    older = behind_with(1000)
    a = within(10, lambda: node("a"))
    assert control.ask("clock a:1000")[0].startswith("ok a:1000 ")

    *heard, goodbye = older.file.read().splitlines()
    assert goodbye == "error session_ended"
    assert heard + a.ping() == [f"message bulk:{n} bulk {LARGEST_BODY}" for n in range(1, 51)]


def an_older_connection_that_never_stops_writing_is_ended(control):
    older = node("a")
    control.ask("on a c x notify")
    with writing_until_closed(older, "send c x\n"):
        assert control.ask("wait trigger 1 10 20000")[0].startswith("ok ")
        a = node("a")
        count = int(control.ask("wait trigger 1 1 0")[0].split()[1])
        time.sleep(0.2)
        assert a.ask("send c y", "sent") == [f"sent a:{count + 1}"]


def others_are_served_during_a_handover_and_a_reset_ends_it(control):
    older, waiting = dial_in_during_a_long_handover(control, 900_000)
    assert node("d").ask("send d self", "message") == ["sent d:1", "message d:1 self"]
    assert control.ask("wait trigger 1 900000 0") == ["error timed_out"]
    control.ask("reset")
    assert waiting.file.read() == "error session_ended\n"
    assert older.file.read().endswith("x\nerror session_ended\n")
    assert node("a").ask("send c fresh", "sent") == ["sent a:1"]
    assert control.ask("messages") == ["message a:1 c fresh held queued", "ok 1"]


def another_node_dials_in_at_once_while_many_connections_wait(control):
    def time_to_dial_in():
        control.ask("reset")
        _older = behind_with(900_000)
        for _ in range(50):
            Client(NODE_PORT).leave("node a\nsend c waiting\n")
        return timed(lambda: node("d"))[0]

    times = sorted(time_to_dial_in() for _ in range(5))
    assert times[2] < 0.1, times  # It takes a few ms, but a busy machine may stall a try.


def a_shutdown_during_a_handover_lists_both_connections_lines(relay):
    count = 900_000
    _connections = dial_in_during_a_long_handover(Client(CONTROL_PORT), count)
    relay.terminate()
    printed = relay.communicate(timeout=120)[0].splitlines()
    assert [line for line in printed if line.startswith("message a:")] == [
        *(f"message a:{number} c x held queued" for number in range(1, count + 1)),
        f"message a:{count + 1} c waiting held queued",
    ]


run([
    a_node_reads_ok_once_its_last_lines_are_handled,
    a_node_restarts_fifty_times,
    a_node_restarts_fifty_times_without_reading_its_ok,
    an_older_connection_that_is_still_open_is_ended,
    an_older_connection_that_has_stopped_reading_delays_nobody_and_is_told_in_the_end,
    an_older_connection_that_never_stops_writing_is_ended,
    others_are_served_during_a_handover_and_a_reset_ends_it,
    another_node_dials_in_at_once_while_many_connections_wait,
], a_shutdown_during_a_handover_lists_both_connections_lines)
