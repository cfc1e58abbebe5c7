#!/usr/bin/env python3
"""Nodes that read slowly or late, on real sockets, whose buffers a simulation doesn't have."""
import resource
import socket
import time

from harness import NODE_PORT, Client, background, node, run, within

GOODBYE = "error session_ended"


def messages(first, last, body):
    return [f"message a:{number} x {body}" for number in range(first, last + 1)]


def behind_by(count, body):
    """Returns a, and a b that has read none of the messages that a has sent it."""
    a, b = node("a"), node("b")
    assert a.flood(f"send b x {body}\n", count) == f"sent a:{count}"
    return a, b


def write_late_and_read_to_end(b):
    """Fails if the connection is reset."""
    time.sleep(3)
    b.write("send a beat\n")
    heard = b.file.read().splitlines()
    b.write("send a beat\n")
    return heard


def crash_b_and_hear_what_was_delivered(control, body):
    _a, b = behind_by(2000, body)
    [reply] = within(2, lambda: control.ask("crash b"))
    delivered = 2000 - int(reply.removeprefix("ok "))
    assert write_late_and_read_to_end(b) == [*messages(1, delivered, body), GOODBYE]
    assert control.ask("messages") == [
        f"message a:{number} b x {'delivered' if number <= delivered else 'dropped controller'}"
        for number in range(1, 2001)
    ] + ["ok 2000"]


def a_crashed_node_that_writes_reads_all_that_it_was_handed(control):
    crash_b_and_hear_what_was_delivered(control, "x" * 100)


def a_crashed_node_with_messages_queued_reads_all_that_it_was_handed(control):
    crash_b_and_hear_what_was_delivered(control, "x" * 1000)


def a_node_that_a_newer_connection_ends_reads_all_that_it_was_handed(control):
    body = "x" * 100
    _a, b = behind_by(2000, body)
    newer = within(2, lambda: node("b"))
    *heard, goodbye = write_late_and_read_to_end(b)
    assert (heard + newer.ping(), goodbye) == (messages(1, 2000, body), GOODBYE)
    assert control.ask("messages")[-1] == "ok 2000"


def a_node_that_a_reset_ends_reads_all_that_it_was_handed(control):
    body = "x" * 100
    _a, b = behind_by(2000, body)
    dropped = len(within(2, lambda: control.ask("reset"))) - 1
    assert write_late_and_read_to_end(b) == [*messages(1, 2000 - dropped, body), GOODBYE]
    assert control.ask("messages") == ["ok 0"]


def a_crashed_node_that_answers_each_message_reads_all_that_it_was_handed(control):
    body, heard = "x" * 100, []
    _a, b = behind_by(2000, body)
    [reply] = control.ask("crash b")
    while (line := b.read()) != GOODBYE:
        heard.append(line)
        time.sleep(0.01)
        b.write("send a ack\n")
    assert heard == messages(1, 2000 - int(reply.removeprefix("ok ")), body)
    assert b.file.read() == ""
    assert control.ask("messages")[-1] == "ok 2000"


def a_crashed_node_that_closes_its_sending_side_reads_all_that_it_was_handed(control):
    body = "x" * 100
    _a, b = behind_by(2000, body)
    [reply] = control.ask("crash b")
    b.socket.shutdown(socket.SHUT_WR)
    time.sleep(0.5)
    delivered = 2000 - int(reply.removeprefix("ok "))
    assert b.file.read().splitlines() == [*messages(1, delivered, body), GOODBYE]


def a_node_that_its_own_line_ends_reads_all_that_it_was_handed(control):
    body = "x" * 100
    for line, error in [("nonsense", "error bad_line"), ("x" * (2 << 20), "error line_too_long")]:
        control.ask("reset")
        _a, b = behind_by(2000, body)
        b.write(line + "\n")
        heard = write_late_and_read_to_end(b)
        delivered = 2001 - len(control.ask("held"))
        assert heard == [*messages(1, delivered, body), error]


def ended_connections_that_stay_open_leave_room_for_the_next_run(control):
    ended = [node(f"n{index}") for index in range(128)]
    control.ask("reset")
    _next_run = within(5, lambda: [node(f"n{index}") for index in range(128)])
    assert [each.file.read() for each in ended] == [GOODBYE + "\n"] * 128


def a_ping_waits_only_for_the_messages_that_were_ready(control):
    body = "x" * 10_000
    a, b = behind_by(3000, body)
    b.write("ping\nsend c beat\n")
    assert [b.read() for _ in range(1000)] == messages(1, 1000, body)
    assert a.flood(f"send b x {body}\n", 2000) == "sent a:5000"
    assert [b.read() for _ in range(4002)] == [
        *messages(1001, 3000, body),
        "pong",
        "sent b:1",
        *messages(3001, 5000, body),
    ]
    assert control.ask("clock b:1") == ["ok a:3000 b:1"]


def later_messages_overtake_no_line_behind_a_ping(control):
    """b reads at full speed, so the relay isn't stuck in a write, where it would read ahead anyway."""
    for _ in range(5):
        control.ask("reset")
        a, b, heard = node("a"), Client(NODE_PORT), bytearray()
        a.flood("send b x\n" * 1000, 20)
        with background(lambda: a.flood("send b x\n" * 1000, 20)):
            b.write("node b\nping\n" + f"send c x {'x' * 1000}\n" * 30)
            while b"sent b:30\n" not in heard[-(2 << 20):]:
                heard += b.socket.recv(1 << 20)
        replies = heard.decode().split("pong\n")[1].splitlines()[:30]
        assert replies == [f"sent b:{number}" for number in range(1, 31)]


resource.setrlimit(resource.RLIMIT_NOFILE, (1024, 1024))
run([
    a_crashed_node_that_writes_reads_all_that_it_was_handed,
    a_crashed_node_with_messages_queued_reads_all_that_it_was_handed,
    a_node_that_a_newer_connection_ends_reads_all_that_it_was_handed,
    a_node_that_a_reset_ends_reads_all_that_it_was_handed,
    a_crashed_node_that_answers_each_message_reads_all_that_it_was_handed,
    a_crashed_node_that_closes_its_sending_side_reads_all_that_it_was_handed,
    a_node_that_its_own_line_ends_reads_all_that_it_was_handed,
    ended_connections_that_stay_open_leave_room_for_the_next_run,
    a_ping_waits_only_for_the_messages_that_were_ready,
    later_messages_overtake_no_line_behind_a_ping,
])
