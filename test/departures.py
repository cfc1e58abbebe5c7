#!/usr/bin/env python3
"""Nodes that close their connections without reading their replies, on real sockets."""
import random
import socket
import struct

from harness import LARGEST_BODY, NODE_PORT, Client, node, run, send_bulk

BROADCAST = "send b commit 7\nsend c commit 7\nsend d commit 7\n"


def a_node_broadcasts_and_leaves_and_comes_back(control):
    b, _c, d = node("b"), node("c"), node("d")
    node("a").leave(BROADCAST)
    assert control.ask("wait message a:3 5000") == ["ok delivered"]
    assert control.ask("messages") == [
        "message a:1 b commit delivered",
        "message a:2 c commit delivered",
        "message a:3 d commit delivered",
        "ok 3",
    ]
    assert d.read() == "message a:3 commit 7"

    assert b.ask("send a ack", "sent") == ["message a:1 commit 7", "sent b:1"]
    assert control.ask("held") == ["message b:1 a ack held queued", "ok 1"]
    a = node("a")
    assert a.read() == "message b:1 ack"
    assert a.ask("send b again", "sent") == ["sent a:4"]


def a_node_leaves_without_reading_its_ok(control):
    control.ask("on a b x notify")
    Client(NODE_PORT).leave("node a\nsend b x 1\nsend b x 2\nsend b x 3\n")
    assert control.ask("wait trigger 1 3 5000") == ["ok 3 a:3"]
    assert node("b").ping() == [f"message a:{number} x {number}" for number in (1, 2, 3)]


def last_messages_meet_the_cuts_and_triggers(control):
    _receivers = node("b"), node("c"), node("d")
    control.ask("cut a c")
    control.ask("on a d commit hold")
    node("a").leave(BROADCAST)
    assert control.ask("wait trigger 1 1 5000") == ["ok 1 a:3"]
    assert control.ask("messages") == [
        "message a:1 b commit delivered",
        "message a:2 c commit dropped cut",
        "message a:3 d commit held trigger 1",
        "ok 3",
    ]
    assert control.ask("history a:3") == [
        "sent a:1 b commit 7",
        "sent a:2 c commit 7",
        "sent a:3 d commit 7",
        "ok 3",
    ]


def a_last_line_with_no_ending_is_no_message(control):
    b = node("b")
    node("a").leave("".join(f"send b x {number}\n" for number in range(1, 51)) + "send b x 51")
    assert control.ask("wait message a:50 5000") == ["ok delivered"]
    assert control.ask("wait message a:51 200") == ["error timed_out"]
    assert b.ping() == [f"message a:{number} x {number}" for number in range(1, 51)]
    assert control.ask("messages")[-1] == "ok 50"


def a_bad_line_ends_the_last_messages(control):
    _b = node("b")
    node("a").leave("send b x 1\nsend b x 2\nsend b x 3\nnonsense\nsend b x 4\n")
    assert control.ask("wait message a:3 5000") == ["ok delivered"]
    assert control.ask("wait message a:4 200") == ["error timed_out"]
    assert control.ask("messages") == [f"message a:{n} b x delivered" for n in (1, 2, 3)] + ["ok 3"]


def however_nodes_leave_their_messages_are_listed(control):
    for seed in range(10):
        draw, expected = random.Random(seed), {}
        control.ask("reset")
        control.ask("on * * * notify")
        for name in [f"n{index}" for index in range(100)]:
            client, sent = Client(NODE_PORT), []
            text = f"node {name}\n"
            if draw.random() < 0.7:
                client.write(text)
                text = ""
                if draw.random() < 0.5:
                    assert client.read() == "ok"
            for number in range(draw.choice([1, 3, 50, 300])):
                content = f"{draw.choice([name, 'away'])} k{number}"
                sent.append(content)
                text += draw.choice(["", "", "ping\n"])
                text += f"send {content} {'x' * draw.randrange(60)}" + draw.choice(["\n", "\r\n"])
            if draw.random() < 0.3:  # The close is a reset, as if the node had been killed.
                client.socket.setsockopt(socket.SOL_SOCKET, socket.SO_LINGER, struct.pack("ii", 1, 0))
            client.leave(text + draw.choice(["", "send away unended", "bad\nsend away late\n"]))
            expected[name] = sent

        count = sum(map(len, expected.values()))
        assert control.ask(f"wait trigger 1 {count} 20000")[0].startswith(f"ok {count} "), seed
        assert control.ask(f"wait trigger 1 {count + 1} 50") == ["error timed_out"], seed
        listed = {name: [] for name in expected}
        for _, message_id, receiver, kind, *_ in map(str.split, control.ask("messages")[:-1]):
            listed[message_id.split(":")[0]].append(f"{receiver} {kind}")
        assert listed == expected, seed


def a_node_that_is_behind_leaves_the_largest_messages(control):
    body = LARGEST_BODY
    a, b = node("a"), node("b")
    control.ask("on a away beat notify")
    send_bulk(b, "a")
    a.write(f"send b bulk {body}\n" * 7 + "send away beat\n" * 70_000)  # just over 8 MiB
    a.wait_until_transmitted()
    a.leave("")
    assert [b.read() for _ in range(7)] == [f"message a:{n} bulk {body}" for n in range(1, 8)]
    assert control.ask("wait trigger 1 70000 60000") == ["ok 70000 a:70007"]


run([
    a_node_broadcasts_and_leaves_and_comes_back,
    a_node_leaves_without_reading_its_ok,
    last_messages_meet_the_cuts_and_triggers,
    a_last_line_with_no_ending_is_no_message,
    a_bad_line_ends_the_last_messages,
    however_nodes_leave_their_messages_are_listed,
    a_node_that_is_behind_leaves_the_largest_messages,
])
