#!/usr/bin/env python3
"""Runs the built relay on real sockets, for what a simulation can't show: timing and full size."""
import contextlib
import random
import socket
import struct
import time

from harness import (
    CONTROL_PORT,
    LARGEST_BODY,
    NODE_PORT,
    Client,
    background,
    fill_memory,
    node,
    run,
    send_bulk,
    within,
)


def a_trigger_cuts_a_broadcast_short(control):
    a, b, c = node("a"), node("b"), node("c")
    for turn in range(200):
        control.ask("heal all")
        control.ask("on a * commit skip 1 times 1 isolate a")
        a.flood("send b commit\nsend c commit\n", 1)
        assert (b.ping(), c.ping()) == ([f"message a:{2 * turn + 1} commit"], [])


def nothing_new_arrives_during_a_cut(control):
    a, b = node("a"), node("b")
    heard = []
    with background(lambda: a.flood("send b beat\n" * 100, 500)):
        for _ in range(100):
            control.ask("cut a b")
            heard += b.ping()
            time.sleep(0.002)
            assert b.ping() == []
            control.ask("heal all")
            time.sleep(0.002)
    heard += b.ping()
    listed = [line.split() for line in control.ask("messages")[:-1]]
    assert len(listed) == 50_000
    assert [line.split()[1] for line in heard] == [w[1] for w in listed if w[4] == "delivered"]


def the_largest_messages_fill_the_run(control):
    name, body = "n" * 64, LARGEST_BODY
    a = node(name)
    line = f"send {name} {name} {body}\n"
    a.write(line * 4)  # without reading, while the relay is writing these back
    assert sum(reply.endswith(f" {name} {body}") for reply in a.ping()) == 4
    history = control.ask(f"history {name}:4")
    assert a.flood(f"send away bulk {body}\n", 1020) == f"sent {name}:1024"
    assert a.ask("send away bulk x") == ["error run_is_full"]
    assert a.ask(f"send away bulk {body}{'x' * 256}") == ["error line_too_long"]
    control.ask("reset")
    assert control.ask("\n".join(["replay", *history])) == ["ok"]


def a_million_messages_are_held_released_and_replayed(control):
    def send_them():
        assert node("a").flood("send b beat\n" * 1001, 999) == "sent a:999999"

    def receive_them_and_answer():
        b = node("b")
        assert b.ping() == [f"message a:{number} beat" for number in range(1, 1_000_000)]
        assert b.ask("send a done", "sent") == ["sent b:1"]
        assert b.ask("send a more") == ["error run_is_full"]

    control.ask("on a b * hold")
    send_them()
    assert control.ask("held")[-1] == "ok 999999"
    assert control.ask("release all") == ["ok 999999"]
    receive_them_and_answer()
    history = control.ask("history b:1")
    assert history[-1] == "ok 1999999"

    control.ask("reset")
    assert control.ask("\n".join(["replay", *history])) == ["ok"]
    send_them()
    receive_them_and_answer()
    assert control.ask("wait replay 0") == ["ok finished 1999999 of 1999999"]


def a_message_goes_around_the_largest_cluster(control):
    ring = [node(f"n{index}") for index in range(128)]
    assert Client(NODE_PORT).ask("node extra") == ["error too_many_nodes"]
    for index in range(1000):
        assert control.ask(f"isolate spare{index}") == ["ok"]
        assert control.ask(f"on * * * containing never{index} drop") == [f"ok {index + 1}"]
    for index in range(1280):
        ring[index % 128].ask(f"send n{(index + 1) % 128} token", "sent")
        assert ring[(index + 1) % 128].read().endswith(" token")
    assert control.ask("history n127:10")[-1] == "ok 2559"
    assert len(control.ask("clock n127:10")[0].split()) == 1 + 128


def a_controller_that_stops_writing_still_gets_its_answer(_control):
    control = Client(CONTROL_PORT)
    control.write("wait message a:1 5000\n")
    control.socket.shutdown(socket.SHUT_WR)
    time.sleep(0.3)
    a = node("a")
    a.ask("send a self", "message")
    assert control.read() == "ok delivered"


def a_body_keeps_its_spaces(_control):
    a, b = node("a"), node("b")
    a.write("send b x  two  \n")
    assert b.read() == "message a:1 x  two  "


def a_wait_for_a_trigger_that_has_fired_more_often_ends_at_once(control):
    control.ask("on a b x notify")
    assert node("a").flood("send b x\n", 3) == "sent a:3"
    assert within(4, lambda: control.ask("wait trigger 1 2 5000")) == ["ok 3 a:3"]


BROADCAST = "send b commit 7\nsend c commit 7\nsend d commit 7\n"


def a_node_broadcasts_and_leaves_and_comes_back(control):
    b, _c, d = node("b"), node("c"), node("d")
    node("a").leave(BROADCAST)
    assert control.ask("wait message a:3 5000") == ["ok delivered"]
    assert control.ask("messages") == [
        "message a:1 b commit delivered",
        "message a:2 c commit delivered",
        "message a:3 d commit delivered",
        "ok 3",
    ]
    assert d.read() == "message a:3 commit 7"

    assert b.ask("send a ack", "sent") == ["message a:1 commit 7", "sent b:1"]
    assert control.ask("held") == ["message b:1 a ack held queued", "ok 1"]
    a = node("a")
    assert a.read() == "message b:1 ack"
    assert a.ask("send b again", "sent") == ["sent a:4"]


def a_node_leaves_without_reading_its_ok(control):
    control.ask("on a b x notify")
    Client(NODE_PORT).leave("node a\nsend b x 1\nsend b x 2\nsend b x 3\n")
    assert control.ask("wait trigger 1 3 5000") == ["ok 3 a:3"]
    assert node("b").ping() == [f"message a:{number} x {number}" for number in (1, 2, 3)]


def last_messages_meet_the_cuts_and_triggers(control):
    _receivers = node("b"), node("c"), node("d")
    control.ask("cut a c")
    control.ask("on a d commit hold")
    node("a").leave(BROADCAST)
    assert control.ask("wait trigger 1 1 5000") == ["ok 1 a:3"]
    assert control.ask("messages") == [
        "message a:1 b commit delivered",
        "message a:2 c commit dropped cut",
        "message a:3 d commit held trigger 1",
        "ok 3",
    ]
    assert control.ask("history a:3") == [
        "sent a:1 b commit 7",
        "sent a:2 c commit 7",
        "sent a:3 d commit 7",
        "ok 3",
    ]


def a_last_line_with_no_ending_is_no_message(control):
    b = node("b")
    node("a").leave("".join(f"send b x {number}\n" for number in range(1, 51)) + "send b x 51")
    assert control.ask("wait message a:50 5000") == ["ok delivered"]
    assert control.ask("wait message a:51 200") == ["error timed_out"]
    assert b.ping() == [f"message a:{number} x {number}" for number in range(1, 51)]
    assert control.ask("messages")[-1] == "ok 50"


def a_bad_line_ends_the_last_messages(control):
    _b = node("b")
    node("a").leave("send b x 1\nsend b x 2\nsend b x 3\nnonsense\nsend b x 4\n")
    assert control.ask("wait message a:3 5000") == ["ok delivered"]
    assert control.ask("wait message a:4 200") == ["error timed_out"]
    assert control.ask("messages") == [f"message a:{n} b x delivered" for n in (1, 2, 3)] + ["ok 3"]


def however_nodes_leave_their_messages_are_listed(control):
    for seed in range(10):
        draw, expected = random.Random(seed), {}
        control.ask("reset")
        control.ask("on * * * notify")
        for name in [f"n{index}" for index in range(100)]:
            client, sent = Client(NODE_PORT), []
            text = f"node {name}\n"
            if draw.random() < 0.7:
                client.write(text)
                text = ""
                if draw.random() < 0.5:
                    assert client.read() == "ok"
            for number in range(draw.choice([1, 3, 50, 300])):
                content = f"{draw.choice([name, 'away'])} k{number}"
                sent.append(content)
                text += draw.choice(["", "", "ping\n"])
                text += f"send {content} {'x' * draw.randrange(60)}" + draw.choice(["\n", "\r\n"])
            if draw.random() < 0.3:  # The close is a reset, as if the node had been killed.
                client.socket.setsockopt(socket.SOL_SOCKET, socket.SO_LINGER, struct.pack("ii", 1, 0))
            client.leave(text + draw.choice(["", "send away unended", "bad\nsend away late\n"]))
            expected[name] = sent

        count = sum(map(len, expected.values()))
        assert control.ask(f"wait trigger 1 {count} 20000")[0].startswith(f"ok {count} "), seed
        assert control.ask(f"wait trigger 1 {count + 1} 50") == ["error timed_out"], seed
        listed = {name: [] for name in expected}
        for _, message_id, receiver, kind, *_ in map(str.split, control.ask("messages")[:-1]):
            listed[message_id.split(":")[0]].append(f"{receiver} {kind}")
        assert listed == expected, seed


def a_node_that_is_behind_leaves_the_largest_messages(control):
    body = LARGEST_BODY
    a, b = node("a"), node("b")
    control.ask("on a away beat notify")
    send_bulk(b, "a")
    a.write(f"send b bulk {body}\n" * 7 + "send away beat\n" * 70_000)  # just over 8 MiB
    a.wait_until_transmitted()
    a.leave("")
    assert [b.read() for _ in range(7)] == [f"message a:{n} bulk {body}" for n in range(1, 8)]
    assert control.ask("wait trigger 1 70000 60000") == ["ok 70000 a:70007"]


def a_run_that_fills_the_memory_can_still_be_delivered_and_listed(control):
    a, b = node("a"), node("b")
    control.ask("on a b * hold")
    count = fill_memory(control, a, "send b beat\n")
    assert control.ask("release all") == [f"ok {count}"]
    assert len(b.ping()) == count
    assert control.ask(f"history a:{count}")[-1] == f"ok {count}"


def a_history_that_fills_the_memory_ends_only_its_own_connection(control):
    steps = "".join(f"sent n{index}:1 b beat\n" for index in range(260_000))  # each counted apart
    greedy = Client(CONTROL_PORT)
    with contextlib.suppress(ConnectionError):
        greedy.write(f"replay\n{steps}ok 260000\n")
        greedy.socket.shutdown(socket.SHUT_WR)
        greedy.read_to_end()
    assert control.ask("wait replay 0") == ["error no_replay"]


run([
    a_node_broadcasts_and_leaves_and_comes_back,
    a_node_leaves_without_reading_its_ok,
    last_messages_meet_the_cuts_and_triggers,
    a_last_line_with_no_ending_is_no_message,
    a_bad_line_ends_the_last_messages,
    however_nodes_leave_their_messages_are_listed,
    a_node_that_is_behind_leaves_the_largest_messages,
    a_trigger_cuts_a_broadcast_short,
    nothing_new_arrives_during_a_cut,
    the_largest_messages_fill_the_run,
    a_million_messages_are_held_released_and_replayed,
    a_message_goes_around_the_largest_cluster,
    a_controller_that_stops_writing_still_gets_its_answer,
    a_body_keeps_its_spaces,
    a_wait_for_a_trigger_that_has_fired_more_often_ends_at_once,
])
run([a_run_that_fills_the_memory_can_still_be_delivered_and_listed], STET_MEMORY="128M")
run([a_history_that_fills_the_memory_ends_only_its_own_connection], STET_MEMORY="128M")
