#!/usr/bin/env python3
"""Runs the built relay at its largest sizes, and out of memory, which a simulation can't do."""
import contextlib
import socket

from harness import CONTROL_PORT, LARGEST_BODY, NODE_PORT, Client, fill_memory, node, run


def the_largest_messages_fill_the_run(control):
    name, body = "n" * 64, LARGEST_BODY
    a = node(name)
    line = f"send {name} {name} {body}\n"
    a.write(line * 4)  # without reading, while the relay is writing these back
    assert sum(reply.endswith(f" {name} {body}") for reply in a.ping()) == 4
    history = control.ask(f"history {name}:4")
    assert a.flood(f"send away bulk {body}\n", 1020) == f"sent {name}:1024"
    assert a.ask("send away bulk x") == ["error run_is_full"]
    assert a.ask(f"send away bulk {body}{'x' * 256}") == ["error line_too_long"]
    control.ask("reset")
    assert control.ask("\n".join(["replay", *history])) == ["ok"]


def a_million_messages_are_held_released_and_replayed(control):
    def send_them():
        assert node("a").flood("send b beat\n" * 1001, 999) == "sent a:999999"

    def receive_them_and_answer():
        b = node("b")
        assert b.ping() == [f"message a:{number} beat" for number in range(1, 1_000_000)]
        assert b.ask("send a done", "sent") == ["sent b:1"]
        assert b.ask("send a more") == ["error run_is_full"]

    control.ask("on a b * hold")
    send_them()
    assert control.ask("held")[-1] == "ok 999999"
    assert control.ask("release all") == ["ok 999999"]
    receive_them_and_answer()
    history = control.ask("history b:1")
    assert history[-1] == "ok 1999999"

    control.ask("reset")
    assert control.ask("\n".join(["replay", *history])) == ["ok"]
    send_them()
    receive_them_and_answer()
    assert control.ask("wait replay 0") == ["ok finished 1999999 of 1999999"]


def a_message_goes_around_the_largest_cluster(control):
    ring = [node(f"n{index}") for index in range(128)]
    assert Client(NODE_PORT).ask("node extra") == ["error too_many_nodes"]
    for index in range(1000):
        assert control.ask(f"isolate spare{index}") == ["ok"]
        assert control.ask(f"on * * * containing never{index} drop") == [f"ok {index + 1}"]
    for index in range(1280):
        ring[index % 128].ask(f"send n{(index + 1) % 128} token", "sent")
        assert ring[(index + 1) % 128].read().endswith(" token")
    assert control.ask("history n127:10")[-1] == "ok 2559"
    assert len(control.ask("clock n127:10")[0].split()) == 1 + 128


def a_run_that_fills_the_memory_can_still_be_delivered_and_listed(control):
    a, b = node("a"), node("b")
    control.ask("on a b * hold")
    count = fill_memory(control, a, "send b beat\n")
    assert control.ask("release all") == [f"ok {count}"]
    assert len(b.ping()) == count
    assert control.ask(f"history a:{count}")[-1] == f"ok {count}"


def a_history_that_fills_the_memory_ends_only_its_own_connection(control):
    steps = "".join(f"sent n{index}:1 b beat\n" for index in range(260_000))  # each counted apart
    greedy = Client(CONTROL_PORT)
    with contextlib.suppress(ConnectionError):
        greedy.write(f"replay\n{steps}ok 260000\n")
        greedy.socket.shutdown(socket.SHUT_WR)
        greedy.read_to_end()
    assert control.ask("wait replay 0") == ["error no_replay"]


run([
    the_largest_messages_fill_the_run,
    a_million_messages_are_held_released_and_replayed,
    a_message_goes_around_the_largest_cluster,
])
run([a_run_that_fills_the_memory_can_still_be_delivered_and_listed], STET_MEMORY="128M")
run([a_history_that_fills_the_memory_ends_only_its_own_connection], STET_MEMORY="128M")
