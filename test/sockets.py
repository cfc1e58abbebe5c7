#!/usr/bin/env python3
"""Runs the built relay on real sockets, for what a simulation can't show: timing and full size."""
import contextlib
import os
import socket
import subprocess
import threading
import time

NODE_PORT = int(os.environ["PORT"])
CONTROL_PORT = NODE_PORT + 1


class Client:
    def __init__(self, port):
        self.socket = socket.create_connection(("127.0.0.1", port), timeout=120)
        self.socket.setsockopt(socket.IPPROTO_TCP, socket.TCP_NODELAY, 1)
        self.file = self.socket.makefile("r", encoding="utf-8", newline="\n")

    def write(self, text):
        self.socket.sendall(text.encode())

    def read(self):
        line = self.file.readline()
        assert line.endswith("\n"), "the relay closed the connection"
        return line[:-1]

    def ask(self, request, last=("ok", "error")):
        self.write(request + "\n")
        lines = [self.read()]
        while not lines[-1].startswith(last):
            lines.append(self.read())
        return lines

    def ping(self):
        return self.ask("ping", "pong")[:-1]

    def flood(self, line, count):
        """Sends a line many times while reading the replies, and returns the last of those."""
        with background(lambda: [self.write(line) for _ in range(count)]):
            replies = [self.read() for _ in range(count * line.count("\n"))]
        return replies[-1]


@contextlib.contextmanager
def background(work):
    thread = threading.Thread(target=work, daemon=True)
    thread.start()
    yield
    thread.join()


def node(name):
    client = Client(NODE_PORT)
    assert client.ask(f"node {name}") == ["ok"]
    return client


def a_trigger_cuts_a_broadcast_short(control):
    a, b, c = node("a"), node("b"), node("c")
    for turn in range(200):
        control.ask("heal all")
        control.ask("on a * commit skip 1 times 1 isolate a")
        a.flood("send b commit\nsend c commit\n", 1)
        assert (b.ping(), c.ping()) == ([f"message a:{2 * turn + 1} commit"], [])


def nothing_new_arrives_during_a_cut(control):
    a, b = node("a"), node("b")
    heard = []
    with background(lambda: a.flood("send b beat\n" * 100, 500)):
        for _ in range(100):
            control.ask("cut a b")
            heard += b.ping()
            time.sleep(0.002)
            assert b.ping() == []
            control.ask("heal all")
            time.sleep(0.002)
    heard += b.ping()
    listed = [line.split() for line in control.ask("messages")[:-1]]
    assert len(listed) == 50_000
    assert [line.split()[1] for line in heard] == [w[1] for w in listed if w[4] == "delivered"]


def the_largest_messages_fill_the_run(control):
    name, body = "n" * 64, "x" * (1 << 20)
    a = node(name)
    line = f"send {name} {name} {body}\n"
    a.write(line * 4)  # without reading, while the relay is writing these back
    assert sum(reply.endswith(f" {name} {body}") for reply in a.ping()) == 4
    history = control.ask(f"history {name}:4")
    assert a.flood(f"send away bulk {body}\n", 1020) == f"sent {name}:1024"
    assert a.ask("send away bulk x") == ["error run_is_full"]
    assert a.ask(f"send away bulk {body}{'x' * 256}") == ["error line_too_long"]
    control.ask("reset")
    assert control.ask("\n".join(["replay", *history])) == ["ok"]


def a_million_messages_are_held_released_and_replayed(control):
    def send_them():
        assert node("a").flood("send b beat\n" * 1001, 999) == "sent a:999999"

    def receive_them_and_answer():
        b = node("b")
        assert b.ping() == [f"message a:{number} beat" for number in range(1, 1_000_000)]
        assert b.ask("send a done", "sent") == ["sent b:1"]
        assert b.ask("send a more") == ["error run_is_full"]

    control.ask("on a b * hold")
    send_them()
    assert control.ask("held")[-1] == "ok 999999"
    assert control.ask("release all") == ["ok 999999"]
    receive_them_and_answer()
    history = control.ask("history b:1")
    assert history[-1] == "ok 1999999"

    control.ask("reset")
    assert control.ask("\n".join(["replay", *history])) == ["ok"]
    send_them()
    receive_them_and_answer()
    assert control.ask("wait replay 0") == ["ok finished 1999999 of 1999999"]


def a_message_goes_around_the_largest_cluster(control):
    ring = [node(f"n{index}") for index in range(128)]
    assert Client(NODE_PORT).ask("node extra") == ["error too_many_nodes"]
    for index in range(1000):
        assert control.ask(f"isolate spare{index}") == ["ok"]
        assert control.ask(f"on * * * containing never{index} drop") == [f"ok {index + 1}"]
    for index in range(1280):
        ring[index % 128].ask(f"send n{(index + 1) % 128} token", "sent")
        assert ring[(index + 1) % 128].read().endswith(" token")
    assert control.ask("history n127:10")[-1] == "ok 2559"
    assert len(control.ask("clock n127:10")[0].split()) == 1 + 128


def a_controller_that_stops_writing_still_gets_its_answer(_control):
    control = Client(CONTROL_PORT)
    control.write("wait message a:1 5000\n")
    control.socket.shutdown(socket.SHUT_WR)
    time.sleep(0.3)
    a = node("a")
    a.ask("send a self", "message")
    assert control.read() == "ok delivered"


def a_run_that_fills_the_memory_can_still_be_delivered_and_listed(control):
    a, b = node("a"), node("b")
    control.ask("on a b * hold")
    while (reply := a.flood("send b beat\n" * 1000, 1)).startswith("sent"):
        pass
    assert reply == "error run_is_full"
    count = len(control.ask("held")) - 1
    assert 10_000 < count < 1_000_000
    assert control.ask("release all") == [f"ok {count}"]
    assert len(b.ping()) == count
    assert control.ask(f"history a:{count}")[-1] == f"ok {count}"


def run(checks, **environment):
    addresses = ["--listen", f"127.0.0.1:{NODE_PORT}", "--control", f"127.0.0.1:{CONTROL_PORT}"]
    command = [os.environ["PROGRAM"], *addresses]
    relay = subprocess.Popen(command, stdout=subprocess.PIPE, text=True, env=os.environ | environment)
    try:
        for _ in range(2):
            assert relay.stdout.readline().startswith("listening")
        control = Client(CONTROL_PORT)
        for check in checks:
            started = time.monotonic()
            check(control)
            control.ask("reset")
            print(f"{check.__name__}: {time.monotonic() - started:.1f} s", flush=True)

        node("a").ask("send away last", "sent")
        relay.terminate()
        assert relay.communicate(timeout=10)[0] == "message a:1 away last held queued\n"
        assert relay.returncode == 0
    finally:
        relay.kill()


run([
    a_trigger_cuts_a_broadcast_short,
    nothing_new_arrives_during_a_cut,
    the_largest_messages_fill_the_run,
    a_million_messages_are_held_released_and_replayed,
    a_message_goes_around_the_largest_cluster,
    a_controller_that_stops_writing_still_gets_its_answer,
])
run([a_run_that_fills_the_memory_can_still_be_delivered_and_listed], STET_MEMORY="128M")
