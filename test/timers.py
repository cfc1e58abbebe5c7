#!/usr/bin/env python3
"""Replays timed and passing messages on real sockets, with real timers and at full size."""
import random
import select
import time

from harness import node, run, timed

HISTORY = """\
sent a:1 b beat 1
delivered a:1
sent a:2 b write x
delivered a:2
sent b:1 a ack x
ok 5""".splitlines()


def replay(control, options, history):
    assert control.ask("\n".join([f"replay {options}", *history])) == ["ok"]


def numbered(steps):
    return [*steps, f"ok {len(steps)}"]


def send_each(sender, *contents):
    for content in contents:
        assert len(sender.ask(f"send {content}", "sent")) == 1


def extra_heartbeats_shift_nothing(control):
    a, b = node("a"), node("b")
    replay(control, "timed beat", HISTORY)
    send_each(a, "b beat 7", "b beat 8", "b beat 9", "b write x")
    assert b.ping() == ["message a:1 beat 7", "message a:4 write x"]
    send_each(b, "a ack x")
    assert control.ask("wait replay 0") == ["ok finished 5 of 5"]
    assert control.ask("counterpart a:2") == ["ok a:4"]
    control.write("resume\ncut a b\n")
    assert [control.read(), control.read()] == ["ok", "ok"]
    assert b.ping() == ["message a:2 beat 8", "message a:3 beat 9"]


def a_released_passing_message_comes_before_the_next_cut(control):
    for _ in range(100):
        control.ask("reset")
        a, b = node("a"), node("b")
        replay(control, "passing beat", HISTORY)
        control.ask("on a b beat times 1 hold")
        send_each(a, "b beat 7", "b beat 8", "b write x")
        control.write("release a:1\ncut a b\n")
        assert [control.read(), control.read()] == ["ok", "ok"]
        assert b.ping() == ["message a:2 beat 8", "message a:3 write x", "message a:1 beat 7"]
        send_each(a, "b beat 9")
        assert control.ask("wait message a:4 0") == ["ok dropped cut"]
        send_each(b, "a ack x")
        assert control.ask("wait replay 0") == ["ok finished 3 of 3"]


def run_cluster(draw, is_over):
    """Five nodes pass two tokens, whose bodies depend on their order, and beat every 5 ms."""
    nodes = {f"n{index}": node(f"n{index}") for index in range(5)}
    names = list(nodes)
    states, unread = dict.fromkeys(names, 0), dict.fromkeys(names, b"")
    next_beats = {name: time.monotonic() + draw.random() / 200 for name in names}
    nodes["n0"].write("send n2 token 1\n")
    nodes["n1"].write("send n2 token 2\n")
    while not is_over():
        readable = select.select([client.socket for client in nodes.values()], [], [], 0.001)[0]
        for name, client in draw.sample(list(nodes.items()), 5):
            if time.monotonic() >= next_beats[name]:
                next_beats[name] = time.monotonic() + 0.005
                others = [other for other in names if other != name]
                client.write("".join(f"send {other} beat {draw.random()}\n" for other in others))
            if client.socket in readable:
                *lines, unread[name] = (unread[name] + client.socket.recv(1 << 16)).split(b"\n")
                for words in map(bytes.split, lines):
                    if words[0] == b"message" and words[2] == b"token":
                        states[name] = (states[name] * 31 + int(words[3]) + 7) % 1009
                        client.write(f"send n{states[name] % 5} token {states[name]}\n")


def a_cluster_with_heartbeats_is_replayed(control):
    def has_enough():
        return all(control.ask(f"wait trigger {n} 100 0") != ["error timed_out"] for n in (1, 2))

    def is_replay_over():
        return time.monotonic() > deadline or "waiting" not in control.ask("wait replay 0")[-1]

    for seed in range(15):
        draw = random.Random(seed)
        control.ask("reset")
        control.ask("on * * token notify")
        control.ask("on * * beat notify")
        run_cluster(draw, has_enough)
        history = control.ask("history " + control.ask("wait trigger 1 100 0")[0].split()[2])
        for options in ["timed beat", "passing beat"]:
            control.ask("reset")
            replay(control, options, history)
            deadline = time.monotonic() + 60
            run_cluster(draw, is_replay_over)
            report = control.ask("wait replay 0")
            assert report[-1].startswith("ok finished"), (options, report[-3:])


def a_million_messages_kept_back_slow_nothing(control):
    rounds, steps = 2000, []
    for number in range(1, rounds + 1):
        steps += [f"sent a:{number} b write", f"delivered a:{number}"]

    def exchange_messages(a, b):
        for _ in range(rounds):
            for kind in ("gossip", "write"):
                message_id = a.ask(f"send b {kind}", "sent")[0].split()[1]
                assert b.read() == f"message {message_id} {kind}"
            assert control.ask(f"counterpart a:{rounds + 1}") == ["error no_such_message"]
        assert control.ask("wait replay 0") == [f"ok finished {2 * rounds} of {2 * rounds}"]

    def time_with(kept_back):
        control.ask("reset")
        a, b = node("a"), node("b")
        replay(control, "timed beat passing gossip", numbered(steps))
        a.flood("send b beat\n" * 1000, kept_back // 1000)
        return timed(lambda: exchange_messages(a, b))[0]

    # A search through them for each message would take several times the limit.
    without, behind = time_with(1000), time_with(1_000_000 - 2 * rounds)
    assert behind < 3 * without + 2, (without, behind)


def the_longest_history_and_the_most_options_are_replayed(control):
    kinds = ["beat", "gossip", "write"]
    steps = [f"sent a:{n + 1} b {kinds[n % 3]}" for n in range(999_999)]
    steps += [f"delivered a:{n + 1}" for n in range(999_999)]
    options = "timed beat passing gossip " + " ".join(f"timed k{n}" for n in range(1450))  # 16 KiB
    replay(control, options, numbered(steps))
    node("a").flood("send b write\nsend b gossip\nsend b beat\n" * 1001, 333)
    heard = node("b").ping()
    assert len(heard) == 999_999
    replayed = [line for line in heard if "gossip" not in line]
    assert replayed[0::2] == [f"message a:{number} beat" for number in range(3, 1_000_000, 3)]
    assert replayed[1::2] == [f"message a:{number} write" for number in range(1, 1_000_000, 3)]
    assert control.ask("wait replay 0") == ["ok finished 1333332 of 1333332"]
    assert control.ask("counterpart a:999999") == ["ok a:999997"]


run([
    extra_heartbeats_shift_nothing,
    a_released_passing_message_comes_before_the_next_cut,
    a_cluster_with_heartbeats_is_replayed,
    a_million_messages_kept_back_slow_nothing,
    the_longest_history_and_the_most_options_are_replayed,
])
