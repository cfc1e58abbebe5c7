#!/usr/bin/env python3
"""Shuts the built relay down while its standard output is read slowly, or not at all."""
import subprocess
import time

from harness import node, run

COUNT = 20_000
HELD = [f"message a:{number} b x held queued\n" for number in range(1, COUNT + 1)]


def hold_messages_and_terminate(relay):
    assert node("a").flood("send b x\n", COUNT) == f"sent a:{COUNT}"
    relay.terminate()


def output_that_is_read_late_has_every_message(relay):
    hold_messages_and_terminate(relay)
    time.sleep(7)
    assert relay.stdout.readlines() == HELD
    relay.wait(timeout=10)


def so_does_output_that_is_read_at_a_thousand_lines_a_second(relay):
    hold_messages_and_terminate(relay)
    printed = []
    for line in relay.stdout:
        printed.append(line)
        time.sleep(0.001)
    assert printed == HELD
    relay.wait(timeout=10)


def output_that_is_closed_is_reported(relay):
    hold_messages_and_terminate(relay)
    assert relay.stdout.readline() == HELD[0]
    relay.stdout.close()
    relay.wait(timeout=10)
    assert "gave up printing the held messages" in relay.stderr.read()


run([], output_that_is_read_late_has_every_message)
run([], so_does_output_that_is_read_at_a_thousand_lines_a_second)
run([], output_that_is_closed_is_reported, exit_code=1, stderr=subprocess.PIPE)
