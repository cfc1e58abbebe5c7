#!/usr/bin/env python3
"""Shuts the built relay down while its standard output is read slowly, or not at all."""
import subprocess
import time

from harness import hold_messages_and_terminate, run


def output_that_is_read_late_has_every_message(relay):
    held = hold_messages_and_terminate(relay, 20)
    time.sleep(7)
    assert relay.stdout.readlines() == held
    relay.wait(timeout=10)


def output_that_is_read_at_a_thousand_lines_a_second_has_every_message(relay):
    held = hold_messages_and_terminate(relay, 20)
    printed = []
    for line in relay.stdout:
        printed.append(line)
        time.sleep(0.001)
    assert printed == held
    relay.wait(timeout=10)


def output_that_is_closed_is_reported(relay):
    held = hold_messages_and_terminate(relay, 20)
    assert relay.stdout.readline() == held[0]
    relay.stdout.close()
    relay.wait(timeout=10)
    assert "gave up printing the held messages" in relay.stderr.read()


run([], output_that_is_read_late_has_every_message)
run([], output_that_is_read_at_a_thousand_lines_a_second_has_every_message)
run([], output_that_is_closed_is_reported, exit_code=1, stderr=subprocess.PIPE)
