#!/usr/bin/env python3
"""Shuts the relay down with a million messages held, and with output that stalls for a minute.

    stet build && PROGRAM=tmp/main PORT=7400 slow/output.py
"""
import pathlib
import subprocess
import sys
import time

sys.path.insert(0, str(pathlib.Path(__file__).parent.parent / "test"))
from harness import hold_messages_and_terminate, run


def each_read_gives_the_reader_another_minute(relay):
    held = hold_messages_and_terminate(relay, 1000)
    time.sleep(50)
    printed = [relay.stdout.readline()]
    time.sleep(50)
    assert printed + relay.stdout.readlines() == held
    relay.wait(timeout=10)


def output_that_takes_nothing_for_a_minute_is_reported(relay):
    held = hold_messages_and_terminate(relay, 20)
    time.sleep(58)
    assert relay.poll() is None
    relay.wait(timeout=10)
    assert "the output took nothing for" in relay.stderr.read()
    printed = relay.stdout.readlines()
    assert printed == held[:len(printed)]


run([], each_read_gives_the_reader_another_minute)
run([], output_that_takes_nothing_for_a_minute_is_reported, exit_code=1, stderr=subprocess.PIPE)
