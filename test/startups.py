#!/usr/bin/env python3
"""Starts a second relay in ways that can't work, beside one that is running."""
import os
import subprocess

from harness import CONTROL_PORT, NODE_PORT, node, run

SPARE_PORT = CONTROL_PORT + 1


def exit_code_of(*options):
    command = [os.environ["PROGRAM"], *options]
    return subprocess.run(command, capture_output=True, timeout=30).returncode


def a_relay_whose_port_is_taken_exits_with_1(_control):
    a = node("a")
    options = ["--listen", f"127.0.0.1:{NODE_PORT}", "--control", f"127.0.0.1:{SPARE_PORT}"]
    assert exit_code_of(*options) == 1
    assert a.ping() == []


def a_relay_with_no_control_address_exits_with_2(_control):
    a = node("a")
    assert exit_code_of("--listen", f"127.0.0.1:{SPARE_PORT}") == 2
    assert a.ping() == []


run([a_relay_whose_port_is_taken_exits_with_1, a_relay_with_no_control_address_exits_with_2])
