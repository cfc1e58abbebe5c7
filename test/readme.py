#!/usr/bin/env python3
"""Plays README.md's example, line by line."""
import pathlib
import re

from harness import NODE_PORT, Client, run

README = pathlib.Path(__file__).resolve().parent.parent / "README.md"


def the_readmes_example_runs_as_shown(control):
    steps = re.findall(r"^(\w+) +([<>]) (.*)$", README.read_text(), re.MULTILINE)
    assert steps[-1] == ("ctl", "<", "ok diverged 5 of 6")
    nodes = {}
    for name, direction, line in steps:
        if name != "ctl" and name not in nodes:
            nodes[name] = Client(NODE_PORT)
        client = nodes.get(name, control)
        if direction == ">":
            client.write(line + "\n")
        else:
            assert client.read() == line, (name, line)
        if line == "error session_ended":
            assert nodes.pop(name).file.read() == ""
    assert [each.ping() for each in nodes.values()] == [[], [], []]  # Nothing was left out.


run([the_readmes_example_runs_as_shown])
