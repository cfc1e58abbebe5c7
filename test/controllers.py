#!/usr/bin/env python3
"""Controllers' waits on real sockets, and the scripts behind those that a reset ends."""
import socket
import time

from harness import CONTROL_PORT, Client, node, run, within

SCRIPT = "on a b x notify\nwait trigger 1 1 60000\nisolate a\ncut c d"


def the_new_run_has_no_cuts(control):
    time.sleep(0.5)
    assert control.ask("cuts") == ["ok 0"]
    a, b = node("a"), node("b")
    a.write("send b x\n")
    assert b.read() == "message a:1 x"


def a_killed_tests_script_leaves_the_next_test_alone(control):
    killed = Client(CONTROL_PORT)
    assert killed.ask(SCRIPT) == ["ok 1"]
    killed.leave("")
    assert control.ask("reset") == ["ok 0"]
    the_new_run_has_no_cuts(control)


def only_a_controller_that_had_written_more_is_closed(control):
    scripted, waiter = Client(CONTROL_PORT), Client(CONTROL_PORT)
    assert waiter.ask("cuts\nwait message a:1 60000") == ["ok 0"]  # So its wait has begun.
    assert scripted.ask(SCRIPT) == ["ok 1"]
    assert control.ask("reset") == ["ok 0"]
    the_new_run_has_no_cuts(control)
    assert scripted.file.read() == "error no_such_trigger\nerror session_ended\n"
    assert waiter.read() == "error no_such_message"
    assert waiter.ask("cuts") == ["ok 0"]


def a_script_goes_on_after_its_own_reset(control):
    control.write("wait message a:1 100\nreset\ncut a b\ncuts\n")
    assert [control.read() for _ in range(5)] == ["error timed_out", "ok 0", "ok", "cut a b", "ok 1"]


def a_controller_that_stops_writing_still_gets_its_answer(_control):
    control = Client(CONTROL_PORT)
    control.write("wait message a:1 5000\n")
    control.socket.shutdown(socket.SHUT_WR)
    time.sleep(0.3)
    a = node("a")
    a.ask("send a self", "message")
    assert control.read() == "ok delivered"


def a_wait_for_a_trigger_that_has_fired_more_often_ends_at_once(control):
    control.ask("on a b x notify")
    assert node("a").flood("send b x\n", 3) == "sent a:3"
    assert within(4, lambda: control.ask("wait trigger 1 2 5000")) == ["ok 3 a:3"]


run([
    a_killed_tests_script_leaves_the_next_test_alone,
    only_a_controller_that_had_written_more_is_closed,
    a_script_goes_on_after_its_own_reset,
    a_controller_that_stops_writing_still_gets_its_answer,
    a_wait_for_a_trigger_that_has_fired_more_often_ends_at_once,
])
