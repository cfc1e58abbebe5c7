// What a shutdown waits for, and what it prints.
import server/scenarios { checkpoint, send_sigterm }
import ../main { command, dial_in, take_over_a, with_relay, write_while_behind }

test "a shutdown doesn't wait for an idle node or a waiting controller" with scenarios {
  with_relay(() => {
    dial_in(["a"])
    expect command("wait message a:1 60000") == ""
    since = checkpoint()
    send_sigterm()
    expect since.exit_codes() == [0]
    expect checkpoint().at - since.at < 1000
  })
}

test "a shutdown doesn't wait for an ended node that has been given everything" with scenarios {
  with_relay(() => {
    dial_in(["a"])
    _ = take_over_a(:crash)
    since = checkpoint()
    send_sigterm()
    expect since.exit_codes() == [0]
    expect checkpoint().at - since.at < 1000
  })
}

test "a shutdown lists the last messages of a node that has stopped reading" with scenarios {
  with_relay(() => {
    a = write_while_behind("send c x\n".repeat(2000))
    since = checkpoint()
    send_sigterm()
    expect since.exit_codes() == [0]
    expect since.output().count(" c x held queued") == 2000
    expect since.output().contains("message a:1 c x held queued\nmessage a:2 c x held queued\n")
    Net.close(a)
  })
}
