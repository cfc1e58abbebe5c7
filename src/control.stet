// A controller's connection. Each command is answered by any number of lines of data, and then one
// line that begins with `ok` or `error`.
import tasks
import server/config
import server/listener
import ./commands { Command }
import ./counterparts { Options }
import ./history
import ./ledger { Listed, is_held }
import ./message { MessageId, Word, max_line_size }
import ./relay { Hub, OpenSession, Quota, Refusal, wait_for_turn }
import ./replay { Recording, Report }
import ./sockets
import ./triggers { Trigger }
import ./wakeups { run_changed }
import ./wire

const max_command_size = 16 << 10
const chunk_size = 64 << 10

data BadHistory { line_number: Int }

// Another controller has reset the run during a wait, which is answered with this refusal.
data WaitOvertaken { refusal: Refusal }

pub fn handle_connection(edit connection: listener.Connection) {
  claim never uses Hub except [run]

  // Once a reset has ended a wait that had more behind it, no other command is carried out.
  claim before run { has_written_more never returned true }
  claim before run {
    after run failed e { e is not WaitOvertaken(_) or has_written_more called }
  }

  loop {
    connection.mark_idle()
    line = connection.read_line(max_command_size)
    command = commands.parse(line) else return connection.send(wire.bad_line)
    connection.read_timeout = sockets.read_timeout
    connection.idle_timeout = forever  // A controller may be silent for as long as its test runs.
    last_line = run(edit connection, command) catch e {
      match e {
        Refusal(refusal) => wire.refusal_line(refusal)
        WaitOvertaken(wait) => {
          reply = wire.refusal_line(wait.refusal)

          // The rest of the script was meant for the old run, and may be a killed test's.
          if has_written_more(connection) {
            return sockets.write_last(edit connection, reply + wire.refusal_line(:session_ended))
          }

          reply
        }
        // The rest of the history would be taken for commands, so the connection has to end.
        BadHistory(bad) => return connection.send("error bad_history {bad.line_number}\n")
        listener.EndReason(reason) => fail reason
      }
    }

    connection.send(last_line)
  }
}

// It reads to find out, since a peek can't tell input from its end. So if it's true, a byte is
// lost.
fn has_written_more(connection: listener.Connection) -> Bool {
  if connection.buffered_size() > 0 { return true }
  var arrived = List<u8>()
  Net.read_some(connection.socket, edit arrived, 1) is :ok(1)
}

// Returns the end of the reply. A long reply's earlier lines are sent along the way.
fn run(edit connection: listener.Connection, command: Command) -> Text {
  // A controller can't act as a node. The only session that it may close is its own crash's.
  claim never uses Hub.join
  claim never uses Hub.send
  claim never uses Hub.next_delivery
  claim never uses Hub.leave except [crash]
  claim never uses Hub.set_ready except [Hub.begin_crash, Hub.leave]

  // A run is only changed as the command says.
  claim before Hub.change_cuts(change) { command == :change_cuts(change) }
  claim before Hub.add_trigger(rule) { command == :add_trigger(rule) }
  claim before Hub.remove_trigger(number) { command == :remove_trigger(number) }
  claim before Hub.release(id) { command == :release(id) or command is :release_all }
  claim before Hub.drop(id) { command == :drop(id) }
  claim before Hub.begin_crash(name) { command == :crash(name) }
  claim before Hub.finish_crash(session) { Hub.begin_crash returned session }
  claim before Hub.start_replay(recording) { command == :replay(recording.counterparts.options) }
  claim before Hub.resume { command is :resume }
  claim before Hub.reset { command is :reset }

  // A command is only answered with `ok` if the relay accepted it.
  claim if succeeds {
    match command {
      :change_cuts(_) => Hub.change_cuts returned _
      :add_trigger(_) => Hub.add_trigger returned _
      :remove_trigger(_) => Hub.remove_trigger returned _
      :release(_) => Hub.release returned _
      :drop(_) => Hub.drop returned _
      :crash(_) => crash returned _
      :replay(_) => Hub.start_replay returned _
      :resume => Hub.resume returned _
      :reset => Hub.reset returned _
      else => true
    }
  }

  // What's written out is the relay's answer to that very command.
  claim before send_lines<history.Step>(_, steps, _) {
    command is :history(id) and Hub.history(id) returned steps
  }

  claim before Hub.clock(id) { command == :clock(id) }
  claim before Hub.counterpart(id) { command == :counterpart(id) }
  claim before send_listing(_, listing) {
    match command {
      :list_messages => Hub.list_messages returned listing
      :list_held => Hub.list_held returned listing
      else => Hub.reset returned listing
    }
  }

  claim before send_report(_, report) { Hub.replay_report returned report }

  match command {
    :list_messages => return send_listing(edit connection, Hub.list_messages())
    :list_held => return send_listing(edit connection, Hub.list_held())
    :wait_for_message(id, timeout) => return wait_for_message(edit connection, id, timeout)
    :reset => return send_listing(edit connection, Hub.reset())
    :change_cuts(change) => Hub.change_cuts(change)
    :list_cuts => return send_lines(edit connection, Hub.list_cuts(), cut => "{cut}\n")
    :add_trigger(rule) => return "ok {Hub.add_trigger(rule)}\n"
    :remove_trigger(number) => Hub.remove_trigger(number)
    :wait_for_trigger(number, times, timeout) =>
      return wait_for_trigger(edit connection, number, times, timeout)
    :release(id) => {
      Hub.release(id)
      let_receivers_take([id])
    }
    :release_all => return "ok {release_all()}\n"
    :drop(id) => Hub.drop(id)
    :crash(name) => return "ok {crash(name)}\n"
    :history(id) => return send_lines(edit connection, Hub.history(id), step => "{step}\n")
    :clock(id) => return "ok {Hub.clock(id).map(latest => "{latest}").join(" ")}\n"
    :replay(options) => start_replay(edit connection, options)
    :wait_for_replay(timeout) => {
      wait_until(edit connection, timeout, :no_replay, () => not Hub.is_replay_waiting())
      return send_report(edit connection, Hub.replay_report())
    }
    :counterpart(id) => return "ok {Hub.counterpart(id)}\n"
    :resume => let_receivers_take(Hub.resume())
  }

  "ok\n"
}

// Returns how many it released. There may be a million, so it lets other tasks run meanwhile.
fn release_all() -> Int {
  run_number = Hub.run_number()
  ids = Hub.releasable()
  var count = 0
  for id in ids {
    if not tasks.yield_now() { fail listener.EndReason.draining }
    if Hub.run_number() != run_number { break }   // Another controller has reset the run.
    Hub.release(id) catch :not_held { continue }  // Another controller has dealt with it.
    count += 1
  }

  let_receivers_take(ids)
  count
}

// Comes after messages are let go, or the next command could overtake them. It only waits for the
// relay's own tasks, and never for a node that is absent or behind.
fn let_receivers_take(ids: [MessageId]) {
  for id in ids {
    is_settled = run_changed.wait_until(forever, () => not Hub.is_about_to_deliver(id))
    if not is_settled or not tasks.yield_now() { fail listener.EndReason.draining }
  }
}

// Returns how many messages it dropped. It waits for the node's last lines to be handled, but never
// for the node itself.
fn crash(name: Word) -> Int {
  // It closes its own session and no other. In a panic, only the cleanup would close one.
  claim before OpenSession.new(session) { Hub.begin_crash returned session }
  claim if succeeds {
    Hub.leave.calls.size == 1
      and after Hub.begin_crash returned session { Hub.leave(session) called }
  }

  // It only returns once the crash is finished, or its session has been closed by a reset.
  claim if succeeds {
    Hub.finish_crash returned result
      or (result == 0 and (Hub.has_turn failed _ or Hub.finish_crash failed _))
  }

  session = Hub.begin_crash(name)
  _open = OpenSession(session)
  {
    if not wait_for_turn(session) { fail listener.EndReason.draining }
    Hub.finish_crash(session)
  } catch Refusal.session_ended {
    0  // Another controller has reset the run.
  }
}

fn wait_for_message(
  edit connection: listener.Connection,
  id: MessageId,
  timeout: Duration,
) -> Text {
  wait_until(
    edit connection,
    timeout,
    :no_such_message,
    () => Hub.fate(id) is some(fate) and not is_held(fate),
  )
  if Hub.fate(id) is some(fate) and not is_held(fate) { return "ok {wire.fate_text(fate)}\n" }
  fail Refusal.timed_out
}

fn wait_for_trigger(
  edit connection: listener.Connection,
  number: Int,
  times: Int,
  timeout: Duration,
) -> Text {
  wait_until(
    edit connection,
    timeout,
    :no_such_trigger,
    () => Hub.trigger(number) is not some(trigger) or trigger.fired >= times,
  )
  Trigger { fired, last_fired_on, .. } = Hub.trigger(number) else fail Refusal.no_such_trigger
  if fired >= times and last_fired_on is some(id) { return "ok {fired} {id}\n" }
  fail Refusal.timed_out
}

fn start_replay(edit connection: listener.Connection, options: Options) {
  quota = Quota {}
  var reader = history.Reader(quota.messages, quota.body_bytes)
  loop {
    connection.mark_idle()  // The time limit is for a stall within a line, and not between two.
    match reader.read_line(connection.read_line(max_line_size)) {
      :more => {}
      :complete => break
      :invalid => fail BadHistory { line_number: reader.steps.size + 1 }
    }
  }

  recording = Recording(reader.into_steps(), options)
  if not config.has_memory_for_growth() { fail Refusal.run_is_full }
  Hub.start_replay(recording)
}

fn send_report(edit connection: listener.Connection, report: Report) -> Text {
  _ = send_lines(edit connection, report.early, id => "early {id}\n")
  progress = "{report.done} of {report.total}"
  match report.status {
    :finished => "ok finished {progress}\n"
    :waiting(expected) => "expected {expected}\nok waiting {progress}\n"
    :diverged(expected, got) => {
      instead = match got {
        :sent(sent) => "{history.Step.sent(sent)}"
        :dropped(reason) => wire.fate_text(:dropped(reason))
      }

      "expected {expected}\ngot {instead}\nok diverged {progress}\n"
    }
  }
}

fn send_listing(edit connection: listener.Connection, listing: [Listed]) -> Text {
  send_lines(edit connection, listing, wire.listing_line)
}

fn send_lines<T>(edit connection: listener.Connection, items: [T], line_of: fn(T) -> Text) -> Text {
  var lines = ""
  for item in items {
    lines.add(line_of(item))
    if lines.size >= chunk_size {
      connection.send(replace(edit lines, ""))
      if not tasks.yield_now() { fail listener.EndReason.aborted }
    }
  }

  connection.send(lines)
  "ok {items.size}\n"
}

// Fails once the run has been reset, since the next one uses the same ids.
//
// A controller that has closed its sending side, as `nc` does, still gets its answer. The wait is
// in short parts, because a shutdown doesn't interrupt one.
fn wait_until(
  edit connection: listener.Connection,
  timeout: Duration,
  if_reset: Refusal,
  is_over: concurrent nonblocking fn() -> Bool,
) {
  run_number = Hub.run_number()
  connection.flush()
  deadline = Clock.monotonic() + timeout
  loop {
    if Hub.run_number() != run_number { fail WaitOvertaken { refusal: if_reset } }
    if is_over() or Clock.monotonic() >= deadline { return }
    if listener.is_draining() or tasks.is_canceled() { fail listener.EndReason.draining }
    _ = connection.wait_for(
      run_changed,
      min(deadline - Clock.monotonic(), 250ms),
      () => Hub.run_number() != run_number or is_over(),
    )
  }
}
