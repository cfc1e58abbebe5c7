// Every way that a node's connection ends, once it has a session.
import net
import tasks
import server/listener
import ./last_input { LastInput }
import ./relay { Hub, OpenSession, Refusal, wait_for_turn }
import ./requests
import ./sessions { Session }
import ./sockets { Poll }
import ./wakeups { change_for }
import ./wire

// How long an ended node whose system has everything may be silent, before it's closed.
const max_silence = 60s

pub type Ending =
  | bad_line
  | line_too_long
  // A newer connection, a crash or a reset came, with this much of a write still to go.
  | session_ended(unwritten: List<u8>)
  // The node has read nothing for too long, though it may still be writing.
  | stalled
  // The node has gone or has stopped within a line, or the relay is shutting down.
  | lost(listener.EndReason)

// Each ending closes the session before it writes anything, since a node that has stopped reading
// mustn't keep its next connection waiting.
pub fn finish(edit connection: listener.Connection, take open: OpenSession, ending: Ending) {
  Hub.set_ready(open.session, false)
  match ending {
    :bad_line => {
      open.close()
      sockets.write_last(edit connection, wire.bad_line)
    }
    :line_too_long => {
      open.close()
      sockets.write_last(edit connection, wire.line_too_long)
    }
    :session_ended(unwritten) => {
      record_last_lines(arrived_input(connection), open.session)
      open.close()
      sockets.write_last(edit connection, concat([unwritten, wire.refusal_line(:session_ended)]))
      wait_for_silence(edit connection)
    }
    :stalled => {
      record_last_lines(outlast_writing(connection, open.session), open.session)
      open.close()
      fail listener.EndReason.aborted
    }
    :lost(reason) => {
      record_last_lines(arrived_input(connection), open.session)
      open.close()
      fail reason
    }
  }
}

fn arrived_input(connection: listener.Connection) -> LastInput {
  var input = LastInput(connection)
  _ = input.read_arrived()
  input
}

// Handles the whole lines, up to the first bad one. They count even if a shutdown has run out of
// time and canceled this task, which may have been before the session's turn came.
fn record_last_lines(take input: LastInput, session: Session) {
  tasks.uncanceled(forever, () => {
    _ = wait_for_turn(session) catch Refusal(_) { return }  // A reset discards them.
    while input.handle_line(line => requests.record_unanswered(line, session)) is :handled {}
  })
}

// Handles a stalled node's lines for as long as it goes on writing, and then resets its connection.
// Returns the input that it hasn't handled by then.
//
// Reading comes before each line, because a node that closes discards what it has yet to transmit.
fn outlast_writing(connection: listener.Connection, session: Session) -> LastInput {
  var input = LastInput(connection), poll = Poll(connection.socket, :more_input)
  loop {
    match input.read_arrived() {
      :nothing => {}
      :more => poll.note_progress()
      :over => break
    }

    if poll.has_timed_out() or not Hub.is_current(session) or listener.is_draining() { break }
    match input.handle_line(line => requests.record_unanswered(line, session)) {
      :handled => {}
      :refused => break
      :unfinished => tasks.cancel_on_wake(change_for(session.number), () => {
        poll.wait(is_reading: true, is_writing: false)
      })
    }
  }

  // This can't be left for later, or writes would succeed that nothing reads.
  net.reset(connection.socket)
  input
}

// An ended node doesn't know it until it has read its last lines, so it may go on writing. Once its
// system has them all, that's the only sign that it's still reading.
fn wait_for_silence(edit connection: listener.Connection) {
  connection.idle_timeout = max_silence
  connection.evict_when_full = :any_idle
  loop {
    connection.skip(connection.buffered_size())
    connection.mark_idle()
    connection.fill_buffer() catch :closed | :idle { return }
  }
}
