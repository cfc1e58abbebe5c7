// The state that all connections share: which nodes are connected, and which message goes next.
// It's edited in place, where a panic would end the process, so main.stet rules panics out.
part relay/connections, relay/sending, relay/delivering, relay/faults, relay/listings, relay/replays

import ./counterparts { a_send_keeps_the_count }
import ./cuts { Cut, CutChange }
import ./history { Step }
import ./ledger { Entry, Fate, Ledger, Listed, Verdict, is_held, queued_count, verdict_behind }
import ./message { Content, Message, MessageId, Word }
import ./queues { Queues }
import ./replay { Recording, Replay, Report, happened_instead, has_happened }
import ./sessions { Session, Sessions }
import ./triggers { Rule, Trigger, Triggers }
import ./wakeups { change_for, news_for, run_changed }

// How much one run may hold. Each message has a vector clock, whose size is the number of nodes.
pub data Quota {
  nodes: Size = 128,
  messages: Size = 1_000_000,
  body_bytes: Size = 1 << 30,
  cuts: Size = 1_000,
  triggers: Size = 1_000,
}

pub type Refusal =
  | too_many_nodes
  | run_is_full
  | session_ended
  | timed_out
  | too_many_cuts
  | no_such_cut
  | too_many_triggers
  | no_such_trigger
  | not_held
  | no_such_message
  | run_has_begun
  | last_step_passes
  | no_replay
  | not_yet_sent

pub shared port Hub = Relay {
  reset,
  run_number,

  // relay/connections.stet
  join,
  leave,
  is_current,
  has_turn,
  set_ready,
  begin_crash,
  finish_crash,

  // relay/sending.stet
  send,
  memory_to_keep_free,

  // relay/delivering.stet
  next_delivery,
  last_sequence,
  has_news,
  is_about_to_deliver,

  // relay/faults.stet
  change_cuts,
  list_cuts,
  add_trigger,
  remove_trigger,
  trigger,
  release,
  releasable,
  drop,

  // relay/listings.stet
  fate,
  list_messages,
  list_held,
  history,
  clock,

  // relay/replays.stet
  start_replay,
  is_replay_waiting,
  replay_report,
  counterpart,
  resume,
}

pub type Relay {
  quota: Quota,
  ledger: Ledger = Ledger.new(),
  triggers: Triggers = Triggers.new(),
  replay: Replay? = none,  // stays in force after it finishes or diverges, until `resume`
  body_bytes: Size = 0,
  queues: Queues = Queues.new(),
  sessions: Sessions = Sessions.new(),
  reset_count: Int = 0,
}
  // --- The run ---
  claim @body_bytes == @ledger.entries.values().sum(entry => entry.content.body.size)
  claim @ledger.entries.size <= @quota.messages and @body_bytes <= @quota.body_bytes
  claim @sessions.current.size <= @quota.nodes
  claim every method { @quota == old @quota }
  claim every method except [reset] { @reset_count == old @reset_count }

  // --- Sessions ---

  // A session only ends by a newer one, which may be a crash's, or a reset, and then it never comes
  // back.
  claim every method { old @sessions.last_number <= @sessions.last_number }
  claim every method except [join, begin_crash, reset] {
    identical(@sessions.current, old @sessions.current)
  }

  // Only its own task or a reset closes a session.
  claim every method except [join, begin_crash, leave, reset] {
    identical(@sessions.open, old @sessions.open)
  }

  // A session that is closed stays so, and `send` and `next_delivery` refuse it for good.
  claim every method {
    every session: Session {
      if session.number <= old @sessions.last_number and @sessions.is_open(session) {
        (old @sessions).is_open(session)
      }
    }
  }

  // --- Messages ---

  // Only a reset forgets a message, or what became of it.
  claim every method except [reset] {
    every id, was in old @ledger.entries {
      @ledger.entries.get(id) is some(now) and (is_held(was.fate) or now.fate == was.fate)
    }
  }

  // No message is altered, and the timeline only grows at its end.
  claim every method except [reset] {
    every id, was in old @ledger.entries { @ledger.entries.get(id)?.content == was.content }
  }

  claim every method except [reset] {
    old @ledger.timeline.events.size <= @ledger.timeline.events.size
      and every at, was in old @ledger.timeline.events { @ledger.timeline.events[at] == was }
  }

  // Nothing is delivered, or dropped, behind the back of a node or a controller.
  claim every method except [send, next_delivery, release, drop, finish_crash, reset] {
    identical(@ledger.entries, old @ledger.entries)
  }

  // --- Cuts and triggers ---

  // Only a controller or a trigger makes or heals a cut. `send` says what a trigger may do.
  claim every method except [change_cuts, send, reset] { identical(@ledger.cuts, old @ledger.cuts) }

  claim every method except [send, add_trigger, remove_trigger, reset] {
    identical(@triggers, old @triggers)
  }

  // A message that a trigger holds stays held until a controller releases or drops that message.
  claim every method except [release, drop, reset] {
    every id, was in old @ledger.entries {
      if was.fate is :held(_) { @ledger.fate(id) == was.fate }
    }
  }

  // --- Receivers' lines ---

  // Every queued message is in its receiver's line.
  claim every id, entry in @ledger.entries {
    if entry.fate is :queued { @queues.line(entry.content.receiver).has(id) }
  }

  // Each line is in the order that its messages were sent or released.
  claim every name: Word { is_in_sequence(@queues.line(name), @ledger.entries) }

  claim every method except [send, release, next_delivery, finish_crash, resume, reset] {
    identical(@queues, old @queues)
  }

  // --- Replays ---

  // Only a controller begins a replay.
  claim every method except [start_replay] { old @replay is not none or @replay is none }

  // A replay stays in force until a controller ends it.
  claim every method except [start_replay, resume, reset] {
    if old @replay is some(was) {
      @replay is some(now)
        and now.steps == was.steps
        and identical(now.counterparts.options, was.counterparts.options)
        and identical(now.counterparts.places, was.counterparts.places)
    }
  }

  // A replay is at the first step that hasn't happened again.
  claim if @replay is some(replay) { replay.is_in_step(@ledger.entries) }

  // That step's counterpart is the only message that may be delivered, besides passing ones.
  claim every method {
    if old @replay is some(replay) {
      every id, now in @ledger.entries {
        if now.fate == :delivered and (old @ledger.entries).get(id)?.fate != :delivered {
          replay.delivers_next(id) or replay.lets_pass(now.content.value)
        }
      }
    }
  }

  // A replay has counted every new message, so `no_message_stands_for_two` applies to it.
  claim if @replay is some(replay) { replay.counterparts.have_counted(@ledger.entries) }

  // Only a send gives a recorded message its counterpart.
  claim every method except [start_replay, resume, reset, send] {
    identical(@replay?.counterparts, old @replay?.counterparts)
  }

  // --- A replay's lines of passing messages ---

  // They have the queued passing messages, and none of another kind.
  claim if @replay is some(replay) {
    every id, entry in @ledger.entries {
      if entry.fate is :queued and replay.lets_pass(entry.content.value) {
        replay.passing.line(entry.content.receiver).has(id)
      }
    }
  }

  claim if @replay is some(replay) {
    every name: Word {
      every id in replay.passing.line(name) {
        @ledger.entries.get(id) is some(entry) and replay.lets_pass(entry.content.value)
      }
    }
  }

  // They're in the order that their messages were sent or released.
  claim if @replay is some(replay) {
    every name: Word { is_in_sequence(replay.passing.line(name), @ledger.entries) }
  }

  claim every method except [
    start_replay,
    send,
    release,
    next_delivery,
    finish_crash,
    resume,
    reset,
  ] { identical(@replay?.passing, old @replay?.passing) }

// None of them is held by a trigger, so no release will move one to the end.
spec fn is_in_sequence(line: [MessageId], entries: Map<MessageId, Entry>) -> Bool {
  (every id in line {
    entries.get(id) is some(entry) and entry.fate is not :held(_)
  })
    and every j in 0..line.size {
      every i in 0..j { entries[line[i]].sequence <= entries[line[j]].sequence }
    }
}

pub fn Relay.new(quota: Quota = Quota {}) -> Relay { Relay { quota } }

// Wakes whoever is waiting for the run to move on.
fn Relay.announce_progress(self) {
  if @due_receiver() is some(name) { news_for(name).wake_all() }
  run_changed.wake_all()
}

// The node that a replay's next message is for, if that message is ready to go.
fn Relay.due_receiver(self) -> read Word? {
  (try (try @replay).due_entry(@ledger)).content.receiver
}

fn Relay.wake_everyone(self) {
  for name, _ in @sessions.current { news_for(name).wake_all() }
  run_changed.wake_all()
}

// Every run uses the same message ids, so check this before using one from before a wait.
pub fn Relay.run_number(self) -> Int { @reset_count }

// Forgets this run and disconnects its nodes. Returns the messages that it drops, since this is the
// last chance to list them.
pub fn Relay.reset(edit self) -> List<Listed> {
  claim @run_number() > (old self).run_number()
  claim every item in (old @ledger).list_held() {
    result.has(Listed { message: item.message, fate: :dropped(:reset) })
  }

  claim result.size == (old @ledger).list_held().size

  // Nothing of the old run is left to act on the new one.
  claim @ledger.entries.is_empty() and @ledger.cuts.is_empty()
  claim @triggers.by_number.is_empty() and @replay is none
  claim every name: Word { @queues.line(name).is_empty() }
  claim every session: Session {
    not @sessions.is_current(session) and not @sessions.is_open(session)
  }

  dropped =
    @ledger.list_held().map(item => Listed { message: item.message, fate: :dropped(:reset) })
  @wake_everyone()
  @sessions.close_all()
  @reset_count += 1
  self = Relay { quota: @quota, sessions: @sessions, reset_count: @reset_count }
  dropped
}
