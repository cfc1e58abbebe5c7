// Starting and ending a replay, and reporting on it.
part of relay

pub fn Relay.start_replay(edit self, take recording: Recording) fails Refusal {
  claim if not (old @ledger.entries).is_empty() {
    fails :run_has_begun
  } else if recording.steps.last() is some(last) and recording.is_passing(last) {
    fails :last_step_passes
  } else {
    succeeds
  }

  claim if fails { identical(self, old self) }
  claim if succeeds { @replay is some(replay) and replay.is_for(recording) }

  if not @ledger.entries.is_empty() { fail :run_has_begun }
  @replay = Replay.of(recording) else fail :last_step_passes
}

pub fn Relay.is_replay_waiting(self) -> Bool {
  claim result == (@replay_report() returns report and report.status is :waiting(_))

  @replay is some(replay) and replay.status(@ledger) is :waiting(_)
}

pub fn Relay.replay_report(self) -> Report fails Refusal {
  claim succeeds == (@replay is not none)
  claim if succeeds and @replay is some(replay) {
    (result.status is :finished)
      == every step in replay.steps { has_happened(step, @ledger.entries, replay.counterparts) }
  }

  // Otherwise it names the first step that hasn't happened.
  claim if succeeds
      and @replay is some(replay)
      and result.status is :waiting(step) | :diverged(step, _) {
    replay.steps.get(result.done) == step
      and not has_happened(step, @ledger.entries, replay.counterparts)
      and every at in 0..result.done {
        has_happened(replay.steps[at], @ledger.entries, replay.counterparts)
      }
  }

  // It has diverged just if something else happened in that step's place, and it says what.
  claim if succeeds and @replay is some(replay) {
    result.total == replay.steps.size and match result.status {
      :finished => result.done == result.total
      :waiting(step) => happened_instead(step, @ledger.entries, replay.counterparts) is none
      :diverged(step, got) => happened_instead(step, @ledger.entries, replay.counterparts) == got
    }
  }

  (@replay else fail :no_replay).report(@ledger)
}

pub fn Relay.counterpart(self, recorded: MessageId) -> MessageId fails Refusal {
  claim if @replay is not some(replay) {
    fails :no_replay
  } else if replay.counterparts.places.get(recorded)?.track.lane is none | some(:passing) {
    fails :no_such_message
  } else if replay.counterparts.of(recorded) is some(id) {
    succeeds and result == id
  } else {
    fails :not_yet_sent
  }

  replay = @replay else fail :no_replay
  counterparts = replay.counterparts
  if not counterparts.is_recorded(recorded) or counterparts.is_set_aside(recorded) {
    fail :no_such_message
  }

  counterparts.of(recorded) else fail :not_yet_sent
}

// Ends a replay, so that the messages which it kept back can go. Returns those that are for ready
// nodes, in the order that each will take them.
pub fn Relay.resume(edit self) -> List<MessageId> fails Refusal {
  claim succeeds == (old @replay is not none) and @replay is none

  // The lines keep their order, and lose just the messages that are no longer queued.
  claim if fails { identical(self, old self) }
  claim if succeeds {
    every name: Word {
      @queues.line(name) == (old @queues).line(name).filter(id => @ledger.fate(id) == :queued)
    }
  }

  if @replay is none { fail :no_replay }
  @replay = none

  // What the replay delivered is still in the lines, where it would pass for a backlog.
  @queues.retain_queued(@ledger)
  @wake_everyone()
  @sessions.ready.keys().flat_map(name => @queues.list(name))
}
