// The sends and deliveries of a run, in order, each with a vector clock. An event is known by its
// position, which also serves as the time on its node's clock.
import ./message { MessageId, Word }

pub data Event {
  node: Word,
  message: MessageId,
  source: Size?,      // for a delivery, the event that sent the message
  previous: Size?,    // the node's event before this one
  column: Size,       // the node's place in every clock
  clock: List<Size>,  // for each node, one more than its latest event that this one could know of
}

pub type Timeline { pub readonly events: List<Event> = [], latest: Map<Word, Size> = Map() }
  claim every at in 0..@events.size { is_linked(@events, at) }
  claim every at in 0..@events.size { is_stamped(@events, at) }
  claim every event in @events {
    event.source is not some(sent_at) or is_send(@events, sent_at)
  }
  claim every event in @events { event.column < @latest.size }
  claim every i in 0..@events.size {
    every j in 0..@events.size {
      (@events[i].node == @events[j].node) == (@events[i].column == @events[j].column)
    }
  }

  claim every node, at in @latest { at < @events.size and @events[at].node == node }
  claim every at in 0..@events.size { @latest.get(@events[at].node) is some(last) and at <= last }

// Lamport's "happened before", or the same event. This is what "could have influenced" means, and
// it doesn't look at the clocks: there's a chain of events from `cause` to `effect`, in which each
// is followed by a later one at the same node, or by the delivery of the message that it sent.
pub spec fn leads_to(events: [Event], cause: Int, effect: Int) -> Bool {
  decreases effect

  0 <= cause <= effect < events.size
    and (cause == effect or any step in cause..effect {
      (events[step].node == events[effect].node or events[effect].source == step)
        and leads_to(events, cause, step)
    })
}

pub spec fn is_send(events: [Event], at: Int) -> Bool {
  events.get(at) is some(event) and event.source is none
}

pub fn Timeline.new() -> Timeline { Timeline {} }

// Adds a send, or a delivery if there's a `source`, and returns its position.
pub fn Timeline.record(edit self, node: Word, message: MessageId, source: Size?) -> Size {
  proved require if source is some(sent_at) { is_send(@events, sent_at) }
  claim result == old @events.size and @events.size == result + 1
  claim every at in 0..result { @events[at] == (old @events)[at] }
  claim @events[result].node == node and @events[result].message == message
  claim @events[result].source == source

  at = @events.size
  previous = @latest.get(node)
  column = if previous is some(before) { @events[before].column } else { @latest.size }
  clock = merged_clock(@events, previous, source, column)
  @events.push(Event { node, message, source, previous, column, clock })
  @latest[node] = at
  at
}

// The positions of all the events that lead to this one, in order. It's the last of them.
pub fn Timeline.past(self, effect: Size) -> List<Size> {
  proved require effect < @events.size
  claim every cause: Size { result.has(cause) == leads_to(@events, cause, effect) }
  claim every j in 0..result.size {
    every i in 0..j { result[i] < result[j] }
  }

  claim result.last() == effect

  clock = @events[effect].clock
  var causes = List<Size>()
  for cause in 0..effect + 1 {
    invariant every each: Size {
      causes.has(each) == (each < cause and leads_to(@events, each, effect))
    }

    proof clocks_are_exact(self, cause, effect)
    if cause < time_of(clock, @events[cause].column) { causes.push(cause) }
  }

  causes
}

// The position of each node's latest event that leads to this send. They're all sends, since that's
// the only way for a chain to leave a node.
pub fn Timeline.latest_causes(self, effect: Size) -> List<Size> {
  proved require is_send(@events, effect)
  claim every cause in result { is_send(@events, cause) and leads_to(@events, cause, effect) }
  claim every j in 0..result.size {
    every i in 0..j { @events[result[i]].node != @events[result[j]].node }
  }

  claim every cause: Size {
    if leads_to(@events, cause, effect) {
      any latest in result {
        @events[latest].node == @events[cause].node and cause <= latest
      }
    }
  }

  clock = @events[effect].clock
  prove every column in 0..clock.size {
    at = clock[column] - 1
    at < 0 or (is_send(@events, at) and @events[at].column == column)
  } by {
    times_name_sends(self, effect, column)
  }

  prove every cause in 0..@events.size {
    leads_to(@events, cause, effect) == (cause < time_in(clock, @events[cause].column))
  } by {
    clocks_are_exact(self, cause, effect)
  }

  // A time of 0 means that nothing is known of that node.
  clock.filter_map(time => Size.of(time - 1))
}

// A clock has no place for a node that came later.
fn time_of(clock: [Size], column: Size) -> Size { clock.get(column) else 0 }

// The clock for the next event: the later of two clocks' times for each node, and a tick for its
// own.
fn merged_clock(events: [Event], previous: Size?, source: Size?, column: Size) -> List<Size> {
  proved require if previous is some(at) { at < events.size }
  proved require if source is some(at) { at < events.size }
  claim every other: Size {
    time_in(result, other)
      == if other == column {
        events.size + 1
      } else {
        max(known_at(events, previous, other), known_at(events, source, other))
      }
  }

  own = clock_at(events, previous)
  heard = clock_at(events, source)
  List.filled_by(max(column + 1, max(own.size, heard.size)), other => {
    if other == column { events.size + 1 } else { max(time_of(own, other), time_of(heard, other)) }
  })
}

fn clock_at(events: [Event], position: Size?) -> [Size] {
  proved require if position is some(at) { at < events.size }

  if position is some(at) { events[at].clock } else { [] }
}

spec fn time_in(clock: [Size], column: Int) -> Int { clock.get(column) else 0 }

spec fn known_at(events: [Event], position: Size?, column: Int) -> Int {
  if position is some(at) and at < events.size { time_in(events[at].clock, column) } else { 0 }
}

// The event's `previous` is right, and its `source` is earlier.
spec fn is_linked(events: [Event], at: Int) -> Bool {
  event = events.get(at) else return false
  (event.source is not some(sent_at) or sent_at < at)
    and (event.previous is not some(before) or (before < at and events[before].node == event.node))
    and every earlier in 0..at {
      if events[earlier].node == event.node { event.previous is some(last) and earlier <= last }
    }
}

spec fn is_stamped(events: [Event], at: Int) -> Bool {
  event = events.get(at) else return false
  every column: Size {
    time_in(event.clock, column)
      == if column == event.column {
        at + 1
      } else {
        max(known_at(events, event.previous, column), known_at(events, event.source, column))
      }
  }
}

// One look at a clock says whether there's a chain.
proof fn clocks_are_exact(timeline: Timeline, cause: Size, effect: Size) {
  require cause < timeline.events.size and effect < timeline.events.size
  claim leads_to(timeline.events, cause, effect)
    == (cause < time_in(timeline.events[effect].clock, timeline.events[cause].column))
  decreases effect

  events = timeline.events
  event = events[effect]
  if event.previous is some(before) { clocks_are_exact(timeline, cause, before) }
  if event.source is some(sent_at) { clocks_are_exact(timeline, cause, sent_at) }
}

// A time on a clock stands for an event of that column's node: the clock's own, or else a send.
proof fn times_name_sends(timeline: Timeline, effect: Size, column: Size) {
  require effect < timeline.events.size

  spec at = time_in(timeline.events[effect].clock, column) - 1
  claim if at >= 0 {
    at <= effect
      and timeline.events[at].column == column
      and (at == effect or is_send(timeline.events, at))
  }

  decreases effect

  event = timeline.events[effect]
  if event.previous is some(before) { times_name_sends(timeline, before, column) }
  if event.source is some(sent_at) { times_name_sends(timeline, sent_at, column) }
}
