// Says which message of a new run stands for each recorded one. Messages are counted in tracks, and
// a track's Nth recorded message has its Nth new one as its counterpart.
import ./history { Step }
import ./ledger { Entry }
import ./message { Content, Message, MessageId, Word }

// Bodies are left out of the comparison if they hold times or random numbers.
pub type Comparison = exact | ignoring_bodies

pub type Treatment = compared | timed | passing

// The words after `replay`.
pub data Options { comparison: Comparison = :exact, kinds: Map<Word, Treatment> = Map() }

pub fn Options.treatment(self, kind: Word) -> Treatment { @kinds.get(kind) else :compared }

pub data Track { sender: Word, lane: Lane }
pub type Lane = compared | timed(receiver: Word, kind: Word) | passing

pub fn Options.track(self, sender: Word, content: Content) -> Track {
  lane: Lane = match @treatment(content.kind) {
    :compared => :compared
    :timed => :timed(content.receiver, content.kind)
    :passing => :passing
  }

  Track { sender, lane }
}

// Which messages are counted together, stated without the helpers that the code uses.
pub proof fn tracks_keep_kinds_apart(options: Options, x: Word, a: Content, y: Word, b: Content) {
  spec are_together = options.track(x, a) == options.track(y, b)
  claim match options.kinds.get(a.kind) {
    some(:timed) => are_together == (x == y and a.receiver == b.receiver and a.kind == b.kind)
    some(:passing) => options.track(x, a).lane is :passing
    else => are_together == (x == y and options.kinds.get(b.kind) is not some(:timed | :passing))
  }

  claim if options.track(x, a).lane is :passing { options.kinds.get(a.kind) == :passing }
}

// A history may have a million places, so those on one track share it.
pub data Place { track: Frozen<Track>, index: Size }

// Each sender's are in a list, by number. A map of ids took far more time and memory.
pub type Places { by_sender: Map<Word, List<Place>> = Map() }

pub fn Places.get(self, id: MessageId) -> read Place? {
  if id.number < 1 { return none }
  (try @by_sender.get(id.sender)).get(id.number - 1)
}

fn Places.add(edit self, id: MessageId, take place: Place) {
  claim (old self).get(id) is none and @get(id) == place
  claim every other: MessageId { other == id or @get(other) == (old self).get(other) }

  edit places = @by_sender.get_or_insert(id.sender, [])
  if id.number != places.size + 1 { panic("a history's reader has checked its numbers") }
  places.push(place)
}

// Just the messages that these steps send have places, each after the earlier ones on its track.
pub spec fn Places.are_for(self, steps: [Step], options: Options) -> Bool {
  (every id: MessageId {
    @get(id) is none or any step in steps { step is :sent(recorded) and recorded.id == id }
  })
    and every at, step in steps {
      if step is :sent(recorded) {
        @get(recorded.id) is some(place)
          and is_on(step, place.track.value, options)
          and place.index == count_on(steps[..at], place.track.value, options)
      }
    }
}

spec fn is_on(step: Step, track: Track, options: Options) -> Bool {
  step is :sent(recorded) and options.track(recorded.id.sender, recorded.content.value) == track
}

spec fn count_on(steps: [Step], track: Track, options: Options) -> Int {
  steps.count(step => is_on(step, track, options))
}

spec fn Places.are_distinct(self) -> Bool {
  every a: MessageId {
    if @get(a) is some(place) {
      place.track.sender == a.sender and every b: MessageId { a == b or @get(b) != place }
    }
  }
}

pub type Counterparts {
  pub readonly options: Options,
  pub readonly places: Places,          // of the recorded messages
  sent: Map<Track, List<Int>> = Map(),  // the numbers of the new run's messages
}
  claim @places.are_distinct()

spec fn Counterparts.sent_on(self, track: Track) -> [Int] {
  if @sent.get(track) is some(numbers) { numbers } else { [] }
}

// Each track has just the run's messages that belong on it, in the order that they were sent.
pub spec fn Counterparts.have_counted(self, entries: Map<MessageId, Entry>) -> Bool {
  every track: Track {
    numbers = @sent_on(track)
    (every j in 0..numbers.size {
      every i in 0..j { numbers[i] < numbers[j] }
    })
      and every number: Int {
        numbers.has(number)
          == (entries.get(MessageId { sender: track.sender, number }) is some(entry)
            and @options.track(track.sender, entry.content.value) == track
            and track.lane is not :passing)
      }
  }
}

pub spec fn Counterparts.have_counted_none(self) -> Bool {
  every track: Track { @sent_on(track).is_empty() }
}

pub fn Counterparts.new(steps: [Step], take options: Options) -> Counterparts {
  claim identical(result.options, options) and result.places.are_for(steps, options)
  claim result.have_counted_none()

  var places = Places {}, next_places = Map<Track, Place>()
  for at, step in steps {
    invariant places.are_for(steps[..at], options) and places.are_distinct()
    invariant every track, next in next_places { next.track.value == track }
    invariant every track: Track {
      (next_places.get(track)?.index else 0) == count_on(steps[..at], track, options)
    }

    invariant every id: MessageId {
      if places.get(id) is some(place) {
        next_places.get(place.track.value) is some(next) and place.index < next.index
      }
    }

    :sent(recorded) = step else continue
    track = options.track(recorded.id.sender, recorded.content.value)
    edit next =
      next_places.get_or_insert_by(track, () => Place { track: Frozen.of(track), index: 0 })
    places.add(recorded.id, next)
    next.index += 1
  }

  Counterparts { options, places }
}

// The message has joined the end of its own track, unless it's passing. No other track has changed.
pub spec fn Counterparts.have_added(
  self,
  was: Counterparts,
  id: MessageId,
  content: Content,
) -> Bool {
  identical(@options, was.options) and identical(@places, was.places) and every track: Track {
    if track == @options.track(id.sender, content) and track.lane is not :passing {
      @sent_on(track) == was.sent_on(track) + [id.number]
    } else {
      @sent_on(track) == was.sent_on(track)
    }
  }
}

// No counterpart is replaced, and a message only stands for a recorded one on its own track.
pub spec fn Counterparts.differ_only_by(
  self,
  was: Counterparts,
  id: MessageId,
  content: Content,
) -> Bool {
  every recorded: MessageId {
    @of(recorded) == was.of(recorded)
      or (was.of(recorded) is none
        and @of(recorded) == id
        and @options.kinds.get(content.kind) != :passing
        and @places.get(recorded)?.track.value == @options.track(id.sender, content))
  }
}

pub fn Counterparts.note_send(edit self, id: MessageId, content: Content) {
  claim @have_added(old self, id, content)
  claim @differ_only_by(old self, id, content)

  track = @options.track(id.sender, content)
  if track.lane is not :passing { @sent.get_or_insert(track, []).push(id.number) }
}

pub fn Counterparts.is_recorded(self, id: MessageId) -> Bool { @places.get(id) is not none }

pub fn Counterparts.is_set_aside(self, id: MessageId) -> Bool {
  @places.get(id) is some(place) and place.track.lane is :passing
}

// The counterpart of a recorded message, once that has been sent.
pub fn Counterparts.of(self, recorded: MessageId) -> MessageId? {
  claim if @places.get(recorded) is some(place)
      and @sent_on(place.track.value).get(place.index) is some(number) {
    result == MessageId { sender: recorded.sender, number }
  } else {
    result is none
  }

  place = try @places.get(recorded)
  numbers = try @sent.get(place.track.value)
  MessageId { sender: recorded.sender, number: try numbers.get(place.index) }
}

pub proof fn a_send_keeps_the_count(
  was: Counterparts,
  now: Counterparts,
  before: Map<MessageId, Entry>,
  after: Map<MessageId, Entry>,
  id: MessageId,
  content: Content,
) {
  require was.have_counted(before) and now.have_added(was, id, content)
  require after.get(id) is some(entry) and entry.content.value == content
  require every other: MessageId { other == id or after.get(other) == before.get(other) }
  require every other, _ in before { other.sender != id.sender or other.number < id.number }
  claim now.have_counted(after)
}

pub proof fn no_message_stands_for_two(
  counterparts: Counterparts,
  entries: Map<MessageId, Entry>,
  a: MessageId,
  b: MessageId,
) {
  require counterparts.have_counted(entries)
  claim if counterparts.of(a) is some(id) and counterparts.of(b) == id { a == b }
}
