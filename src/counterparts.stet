// Says which message of a new run stands for each recorded one. Messages are counted in tracks, and
// a track's Nth recorded message has its Nth new one as its counterpart.
import ./history { Step }
import ./message { Content, Message, MessageId, Word }

// Bodies are left out of the comparison if they hold times or random numbers.
pub type Comparison = exact | ignoring_bodies

pub type Treatment = compared | timed | passing

// The words after `replay`.
pub data Options { comparison: Comparison = :exact, kinds: Map<Word, Treatment> = Map() }

pub fn Options.treatment(self, kind: Word) -> Treatment { @kinds.get(kind) else :compared }

type Track = compared(sender: Word) | timed(sender: Word, receiver: Word, kind: Word) | passing

fn Options.track(self, sender: Word, content: Content) -> Track {
  match @treatment(content.kind) {
    :compared => :compared(sender)
    :timed => :timed(sender, content.receiver, content.kind)
    :passing => :passing
  }
}

// A history may have a million places, so those on one track share it.
data Place { track: Frozen<Track>, index: Size }

// Each sender's are in a list, by number. A map of ids took far more time and memory.
type Places { by_sender: Map<Word, List<Place>> = Map() }

fn Places.get(self, id: MessageId) -> read Place? {
  if id.number < 1 { return none }
  (try @by_sender.get(id.sender)).get(id.number - 1)
}

fn Places.add(edit self, id: MessageId, take place: Place) {
  edit places = @by_sender.get_or_insert(id.sender, [])
  if id.number != places.size + 1 { panic("a history's reader has checked its numbers") }
  places.push(place)
}

pub type Counterparts {
  pub readonly options: Options,
  places: Places,                       // of the recorded messages
  sent: Map<Track, List<Int>> = Map(),  // the numbers of the new run's messages
}

pub fn Counterparts.new(steps: [Step], take options: Options) -> Counterparts {
  var places = Places {}, next_places = Map<Track, Place>()
  for step in steps {
    :sent(recorded) = step else continue
    track = options.track(recorded.id.sender, recorded.content.value)
    edit next =
      next_places.get_or_insert_by(track, () => Place { track: Frozen.of(track), index: 0 })
    places.add(recorded.id, next)
    next.index += 1
  }

  Counterparts { options, places }
}

pub fn Counterparts.note_send(edit self, id: MessageId, content: Content) {
  track = @options.track(id.sender, content)
  if track is not :passing { @sent.get_or_insert(track, []).push(id.number) }
}

pub fn Counterparts.is_recorded(self, id: MessageId) -> Bool { @places.get(id) is not none }

pub fn Counterparts.is_set_aside(self, id: MessageId) -> Bool {
  @places.get(id) is some(place) and place.track.value is :passing
}

// The counterpart of a recorded message, once that has been sent.
pub fn Counterparts.of(self, recorded: MessageId) -> MessageId? {
  place = try @places.get(recorded)
  numbers = try @sent.get(place.track.value)
  MessageId { sender: recorded.sender, number: try numbers.get(place.index) }
}
