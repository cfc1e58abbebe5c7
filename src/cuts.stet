// The ways that the network can be split, and which messages each of them stops.
import ./message { Word, parse_word }

// Picks out a node or a kind of message. `*` stands for any.
pub type Selector = anything | exactly(Word)

// An isolated group is also cut off from nodes that dial in later.
pub type Cut = one_way(from: Selector, to: Selector) | isolated(group: Set<Word>)

pub type CutChange = make(Cut) | heal(Cut) | heal_all

pub fn Selector.matches(self, word: Word) -> Bool {
  match self {
    :anything => true
    :exactly(wanted) => word == wanted
  }
}

pub fn Cut.stops(self, sender: Word, receiver: Word) -> Bool {
  match self {
    :one_way(from, to) => sender != receiver and from.matches(sender) and to.matches(receiver)
    :isolated(group) => group.has(sender) != group.has(receiver)
  }
}

// What each cut means to a controller, stated without the helpers that the code uses.
pub proof fn cuts_stop_just_what_they_name(a: Word, b: Word, group: Set<Word>, x: Word, y: Word) {
  claim Cut.one_way(:exactly(a), :exactly(b)).stops(x, y) == (x == a and y == b and a != b)
  claim Cut.one_way(:exactly(a), :anything).stops(x, y) == (x == a and y != a)
  claim Cut.one_way(:anything, :exactly(b)).stops(x, y) == (x != b and y == b)
  claim Cut.one_way(:anything, :anything).stops(x, y) == (x != y)
  claim Cut.isolated(group).stops(x, y)
    == ((group.has(x) and not group.has(y)) or (group.has(y) and not group.has(x)))
}

pub spec fn CutChange.makes(self, cut: Cut) -> Bool { self is :make(made) and cut == made }

pub spec fn CutChange.heals(self, cut: Cut) -> Bool {
  self is :heal_all or (self is :heal(healed) and cut == healed)
}

pub fn parse_selector(text: Str) -> Selector? {
  if text == "*" { :anything } else { :exactly(try parse_word(text)) }
}

pub fn parse_change(words: [Str]) -> CutChange? {
  match words {
    ["heal", "all"] => :heal_all
    ["heal", ..] => :heal(try parse_cut(words[1..]))
    else => :make(try parse_cut(words))
  }
}

fn parse_cut(words: [Str]) -> Cut? {
  match words {
    // A node always hears itself, so `cut a a` can only be a mistake.
    ["cut", from, to] if from != to or from == "*" =>
      :one_way(try parse_selector(from), try parse_selector(to))
    ["isolate", _, ..] => {
      var group = Set<Word>()
      for name in words[1..] { group.add(try parse_word(name)) }
      :isolated(group)
    }
    else => none
  }
}

pub Selector is Shown {
  fn text(self) -> Text {
    match self {
      :anything => "*"
      :exactly(word) => "{word}"
    }
  }
}

// The command that makes this cut.
pub Cut is Shown {
  fn text(self) -> Text {
    match self {
      :one_way(from, to) => "cut {from} {to}"
      :isolated(group) => "isolate {group.keys().join(" ")}"
    }
  }
}

fn parse_line(line: Str) -> CutChange? { parse_change(line.words().list()) }

expect parse_line("cut a *") == :make(:one_way(:exactly("a"), :anything))
expect parse_line("heal isolate a b") == parse_line("heal isolate b a b")
expect parse_line(each("cut a", "cut a a", "cut a b c", "isolate", "isolate *", "heal")) is none
