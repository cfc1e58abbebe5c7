// The commands that a controller may give, and how they are read from a line.
import ./counterparts { Comparison, Options, Treatment }
import ./cuts { CutChange }
import ./message { MessageId, Word, parse_id, parse_positive, parse_word }
import ./triggers { Rule }

const max_wait_ms = 3_600_000

pub type Command =
  | list_messages
  | list_held
  | wait_for_message(id: MessageId, timeout: Duration)
  | reset
  | change_cuts(CutChange)
  | list_cuts
  | add_trigger(Rule)
  | remove_trigger(Int)
  | wait_for_trigger(number: Int, times: Int, timeout: Duration)
  | release(MessageId)
  | release_all
  | drop(MessageId)
  | crash(Word)
  | history(MessageId)
  | clock(MessageId)
  | replay(Options)
  | wait_for_replay(timeout: Duration)
  | counterpart(MessageId)
  | resume

pub fn parse(line: [u8]) -> Command? {
  words = (try line.utf8()).words().list()
  match words {
    ["messages"] => :list_messages
    ["held"] => :list_held
    ["wait", "message", id, ms] => :wait_for_message(try parse_id(id), try parse_timeout(ms))
    ["reset"] => :reset
    ["cuts"] => :list_cuts
    ["on", ..] => :add_trigger(try triggers.parse_rule(words[1..]))
    ["off", number] => :remove_trigger(try parse_positive(number))
    ["wait", "trigger", number, times, ms] => :wait_for_trigger(
      try parse_positive(number),
      try parse_positive(times),
      try parse_timeout(ms),
    )
    ["release", "all"] => :release_all
    ["release", id] => :release(try parse_id(id))
    ["drop", id] => :drop(try parse_id(id))
    ["crash", name] => :crash(try parse_word(name))
    ["history", id] => :history(try parse_id(id))
    ["clock", id] => :clock(try parse_id(id))
    ["replay", "ignoring", "bodies", ..] => :replay(try parse_options(:ignoring_bodies, words[3..]))
    ["replay", ..] => :replay(try parse_options(:exact, words[1..]))
    ["wait", "replay", ms] => :wait_for_replay(try parse_timeout(ms))
    ["counterpart", id] => :counterpart(try parse_id(id))
    ["resume"] => :resume
    else => :change_cuts(try cuts.parse_change(words))
  }
}

fn parse_options(comparison: Comparison, words: [Str]) -> Options? {
  var kinds = Map<Word, Treatment>()
  for option in words.chunks(2) {
    (treatment, kind) = match option {
      ["timed", word] => (Treatment.timed, try parse_word(word))
      ["passing", word] => (Treatment.passing, try parse_word(word))
      else => return none
    }

    if kinds.has(kind) { return none }
    kinds[kind] = treatment
  }

  Options { comparison, kinds }
}

fn parse_timeout(text: Str) -> Duration? {
  ms = try text.parse_digits(10)
  if ms <= max_wait_ms { Duration.from_ms(Int(ms)) } else { none }
}

expect parse("wait message a:1 250")
  == :wait_for_message(MessageId { sender: "a", number: 1 }, 250ms)

expect parse("wait replay 3600000") == :wait_for_replay(1h)
expect parse(each("", "held x", "wait message a:1", "wait message a:1 3600001")) is none

expect parse("replay ignoring bodies timed beat passing timed") == :replay(Options {
  comparison: :ignoring_bodies,
  kinds: Map.of_pairs([("beat", :timed), ("timed", :passing)]),
})

test "a replay's options each name one kind, which no other names" {
  options = each(
    "timed",
    "timed *",
    "timed x timed x",
    "passing",
    "passing *",
    "passing x timed x",
    "timed x y",
    "compared x",
    "timed x ignoring bodies",
  )
  expect parse("{each("replay", "replay ignoring bodies")} {options}") is none
}
