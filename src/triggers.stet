// Triggers, which watch each message as it's sent, and act on the ones that they match.
import ./cuts { CutChange, Selector, parse_selector }
import ./ledger { Verdict }
import ./message { Content, MessageId, Word, parse_positive }

pub type Action = hold | drop | notify | change_cuts(CutChange)

// An empty `containing` matches any body.
pub data Pattern { from: Selector, to: Selector, kind: Selector, containing: Text = "" }

// A trigger lets `skip` matches go by, and then fires on the next `times`, or on all if that's
// none.
pub data Rule { pattern: Pattern, skip: Size = 0, times: Size? = none, action: Action }

pub data Trigger { rule: Rule, skipped: Int = 0, fired: Int = 0, last_fired_on: MessageId? = none }

pub type Triggers {
  pub readonly by_number: Map<Int, Trigger> = Map(),  // oldest first
  last_number: Int = 0,
}

// What the triggers want done about one message.
pub data Firing { verdict: Verdict = :pass, cut_changes: List<CutChange> = [] }

pub fn Triggers.new() -> Triggers { Triggers {} }

pub fn Triggers.add(edit self, take rule: Rule) -> Int {
  @last_number += 1
  @by_number[@last_number] = Trigger { rule }
  @last_number
}

pub fn Triggers.remove(edit self, number: Int) { @by_number.retain((each, _) => each != number) }

// Every trigger sees the message. A drop beats a hold, and otherwise the oldest trigger decides.
pub fn Triggers.fire(edit self, id: MessageId, content: Content) -> Firing {
  var firing = Firing {}
  for number, edit trigger in @by_number {
    if not trigger.observe(id, content) { continue }
    match trigger.rule.action {
      :hold => if firing.verdict is :pass { firing.verdict = :hold(number) }
      :drop => if firing.verdict is not :drop(_) { firing.verdict = :drop(number) }
      :notify => {}
      :change_cuts(change) => firing.cut_changes.push(change)
    }
  }

  firing
}

// Counts the message if it matches, and returns whether the trigger fires on it.
fn Trigger.observe(edit self, id: MessageId, content: Content) -> Bool {
  is_spent = @rule.times is some(times) and @fired >= times
  if is_spent or not @rule.pattern.matches(id.sender, content) { return false }
  if @skipped < @rule.skip {
    @skipped += 1
    return false
  }

  @fired += 1
  @last_fired_on = id
  true
}

fn Pattern.matches(self, sender: Word, content: Content) -> Bool {
  @from.matches(sender)
    and @to.matches(content.receiver)
    and @kind.matches(content.kind)
    and content.body.contains(@containing)
}

// Reads `FROM TO KIND [containing TEXT] [skip N] [times N] ACTION`.
pub fn parse_rule(words: [Str]) -> Rule? {
  [from, to, kind, ..] = words else return none
  var rest = words[3..], skip: Size = 0, times: Size? = none
  var pattern = Pattern {
    from: try parse_selector(from),
    to: try parse_selector(to),
    kind: try parse_selector(kind),
  }

  if rest is ["containing", text, ..] {
    pattern.containing = text
    rest = rest[2..]
  }

  if rest is ["skip", count, ..] {
    skip = try Size.of(try count.parse_digits(10))
    rest = rest[2..]
  }

  if rest is ["times", count, ..] {
    times = try parse_positive(count)
    rest = rest[2..]
  }

  Rule { pattern, skip, times, action: try parse_action(rest) }
}

fn parse_action(words: [Str]) -> Action? {
  match words {
    ["hold"] => :hold
    ["drop"] => :drop
    ["notify"] => :notify
    else => :change_cuts(try cuts.parse_change(words))
  }
}
