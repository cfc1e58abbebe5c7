// Triggers, which watch each message as it's sent, and act on the ones that they match.
import ./cuts { Cut, CutChange, Selector, parse_selector }
import ./ledger { Verdict }
import ./message { Content, MessageId, Word, parse_positive }

pub type Action = hold | drop | notify | change_cuts(CutChange)

// An empty `containing` matches any body.
pub data Pattern { from: Selector, to: Selector, kind: Selector, containing: Text = "" }

// A trigger lets `skip` matches go by, and then fires on the next `times`, or on all if that's
// none.
pub data Rule { pattern: Pattern, skip: Size = 0, times: Size? = none, action: Action }

pub data Trigger { rule: Rule, skipped: Int = 0, fired: Int = 0, last_fired_on: MessageId? = none }

pub type Triggers {
  pub readonly by_number: Map<Int, Trigger> = Map(),  // oldest first
  last_number: Int = 0,
}
  claim every number, _ in @by_number { number <= @last_number }

  // No trigger fires before it has let `skip` matches go by, or more than `times` times.
  claim every _, trigger in @by_number {
    0 <= trigger.skipped <= trigger.rule.skip
      and (trigger.fired == 0 or trigger.skipped == trigger.rule.skip)
      and 0 <= trigger.fired <= (trigger.rule.times else trigger.fired)
  }

// What the triggers want done about one message.
pub data Firing { verdict: Verdict = :pass, cut_changes: List<CutChange> = [] }

// What a pattern means to a controller, stated without the helpers that the code uses.
spec fn Pattern.names(self, sender: Word, content: Content) -> Bool {
  (@from is not :exactly(from) or from == sender)
    and (@to is not :exactly(to) or to == content.receiver)
    and (@kind is not :exactly(kind) or kind == content.kind)
    and content.body.contains(@containing)
}

spec fn Trigger.counts(self, sender: Word, content: Content) -> Bool {
  @rule.pattern.names(sender, content) and (@rule.times is not some(times) or @fired < times)
}

spec fn Trigger.fires_on(self, sender: Word, content: Content) -> Bool {
  @counts(sender, content) and @skipped >= @rule.skip
}

// Each trigger has counted this message if it matches, and is otherwise as it was.
pub spec fn Triggers.have_counted(
  self,
  earlier: Triggers,
  id: MessageId,
  content: Content,
) -> Bool {
  (every number, _ in @by_number { earlier.by_number.has(number) })
    and every number, was in earlier.by_number {
      @by_number.get(number) is some(now) and has_counted(was, now, id, content)
    }
}

spec fn has_counted(was: Trigger, now: Trigger, id: MessageId, content: Content) -> Bool {
  fires = was.fires_on(id.sender, content)
  skips = was.counts(id.sender, content) and not fires
  identical(now.rule, was.rule)
    and now.skipped == was.skipped + (if skips { 1 } else { 0 })
    and now.fired == was.fired + (if fires { 1 } else { 0 })
    and now.last_fired_on == (if fires { id } else { was.last_fired_on })
}

// A message is held or dropped just if a trigger that fires on it says so, and a drop beats a hold.
pub spec fn Triggers.call_for(self, verdict: Verdict, sender: Word, content: Content) -> Bool {
  match verdict {
    :drop(number) => @orders(number, :drop, sender, content)
    :hold(number) => @orders(number, :hold, sender, content)
      and every other, _ in @by_number { not @orders(other, :drop, sender, content) }
    :pass => every other, _ in @by_number {
      not @orders(other, :drop, sender, content) and not @orders(other, :hold, sender, content)
    }
  }
}

// The trigger with this number fires on the message, and this is its action.
spec fn Triggers.orders(self, number: Int, action: Action, sender: Word, content: Content) -> Bool {
  @by_number.get(number) is some(trigger)
    and trigger.fires_on(sender, content)
    and trigger.rule.action == action
}

// A trigger that fires on the message makes this cut.
pub spec fn Triggers.make(self, cut: Cut, sender: Word, content: Content) -> Bool {
  any _, trigger in @by_number {
    trigger.fires_on(sender, content)
      and trigger.rule.action is :change_cuts(change)
      and change.makes(cut)
  }
}

pub spec fn Triggers.heal(self, cut: Cut, sender: Word, content: Content) -> Bool {
  any _, trigger in @by_number {
    trigger.fires_on(sender, content)
      and trigger.rule.action is :change_cuts(change)
      and change.heals(cut)
  }
}

pub fn Triggers.new() -> Triggers { Triggers {} }

pub fn Triggers.add(edit self, take rule: Rule) -> Int {
  claim not (old @by_number).has(result)
  claim @by_number.get(result) is some(added) and identical(added, Trigger { rule })
  claim every other: Int {
    other == result or identical(@by_number.get(other), (old @by_number).get(other))
  }

  @last_number += 1
  @by_number[@last_number] = Trigger { rule }
  @last_number
}

pub fn Triggers.remove(edit self, number: Int) {
  claim not @by_number.has(number)
  claim every other: Int {
    other == number or identical(@by_number.get(other), (old @by_number).get(other))
  }

  @by_number.retain((each, _) => each != number)
}

// Every trigger sees the message. A drop beats a hold, and otherwise the oldest trigger decides.
pub fn Triggers.fire(edit self, id: MessageId, content: Content) -> Firing {
  claim @have_counted(old self, id, content)
  claim (old self).call_for(result.verdict, id.sender, content)
  claim every cut: Cut {
    (any change in result.cut_changes { change.makes(cut) })
      == (old self).make(cut, id.sender, content)
  }

  claim every cut: Cut {
    (any change in result.cut_changes { change.heals(cut) })
      == (old self).heal(cut, id.sender, content)
  }

  var firing = Firing {}
  for number, edit trigger in @by_number {
    if not trigger.observe(id, content) { continue }
    match trigger.rule.action {
      :hold => if firing.verdict is :pass { firing.verdict = :hold(number) }
      :drop => if firing.verdict is not :drop(_) { firing.verdict = :drop(number) }
      :notify => {}
      :change_cuts(change) => firing.cut_changes.push(change)
    }
  }

  firing
}

// Counts the message if it matches, and returns whether the trigger fires on it.
fn Trigger.observe(edit self, id: MessageId, content: Content) -> Bool {
  claim result == (old self).fires_on(id.sender, content)
  claim has_counted(old self, self, id, content)

  is_spent = @rule.times is some(times) and @fired >= times
  if is_spent or not @rule.pattern.matches(id.sender, content) { return false }
  if @skipped < @rule.skip {
    @skipped += 1
    return false
  }

  @fired += 1
  @last_fired_on = id
  true
}

fn Pattern.matches(self, sender: Word, content: Content) -> Bool {
  @from.matches(sender)
    and @to.matches(content.receiver)
    and @kind.matches(content.kind)
    and content.body.contains(@containing)
}

// Reads `FROM TO KIND [containing TEXT] [skip N] [times N] ACTION`.
pub fn parse_rule(words: [Str]) -> Rule? {
  [from, to, kind, ..] = words else return none
  var rest = words[3..], skip: Size = 0, times: Size? = none
  var pattern = Pattern {
    from: try parse_selector(from),
    to: try parse_selector(to),
    kind: try parse_selector(kind),
  }

  if rest is ["containing", text, ..] {
    pattern.containing = text
    rest = rest[2..]
  }

  if rest is ["skip", count, ..] {
    skip = try Size.of(try count.parse_digits(10))
    rest = rest[2..]
  }

  if rest is ["times", count, ..] {
    times = try parse_positive(count)
    rest = rest[2..]
  }

  Rule { pattern, skip, times, action: try parse_action(rest) }
}

fn parse_action(words: [Str]) -> Action? {
  match words {
    ["hold"] => :hold
    ["drop"] => :drop
    ["notify"] => :notify
    else => :change_cuts(try cuts.parse_change(words))
  }
}
