// Records and replays a cluster whose messages depend on the order of all that each node has heard.
import random { Rng }
import ./history { Reader }
import ./relay { Relay }
import ./sessions { Session }

const names: List<Word> = ["a", "b", "c", "d"]

// A node speaks first, and then once or twice for each message that it hears.
data Node { session: Session, state: Int, owed: Int = 1 }

// Lets a node, chosen at random, take one step. The message `faulty` is sent with the wrong body.
fn take_step(edit relay: Relay, edit nodes: List<Node>, edit rng: Rng, faulty: MessageId?) {
  edit node = nodes[rng.below(nodes.size)]
  if node.owed > 0 {
    node.owed -= 1
    node.state = (node.state * 31 + 7) % 1009
    count = relay.list_messages().count(item => item.message.id.sender == node.session.name)
    is_faulty = faulty == MessageId { sender: node.session.name, number: count + 1 }
    body = if is_faulty { "wrong" } else { "{node.state}" }
    _ = relay.send(node.session, Frozen.of(Content {
      receiver: names[node.state % 4],
      kind: "note",
      body,
    }))
  } else if relay.next_delivery(node.session) is some(heard) {
    node.state = (
      node.state * 17 + (heard.content.body.to_int() else panic("a wrong body got through"))
    ) % 1009
    node.owed = 1 + node.state % 2
  }
}

fn start_nodes(edit relay: Relay) -> List<Node> {
  List.filled_by(4, index => Node { session: relay.join(names[index]), state: index })
}

// The history of the last message of a random run, after it has been written and read back.
fn record(edit relay: Relay, edit rng: Rng) -> List<Step> {
  var nodes = start_nodes(edit relay), reader = Reader.new(1000, 10_000)
  for _ in 0..100 { take_step(edit relay, edit nodes, edit rng, none) }
  chosen = relay.list_messages().last()?.message.id else panic("a first step is always a send")
  for step in relay.history(chosen) { expect reader.read_line("{step}") == :more }
  _ = relay.reset()
  reader.into_steps()
}

fn run_again(edit relay: Relay, edit rng: Rng, steps: List<Step>, faulty: MessageId?) -> Report {
  relay.start_replay(Recording(steps, Options {}))
  var nodes = start_nodes(edit relay)
  for _ in 0..3000 {
    if not relay.is_replay_waiting() { break }
    take_step(edit relay, edit nodes, edit rng, faulty)
  }

  relay.replay_report()
}

test "a replay reproduces a message, however the nodes are scheduled" (seed: u64) {
  var relay = Relay.new(), rng = random.new(seed)
  steps = record(edit relay, edit rng)
  report = run_again(edit relay, edit rng, steps, none)
  expect report == Report { status: :finished, done: steps.size, total: steps.size, early: [] }

  some(:sent(chosen)) = steps.last() else panic("a history ends with its message")
  expect relay.history(chosen.id).map(step => "{step}").sorted()
    == steps.map(step => "{step}").sorted()
}

test "a replay diverges at the very message that a node gets wrong" (seed: u64) {
  var relay = Relay.new(), rng = random.new(seed)
  steps = record(edit relay, edit rng)
  at = rng.below(steps.size)
  :sent(faulty) = steps[at] else return
  report = run_again(edit relay, edit rng, steps, faulty.id)
  expect report.done == at
  expect report.status is :diverged(expected, :sent(got))
    and expected == steps[at]
    and got.content.body == "wrong"
}
