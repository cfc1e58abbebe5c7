# Notes

## Rules that must always hold
1. No message crosses a cut while it is in force.
2. No message goes missing from the list: each one is delivered, dropped or still held, and once it's delivered or dropped, that never changes.
3. A message is delivered at most once, unchanged, and only to the node that it was sent to.
4. A history has every earlier message that could have influenced the chosen one, and no others.
5. Passing messages aside, a replay delivers just the counterparts of its history's deliveries, in the recorded order, until the controller resumes the run.
6. A replay is reported as finished only if every recorded step that isn't set aside happened again. Otherwise the report names the first step that didn't.
7. Every whole `send` line that reached the relay is handled in order, whether or not its sender stayed for the reply, and however soon it dials in again. Only a bad line or a `reset` discards what a connection had left. Lines that come after it has been ended, or past its last 64 MiB, are no messages.
8. No message is listed as delivered to a connection that the relay already knew was closed.
9. Timed and passing messages, however many and whenever sent, never change the counterparts of other kinds' messages. No message is the counterpart of two.
10. Once `crash` has replied, no connection that it ended sends or is handed another message.
11. A crash drops just the messages that are queued for that node.
12. A node that keeps reading gets every message that it was handed before a crash, a newer connection or a reset.
13. No command that was waiting behind a wait takes effect if a reset ends that wait.

## Other rules
README.md gives the protocol, the ways that a connection ends, and the limits. These are the rules that it leaves out.

**Cuts and triggers**
- A message is checked against the cuts when it's sent, when it's released and when it would be delivered. So one that's held all through a cut survives it.
- A node always hears itself, whatever is cut, and `cut a a` is a bad line.
- Making a cut that is already in force changes nothing. Healing one that isn't is `error no_such_cut`, but a trigger that does so is ignored.
- Every trigger sees every message that's sent, even across a cut, and oldest trigger first.
- A cut that a trigger makes or heals applies to the message that fired it. The sender's earlier messages get through if their receivers are idle. To be certain of that, hold the later message and `wait message` for the earlier one.
- A trigger's cut is checked against the quota when the trigger is added, so triggers can take a run past 1,000 cuts.

**Releases and waits**
- A receiver is behind, and a release doesn't wait for it, while its connection has no room for a write, until the lines that it wrote meanwhile have been handled, or if 256 messages are ahead in its line. So a release of megabytes can leave even an idle receiver behind.
- `release all` goes in the order that the messages were sent.
- If another controller's reset overtakes a `release all` or a `crash`, that stops and does nothing to the new run. The crash replies `ok 0`, and the reset lists the messages. The script goes on, since only `wait` commands are waits. Any byte behind one of those ends its script at a reset, even a blank or unfinished line.

**Crashes and ended connections**
- `crash` works on a node that isn't connected, or never was. NAME can't be `*`, `crash` isn't an action for triggers, and a history has no step for it.
- A name counts toward the 128 nodes from when it first dials in until a reset, even if it's crashed. A crash alone doesn't make it count.
- A crash drops what's queued once the node's last lines have been handled. So it drops, and counts, what the node last sent to itself, and what others sent to it meanwhile.
- A node's connections and crashes take turns. So a node that dials in during a crash isn't ended by it, and reads `ok` after the drop, and two crashes count each message once. A connection reads nothing until its turn. If a newer one or a crash has come by then, it reads `ok` and `error session_ended`, and if a reset comes first, it reads only the error.
- An ended connection's 60 s without reading count from when its last lines have been handled. Nothing else waits for it, and a shutdown gives up on it. If its own line was bad or too long, the relay waits only until its system has taken everything.
- A stalled node's 2 s count from the end of its 60 s at the earliest. A bad line, a crash, a newer connection, a `reset` or a shutdown resets its connection at once, without waiting for lines that have yet to arrive.

**Histories and replays**
- A message is sent when the relay takes its line, which it reads a few KB at a time. So a delivery may come first, and count as an influence on it, though the whole line had reached the relay's system.
- A history shows a lost message as sent and not delivered, and has no cuts or triggers. In a replay, that message goes out on `resume` unless it's dropped first. The new run's own cuts, triggers and other commands treat every message alike, even a timed or a passing one.
- A history may be written or edited by hand. Each node's messages have to be numbered from 1, and delivered at most once, after they're sent, or the reply is `error bad_history LINE`. `expected` has the history's own id and body, as `history` would write them, so `a:01` is shown as `a:1`.
- After `replay`, a kind that's named twice is a bad line, even with the same option both times, and so is `ignoring bodies` after an option. A kind that the history lacks may be named.
- A history whose last step would be set aside gets `error last_step_passes` if there's no other refusal, and nothing changes.
- A new message that's neither passing nor a counterpart isn't compared, and is held until `resume`.
- `early` never lists a timed message, but counts a timed delivery as something that the sender had heard. It takes no account of passing ones. A message and a delivery can cross on the wire, so in a busy cluster a third of the messages can be early.
- A passing message only overtakes what the replay is keeping back. After `resume`, those that are left keep their places among the rest.
- During a replay, a release waits for a passing message as it would outside one. It also waits for as long as the next step is a delivery that an idle receiver can take, whichever message that is. Messages that the replay keeps back don't count toward the 256.
- During a replay, a `pong` also follows a message that was sent or released before the `ping`, if the replay or a `resume` lets it go before the `pong` is written.
