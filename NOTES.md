# Notes

## Rules that must always hold
1. No message crosses a cut while it is in force.
2. No message goes missing from the list: each one is delivered, dropped or still held, and once it's delivered or dropped, that never changes.
3. A message is delivered at most once, unchanged, and only to the node that it was sent to.
4. A history has every earlier message that could have influenced the chosen one, and no others.
5. Passing messages aside, a replay delivers just the counterparts of its history's deliveries, in the recorded order, until the controller resumes the run.
6. A replay is reported as finished only if every recorded step that isn't set aside happened again. Otherwise the report names the first step that didn't.
7. Every whole `send` line that reached the relay is handled in order, whether or not its sender stayed for the reply, and however soon it dials in again. Only a bad line or a `reset` discards what a connection had left. Lines that come after it has been ended, or past its last 64 MiB, are no messages.
8. No message is listed as delivered to a connection that the relay already knew was closed.
9. Timed and passing messages, however many and whenever sent, never change the counterparts of other kinds' messages. No message is the counterpart of two.
10. Once `crash` has replied, no connection that it ended sends or is handed another message.
11. A crash drops just the messages that are queued for that node.
12. A node that keeps reading gets every message that it was handed before a crash, a newer connection or a reset.
13. No command that was waiting behind a wait takes effect if a reset ends that wait.

## Other rules
- A message is sent when the relay takes its line, which it reads a few KB at a time. A delivery may come first though the whole line had reached the relay's system, and then counts as an influence on it.
- A message is delivered when the relay hands it to the receiver's connection, since nodes don't acknowledge messages. From then on it counts as an influence on the node, and a cut can't recall it. So a node that is behind may read tens of thousands of messages after a cut, and a history may show influences that never were.
- A node's earlier message counts as an influence on its later one, even if nobody received it. A history shows a lost message as sent and not delivered.
- It isn't a divergence if a node sends the recorded message sooner than it did, since a message and a delivery can cross on the wire. The report lists it as `early`, which in a busy cluster can be a third of the messages.
- A message from a node that has gone is refused like any other if the run is full. It isn't listed, and there's nobody to read `error run_is_full`.
- Anyone who can reach the control port may control the relay.
- A cut loses messages. To delay them, hold them with a trigger.
- A message is checked against the cuts when it's sent, when it's released and when it would be delivered. One that is held all through a cut survives it.
- A node always hears itself, whatever is cut. `cut a a` is a bad line.
- Making a cut that is already in force changes nothing. Healing one that isn't is `error no_such_cut`, but a trigger that does so is ignored.
- A message for a node that isn't connected waits for it, as `held queued`. `crash` loses those that are waiting, and isolating the node loses later ones.
- A crash discards none of the node's lines (rule 7). Those that had reached the relay are handled first, so its reply waits for them, but never for the node to read.
- A crash drops what's queued once those lines have been handled. So it drops, and counts, what the node last sent to itself, and what others sent to it meanwhile.
- A node that dials in during a crash isn't ended by it, and reads `ok` after the drop. Crashes of one node take turns in the same way, so each message is counted once.
- A crash that another controller's reset overtakes replies `ok 0`, and does nothing to the new run. The reset lists the messages.
- Any byte behind a wait that a reset ends closes its controller, even a blank or unfinished line. Only `wait` commands are waits, so a script goes on after a `crash` or a `release all` that a reset overtakes.
- A node gets its messages in the order that they were sent or released. `release all` goes in the order that they were sent, and stops if another controller resets the run.
- A receiver is behind, and a release doesn't wait for it, while its connection has no room for a write, until the lines that it wrote meanwhile have been handled, or if 256 messages are ahead in its line. So a release of megabytes can leave even an idle receiver behind.
- During a replay, a release waits for a passing message as it would outside one. It also waits for as long as the next step is a delivery that an idle receiver can take, whichever message that is. Messages that the replay keeps back don't count toward the 256.
- During a replay, a `pong` also follows a message that was sent or released before the `ping`, if the replay or a `resume` lets it go before the `pong` is written.
- A passing message only overtakes what the replay is keeping back. If it and the next step's message are both waiting for one node, the one that was sent or released first goes first. After `resume`, the passing messages that are left keep their places among the rest.
- A node that dials in again keeps its message numbers and its clock.
- An ended connection's 60 s without reading count from when its last lines have been handled. Until it's closed, it counts toward the connections that the relay has room for.
- A node whose own line is bad or too long also reads what it was handed before the error. The relay waits for it only until its system has taken all of that.
- A connection that is waiting for an older one reads nothing until its turn. If a newer one or a crash has come by then, it reads `ok` and `error session_ended`. If a reset comes first, it reads only the error. It counts toward the connections that the relay has room for, past which a client gets `error server_is_full`.
- A name counts toward the 128 nodes from when it first dials in until a reset, even if it's crashed.
- Every trigger sees every message that's sent, even across a cut, and oldest trigger first. A cut beats a drop, and a drop beats a hold.
- A cut that a trigger makes or heals applies to the message that fired it. The sender's earlier messages get through if their receivers are idle. To be certain of that, hold the later message and `wait message` for the earlier one.
- A trigger's cut is checked against the quota when the trigger is added, so triggers can take a run past 1,000 cuts.
- Cuts and triggers still apply during a replay. A history doesn't include them: what was lost in the recording is just never delivered, and goes out on `resume` unless it's dropped first.
- `early` still counts a timed delivery as something that the sender had heard.
- `expected` has the history's own id and body, and is written as `history` would write it. So a hand-written `a:01` is shown as `a:1`.
- A kind that's named twice after `replay` is a bad line even with the same option both times, and so is `ignoring bodies` after an option. A kind that the history lacks may be named.
- `error last_step_passes` comes only if there's no other refusal. A replay that was already in force stays so.
- A history may be written or edited by hand. Each node's messages have to be numbered from 1, and delivered at most once, after they're sent. Otherwise the reply is `error bad_history LINE`, and the connection is closed.
- A client is disconnected if it takes 60 s to send its first line, stalls for 60 s within a line, or reads nothing for 60 s while the relay is waiting to write. Otherwise it may be silent for any time, even between the lines of a history.
- Once an ended node's system has taken all that it was handed, its writes count as reading. It's closed after 60 s of silence, or after 5 s if a new client needs its place.
- Once a node has stalled, it gets no replies or errors, and its messages wait as `held queued`. Its 2 s count from the end of the stall at the earliest. A bad line, a crash, a newer connection or a `reset` resets its connection at once.
- From a connection that a newer one or a crash has ended, the relay takes at most another 64 MiB.
- A shutdown stops answering within 4 s, but it waits until every node's lines that had arrived by then have been handled, so the held ones are printed too.
- A command may be up to 16 KiB. A line that's too long gets `error line_too_long`, and its connection is closed.
