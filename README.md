# Partitions on Demand

Partitions on Demand is a message relay for testing clusters. Your nodes dial in and send each other messages through it, while a test controller splits the network and holds chosen messages. When something goes wrong, the controller can extract the history behind one message, and enforce that order on a new run to reproduce the failure.

## Getting started
Build the relay and start it.

    stet build
    tmp/main --listen 127.0.0.1:7400 --control 127.0.0.1:7401

Nodes connect to `--listen`, and controllers to `--control`. There are no passwords, so keep both on a network that you trust. Nothing is saved. The relay exits with 2 for a bad option, and with 1 if it can't listen.

### Record a failure
You can play every part by hand, in four terminals. Run `nc 127.0.0.1 7400` for each of the nodes `a`, `b` and `c`, and `nc 127.0.0.1 7401` for the controller `ctl`. Type each one's first line within a minute. Below, `>` is a line that you type, and `<` is one that comes back.

The controller holds up a's write, so b's later read overtakes it, and c answers with a stale value. The controller then asks for the history behind that answer.

```text
ctl > on a c write hold
ctl < ok 1
a   > node a
a   < ok
b   > node b
b   < ok
c   > node c
c   < ok
a   > send c write x=1
a   < sent a:1
a   > send b done
a   < sent a:2
b   < message a:2 done
b   > send c read x
b   < sent b:1
c   < message b:1 read x
c   > send b value x=0
c   < sent c:1
b   < message c:1 value x=0
ctl > history c:1
ctl < sent a:1 c write x=1
ctl < sent a:2 b done
ctl < delivered a:2
ctl < sent b:1 c read x
ctl < delivered b:1
ctl < sent c:1 b value x=0
ctl < ok 6
```

### Replay it
Start a new run with `reset`, and give the history back just as it came. The reset disconnects the nodes, so run `nc` again for each. The new run has the same order, with no trigger. This time c has been mended, so the run diverges at its answer.

```text
ctl > reset
ctl < message a:1 c write dropped reset
ctl < ok 1
a   < error session_ended
b   < error session_ended
c   < error session_ended
ctl > replay
ctl > sent a:1 c write x=1
ctl > sent a:2 b done
ctl > delivered a:2
ctl > sent b:1 c read x
ctl > delivered b:1
ctl > sent c:1 b value x=0
ctl > ok 6
ctl < ok
a   > node a
a   < ok
b   > node b
b   < ok
c   > node c
c   < ok
a   > send c write x=1
a   < sent a:1
a   > send b done
a   < sent a:2
b   < message a:2 done
b   > send c read x
b   < sent b:1
c   < message b:1 read x
c   > send b retry
c   < sent c:1
ctl > wait replay 5000
ctl < expected sent c:1 b value x=0
ctl < got sent c:1 b retry
ctl < ok diverged 5 of 6
```

## The protocol
Lines are UTF-8, and end with LF or CR LF. A node's name or a message's kind is 1 to 64 ASCII letters, digits, `_`, `-` or `.`. A body is the rest of its line and has no CR, so use base64 for binary data. The id `a:3` is the third message that a has sent in this run. A refusal is `error REASON`.

### Nodes
| Line | Reply |
|-|-|
| `node NAME` | This comes first, and gets `ok`. |
| `send TO KIND [BODY]` | It gets `sent ID`, whatever becomes of the message. |
| `ping` | It gets `pong`, after the messages that were ready for this node when the relay took the line. Later ones delay neither it nor the lines behind it. |

`message ID KIND [BODY]` may arrive at any time after `ok`. A message for a node that isn't connected waits for it. A node that dials in again keeps its message numbers and its clock.

### Controllers
A reply is any number of lines of data, and then one that begins with `ok` or `error`. A list ends with `ok COUNT`. `MS` is a time limit in milliseconds, and 0 just looks.

| Command | What it does |
|-|-|
| `cut FROM TO` | Drops messages in that direction. Either may be `*`, for any node. |
| `isolate NAME...` | Drops messages between this group and all other nodes, both ways. |
| `heal cut FROM TO`, `heal isolate NAME...`, `heal all` | Ends that cut, or all of them. |
| `cuts` | Lists the cuts in force. |
| `on FROM TO KIND [containing TEXT] [skip N] [times N] ACTION` | Adds a trigger, and replies `ok TRIGGER`. FROM, TO and KIND may be `*`, and TEXT is a part of the body with no spaces. It lets `skip` matches go by, and then fires on the next `times`, or on all. ACTION is `hold`, `drop`, `notify` (which only counts), or any `cut`, `isolate` or `heal` command. |
| `off TRIGGER` | Removes a trigger. What it holds stays held. |
| `wait trigger TRIGGER N MS` | Waits until it has fired N times. Replies `ok TIMES LAST_ID`, or `error timed_out`. |
| `release ID`, `release all` | Lets go of what triggers hold. `release all` replies `ok COUNT`. |
| `drop ID` | Drops a held message. |
| `crash NAME` | Disconnects that node, and drops the messages that are `held queued` for it. Replies `ok COUNT`, the number dropped. |
| `messages`, `held` | Lists all messages, or the held ones, as `message ID TO KIND FATE`. |
| `wait message ID MS` | Waits until it's delivered or dropped. Replies `ok FATE`, or `error timed_out`. |
| `history ID` | Lists the sends and deliveries that could have influenced a message, in order, and then its own send. |
| `clock ID` | Shows its vector clock, as each node's latest message in that history: `ok a:2 b:1 c:1`. |
| `reset` | Starts a new run, with no messages, cuts, triggers or replay, and disconnects the nodes. Lists the held messages, as dropped. |

A FATE is `delivered`, `held trigger N`, `held queued` (until its receiver takes it, or a replay lets it go), `dropped cut`, `dropped trigger N`, `dropped controller` or `dropped reset`. A message is delivered when the relay hands it to the receiver's connection, whether or not the node reads it.

`release`, `release all` and `resume` reply once idle receivers have been given the messages that were let go, unless a cut or a replay stops those. So the next command can't overtake them, even in the same write. A receiver that's absent or behind never holds up the controller. Its messages stay `held queued`, and a later cut may drop them.

### Replays
| Command | What it does |
|-|-|
| `replay`, `replay ignoring bodies` | Enforces the history that follows, with its `ok COUNT`, on a run that has no messages yet. Ignore bodies if they hold times or random numbers. |
| `wait replay MS` | Waits until the replay finishes or diverges, and reports on it. |
| `counterpart ID` | Takes an id from the history, and replies `ok NEW_ID` with the new message that stands for it. The errors are `no_replay`, `no_such_message` (also if it was set aside) and `not_yet_sent`. |
| `resume` | Ends the replay, and lets the other messages go. |

A replay pairs each recorded message with a new one, its *counterpart*, which without options is the one with the same id. Apart from passing messages (see below), it delivers just the counterparts of the messages that its history delivers, in that order. The others stay held for you to look at until `resume`. A report ends with `ok STATE DONE of TOTAL`, counting steps:
- `finished` means that every step happened again.
- `diverged` follows the lines `expected …` and `got …`, which show the first step that went differently.
- `waiting` means that time ran out, and `expected …` shows the step that hasn't happened.

A line `early ID` before those means that a node sent the right message before hearing all that it had heard in the recording. That isn't a divergence.

### Heartbeats and chatter
One heartbeat more or less shifts all the ids that follow, and the replay diverges. So name each kind that your nodes send on a timer, once, at the end of the command, as in `replay timed beat passing gossip`.

| Choose | If the kind | In the replay |
|-|-|-|
| `timed KIND` | matters to the failure, like heartbeats that a follower misses before it takes over | They keep their recorded places in the order of delivery. Those that the recording lost stay undelivered until `resume`, as do extra ones. Their bodies aren't compared. |
| `passing KIND` | doesn't matter, like gossip or metrics | The history's steps of that kind are set aside, and aren't counted. New ones go as they would outside a replay, overtaking what it keeps back, even after it finishes or diverges. |

The Nth recorded message of a timed kind, from one node to another, has the Nth new one of that kind between them as its counterpart. A sender's messages that are neither timed nor passing are counted together, whatever their receivers and kinds. `expected` and the argument of `counterpart` use the history's ids, and everything else uses the new run's.

**The relay doesn't control nodes' clocks, so a timeout can still fire at another moment.** It can also fire because the replay is keeping a heartbeat back. The replay may then diverge or wait, though nothing in your code has changed.

### How a connection ends
A node's *last lines* are the whole lines that had reached the relay when its connection ended. They're handled in order, up to the first bad one, unless this table says otherwise.

| What happens | Its last lines | What the node reads |
|-|-|-|
| It closes, even with replies unread, or it stops within a line for too long. | They're handled. | It gets no error. |
| It writes a line that's bad or too long. | That line and those after it are discarded. | It reads all that it was handed, and then `error bad_line` or `error line_too_long`. |
| It dials in again, or `crash` names it. | They're handled, but may get no replies. | It reads all that it was handed, and then `error session_ended`. Whatever it writes meanwhile is ignored. |
| A controller gives `reset`. | They're discarded. | It reads the same as after a crash. |
| It *stalls*, by reading nothing for 60 s while the relay is waiting to write. | They're handled, and so is what it goes on writing, until it closes, pauses or reaches a limit. | It gets no more replies or errors. Its connection is then reset, so that further writes fail. |
| The relay shuts down. | They're handled. | It's answered for at most 4 s more. |

Once the relay has found a node closed or stalled, its messages wait as `held queued`. Isolating the node doesn't drop those, but `crash` does.

**Dialing in again.** A node may do so at once. The new connection reads `ok`, and takes over its messages, when the older ones' last lines have been handled, oldest first. Connections are older or newer by when the relay takes their greetings, so a node is only certain of their order if it reads `ok` before it exits.

**Crashes.** Once `crash` has replied, the list gains no more messages from that node until it dials in again. The reply waits for its last lines, but never for it to read. What's queued for it becomes `dropped controller`, including what a replay is keeping back. What a trigger holds stays held, and the node's own messages go on as usual. Later messages wait for it, so to lose those too, `isolate` it before the crash, and heal that when it's to come back.

**Controllers.** A controller is closed after `error bad_line`, `error line_too_long` or `error bad_history LINE`. Its wait ends if another controller resets the run, since the next run uses the same ids, and the reply is `error no_such_message`, `error no_such_trigger` or `error no_replay`. If anything written after that wait has reached the relay, none of it is carried out, so a killed test's script can't act on the next test. The controller then reads `error session_ended` too, and is closed. One that had written nothing more stays connected.

**Shutdown.** On SIGTERM, the relay handles the nodes' last lines, prints the messages that are still held, in order, and exits with 0. If its output fails or stops being read, it says so, and exits with 1.

### Limits
A body may be up to 1 MiB, a command up to 16 KiB, and a wait up to an hour. A run holds up to 128 nodes, a million messages, 1 GiB of bodies, 1,000 cuts and 1,000 triggers. When the run or the machine's memory is full, `send` gets `error run_is_full`. A million messages take about 1 GB with a few nodes and 2.7 GB with 128, besides their bodies, and a replay may need twice that.

A node that writes more than 8 MiB without reading may stall. From a connection that has ended or stalled, the relay takes at most another 64 MiB.

A client may be silent between lines for any time, even within a history. These are the time limits:

| The relay gives up on | After |
|-|-|
| a client's first line, or the rest of a line that has stopped | 60 s |
| a client that reads nothing while the relay is waiting to write, even an ended node | 60 s |
| an ended node whose system has taken everything, and whose writes now count as reading | 60 s of silence, or 5 s if a new client needs its place |
| a stalled node that has stopped writing | 2 s |
| output that takes nothing at a shutdown | 60 s |

Some things can be lost or missed:
- **Only `sent ID` makes a node certain that the relay has its message.** When a node closes with replies unread, its system may discard the last few MB that it had yet to transmit, and a relay's system other than Linux may discard what the relay had yet to read. If the run is full, the message of a node that has gone or stalled is refused unseen, and isn't listed.
- **A `reset` or `crash` is only certain to catch a node that has read `ok`.** While the relay is busy, one that hasn't may stay connected, or have its lines turn up in the new run.
- **Nodes that dial in after memory has filled can make deliveries and listings fail,** since room is only kept for the nodes that the run had. Messages that are listed as `delivered` may then be lost. Short of memory, any connection may be reset with no error line.
- A client that reads very slowly, such as 30 short lines a second, may be taken for one that reads nothing. It loses what it hadn't read, even the rest of a `reset`'s list. The output at a shutdown has to take about 4 KB a minute.
- A controller is only certain of a command once it has read the reply. It may lose the end of a long script if it closes without reading, or if it writes megabytes before it reads.
- A connection keeps its place until it's closed, even an ended node's or one that's waiting for an older one. So does a wait whose controller has gone. With no places left, a client gets `error server_is_full`.
- A cut can't recall what has been delivered, so a node that's behind may read tens of thousands of messages after it.
- A trigger's cut may catch its sender's earlier message even if the receiver is idle, as in a replay when a node writes several lines at once.

## What's proved
These rules are about the relay's record of a run, and hold whatever nodes and controllers ask of it. **Carrying messages between that record and the sockets is only tested.** So *sent* here means that the record was given a message, and *delivered* that it handed one to the receiver's connection.

**Cuts and triggers**
- No message is delivered across a cut that is in force, and a cut stops just the messages that it names. An accepted cut lasts until a controller or a trigger that fires ends it, and nothing else makes one.
- A trigger fires on just the messages that it picks out, and holds or drops them as it says. A cut beats a drop, and a drop beats a hold. What it holds stays held until a controller releases or drops it, or resets the run.

**Messages**
- The record accepts a send, under a new id, just if it's that connection's turn and the run has room. A refused send changes nothing, and no run passes its limits on nodes, messages and bodies.
- Until a reset, no message is forgotten or altered, and one that's delivered or dropped stays so. `messages` lists them all, and `held` just the held ones. A reset lists those as dropped, and leaves nothing of the run behind.
- A message is delivered at most once, unchanged, and only to its receiver. Outside a replay, a receiver takes its messages in the order that they were sent or released, and skips only those that are dropped.
- Up to any point in that order, the record overlooks no message that's ready for a node, and it counts no later one.

**Crashes**
- Once a crash begins, nothing more is delivered to the connections that the node then had. Once it finishes, they can never send again.
- It drops and counts just the messages that are queued for its node. It changes no other message, no other node's connection, and no cut, trigger, history or count of nodes.

**Histories and replays**
- A history has a send or a delivery just if a chain of events leads from it to the chosen message. A chain goes from an event to a later one at the same node, or from a send to its delivery. Events are in the order that the relay handled them, so a history may have a delivery that its node hadn't read yet.
- Its steps are in that order, each once and with its real contents, and the last is the chosen send. `clock` agrees with it.
- A replay follows the steps that it was given, less those of passing messages, until `resume`, `reset` or another `replay`. The record refuses it just if the run has messages or its last step would be set aside.
- Counterparts are paired as described above, and timed and passing messages never shift other kinds'. A counterpart is never replaced, even if it's dropped, and no message is the counterpart of two.
- Passing messages aside, a replay delivers only the counterpart of its next step. A receiver takes that and its passing messages in the order that they were sent or released.
- The report says `finished` just when every step has happened again, though nodes may have sent messages sooner, or sent extra ones. Otherwise it names the first step that hasn't. It says `diverged` just when that step's counterpart was dropped, or differs in what's compared.

**Connections**
- A node can only send and receive under its own name, and can't give commands. A controller can't send or receive.
- A node's connections take turns at sending, oldest first, and only the newest can receive. None is written `ok`, `sent`, `pong` or a `message` before its turn, or is delivered more once such a write or a read has failed. One that a reset has ended can neither send nor receive.
- A command changes the run only in the way that it names. Apart from `crash` and `release all`, it gets `ok` only if the change was accepted. A history, list of messages or report in a reply is the record's own.
- Last lines are split just as a live node's are, and one that's too long or isn't UTF-8 is no message.

## What's only tested
These jobs have tests, but no proofs:
- parsing lines and histories, and wording replies, so that a body arrives unchanged;
- waking a connection that has a message to take, writing it, and choosing where a `pong` goes;
- collecting and handling last lines, and giving an ended connection all that it was handed without delaying a newer one;
- finishing a crash before its reply;
- keeping the next command behind a release, without waiting for a receiver that's absent or behind;
- ordering lists, picking what `release all` lets go, and choosing between triggers that disagree;
- finishing a replay of deterministic nodes, reporting `early`, and keeping messages back at no cost to others;
- waits, the scripts that a reset ends, time limits, long backlogs, running out of memory, races and shutdown.

## Where things are
The code is in src/, and main.stet starts it.
- nodes.stet and requests.stet speak a node's protocol, and control.stet and commands.stet a controller's. wire.stet words errors and listings.
- endings.stet has every way that a node's connection ends. sockets.stet and last_input.stet read and write sockets by hand.
- relay.stet is the state that all connections share, and relay/ has its methods by subject. sessions.stet keeps who is connected, and wakeups.stet has what tasks wait on.
- ledger.stet records messages and enforces cuts, timeline.stet keeps the vector clocks, and queues.stet lines messages up for their receivers.
- replay.stet follows a history through a new run, and counterparts.stet pairs their messages.
- message.stet, cuts.stet, triggers.stet and history.stet define what they're named for.

`stet prove` proves the claims, and `stet test --scripts` runs all the tests but those in slow/.
- src/scenes/ runs the whole server on a simulated network, with a file for each subject and shared helpers in src/main.tests.
- src/model.tests compares random runs with a plain model. The other .tests files test the modules that they're named for.
- test/ runs the built relay on real sockets, with a script for each subject and shared setups in harness.py. readme.py plays the example above.
- slow/ stalls nodes and the output for minutes, so it's run by hand.
