# Partitions on Demand

A message relay for testing clusters. Nodes dial in and send each other messages through it. A test controller splits the network, holds chosen messages, extracts the history behind a message, and enforces that order on a new run.

    stet build
    tmp/main --listen 127.0.0.1:7400 --control 127.0.0.1:7401

Nodes connect to `--listen`, and controllers to `--control`. There are no passwords, so keep both on a network that you trust. Nothing is saved. On SIGTERM, the relay prints the messages that are still held, in order, and exits with 0. It waits for a slow reader, and gives up only if its output fails or takes nothing for 60 s. Then it says so, and exits with 1.

## An example
Each of `a`, `b`, `c` and `ctl` is a TCP connection, such as `nc 127.0.0.1 7400`. `>` is a line that it writes, and `<` one that it reads. Here a write is held up, so that a later read overtakes it.

```text
a   > node a
a   < ok
b   > node b
b   < ok
c   > node c
c   < ok
ctl > on a c write hold
ctl < ok 1
a   > send c write x=1
a   < sent a:1
a   > send b done
a   < sent a:2
b   < message a:2 done
b   > send c read x
b   < sent b:1
c   < message b:1 read x
c   > send b value x=0
c   < sent c:1
b   < message c:1 value x=0
ctl > history c:1
ctl < sent a:1 c write x=1
ctl < sent a:2 b done
ctl < delivered a:2
ctl < sent b:1 c read x
ctl < delivered b:1
ctl < sent c:1 b value x=0
ctl < ok 6
ctl > reset
ctl < message a:1 c write dropped reset
ctl < ok 1
```

The reset disconnects the nodes. Give the history back just as it came, and the new run has the same order, with no trigger. This time c has been mended, so the run diverges at its answer.

```text
ctl > replay
ctl > sent a:1 c write x=1
ctl > sent a:2 b done
ctl > delivered a:2
ctl > sent b:1 c read x
ctl > delivered b:1
ctl > sent c:1 b value x=0
ctl > ok 6
ctl < ok
a   > node a
a   < ok
b   > node b
b   < ok
c   > node c
c   < ok
a   > send c write x=1
a   < sent a:1
a   > send b done
a   < sent a:2
b   < message a:2 done
b   > send c read x
b   < sent b:1
c   < message b:1 read x
c   > send b retry
c   < sent c:1
ctl > wait replay 5000
ctl < expected sent c:1 b value x=0
ctl < got sent c:1 b retry
ctl < ok diverged 5 of 6
```

## The protocol
Lines are UTF-8, and end with LF or CR LF. A node's name or a message's kind is 1 to 64 ASCII letters, digits, `_`, `-` or `.`. A body is the rest of its line, up to 1 MiB with no CR, so use base64 for binary data. The id `a:3` is the third message that a has sent in this run. A refusal is `error REASON`. A line that can't be understood gets `error bad_line`, and its connection is closed.

### Nodes
| Line | Reply |
|-|-|
| `node NAME`, first | `ok` |
| `send TO KIND [BODY]` | `sent ID`, whatever becomes of the message |
| `ping` | `pong`, after the messages that were ready for this node when the relay took the line. Those sent or released later delay neither it nor the lines behind it. |

`message ID KIND [BODY]` may arrive at any time after `ok`.

A node may send and then exit without reading its replies. Every whole `send` line that reached the relay is still handled, in order, but a last line with no line ending is no message. A bad line or a `reset` ends the connection, with whatever it had left.

A node may dial in again at once. The lines that had reached the relay on its older connections are handled first, oldest first, and only then does the new one read `ok`. Meanwhile the node's messages wait for the new connection. An older one that's still open gets `error session_ended` and is closed, and its last lines may get no replies. Connections are older or newer by when the relay takes their greetings, so **a node is only certain of their order if it reads `ok` before it exits.**

A connection that a newer one, a `crash` or a `reset` has ended reads all that it was handed, and then `error session_ended`, whatever it writes meanwhile. Those late lines are no messages. The relay gives up on it only after 60 s without reading, or at a shutdown, and nothing else waits for it.

A node that writes more than 8 MiB without reading may stall. After 60 s without reading, the relay stops writing to it, and handles what it goes on writing until it closes, pauses for 2 s, or passes another 64 MiB. Then its connection is reset, so that further writes fail. A crash, a newer connection or a shutdown still doesn't wait for lines that have yet to arrive.

Bytes that never reached the relay can't be listed. When a node closes with replies unread, its system may discard what it had yet to transmit, which can be the last few MB of a burst, and a relay's system other than Linux may discard what the relay had yet to read. **Only `sent ID` makes a node certain** that the relay has its message.

Once the relay has found a node's connection closed, messages for that node wait as `held queued`. Any that it was handed before then are `delivered`, though it may never have read them. To lose the waiting ones, as a machine that crashes would, use `crash`. Isolating the node doesn't drop them by itself.

### Controllers
A reply is any number of lines of data, and then one that begins with `ok` or `error`. A list ends with `ok COUNT`. `MS` is a time limit in milliseconds, up to an hour, and 0 just looks.

| Command | What it does |
|-|-|
| `cut FROM TO` | Drops messages in that direction. Either may be `*`, for any node. |
| `isolate NAME...` | Drops messages between this group and all other nodes, both ways. |
| `heal cut FROM TO`, `heal isolate NAME...`, `heal all` | Ends that cut, or all of them. |
| `cuts` | Lists the cuts in force. |
| `on FROM TO KIND [containing TEXT] [skip N] [times N] ACTION` | Adds a trigger, and replies `ok TRIGGER`. FROM, TO and KIND may be `*`, and TEXT is a part of the body with no spaces. It lets `skip` matches go by, and then fires on the next `times`, or on all. ACTION is `hold`, `drop`, `notify` (which only counts), or any `cut`, `isolate` or `heal` command. |
| `off TRIGGER` | Removes a trigger. What it holds stays held. |
| `wait trigger TRIGGER N MS` | Waits until it has fired N times. Replies `ok TIMES LAST_ID`, or `error timed_out`. |
| `release ID`, `release all` | Lets go of what triggers hold. `release all` replies `ok COUNT`. |
| `drop ID` | Drops a held message. |
| `crash NAME` | Disconnects that node, and drops the messages that are `held queued` for it. Replies `ok COUNT`, the number dropped. |
| `messages`, `held` | Lists all messages, or the held ones, as `message ID TO KIND FATE`. |
| `wait message ID MS` | Waits until it's delivered or dropped. Replies `ok FATE`, or `error timed_out`. |
| `history ID` | Lists the sends and deliveries that could have influenced a message, in order, and then its own send. |
| `clock ID` | Shows its vector clock, as each node's latest message in that history: `ok a:2 b:1 c:1`. |
| `reset` | Starts a new run, with no messages, cuts, triggers or replay, and disconnects the nodes. Lists the held messages, as dropped. |
| `replay`, `replay ignoring bodies` | Followed by a history and its `ok COUNT`, enforces it on a run that has no messages yet. Ignore bodies if they hold times or random numbers. Any number of `timed KIND` and `passing KIND` may follow on the same line (see Heartbeats and chatter). |
| `wait replay MS` | Waits until the replay finishes or diverges, and reports on it. |
| `counterpart ID` | Takes an id from the replay's history, and replies `ok NEW_ID` with the new message that stands for it. The errors are `no_replay`, `no_such_message` (also if it was set aside) and `not_yet_sent`. |
| `resume` | Ends the replay, and lets the other messages go. |

`release`, `release all` and `resume` reply once idle receivers have been given the messages that were let go, unless a cut or a replay stops those. So the next command can't overtake them, even in the same write. A receiver that's absent or behind never holds up the controller. Its messages stay `held queued`, and a later cut may drop them.

A crashed node reads what it had already been handed, and then `error session_ended`, and its connection is closed. The lines of its that had reached the relay are handled first, as if it had left. **Once `crash` has replied, the list gains no more messages from that node** until it dials in again, so long as it had read `ok` (see Limits). A node that has stopped reading doesn't hold up the reply.
- What's queued for it becomes `dropped controller`, including what a replay is keeping back. What a trigger holds stays held, and the node's own messages go on as usual.
- It works on a node that isn't connected, or never was, and doesn't make a name count toward the 128 nodes. NAME can't be `*`, and `crash` isn't an action for triggers.
- A crash doesn't last, and a history has no step for it. The node may dial in again at once, with its message numbers and its clock. Later messages wait for it as `held queued`. To lose those too, `isolate` it before the crash, and heal that when it's to come back.

A wait ends if another controller resets the run, since the next run uses the same ids. Its reply is then `error no_such_message`, `error no_such_trigger` or `error no_replay`. **If anything written after that wait has reached the relay, none of it is carried out,** so a killed test's script can't act on the next test. The controller then reads `error session_ended` too, and is closed. One that had written nothing more stays connected.

A FATE is `delivered`, `held trigger N`, `held queued` (until its receiver takes it, or a replay lets it go), `dropped cut`, `dropped trigger N`, `dropped controller` or `dropped reset`.

Passing messages aside, a replay delivers just the counterparts of the messages that its history delivers, in that order. When it finishes or diverges, the others stay held for you to look at until `resume`. A report ends with `ok STATE DONE of TOTAL`, counting steps:
- `finished`: every step happened again.
- `diverged`: the lines `expected …` and `got …` show the first step that went differently.
- `waiting`: time ran out, and `expected …` shows the step that hasn't happened.

A line `early ID` before those means that a node sent the right message before hearing all that it had heard in the recording.

A run holds up to 128 nodes, a million messages, 1 GiB of bodies, 1,000 cuts and 1,000 triggers. A million messages take about 1 GB with a few nodes and 2.7 GB with 128, besides their bodies. When a run or the machine's memory is full, `send` gets `error run_is_full`, but see Limits. A replay keeps its history in memory too, so it may need twice the room of the run that was recorded.

### Heartbeats and chatter
A replay pairs each recorded message with a new one, its *counterpart*. Without options, that's the one with the same id, so one heartbeat more or less shifts all that follow, and the replay diverges. Name each kind that your nodes send on a timer, once:

| Choose | If the kind | In the replay |
|-|-|-|
| `timed KIND` | matters to the failure, like heartbeats that a follower misses before it takes over | They keep their recorded places in the order of delivery. Those that the recording lost stay undelivered until `resume`, as do extra ones. Their bodies aren't compared. |
| `passing KIND` | doesn't matter, like gossip or metrics | The history's steps of that kind are set aside, and aren't counted. New ones go as they would outside a replay, overtaking what it keeps back, even after it finishes or diverges. |

Here a sends one more heartbeat than it did, and some gossip. b gets the gossip, the one heartbeat that it had in the recording, and the write.

```text
ctl > replay timed beat passing gossip
ctl > sent a:1 b beat 1
ctl > delivered a:1
ctl > sent a:2 b write x
ctl > delivered a:2
ctl > sent b:1 a ack x
ctl > ok 5
ctl < ok
a   > send b beat 7
a   < sent a:1
b   < message a:1 beat 7
a   > send b beat 8
a   < sent a:2
a   > send b gossip
a   < sent a:3
b   < message a:3 gossip
a   > send b write x
a   < sent a:4
b   < message a:4 write x
b   > send a ack x
b   < sent b:1
ctl > wait replay 5000
ctl < ok finished 5 of 5
ctl > counterpart a:2
ctl < ok a:4
```

**The relay doesn't control nodes' clocks, so a timeout can still fire at another moment.** A follower may take over sooner or later than it did, or because the replay is keeping a heartbeat back. The replay may then diverge or wait, though nothing in your code has changed.

- The Nth recorded message of a timed kind, from one node to another, has the Nth new one of that kind between them as its counterpart. A sender's messages that are neither timed nor passing are counted together, whatever their receivers and kinds.
- A dropped counterpart isn't replaced. A new message that's neither passing nor a counterpart isn't compared, and is held until `resume`.
- `expected` and the argument of `counterpart` use the history's ids. Everything else uses the new run's.
- `early` never lists a timed message, and takes no account of passing ones. Cuts, triggers and the other commands treat both like any message.
- A history whose last step would be set aside gets `error last_step_passes`, and nothing changes.

## Limits
- **A `reset` or `crash` is only certain to catch a node that has read `ok`.** While the relay is busy, one that has dialed in but hasn't read it may stay connected, or have its lines turn up in the new run.
- **Nodes that dial in after memory has filled can make deliveries and listings fail,** since room is only kept for the nodes that the run had. Connections are then reset, and messages that are listed as `delivered` may be lost. Short of memory, any connection may be reset with no error line.
- A client that reads very slowly, such as 30 short lines a second, may be taken for one that reads nothing, and be disconnected after 60 s. It loses what it hadn't read, even the rest of a `reset`'s list. The output at a shutdown has to take about 4 KB a minute.
- A controller is only certain of a command once it has read the reply. It may lose the end of a long script if it closes without reading, or if it writes megabytes before it reads, which stalls for 60 s.
- A wait keeps its connection's place until it ends, even if its controller has gone, and an ended node that doesn't close keeps its place for a while too. With no places left, a client gets `error server_is_full`.
- A cut can't recall what has been delivered, so a node that's behind may read many messages after it.
- A trigger's cut may catch its sender's earlier message even if the receiver is idle, as it can in a replay when a node writes several lines at once.
- If the run is full, a message from a node that has gone or stalled is refused with nobody to read the error, and isn't listed.

## What's proved
These rules are about the relay's record of a run, and hold whatever nodes and controllers ask of it, in any order. **Carrying messages between that record and the sockets is only tested,** as are parsing commands and wording replies. So *sent* here means that the record was given a message, and *delivered* that it handed one to the receiver's connection. Neither proves that all that a node wrote was recorded, or that a node read what was delivered. Limits, above, has cases where each fails.

**Cuts, triggers and holds**
- No message is delivered across a cut that is in force. Each kind of cut stops just the messages that it names.
- An accepted cut is in force, and lasts until a controller heals it, a trigger that fires heals it, or the run is reset. Nothing else makes a cut.
- A trigger fires on just the messages that its pattern, `skip` and `times` pick out. A message is held or dropped by a trigger just if one that fires on it says so. A cut beats a drop, and a drop beats a hold.
- A message that a trigger holds stays held until a controller releases or drops it, or resets the run.

**Messages**
- A send is accepted just if it's that connection's turn (see Connections) and the run's quotas have room. It's then listed, under a new id of its sender's. A refused send changes nothing. Before that, a send may be refused for lack of memory, which is only tested.
- Until a reset, no message is forgotten or altered, and one that's delivered or dropped stays so. `messages` lists them all, `held` lists just the held ones, and a reset lists those as dropped.
- A message is delivered at most once, unchanged, and only to its receiver.
- A message that becomes `held queued` joins the end of its receiver's queue. Outside a replay, the receiver's connection takes them in that order, and skips only those that a cut or a controller drops. That the connection comes to take them is only tested.
- Given a point in the order that messages were sent or released, the record says that a node has more to take if a message up to that point is ready for it, and never on account of a later one. That a `ping` picks the right point, and its `pong` goes by that answer, is only tested.
- A run never has more nodes, messages or bytes of bodies than its quotas. A reset leaves no message, cut, trigger, replay or session behind.

**Crashes**
- Once a crash begins, nothing more is delivered to the connections that the node then had. Once it finishes, they can never send again. That `crash` always finishes before it replies, unless the run is reset, is only tested.
- When it finishes, it drops just the messages that are queued for its node, and its reply has their number. Every other message keeps its fate, and those for other nodes keep their order.
- A crash ends no other node's connection, changes no cut or trigger, and adds nothing to a history. It doesn't change which names count toward the quota of nodes.

**Histories and replays**
- A history has a send or a delivery if and only if a chain of events leads from it to the chosen message. A chain goes from an event to a later one at the same node, or from a send to its delivery. Events are in the order that the relay handled them, so a history may have a delivery that its node hadn't read yet, along with what led to that.
- Its steps are in the order that they happened, each once and with its real contents, and the last is the chosen send. `clock` has each node's latest message in that history, and nothing else.
- A replay follows the steps that it was given, less those of passing messages, and lasts until `resume`, `reset` or another `replay`. It's refused just if the run has messages or its last step would be set aside. Before that, it may be refused for a bad history or lack of memory, which is only tested.
- The Nth recorded message has the Nth new one as its counterpart, counted as in Heartbeats and chatter, and `counterpart` gives that one. Timed and passing messages never change the counterparts of other kinds' messages. A counterpart is never replaced, and no message is the counterpart of two.
- Passing messages aside, a replay delivers a message only when the history's next step is to deliver the one that it stands for.
- A receiver's connection takes its passing messages and the next step's message in the order that they were sent or released. It skips only those that a cut or a controller drops.
- The report says `finished` just when every step has happened again, and otherwise names the first that hasn't. It says `diverged` just when that step's counterpart was sent with other contents or was dropped, and shows which. A timed message's body is never compared, nor is any under `ignoring bodies`.
- `finished` doesn't mean that the two runs were the same. Nodes may have sent their messages sooner than they did, or sent extra ones.

**Connections**
- A node can only send and receive under the name that it gave, and can't give commands. A controller can't send or receive.
- A node's connections take turns at sending, oldest first, and a newer one can't cut an older one's turn short. Only the newest can receive, and none is written `ok`, `sent`, `pong` or a `message` before its turn. One that a reset has ended can neither send nor receive.
- A command changes the run only in the way that it names. Apart from `crash` and `release all`, it gets `ok` only if the change was accepted. What `release all` picks is only tested.
- The history, list of messages or report in a reply is the record's own answer to that command.
- Once the relay has failed to read a node's line, or to write it a `message`, `ok`, `sent` or `pong`, nothing more is delivered to that connection.
- What an ended connection had left is split into lines just as a live node's input is, and a line that's too long or isn't UTF-8 is no message. That those lines are collected and handled is only tested.

## What's only tested
- Parsing lines and writing them, and reading a history back. That each `send` line goes into the record as it was written, and that a `message` line has its body unchanged.
- That a connection is woken when it has a message to take, and writes what it's handed.
- That the lines which a node wrote before it went or dialed in again, before a shutdown or after a stall, are all handled, and make the same messages as if it had stayed. That an older connection which has stopped reading doesn't delay the new one.
- That a crash finishes and then replies, even if its node has stopped reading, with the node's last lines handled. That one which dials in meanwhile stays connected.
- That an ended connection reads all that it was handed and is told, whatever it writes meanwhile.
- That the next command doesn't overtake a release or a `resume`, and that a receiver which is absent or behind doesn't hold those up.
- The order of `messages`, `held` and `release all`, and that `release all` stops at a reset.
- Which trigger gets the credit if several hold or drop a message, and which wins if one makes a cut and another heals it.
- That a replay of deterministic nodes finishes, with or without heartbeats, and `early`. That the messages which a replay keeps back slow nothing else.
- That a reset which ends a wait also ends the script behind it.
- Waits and their replies, time limits, that a long backlog holds up nobody else, running out of memory, clients that race, and shutdown.

Random runs and replays are compared with a plain model (src/model.tests), and random clusters are recorded and replayed (src/replay.tests). src/main.tests runs the server on a simulated network. On real sockets, test/sockets.py runs it at the sizes above, test/interruptions.py interrupts its long jobs, test/restarts.py restarts nodes, test/crashes.py crashes them, test/readers.py has them read slowly, test/controllers.py resets the run under waiting scripts, test/shutdowns.py reads its last output slowly, test/releases.py compares piped scripts with typed ones, and test/timers.py replays a cluster with real heartbeats. slow/bursts.py stalls nodes and slow/output.py stalls the output. Those take minutes, so they're run by hand.

## The code
src/ledger.stet records messages and enforces cuts, and src/timeline.stet keeps the vector clocks. src/relay.stet is the shared state, which joins those to queues.stet, triggers.stet and replay.stet. counterparts.stet pairs a replay's recorded messages with new ones. nodes.stet and control.stet serve the two ports.
