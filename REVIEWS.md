# Reviews

Since these were written, the first review's three bugs have been fixed, as have the second's `ping` and its departed controller's script. The owner has kept the other findings as limits, which README.md gives.

## 2027-01-07, at 364ef9b
Three bugs, each seen in the built program on real sockets, on Linux. Counts depend on the system's socket buffers.

### 1. A crashed node that writes loses messages that are listed as delivered
**Input.** a and b are connected, and b isn't reading. a sends b 2,000 messages, each with a body of 100 bytes. `crash b` gives `ok 0`, and `messages` lists all 2,000 as `delivered`. After 3 s, b writes one line, `send a beat`, and then reads to the end.

**Right answer.** b reads all 2,000, and then `error session_ended`. The ticket and README.md say that a crashed node reads whatever it had already been handed, and then that error. A node can't know to stop writing, since the error comes last.

**What it did.** b read 736, and then its connection was reset, 3 times of 3. It never read the error. The other 1,264 are still listed as `delivered`, and nothing tells the controller.
- If b doesn't write that line, it reads all 2,000 and the error.
- It needs no pause. A b that reads steadily, taking 10 ms over each message and answering it, read 1,608 of the 2,000, and no error.
- With bodies of 1,000 bytes, b's last line was cut off in the middle of a body.
- The same happens if a newer connection or a `reset` ends the connection, though NOTES.md says "One that is behind has the rest of what it was handed first".

### 2. A node that writes a large burst and exits loses much of it, with no error
**Input.** a reads `ok`, writes `send b x hello world` 990,000 times (21 MB, within the quotas) without reading, and closes.

**Right answer.** `messages` ends with `ok 990000`, or else a's write fails before the rest reaches the relay. Rule 7 and README.md say that every whole `send` line that reached the relay is handled, even if its node exits without reading its replies. NOTES.md says that a node which is disconnected for not reading has its last lines handled too, up to another 64 MiB.

**What it did.** The write stalled for 60 s, which NOTES.md allows, and then succeeded. Before a closed, the relay's system had acknowledged every byte, and a's socket showed no error. But `messages` ended with `ok 600408`, and in another try 525,570 were handled. The relay logged nothing.
- It needs few lines. With two messages of 1,000,000 bytes waiting unread for it, a wrote 20 of that size, and 9 were listed.

### 3. A shutdown leaves out held messages if its output is read slowly
**Input.** a sends an absent b 20,000 messages. The relay gets SIGTERM, and its standard output is a pipe that's read steadily, at 1,000 lines a second.

**Right answer.** All 20,000 are printed. README.md says that SIGTERM prints the messages that are still held, SPEC.md says that every held message is eventually listed, and nothing is saved.

**What it did.** It printed 7,178. It does warn: it logged that writes were dropped, and exited with 101. The pipe was never closed.
- A million piped into a shell's `while read` loop gave 456,737. A fast reader got them all.
- Lines go missing from the middle too. Of 100,000 read at 10,000 a second, 51,807 came, and the last was a:95034.

### For the owner to decide
- **In a replay, a trigger's cut can catch the sender's earlier message, though its receiver is idle.** a, b and c are connected, with `on a * z isolate a`. The history is `sent a:1 b x`, `sent a:2 c x`, `delivered a:2`, `delivered a:1`, `sent a:3 b z`. If a reads each `sent` before its next line, the replay finishes, 30 times of 30. If it writes the three at once, the report is `got dropped cut` and `ok diverged 3 of 5`, 30 times of 30. NOTES.md says that such messages get through, but also that this isn't certain.
- **A controller that writes a long script and closes without reading loses the end of it.** Of 999 `cut` lines, 754 took effect, in 3 tries of 5. Scripts of 500 were whole. Only nodes are promised otherwise, and README.md doesn't warn of it.

These gaps are in README.md or NOTES.md, and an earlier ticket accepted them or they follow from one that it did. They are still as described:
- A node that was behind read 15,810 messages after a cut.
- A node that wrote `node b` and closed at once had all 100 of its waiting messages listed as `delivered`. So `crash b` then gave `ok 0`.
- A departed node's message to a full run leaves no trace.

### Tried, with nothing found
- Four nodes sent and redialed for 30 s, while three controllers crashed them 5,500 times, cut and released. Of 103,286 messages, each node read just those listed as delivered to it, once, and the crashes' counts added up to those dropped.
- A crash with 900,000 unhandled lines, 999 cuts and 1,000 triggers listed them all, in 15 s.
- 128 nodes with the longest names, a million messages and nearly 1 GiB of bodies: `held`, `history`, `reset` and reading the history back each took 11 s or less.
- Bodies that look like replies or history lines, or have control characters, were delivered, recorded and replayed unchanged, with CR LF too. So far as tried, first commands that look like HTTP are taken as commands.
- A wait of 15 s from a controller that had closed its sending side, a node that read 1,000 bytes a second for 150 s, a delivery in the middle of a node's line, and SIGINT.

### What's called proved
In a copy, all the claims were still proved with these three edits together. README.md now calls these jobs only tested.
- In `crash`, `_ = OpenSession(session)` closes the crash's session at once, so every crash would reply `ok 0` and drop nothing. The compiler does warn of this spelling.
- In nodes.stet's `send`, the body is emptied before `Hub.send`.
- In `serve_node`, `send_unanswered` is given no input, so a node's last lines would all be lost.

## 2027-01-07, second review, at 1e9ec64
Three more bugs, each seen in the built program on real sockets, on Linux. The code hasn't changed since the review above, whose bugs are still open and aren't repeated here.

### 1. A `ping` from a node that's behind silences it for as long as messages keep coming
**Input.** a, b and c are connected, with no cuts or triggers. For 60 s, a sends b 200 messages a second, with bodies of 1,000 bytes. b reads steadily, taking 10 ms over each. After its 500th, when a has sent about 1,020, b writes `ping` and `send c beat`.

**Right answer.** `pong` comes after the 520 or so that were ready, in about 5 s, and c has the beat by then. README.md says that `pong` comes "after all the messages that are ready for this node". SPEC.md says that a history has the messages that could have influenced the chosen one, "and no others".

**What it did.** The beat wasn't handled for 117 s, until b had been handed all 12,000. So c lost touch with b, though nothing was cut or held. `clock b:1` then gave `ok a:12000 b:1`, but a sent about 11,000 of those after b's line had reached the relay.
- Without the `ping`, c had the beat at once, and the clock was `ok a:856 b:1`.
- It lasts as long as a stays ahead. With 20,000 messages of 10,000 bytes, `pong` came after the last of them, in 194 s.
- NOTES.md allows a delivery to overtake a line, since lines are read a few KB at a time. That doesn't account for minutes.

### 2. If nodes dial in late, a run that was accepted can outgrow the memory, and loses messages
**Input.** The relay has 1 GB (`STET_MEMORY=1G`, which stands for a container's limit). Only a is connected. It sends `hello` to each of n0 to n125, and then writes `send z x` until it gets `error run_is_full`, after 699,359. n0 to n125 dial in and read theirs. Then z dials in and writes `ping`.

**Right answer.** z reads every message that got `sent`, and `messages` and `held` list them. README.md says that when the memory is full, it's `send` that is refused. If n0 to n125 dial in before the flood, that's what happens: 362,168 are accepted, and all are read and listed.

**What it did.** z read 474,624, and its connection was reset. It dialed in twice more, and was reset each time with no message. `messages` and `held` each reset the controller's connection, with no reply. `reset` worked, and listed 224,647 as dropped, so 88 were neither read nor listed there. In another try, `wait message` said `ok delivered` of the first that z never got. The relay does log that it's stopping tasks.
- With 2 GB, z read all its 999,874, but `messages` still reset the connection.
- `messages` fails in the same way if a's messages are spread evenly over 127 late nodes, with 128 MB, 512 MB or 1 GB. With 63 late nodes and 512 MB it worked.

### 3. While the relay is busy, `reset` and `crash` miss nodes that have already dialed in
**Input.** a has sent itself 200,000 messages, and a second controller gives `history a:200000`. Meanwhile b0 to b39 each connect, write `node NAME` and `send z x`, and close. The relay's system has acknowledged all of that before the first controller writes `reset`.

**Right answer.** The new run has no messages, as README.md says. Each of the 40 is listed by the reset or discarded by it (rule 7).

**What it did.** The reset listed 34, and the other 6 were `held queued` in the new run, though their senders had gone before it began. Some got through in 10 tries of 10, and of 120 nodes, 86 did. None did with 10 nodes, or with an idle relay.
- With the connections left open, and `crash b39` in place of `reset`, b39 stayed connected, 10 times of 10. A line that it wrote after the reply was listed as b39:2, though it hadn't dialed in again. The ticket says that by then it's silent. With 10 nodes, that happened once in 10.
- README.md warns that a node which doesn't read `ok` can't be certain of the order of its own connections. It gives no such limit for `reset` or `crash`.

### For the owner to decide
- **The script of a controller that has gone acts on the next run.** A controller writes `on a b x notify`, `wait trigger 1 1 60000` and `isolate a` at once, reads `ok 1`, and closes, as a test that's killed would. The next test gives `reset`, which ends that wait, and so `isolate a` takes effect in the new run. a's first message to b was `dropped cut`.
- **Such waits also keep their connections' places.** With a limit of 1,024 open files, after 223 controllers had each closed during a wait of an hour, the next got `error server_is_full`.
- **A client that reads steadily but slowly is taken for one that reads nothing.** A controller read a `reset`'s list of 50,000 at 30 lines a second, and its connection was reset after 5,945. The rest can't be listed again. A node at that pace was reset after 4,150 messages, in 139 s, though the review above had one last 150 s. A controller at 4,000 bytes a second was fine. NOTES.md says "reads nothing for 60 s", but the relay may be unable to see such small reads.
- **A controller that writes a very long script before reading stalls for 60 s, and loses most of it.** Of 200,000 pairs of `drop ID` and `wait message ID 0`, 15,340 took effect. Its write succeeded, and its read was then reset. 50,000 pairs took 0.3 s. NOTES.md allows this, but README.md doesn't warn of it.
- **Short of memory, a connection may be reset with no error line.** With 128 MB, when 128 nodes sent bodies of 1,000,000 bytes at once, 58 were reset, and didn't get `error run_is_full`. With 512 MB none was, but in a full run, a fifth `messages` was reset while four others were unread.

### Tried, with nothing found
- 400 random scripts of sends, redials, cuts, triggers, releases and crashes, with names and kinds such as `all`, `ok` and `skip`, against a separate model. Every delivery and fate agreed, as did 9,394 histories and clocks. One history of each was replayed with extra timed and passing messages, and finished with just its deliveries.
- SIGTERM with 128 connections not yet accepted, and with 800,000 messages sent past 1,000 triggers. All the held messages were printed.
- 1,000 triggers with near misses for `containing`, on a body of 1 MiB, took 0.03 s. 1,000 that each isolate 64 names took 0.3 s a message.
- Filling the memory and resetting, five times over. Either port in use, or one port for both. Bodies that look like HTTP. Half a command left waiting through a wait of 70 s.
