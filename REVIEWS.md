# Reviews

## 2027-01-07, at 364ef9b
Three bugs, each seen in the built program on real sockets, on Linux. Counts depend on the system's socket buffers.

### 1. A crashed node that writes loses messages that are listed as delivered
**Input.** a and b are connected, and b isn't reading. a sends b 2,000 messages, each with a body of 100 bytes. `crash b` gives `ok 0`, and `messages` lists all 2,000 as `delivered`. After 3 s, b writes one line, `send a beat`, and then reads to the end.

**Right answer.** b reads all 2,000, and then `error session_ended`. The ticket and README.md say that a crashed node reads whatever it had already been handed, and then that error. A node can't know to stop writing, since the error comes last.

**What it did.** b read 736, and then its connection was reset, 3 times of 3. It never read the error. The other 1,264 are still listed as `delivered`, and nothing tells the controller.
- If b doesn't write that line, it reads all 2,000 and the error.
- It needs no pause. A b that reads steadily, taking 10 ms over each message and answering it, read 1,608 of the 2,000, and no error.
- With bodies of 1,000 bytes, b's last line was cut off in the middle of a body.
- The same happens if a newer connection or a `reset` ends the connection, though NOTES.md says "One that is behind has the rest of what it was handed first".

### 2. A node that writes a large burst and exits loses much of it, with no error
**Input.** a reads `ok`, writes `send b x hello world` 990,000 times (21 MB, within the quotas) without reading, and closes.

**Right answer.** `messages` ends with `ok 990000`, or else a's write fails before the rest reaches the relay. Rule 7 and README.md say that every whole `send` line that reached the relay is handled, even if its node exits without reading its replies. NOTES.md says that a node which is disconnected for not reading has its last lines handled too, up to another 64 MiB.

**What it did.** The write stalled for 60 s, which NOTES.md allows, and then succeeded. Before a closed, the relay's system had acknowledged every byte, and a's socket showed no error. But `messages` ended with `ok 600408`, and in another try 525,570 were handled. The relay logged nothing.
- It needs few lines. With two messages of 1,000,000 bytes waiting unread for it, a wrote 20 of that size, and 9 were listed.

### 3. A shutdown leaves out held messages if its output is read slowly
**Input.** a sends an absent b 20,000 messages. The relay gets SIGTERM, and its standard output is a pipe that's read steadily, at 1,000 lines a second.

**Right answer.** All 20,000 are printed. README.md says that SIGTERM prints the messages that are still held, SPEC.md says that every held message is eventually listed, and nothing is saved.

**What it did.** It printed 7,178. It does warn: it logged that writes were dropped, and exited with 101. The pipe was never closed.
- A million piped into a shell's `while read` loop gave 456,737. A fast reader got them all.
- Lines go missing from the middle too. Of 100,000 read at 10,000 a second, 51,807 came, and the last was a:95034.

### For the owner to decide
- **In a replay, a trigger's cut can catch the sender's earlier message, though its receiver is idle.** a, b and c are connected, with `on a * z isolate a`. The history is `sent a:1 b x`, `sent a:2 c x`, `delivered a:2`, `delivered a:1`, `sent a:3 b z`. If a reads each `sent` before its next line, the replay finishes, 30 times of 30. If it writes the three at once, the report is `got dropped cut` and `ok diverged 3 of 5`, 30 times of 30. NOTES.md says that such messages get through, but also that this isn't certain.
- **A controller that writes a long script and closes without reading loses the end of it.** Of 999 `cut` lines, 754 took effect, in 3 tries of 5. Scripts of 500 were whole. Only nodes are promised otherwise, and README.md doesn't warn of it.

These gaps are in README.md or NOTES.md, and an earlier ticket accepted them or they follow from one that it did. They are still as described:
- A node that was behind read 15,810 messages after a cut.
- A node that wrote `node b` and closed at once had all 100 of its waiting messages listed as `delivered`. So `crash b` then gave `ok 0`.
- A departed node's message to a full run leaves no trace.

### Tried, with nothing found
- Four nodes sent and redialed for 30 s, while three controllers crashed them 5,500 times, cut and released. Of 103,286 messages, each node read just those listed as delivered to it, once, and the crashes' counts added up to those dropped.
- A crash with 900,000 unhandled lines, 999 cuts and 1,000 triggers listed them all, in 15 s.
- 128 nodes with the longest names, a million messages and nearly 1 GiB of bodies: `held`, `history`, `reset` and reading the history back each took 11 s or less.
- Bodies that look like replies or history lines, or have control characters, were delivered, recorded and replayed unchanged, with CR LF too. So far as tried, first commands that look like HTTP are taken as commands.
- A wait of 15 s from a controller that had closed its sending side, a node that read 1,000 bytes a second for 150 s, a delivery in the middle of a node's line, and SIGINT.

### What's called proved
In a copy, all the claims were still proved with these three edits together. README.md now calls these jobs only tested.
- In `crash`, `_ = OpenSession(session)` closes the crash's session at once, so every crash would reply `ok 0` and drop nothing. The compiler does warn of this spelling.
- In nodes.stet's `send`, the body is emptied before `Hub.send`.
- In `serve_node`, `send_unanswered` is given no input, so a node's last lines would all be lost.
