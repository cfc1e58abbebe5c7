# Notes

## Open questions about the spec
- **Could a node's earlier message have influenced its later one, if nobody received the earlier one?** Taken as yes, as vector clocks have it (Lamport's "happened before"). A lost message is often the cause of the failure, so a history shows it as sent and not delivered.
- **When is a message delivered?** When the relay hands it to the receiver's connection. Nodes don't acknowledge messages, so the relay can't know when, or whether, the node read it. From that moment it counts as an influence on the node, and a later cut can't recall it.
- **Does a cut lose messages or delay them?** It loses them. To delay messages, hold them with a trigger.
- **Who may control the relay?** Anyone who can reach the control port, which is separate from the nodes' port. There are no passwords.

## Rules that must always hold
1. No message crosses a cut while it is in force.
2. No message goes missing from the list: each one is delivered, dropped or still held, and once it's delivered or dropped, that never changes.
3. A message is delivered at most once, unchanged, and only to the node that it was sent to.
4. A history has every earlier message that could have influenced the chosen one, and no others.
5. A replay delivers messages in the recorded order, and no others until the controller resumes the run.
6. A replay is reported as finished only if every recorded step happened again. Otherwise the report names the first step that didn't.
