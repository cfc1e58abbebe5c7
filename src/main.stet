// relay --listen HOST:PORT --control HOST:PORT
//
// Passes messages among the nodes of a cluster under test. README.md describes the protocol.
must only panic explicitly

import cli
import io
import net
import tasks
import server/listener
import ./control
import ./ledger { Listed }
import ./nodes
import ./relay { Hub, Relay }
import ./sockets
import ./wire

// Nothing changes a run, except a node's connection or a controller's.
claim never uses Hub except [nodes.handle_connection, control.handle_connection, Hub.list_held]

// A print drops its line if the reader is slow, so only the help and the `listening` lines use one.
claim never uses Console.print except [cli.read, serve, io.write_stdout]

data Options is cli.Cli {
  listen: net.Address,   // where nodes dial in
  control: net.Address,  // where controllers dial in
}

const listener_options = listener.Options {
  write_timeout: sockets.write_timeout,
  shutdown_timeout: 4s,
  files_per_connection: 0,    // leaves room for a new run's nodes beside the last run's
  queues_new_callers: false,  // or nobody could dial in while a node's last lines are handled
}

// How long the standard output may take nothing, before a shutdown gives up on it.
const print_timeout = 60s

// A pipe takes this much whole or not at all, so a write only times out if it has taken nothing.
const max_print_size = 4096

// The exit code is 2 for a bad option, and 1 for any other failure.
fn main() {
  options = cli.read<Options>("relay")
  with Hub = Relay.new() {
    _ = tasks.all(
      () => serve("nodes", options.listen, nodes.handle_connection),
      () => serve("controllers", options.control, control.handle_connection),
    )

    // Nothing is saved, so this is the last chance to list them.
    print_listing(Hub.list_held()) catch e {
      if e.reason is :canceled {
        Log.line("gave up printing the held messages: the output took nothing for {print_timeout}")
      } else {
        Log.line("gave up printing the held messages: {e}")
      }

      tasks.quit(1)
    }
  }
}

fn print_listing(listing: [Listed]) {
  var lines = ""
  for item in listing {
    line = wire.listing_line(item)
    if lines.size + line.size > max_print_size { print(replace(edit lines, "")) }
    lines.add(line)
  }

  if not lines.is_empty() { print(lines) }
}

fn print(lines: Str) {
  tasks.uncanceled(print_timeout, () => io.write_stdout(lines))
}

fn serve(
  clients: Literal,
  address: net.Address,
  handle: concurrent fn(edit listener.Connection) fails listener.EndReason,
) {
  has_listened = listener.serve(
    address.host,
    address.port,
    listener_options,
    port => Console.line("listening for {clients} on {address.line_with_port(port)}"),
    handle,
    sockets.write_goodbye,
  )
  if not has_listened { tasks.quit(1) }
}
