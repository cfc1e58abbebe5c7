// relay --listen HOST:PORT
//
// Passes messages among the nodes of a cluster under test. README.md describes the protocol.
must only panic explicitly

import cli
import net
import tasks
import server/listener
import ./nodes
import ./relay { Hub, Relay }
import ./wire

data Options is cli.Cli {
  listen: net.Address,  // where nodes dial in
}

const listener_options = listener.Options { shutdown_timeout: 4s }

// The exit code is 2 for a bad option, and 1 for any other failure.
fn main() {
  Options { listen } = cli.read<Options>("relay")
  with Hub = Relay.new() {
    has_listened = listener.serve(
      listen.host,
      listen.port,
      listener_options,
      port => Console.line("listening for nodes on {listen.line_with_port(port)}"),
      nodes.handle_connection,
      wire.send_goodbye,
    )
    if not has_listened { tasks.quit(1) }
  }
}
