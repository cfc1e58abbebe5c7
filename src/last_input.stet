// The input that a node's connection has left when it ends. It's read from the socket, since a
// connection that has failed refuses to read, though its socket still has what came before that.
import net
import server/listener
import ./message { max_line_size }

// More than a system holds for one connection, so only a node that is still writing can reach it.
const max_last_read = 64 << 20

pub type LastInput {
  socket: net.ConnId,
  bytes: List<u8>,
  handled: Size = 0,               // how many of those, from the first, are done with
  allowance: Int = max_last_read,  // how many more may be read
} where handled <= bytes.size

// It's `over` once the socket has closed or failed, or the allowance has run out.
pub type Arrival = nothing | more | over

// A line that's already too long is refused before its end has come.
pub type Handling = handled | refused | unfinished

pub fn LastInput.new(connection: listener.Connection) -> LastInput {
  LastInput { socket: connection.socket, bytes: copy connection.buffered() }
}

// Reads what has arrived, and doesn't wait for more.
pub fn LastInput.read_arrived(edit self) -> Arrival {
  var arrival = Arrival.nothing
  while @allowance > 0 {
    :ok(count) = Net.read_some(@socket, edit @bytes, @allowance) else break
    if count == 0 { return arrival }
    @allowance -= count
    arrival = :more
  }

  :over
}

// Gives the first whole line to `handle`. If that returns false, the line stays first, so none
// after it is ever handled.
pub fn LastInput.handle_line(edit self, handle: fn([u8]) -> Bool) -> Handling {
  some((line, rest)) = split_line(@bytes[@handled..]) else {
    @bytes.remove_range(0, replace(edit @handled, 0))
    return if @bytes.size > max_line_size + "\r".size { :refused } else { :unfinished }
  }

  if not handle(line) { return :refused }
  @handled = @bytes.size - rest.size
  :handled
}

// Returns the first whole line without its ending, and what follows it.
fn split_line(input: [u8]) -> ([u8], [u8])? {
  claim (result is none) == not input.has('\n')

  // It's the very line that `listener.Connection.read_line` would take from a live node.
  claim if result is some((line, rest)) {
    not line.has('\n')
      and (input == line + "\r\n".bytes + rest
        or (input == line + "\n".bytes + rest and line.last() != some('\r')))
  }

  (line, rest) = input.cut('\n')
  (line.strip_suffix("\r") else line, try rest)
}
