// Handles one connection: it reads each line, runs it, and sends whatever is in the outbox.
import net
import shared_state
import tasks
import server/listener
import ./command { Refused }
import ./hall { Shared }
import ./help

const max_line_size = 256

pub const options: listener.Options = listener.Options {
  idle_timeout: hall.max_silence,
  shutdown_timeout: 4s,
  limits: tasks.Limits { cpu: :per_slice(10s), memory: 4 << 20 },
  files_per_connection: 0,

  // A client that stops reading holds a full outbox, and about 170 KB more in buffers.
  memory_per_connection: hall.max_outbox_size + (192 << 10),
}

// However a connection ends, even in a panic, its Guest is dropped, and that frees its place.
unique type Guest { client: Int } cleanup disconnect(client)

fn disconnect(client: Int) {
  // A shutdown ends every game, and whoever it sends away first hasn't forfeited.
  if listener.is_draining() { return }
  shared_state.change(Shared, (state, tx) => state.disconnect(edit tx, client))
}

pub fn handle_connection(edit connection: listener.Connection) {
  guest = Guest { client: shared_state.change(Shared, (state, _) => state.connect()) }
  connection.send(help.greeting)
  loop {
    outbox = shared_state.change(Shared, (state, _) => state.take_outbox(guest.client))
    connection.send(outbox.text)
    if outbox.is_last { return }

    // A typing slip mustn't cost a player their game, so no refusal closes the connection. The
    // listener itself closes one that comes from a browser.
    serve_line(edit connection, guest.client) catch Refused(refused) {
      shared_state.change(Shared, (state, tx) => state.refuse(edit tx, guest.client, refused))
    }
  }
}

// Runs the client's next line, or returns early if there's something to send it.
fn serve_line(edit connection: listener.Connection, client: Int) {
  connection.mark_idle()
  arrived = connection.read_line_or(
    max_line_size,
    hall.output_for(client),
    () => has_output(client),
  ) catch reason {
    match reason {
      :too_long => {
        connection.skip_line()
        fail Refused { reason: "That line is too long." }
      }
      // A line that's left unfinished gets no grace.
      :idle if connection.buffered_size() == 0 => return wait_in_grace(edit connection, client)
      else => fail reason
    }
  }

  line = (arrived else return).utf8_lossy()
  if line.is_blank() { return }
  parsed = command.parse(line)
  shared_state.change(Shared, (state, tx) => state.run(edit tx, client, parsed))
}

// For a client that has typed nothing for an hour. Ends its connection, unless its game gives it
// longer, and then waits for a line, some news or the end of that time.
fn wait_in_grace(edit connection: listener.Connection, client: Int) {
  // Nothing waits between this check and giving up the seat, so the turn can't move on meanwhile.
  now = Clock.monotonic()
  grace = shared_state.read(Shared, state => state.grace_left(client, now))
  if grace <= 0s { fail listener.EndReason.idle }
  _ = connection.wait_for_input_or(hall.output_for(client), grace, () => has_output(client))
}

fn has_output(client: Int) -> Bool { shared_state.read(Shared, state => state.has_output(client)) }

// The listener calls this whenever a connection ends, unless handle_connection returned normally.
pub fn send_goodbye(socket: net.Conn, reason: listener.EndReason) {
  match reason {
    :full => _ = Net.write(socket, "The server is full. Try again later.\n")
    :idle => _ = Net.write(socket, "You've been silent for too long. Goodbye.\n")
    :draining => _ = Net.write(socket, "The server is shutting down. Goodbye.\n")
    :too_long | :stopped(_) | :closed | :aborted => {}
  }
}
