// Handles one connection: it reads each line, runs it, and sends whatever is in the outbox.
import net
import shared_state
import tasks
import server/listener
import ./command { Refused }
import ./hall { Shared }
import ./help

const max_line_size = 256

pub const options: listener.Options = listener.Options {
  idle_timeout: 1h,  // Players think, and wait for each other.
  shutdown_timeout: 4s,
  limits: tasks.Limits { cpu: :per_slice(10s), memory: 4 << 20 },
  files_per_connection: 0,

  // A client that stops reading holds a full outbox, and about 170 KB more in buffers.
  memory_per_connection: hall.max_outbox_size + (192 << 10),
}

// However a connection ends, even in a panic, its Guest is dropped, and that frees its place.
unique type Guest { client: Int } cleanup disconnect(client)

fn disconnect(client: Int) {
  // A shutdown ends every game, and whoever it sends away first hasn't forfeited.
  if listener.is_draining() { return }
  shared_state.change(Shared, (state, tx) => state.disconnect(edit tx, client))
}

pub fn handle_connection(edit connection: listener.Connection) {
  guest = Guest { client: shared_state.change(Shared, (state, _) => state.connect()) }
  connection.send(help.greeting)
  loop {
    outbox = shared_state.change(Shared, (state, _) => state.take_outbox(guest.client))
    connection.send(outbox.text)
    if outbox.is_last { return }

    // A typing slip mustn't cost a player their game, so no refusal closes the connection. The
    // listener itself closes one that comes from a browser.
    serve_line(edit connection, guest.client) catch Refused(refused) {
      shared_state.change(Shared, (state, tx) => state.refuse(edit tx, guest.client, refused))
    }
  }
}

// Runs the client's next line, or returns early if there's something to send it.
fn serve_line(edit connection: listener.Connection, client: Int) {
  connection.mark_idle()
  arrived = connection.read_line_or(
    max_line_size,
    hall.output_for(client),
    () => shared_state.read(Shared, state => state.has_output(client)),
  ) catch :too_long {
    connection.skip_line()
    fail Refused { reason: "That line is too long." }
  }

  line = (arrived else return).utf8_lossy()
  if line.is_blank() { return }
  parsed = command.parse(line)
  shared_state.change(Shared, (state, tx) => state.run(edit tx, client, parsed))
}

// The listener calls this whenever a connection ends, unless handle_connection returned normally.
pub fn send_goodbye(socket: net.Conn, reason: listener.EndReason) {
  match reason {
    :full => _ = Net.write(socket, "The server is full. Try again later.\n")
    :idle => _ = Net.write(socket, "You've been silent for too long. Goodbye.\n")
    :draining => _ = Net.write(socket, "The server is shutting down. Goodbye.\n")
    :too_long | :stopped(_) | :closed | :aborted => {}
  }
}
