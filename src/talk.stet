// Handles one connection: it reads each line, hands its command to the hall, and sends
// whatever is in the outbox.
import net
import shared_state
import tasks
import server/listener
import ./command { Command, Refused }
import ./hall { Shared }
import ./help
import ./input { Unfinished }
import ./pace { Pace, waits_in_line }

pub const options: listener.Options = listener.Options {
  idle_timeout: forever,  // Hall.time_left decides this.
  shutdown_timeout: 4s,
  limits: tasks.Limits { cpu: :per_slice(10s), memory: 4 << 20 },
  files_per_connection: 0,
  evict_when_full: :never,
  queues_new_callers: false,  // It's busy clients who wait, and not new ones.

  // A client that stops reading holds a full outbox, and about 170 KB more in buffers.
  memory_per_connection: hall.max_outbox_size + (192 << 10),
}

// However a connection ends, even in a panic, its Guest is dropped, and that frees its place.
unique type Guest {
  client: Int,
  last_input: MonotonicTime,
  unfinished: Unfinished = Unfinished(),
  pace: Pace,
} cleanup disconnect(client)

fn disconnect(client: Int) {
  // A shutdown ends every game, and whoever it sends away first hasn't forfeited.
  if listener.is_draining() { return }
  shared_state.change(Shared, (state, tx) => state.disconnect(edit tx, client))
}

pub fn handle_connection(edit connection: listener.Connection) {
  var guest = Guest {
    client: shared_state.change(Shared, (state, _) => state.connect()),
    last_input: Clock.monotonic(),
    pace: Pace(),
  }

  connection.send(help.greeting)
  loop {
    outbox = shared_state.change(Shared, (state, _) => state.take_outbox(guest.client))
    connection.send(outbox.text)
    if outbox.is_last { return }

    // A typing slip mustn't cost a player their game, so no refusal closes the connection. The
    // listener itself closes one that comes from a browser.
    guest.serve_input(edit connection) catch Refused(refused) {
      shared_state.change(Shared, (state, tx) => state.refuse(edit tx, guest.client, refused))
    }
  }
}

// Waits for input, and submits any command that it ends. Returns early if there's news to send.
fn Guest.serve_input(edit self, edit connection: listener.Connection) {
  if not @wait_for_input(edit connection) { return }
  parsed = @read_command(edit connection) else return
  @submit(edit connection, parsed)
}

// Returns whether there's input to read, and fails if the client has been silent for too long.
fn Guest.wait_for_input(edit self, edit connection: listener.Connection) -> Bool {
  connection.mark_idle()
  news = hall.output_for(@client)
  match connection.wait_for_input_or(news, @time_left(), () => has_output(@client)) {
    :input => @last_input = Clock.monotonic()
    // Nothing waits between this check and giving up the seat, so the turn can't move on meanwhile.
    :timed_out if @time_left() <= 0s => fail listener.EndReason.idle
    :timed_out | :condition_met => return false
  }

  true
}

// Returns none if the line is blank, or isn't finished. This takes even part of a line, since a
// wait for its end would hold back the client's news, and couldn't follow its game's time limits.
fn Guest.read_command(edit self, edit connection: listener.Connection) -> Command? {
  piece = connection.read_some(connection.buffered().find_or_end('\n') + 1)
  line = try @unfinished.add(piece)
  if line.is_blank() { none } else { command.parse(line) }
}

fn Guest.submit(edit self, edit connection: listener.Connection, parsed: Command) {
  if not waits_in_line(parsed) { return hand_to_hall(@client, parsed) }

  // Earlier replies needn't wait in line too.
  connection.flush()
  backlog = connection.buffered_size()
  @pace.schedule(backlog, () => hand_to_hall(@client, parsed)) catch tasks.CancelReason(_) {
    fail listener.EndReason.draining
  }
}

fn hand_to_hall(client: Int, parsed: Command) {
  shared_state.change(Shared, (state, tx) => state.obey_and_move_bots(edit tx, client, parsed))
}

fn Guest.time_left(self) -> Duration {
  now = Clock.monotonic()
  shared_state.read(Shared, state => state.time_left(@client, @last_input, now))
}

fn has_output(client: Int) -> Bool { shared_state.read(Shared, state => state.has_output(client)) }

// The listener calls this whenever a connection ends, unless handle_connection returned normally.
pub fn send_goodbye(socket: net.Conn, reason: listener.EndReason) {
  match reason {
    :full => _ = Net.write(socket, "The server is full. Try again later.\n")
    :idle => _ = Net.write(socket, "You've been silent for too long. Goodbye.\n")
    :draining => _ = Net.write(socket, "The server is shutting down. Goodbye.\n")
    :too_long | :stopped(_) | :closed | :aborted => {}
  }
}
