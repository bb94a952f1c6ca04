// How long a silent client may stay.
part of hall

const max_silence = 1h

// Returns how much longer a client may stay without any more input. Whatever makes that shorter
// also adds to the client's outbox, which wakes its connection to ask again.
pub fn Hall.time_left(
  self,
  client: Int,
  last_input: MonotonicTime,
  now: MonotonicTime,
) -> Duration {
  began = @silence_began(client, last_input) else return forever
  began + max_silence - now
}

// Returns when the client's silence began to count, or none while it waits for a rival's move.
fn Hall.silence_began(self, client: Int, last_input: MonotonicTime) -> MonotonicTime? {
  room = @rooms.at(@clients.at(client).room else return last_input)
  match room.stage {
    :gathering => last_input
    :playing(game, turn_began) if room.find_seat(client) == game.position.mover() =>
      max(last_input, turn_began)
    :playing(_, _) => none
    // Someone who joined after the game has typed since it ended, and so gains nothing by this.
    :finished(_, ended) => max(last_input, ended)
  }
}
