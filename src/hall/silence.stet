// How long a silent client may stay.
part of hall

pub const max_silence = 1h

// Returns how much longer a client may stay, however long ago its last input was. Whatever makes
// that shorter also adds to the client's outbox.
pub fn Hall.grace_left(self, client: Int, now: MonotonicTime) -> Duration {
  room = @rooms.at(@clients.at(client).room else return 0s)
  has_turn = room.members.any(member => {
    member.client() == client and member.seat == room.game?.position.mover()
  })

  // Someone who joined after `turn_began` has typed since then, and so gains nothing by it.
  if room.is_playing() and not has_turn { forever } else { room.turn_began + max_silence - now }
}
