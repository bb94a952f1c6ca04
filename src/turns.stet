// The rules for turns, rounds and scores, as the claims state them. None of it runs. Rounds count
// from 1, as players count them.
part of position

// Somebody played or passed, and nobody left.
pub spec fn is_after_turn(before: Position, after: Position) -> Bool {
  are_same_players(before, after, none) and has_moved_on(before, after)
}

// Leaving a finished game changes nothing. Otherwise the last player left wins at once, with no
// more scoring, or else the turn moves on if it was the leaver's.
pub spec fn is_after_leaving(before: Position, after: Position, leaver: Seat) -> Bool {
  if before.is_over() { return after == before }
  are_same_players(before, after, leaver)
    and if count_here(after.players) == 1 {
      after.is_over() and after.rounds_scored == before.rounds_scored
    } else if before.mover() == leaver {
      has_moved_on(before, after)
    } else {
      after.mover() == before.mover() and after.rounds_scored == before.rounds_scored
    }
}

// The round that's being played, or the one after the last that was scored if the game is over.
pub spec fn round_of(position: Position) -> Int { position.rounds_scored + 1 }

// This seat's place in this round has gone by.
pub spec fn is_past(position: Position, round: Int, seat: Int) -> Bool {
  if round != round_of(position) { return round < round_of(position) }
  mover = position.mover() else return true
  place(seat, position.players, round) < place(mover, position.players, round)
}

spec fn are_same_players(before: Position, after: Position, leaver: Seat?) -> Bool {
  after.players.size == before.players.size and every seat in 0..after.players.size {
    after.players[seat].name == before.players[seat].name
      and after.players[seat].has_left == (before.players[seat].has_left or leaver == seat)
  }
}

// The turn goes to the next player in this round who is still here. If there's none, and only then,
// the round is scored, and the turn goes to the first who is here in the next round's order.
spec fn has_moved_on(before: Position, after: Position) -> Bool {
  mover = before.mover() else return false
  round = round_of(before)
  from = place(mover, before.players, round) + 1
  if any seat: Seat { is_due(seat, after.players, round, from) } {
    round_of(after) == round and has_first_due(after, from)
  } else if round < last_round(after.players) {
    round_of(after) == round + 1 and has_first_due(after, 0)
  } else {
    after.rounds_scored == round and after.is_over()
  }
}

// It's the turn of the first player who is still here, from this place on in the round's order.
spec fn has_first_due(position: Position, from: Int) -> Bool {
  mover = position.mover() else return false
  (players, round) = (position.players, round_of(position))
  is_due(mover, players, round, from) and every other: Seat {
    if is_due(other, players, round, from) {
      place(mover, players, round) <= place(other, players, round)
    }
  }
}

// How many seats come before this one in a round. Seat 0 leads round 1, and the lead moves on by a
// seat each round.
spec fn place(seat: Int, players: [Player], round: Int) -> Int {
  lead = (round - 1).floor_mod(max(players.size, 1))
  if seat >= lead { seat - lead } else { seat - lead + players.size }
}

spec fn is_due(seat: Int, players: [Player], round: Int, from: Int) -> Bool {
  is_here(seat, players) and place(seat, players, round) >= from
}

spec fn is_here(seat: Int, players: [Player]) -> Bool {
  players.get(seat) is some(player) and not player.has_left
}

spec fn count_here(players: [Player]) -> Int { players.count(player => not player.has_left) }

spec fn last_round(players: [Player]) -> Int {
  if players.size <= 3 { 6 } else { 8 }
}

// If a round was scored, each player who is still here got what their bags are worth. Nothing else
// changed a score.
pub spec fn are_scores_due(before: Position, after: Position) -> Bool {
  after.players.size == before.players.size and every seat in 0..after.players.size {
    if after.rounds_scored == before.rounds_scored or after.players[seat].has_left {
      after.players[seat].score == before.players[seat].score
    } else {
      after.players[seat].score == before.players[seat].score + income(after.board.work_out(), seat)
    }
  }
}

// They're still here, and nobody who is has a better score.
spec fn is_winner(player: Player, players: [Player]) -> Bool {
  not player.has_left and every rival in players { rival.has_left or rival.score <= player.score }
}

// Those who wait are all here and in order, and nobody who is here is left out after the first.
spec fn is_queue(waiting: [Seat], players: [Player], round: Int) -> Bool {
  (every seat in waiting { is_here(seat, players) })
    and (every later in 0..waiting.size {
      every earlier in 0..later {
        place(waiting[earlier], players, round) < place(waiting[later], players, round)
      }
    })
    and every seat: Seat {
      if waiting.first() is some(mover)
          and is_due(seat, players, round, place(mover, players, round)) {
        waiting.has(seat)
      }
    }
}
