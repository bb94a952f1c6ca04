// All that every player may know about a game: the labels, the scores and whose turn it is.
// Keep the hands and the deck out of it, since any of it may be shown to anyone.
import ./board { Board, Contents }
import ./things { Bag, Seat, bags_each, bags_of, max_players }

pub const min_players = 2

pub data Player { name: Text, score: Int = 0, has_left: Bool = false }

pub type Position {
  pub readonly players: List<Player>,
  pub readonly board: Board,
  pub readonly rounds_scored: Size = 0,
  waiting: List<Seat>,  // who has yet to move in this round, in order
}
  claim min_players <= @players.size <= max_players
  claim @board.labels.size == @players.size * bags_each

pub fn Position.new(names: [Text]) -> Position {
  require min_players <= names.size <= max_players

  Position {
    players: names.map(name => Player { name }),
    board: Board { labels: List.filled(names.size * bags_each, none) },
    waiting: List.filled_by(names.size, seat => Seat(seat)),
  }
}

// The last move of a round is scored before anyone can answer it, so each player gets it equally
// often.
pub fn Position.round_count(self) -> Int {
  if @players.size == 4 { 8 } else { 6 }
}

// Returns whose turn it is, or none once the game is over.
pub fn Position.mover(self) -> Seat? { @waiting.first() }

pub fn Position.is_over(self) -> Bool { @waiting.is_empty() }

pub fn Position.relabel(edit self, take board: Board) {
  require board.labels.size == @board.labels.size

  @board = board
}

pub fn Position.finish_turn(edit self, seat: Seat) {
  claim @board == old @board
  claim are_scores_due(old self, self)

  @waiting.retain(other => other != seat)
  if not @waiting.is_empty() { return }

  contents = @board.work_out()
  for at, edit player in @players {
    if not player.has_left { player.score += income(contents, at) }
  }

  @rounds_scored += 1
  if @rounds_scored < @round_count() { @waiting = @next_order() }
}

// The player's bags keep their labels, since other labels may name them.
pub fn Position.leave(edit self, seat: Seat) {
  claim if not (old self).is_over() { @players[seat].has_left and @mover() != seat }
  claim @board == old @board
  claim are_scores_due(old self, self)

  if @is_over() { return }
  @players[seat].has_left = true
  if @players.count(player => not player.has_left) < min_players {
    @waiting.clear()
  } else {
    @finish_turn(seat)
  }
}

// Returns the players who are still here and have the best score.
pub fn Position.leaders(self) -> List<Text> {
  present = @players.filter(player => not player.has_left)
  present
    .filter(player => present.all(other => other.score <= player.score))
    .map(player => player.name)
}

// What this player would score if the round ended now.
pub fn income(contents: Contents, seat: Seat) -> Int {
  claim result
    == contents.worth(3 * seat) + contents.worth(3 * seat + 1) + contents.worth(3 * seat + 2)

  bags_of(seat).sum(bag => contents.worth(bag))
}

// The lead moves along by one seat each round.
fn Position.next_order(self) -> List<Seat> {
  List
    .filled_by(@players.size, at => Seat((@rounds_scored + at) % @players.size))
    .filter(seat => not @players[seat].has_left)
}

// If a round was scored, each player who is still here got what their bags are worth. Nothing else
// changed a score.
pub spec fn are_scores_due(before: Position, after: Position) -> Bool {
  after.players.size == before.players.size and every seat in 0..after.players.size {
    if after.rounds_scored == before.rounds_scored or after.players[seat].has_left {
      after.players[seat].score == before.players[seat].score
    } else {
      after.players[seat].score == before.players[seat].score + income(after.board.work_out(), seat)
    }
  }
}
