// All that every player may know about a game: the labels, the scores and whose turn it is.
// Keep the hands and the deck out of it, since any of it may be shown to anyone.
part turns

import ./board { Board, Contents }
import ./things { Seat, bags_each, bags_of, max_players }

pub const min_players = 2

pub data Player { name: Text, score: Int = 0, has_left: Bool = false }

pub type Position {
  pub readonly players: List<Player>,
  pub readonly board: Board,
  pub readonly rounds_scored: Size = 0,
  waiting: List<Seat>,  // who has yet to move in this round, in order
}
  claim min_players <= @players.size <= max_players
  claim @board.labels.size == @players.size * bags_each
  claim is_queue(@waiting, @players, @rounds_scored + 1)

  // A game ends after its last round, or once one player is left, and at no other time.
  claim @rounds_scored <= last_round(@players)
  claim @waiting.is_empty() == (@rounds_scored == last_round(@players) or count_here(@players) == 1)
  claim count_here(@players) >= 1

pub fn Position.new(names: [Text]) -> Position {
  require min_players <= names.size <= max_players
  claim result.mover() == 0 and result.rounds_scored == 0
  claim result.players == names.map(name => Player { name, score: 0, has_left: false })
  claim every label in result.board.labels { label is none }

  Position {
    players: names.map(name => Player { name }),
    board: Board { labels: List.filled(names.size * bags_each, none) },
    waiting: List.filled_by(names.size, seat => Seat(seat)),
  }
}

pub fn Position.round_count(self) -> Int {
  claim result == last_round(@players)

  rounds_for(@players.size)
}

// The last move of a round is scored before anyone can answer it, so each player gets it equally
// often.
fn rounds_for(player_count: Size) -> Int {
  if player_count == 4 { 8 } else { 6 }
}

// Returns whose turn it is, or none once the game is over.
pub fn Position.mover(self) -> Seat? { @waiting.first() }

pub fn Position.is_over(self) -> Bool {
  claim result == (@mover() is none)
  claim result == (@rounds_scored == last_round(@players) or count_here(@players) == 1)

  @waiting.is_empty()
}

pub fn Position.relabel(edit self, take board: Board) {
  require board.labels.size == @board.labels.size

  @board = board
}

pub fn Position.finish_turn(edit self) {
  require not @is_over()
  claim @board == old @board
  claim is_after_turn(old self, self)
  claim are_scores_due(old self, self)

  @waiting.remove(0)
  if @waiting.is_empty() { self = after_round(@players, @board, @rounds_scored) }
}

// The player's bags keep their labels, since other labels may name them.
pub fn Position.leave(edit self, seat: Seat) {
  claim if not (old self).is_over() { @players[seat].has_left and @mover() != seat }
  claim @board == old @board
  claim is_after_leaving(old self, self, seat)
  claim are_scores_due(old self, self)

  if @is_over() { return }
  @players[seat].has_left = true
  @waiting.retain(other => other != seat)
  if @players.count(player => not player.has_left) < min_players {
    @waiting.clear()
  } else if @waiting.is_empty() {
    self = after_round(@players, @board, @rounds_scored)
  }
}

// Scores a round in which everyone has moved, and begins the next if there is one.
fn after_round(take players: List<Player>, take board: Board, earlier: Size) -> Position {
  proved require min_players <= players.size <= max_players, count_here(players) >= 2
  proved require board.labels.size == players.size * bags_each, earlier < last_round(players)

  contents = board.work_out()
  for seat, edit player in players {
    if not player.has_left { player.score += income(contents, seat) }
  }

  rounds_scored = earlier + 1
  waiting = if rounds_scored < rounds_for(players.size) {
    order(players, rounds_scored)
  } else {
    []
  }

  Position { players, board, rounds_scored, waiting }
}

// Returns the players who are still here and have the best score.
pub fn Position.leaders(self) -> List<Text> {
  claim every player in @players {
    if is_winner(player, @players) { result.has(player.name) }
  }

  claim every name in result {
    any player in @players { player.name == name and is_winner(player, @players) }
  }

  // Somebody always wins.
  claim result.size >= 1

  present = @players.filter(player => not player.has_left)
  present
    .filter(player => present.all(other => other.score <= player.score))
    .map(player => player.name)
}

// What this player would score if the round ended now.
pub fn income(contents: Contents, seat: Seat) -> Int {
  claim result
    == contents.worth(3 * seat) + contents.worth(3 * seat + 1) + contents.worth(3 * seat + 2)

  bags_of(seat).sum(bag => contents.worth(bag))
}

// The lead moves along by one seat each round.
fn order(players: [Player], rounds_scored: Size) -> List<Seat> {
  proved require min_players <= players.size <= max_players
  claim is_queue(result, players, rounds_scored + 1)
  claim every seat in 0..players.size { players[seat].has_left or result.has(seat) }

  List
    .filled_by(players.size, at => Seat((rounds_scored + at) % players.size))
    .filter(seat => not players[seat].has_left)
}
