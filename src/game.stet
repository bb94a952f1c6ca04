// The turns, hands and scores of one game.
import ./board { Board, Contents }
import ./cards { Card, Label }
import ./things { Bag, Seat, bags_each, bags_of, max_players, owner }

pub const min_players = 2
pub const hand_size = 5

// A card's position in a hand.
pub type Slot = Int where 0 <= it < hand_size

pub data Player { name: Text, hand: List<Card>, score: Int = 0, has_left: Bool = false }

pub type Game {
  pub readonly players: List<Player>,
  pub readonly board: Board,
  pub readonly rounds_scored: Size = 0,
  waiting: List<Seat>,  // who has yet to move in this round, in order
  deck: List<Card>,     // with its top card first
}
  claim min_players <= @players.size <= max_players
  claim @board.labels.size == @players.size * bags_each

// Put the card in `slot` on `bag`, with `named` in its blanks.
pub data Move { slot: Slot, bag: Bag, named: List<Bag> = [] }

pub type Foul =
  | game_over
  | out_of_turn(whose: Seat)
  | not_your_bag(Bag)
  | not_a_rivals_bag(Bag)
  | wrong_blanks(Card)

// Deals from the top of a full deck, which the caller has shuffled.
pub fn Game.new(names: [Text], deck: [Card]) -> Game {
  require min_players <= names.size <= max_players

  Game {
    players: List.filled_by(names.size, seat => Player {
      name: names[seat],
      hand: copy deck[seat * hand_size..(seat + 1) * hand_size],
    }),
    board: Board { labels: List.filled(names.size * bags_each, none) },
    waiting: List.filled_by(names.size, seat => Seat(seat)),
    deck: copy deck[names.size * hand_size..],
  }
}

// The last move of a round is scored before anyone can answer it, so each player gets it equally
// often.
pub fn Game.round_count(self) -> Int {
  if @players.size == 4 { 8 } else { 6 }
}

// Returns whose turn it is, or none once the game is over.
pub fn Game.mover(self) -> Seat? { @waiting.first() }

pub fn Game.is_over(self) -> Bool { @waiting.is_empty() }

// Returns the board as it would be after this move, whoever's turn it is.
pub fn Game.preview(self, seat: Seat, move: Move) -> Board fails Foul {
  card = @players[seat].hand[move.slot]
  if owner(move.bag) != seat { fail Foul.not_your_bag(move.bag) }
  if move.named.size != card.blank_count() { fail Foul.wrong_blanks(card) }

  // A label that named its owner's bag would be one that no rival could answer.
  for named in move.named {
    if owner(named) == seat or owner(named) >= @players.size { fail Foul.not_a_rivals_bag(named) }
  }

  var after = copy @board
  after.labels[move.bag] = Label { card, named: move.named }
  after
}

pub fn Game.play(edit self, seat: Seat, move: Move) fails Foul {
  claim succeeds == is_fair(old self, seat, move)
  claim if fails { identical(self, old self) }

  // The card that was in the hand goes on the bag, and no other label or hand changes.
  claim if succeeds {
    @board.labels[move.bag] is some(label)
      and label.card == (old self).players[seat].hand[move.slot]
      and label.named == move.named
  }

  claim every bag in 0..@board.labels.size {
    if bag != move.bag { @board.labels[bag] == (old self).board.labels[bag] }
  }

  claim every other in 0..@players.size {
    if other != seat { @players[other].hand == (old self).players[other].hand }
  }

  claim @players.size == (old @players).size
  claim every at in 0..@players.size {
    @players[at].score == (old self).players[at].score + @due(old @rounds_scored, at)
  }

  @check_turn(seat)
  after = @preview(seat, move)
  if @board.labels[move.bag] is some(covered) { @deck.push(covered.card) }
  @board = after
  @players[seat].hand[move.slot] = @deck.remove(0)
  @finish_turn(seat)
}

// Leaves the labels alone, and trades the whole hand for a new one.
pub fn Game.pass(edit self, seat: Seat) fails Foul {
  claim succeeds == ((old self).mover() == seat)
  claim if fails { identical(self, old self) }
  claim @board == old @board
  claim @players.size == (old @players).size
  claim every at in 0..@players.size {
    @players[at].score == (old self).players[at].score + @due(old @rounds_scored, at)
  }

  @check_turn(seat)
  for edit card in @players[seat].hand {
    @deck.push(card)
    card = @deck.remove(0)
  }

  @finish_turn(seat)
}

// The player's bags keep their labels, since other labels may name them.
pub fn Game.leave(edit self, seat: Seat) {
  claim if not (old self).is_over() { @players[seat].has_left and @mover() != seat }
  claim @board == old @board
  claim @players.size == (old @players).size
  claim every at in 0..@players.size {
    @players[at].score == (old self).players[at].score + @due(old @rounds_scored, at)
  }

  if @is_over() { return }
  @players[seat].has_left = true
  if @players.count(player => not player.has_left) < min_players {
    @waiting.clear()
  } else {
    @finish_turn(seat)
  }
}

// Returns the players who are still here and have the best score.
pub fn Game.leaders(self) -> List<Text> {
  present = @players.filter(player => not player.has_left)
  present
    .filter(player => present.all(other => other.score <= player.score))
    .map(player => player.name)
}

// What this player would score if the round ended now.
pub fn income(contents: Contents, seat: Seat) -> Int {
  claim result
    == contents.worth(3 * seat) + contents.worth(3 * seat + 1) + contents.worth(3 * seat + 2)

  bags_of(seat).sum(bag => contents.worth(bag))
}

fn Game.check_turn(self, seat: Seat) fails Foul {
  mover = @mover() else fail Foul.game_over
  if mover != seat { fail Foul.out_of_turn(mover) }
}

fn Game.finish_turn(edit self, seat: Seat) {
  @waiting.retain(other => other != seat)
  if not @waiting.is_empty() { return }

  contents = @board.work_out()
  for at, edit player in @players {
    if not player.has_left { player.score += income(contents, at) }
  }

  @rounds_scored += 1
  if @rounds_scored < @round_count() { @waiting = @next_order() }
}

// The lead moves along by one seat each round.
fn Game.next_order(self) -> List<Seat> {
  List
    .filled_by(@players.size, at => Seat((@rounds_scored + at) % @players.size))
    .filter(seat => not @players[seat].has_left)
}

// It's the player's turn and their own bag, and each of the card's blanks names a rival's bag.
spec fn is_fair(game: Game, seat: Seat, move: Move) -> Bool {
  game.mover() == seat
    and 3 * seat <= move.bag < 3 * seat + 3
    and move.named.size == game.players[seat].hand[move.slot].blank_count()
    and every named in move.named {
      named < 3 * game.players.size and not (3 * seat <= named < 3 * seat + 3)
    }
}

// What a player has earned since `rounds_scored` was `earlier`, a turn ago.
fn Game.due(self, earlier: Size, seat: Seat) -> Int {
  if @rounds_scored == earlier or @players[seat].has_left {
    0
  } else {
    income(@board.work_out(), seat)
  }
}
