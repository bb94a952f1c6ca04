// One game, and the moves that can be made in it. Only this module can read the hands, the deck and
// the hands that were traded in.
import ./board { Board }
import ./cards { Card, Label }
import ./position { Position, are_scores_due, is_after_leaving, is_after_turn, is_past, round_of }
import ./things { Bag, Seat, owner }

pub const hand_size = 5

// A card's position in a hand.
pub type Slot = Int where 0 <= it < hand_size

pub type Game {
  pub readonly position: Position,
  hands: List<List<Card>>,  // by seat
  deck: List<Card>,         // with its top card first
  turns: List<Turn> = [],   // oldest first
}
  claim @hands.size == @position.players.size
  claim every hand in @hands { hand.size == hand_size }

  // The history never contradicts the board.
  claim every bag, label in @position.board.labels { label == last_label(@turns, bag) }

  // Nor does it go back a round, list a player twice in one, or list a turn that's yet to come.
  claim every later in 0..@turns.size {
    every earlier in 0..later {
      @turns[earlier].round < @turns[later].round
        or (@turns[earlier].round == @turns[later].round
          and @turns[earlier].seat != @turns[later].seat)
    }
  }

  claim every turn in @turns { is_past(@position, turn.round, turn.seat) }

  // Only the scoring of a round ever changes a score.
  claim every method { are_scores_due(old @position, @position) }

  // Only a play or a pass changes a hand or the deck.
  claim every method except [play, pass] { @hands == old @hands and @deck == old @deck }

  // Only a play, a pass or a skip changes the history.
  claim every pub method except [play, pass, skip] { @turns == old @turns }

  // No card is ever lost or made.
  claim every method {
    every card: Card { copies(self, card) == copies(old self, card) }
  }

// Put the card in `slot` on `bag`, with `named` in its blanks.
pub data Move { slot: Slot, bag: Bag, named: List<Bag> = [] }

// A turn that has been taken. Rounds count from 1.
pub data Turn { round: Int, seat: Seat, deed: Deed }

// `covered` and `traded` are what went under the deck, in order.
pub type Deed =
  | played(bag: Bag, label: Label, covered: Card?)
  | passed(traded: List<Card>)
  | skipped

pub type Foul =
  | game_over
  | out_of_turn(whose: Seat)
  | not_your_bag(Bag)
  | not_a_rivals_bag(Bag)
  | wrong_blanks(Card)

// Deals from the top of a full deck, which the caller has shuffled.
pub fn Game.new(names: [Text], deck: [Card]) -> Game {
  claim result.position == Position(names)
  claim every card: Card { copies(result, card) == deck.count_of(card) }
  claim result.turns.is_empty()

  Game {
    position: Position(names),
    hands: List.filled_by(names.size, seat => copy deck[seat * hand_size..(seat + 1) * hand_size]),
    deck: copy deck[names.size * hand_size..],
  }
}

// Only the player in this seat may be shown the result.
pub fn Game.hand(self, seat: Seat) -> [Card] { @hands[seat] }

// Returns the turns so far, as the player in this seat may be shown them, or with none, as anyone
// may. A hand that's traded in was never played, so it stays its owner's secret.
pub fn Game.history(self, reader: Seat?) -> List<Turn> {
  // Every turn is given in its place, and all that's left out is the hands that others traded in.
  claim result.size == @turns.size
  claim every at, turn in @turns {
    result[at].round == turn.round and result[at].seat == turn.seat and match turn.deed {
      :passed(_) if reader != turn.seat => result[at].deed is :passed([])
      else => result[at].deed == turn.deed
    }
  }

  @turns.map(turn => {
    if turn.deed is :passed(_) and turn.seat != reader {
      Turn { ..turn, deed: :passed([]) }
    } else {
      turn
    }
  })
}

// Returns the board as it would be after this move, whoever's turn it is.
pub fn Game.preview(self, seat: Seat, move: Move) -> Board fails Foul {
  claim succeeds == is_legal(@position.board, seat, @hands[seat], move)

  with_card(@position.board, seat, @hands[seat][move.slot], move)
}

// This is given just the one card, so that no refusal can depend on any other.
pub fn with_card(board: Board, seat: Seat, card: Card, move: Move) -> Board fails Foul {
  if owner(move.bag) != seat { fail Foul.not_your_bag(move.bag) }
  if move.named.size != card.blank_count() { fail Foul.wrong_blanks(card) }

  // A label that named its owner's bag would be one that no rival could answer.
  for named in move.named {
    if owner(named) == seat or named >= board.labels.size { fail Foul.not_a_rivals_bag(named) }
  }

  var after = copy board
  after.labels[move.bag] = Label { card, named: move.named }
  after
}

pub fn Game.play(edit self, seat: Seat, move: Move) fails Foul {
  claim succeeds == is_fair(old self, seat, move)
  claim if fails { identical(self, old self) }

  // A play does just what trying it showed, and on your turn they're refused for the same reason.
  claim if succeeds { @position.board == (old self).preview(seat, move) }
  claim if (old @position).mover() == seat and (old self).preview(seat, move) fails foul {
    fails foul
  }

  // The card that was in the hand goes on the bag, and no other label or hand changes.
  claim if succeeds {
    @position.board.labels[move.bag] is some(label)
      and label.card == (old self).hands[seat][move.slot]
      and label.named == move.named
  }

  claim every bag in 0..@position.board.labels.size {
    if bag != move.bag {
      @position.board.labels[bag] == (old self).position.board.labels[bag]
    }
  }

  claim keeps_other_hands(old self, self, seat)

  // The player keeps their other cards and draws the top one. A covered label goes under the deck.
  claim if succeeds {
    covered = (old @position).board.labels[move.bag]
    pile = if covered is some(label) { old @deck + [label.card] } else { old @deck }
    @hands[seat] == (old @hands)[seat].with_item_at(move.slot, pile[0]) and @deck == pile[1..]
  }

  claim if succeeds { is_after_turn(old @position, @position) }

  // The history gains the label that's now on the bag, and the card that was there.
  claim if succeeds {
    @position.board.labels[move.bag] is some(label)
      and adds_turn(
        old self,
        self,
        :played(move.bag, label, (old @position).board.labels[move.bag]?.card),
      )
  }

  @check_turn(seat)
  after = @preview(seat, move)
  label = copy after.labels[move.bag] else panic("the bag was just labeled")
  covered = @position.board.labels[move.bag]?.card
  if covered is some(card) { @deck.push(card) }
  @hands[seat][move.slot] = @deck.remove(0)
  @position.relabel(after)
  finish_turn(edit @position, edit @turns, :played(move.bag, label, covered))
}

// Leaves the labels alone, and trades the whole hand for a new one.
pub fn Game.pass(edit self, seat: Seat) fails Foul {
  claim succeeds == ((old @position).mover() == seat)
  claim if fails { identical(self, old self) }
  claim @position.board == old @position.board
  claim keeps_other_hands(old self, self, seat)

  // The old hand goes under the deck, and the new one comes off the top.
  claim if succeeds { @hands[seat] + @deck == old @deck + (old @hands)[seat] }

  claim if succeeds { is_after_turn(old @position, @position) }
  claim if succeeds { adds_turn(old self, self, :passed((old @hands)[seat])) }

  @check_turn(seat)
  traded = copy @hands[seat]
  spec pile = @deck + @hands[seat]
  spec deck_size = @deck.size
  for slot, edit card in @hands[seat] {
    invariant @hands[seat][..slot] == pile[..slot] and @deck == pile[slot..slot + deck_size]

    @deck.push(card)
    card = @deck.remove(0)
  }

  finish_turn(edit @position, edit @turns, :passed(traded))
}

// Ends the mover's turn for them. They keep their hand, since they may be choosing from it.
pub fn Game.skip(edit self) {
  require not @position.is_over()
  claim @position.board == old @position.board
  claim is_after_turn(old @position, @position)
  claim adds_turn(old self, self, :skipped)

  finish_turn(edit @position, edit @turns, :skipped)
}

pub fn Game.leave(edit self, seat: Seat) {
  claim if not (old @position).is_over() {
    @position.players[seat].has_left and @position.mover() != seat
  }

  claim @position.board == old @position.board
  claim is_after_leaving(old @position, @position, seat)

  @position.leave(seat)
}

fn Game.check_turn(self, seat: Seat) fails Foul {
  mover = @position.mover() else fail Foul.game_over
  if mover != seat { fail Foul.out_of_turn(mover) }
}

fn finish_turn(edit position: Position, edit turns: List<Turn>, take deed: Deed) {
  seat = position.mover() else panic("a turn is someone's")
  turns.push(Turn { round: position.rounds_scored + 1, seat, deed })
  position.finish_turn()
}

// How many of this card there are in the deck, in the hands and on the bags.
spec fn copies(game: Game, card: Card) -> Int {
  game.deck.count_of(card)
    + game.hands.sum(hand => hand.count_of(card))
    + game.position.board.labels.count(label => label is some(on_bag) and on_bag.card == card)
}

// The history has one more turn at its end, for the player and the round that were up.
spec fn adds_turn(before: Game, after: Game, deed: Deed) -> Bool {
  turn = after.turns.last() else return false
  after.turns == before.turns + [turn]
    and turn.round == round_of(before.position)
    and turn.seat == before.position.mover()
    and turn.deed == deed
}

// The label that the latest play on this bag gave it.
spec fn last_label(turns: [Turn], bag: Int) -> Label? {
  turn = turns.last() else return none
  if turn.deed is :played(labeled, label, _) and labeled == bag { return label }
  last_label(turns[..turns.size - 1], bag)
}

spec fn keeps_other_hands(before: Game, after: Game, seat: Seat) -> Bool {
  after.hands.size == before.hands.size and every other in 0..after.hands.size {
    if other != seat { after.hands[other] == before.hands[other] }
  }
}

spec fn is_fair(game: Game, seat: Seat, move: Move) -> Bool {
  game.position.mover() == seat and is_legal(game.position.board, seat, game.hands[seat], move)
}

// It's a card from this hand, for the player's own bag, and each of its blanks names a rival's bag.
// This doesn't call `owner`, which the code that it checks does.
pub spec fn is_legal(board: Board, seat: Seat, held: [Card], move: Move) -> Bool {
  move.slot < held.size
    and 3 * seat <= move.bag < 3 * seat + 3
    and move.named.size == held[move.slot].blank_count()
    and every named in move.named {
      named < board.labels.size and not (3 * seat <= named < 3 * seat + 3)
    }
}
