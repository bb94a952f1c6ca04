// Proves that nothing a game gives out depends on a card that's still hidden. Nothing calls this
// code.
import ./board { Board }
import ./bot { Level }
import ./game { Foul, Game, Move, Turn }
import ./position { Position }
import ./things { Seat }

// All that can be done to a game, apart from `Game.hand` and `Game.history`. package.stet rules out
// any other method.
pub type Action = preview(Move) | play(Move) | pass | skip | leave

// Every reply is made from one of these, from a Position, or from the reader's own hand or history.
type Outcome = shown(Board) | moved(Position) | refused(Foul)

inline fn apply(edit game: Game, seat: Seat, action: Action) -> Outcome fails nothing {
  match action {
    :preview(move) => return :shown(game.preview(seat, move) catch foul { return :refused(foul) })
    :play(move) => game.play(seat, move) catch foul { return :refused(foul) }
    :pass => game.pass(seat) catch foul { return :refused(foul) }
    :skip => game.skip()
    :leave => game.leave(seat)
  }

  :moved(game.position)
}

// In two games that look the same, an action has the same outcome, refusals included, whatever is
// in their decks and hands. Only the one card that's being tried or played has to match.
pub fn hidden_cards_change_nothing(
  take a: Game,
  take b: Game,
  seat: Seat,
  action: Action,
) -> ProofOnly<Bool> fails nothing {
  claim result

  if a.position != b.position { return proof_only(true) }
  if action is :preview(move) | :play(move) and a.hand(seat)[move.slot] != b.hand(seat)[move.slot] {
    return proof_only(true)
  }

  in_a = apply(edit a, seat, action)
  in_b = apply(edit b, seat, action)

  // One kind of action at a time, or the search is long.
  proof {
    prove if action is :preview(_) { in_a == in_b }
    prove if action is :leave { in_a == in_b }
    prove if action is :pass { in_a == in_b }
  }

  proof_only(in_a == in_b)
}

// Every history begins empty. Two games that look the same to a reader, histories included, still
// have the same history after any action, whatever is in their decks and hands. Only a card that's
// being played has to match, or a hand that the reader is trading in.
pub fn history_gives_no_card_away(
  take a: Game,
  take b: Game,
  seat: Seat,
  action: Action,
  reader: Seat?,
) -> ProofOnly<Bool> fails nothing {
  claim result

  if a.position != b.position or a.history(reader) != b.history(reader) { return proof_only(true) }
  if action is :play(move) and a.hand(seat)[move.slot] != b.hand(seat)[move.slot] {
    return proof_only(true)
  }

  if action is :pass and seat == reader and a.hand(seat) != b.hand(seat) { return proof_only(true) }

  _ = apply(edit a, seat, action)
  _ = apply(edit b, seat, action)
  proof_only(a.history(reader) == b.history(reader))
}

// A bot's move, or a hint, depends on no other hand and not on the deck.
pub proof fn bots_never_peek(a: Game, b: Game, seat: Seat, level: Level) {
  require a.position == b.position, a.hand(seat) == b.hand(seat)
  claim bot.choose(a, seat, level) == bot.choose(b, seat, level)
}
