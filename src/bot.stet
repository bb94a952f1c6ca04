// How the computer chooses a move, for a bot or for a hint.
import ./board { Board }
import ./cards { Card }
import ./game { Game, Move, with_card }
import ./position { Position, income }
import ./things { Bag, Seat, bags_of, owner }

pub type Level = easy | hard

// Returns what a bot would play from this seat, whoever's turn it is, or none if it would pass.
pub fn choose(game: Game, seat: Seat, level: Level) -> Move? {
  claim before Game.hand(_, holder) { holder == seat }

  best_play(game.position, seat, game.hand(seat), level)
}

// This is given just what the player in that seat can see, so it can't cheat.
fn best_play(position: Position, seat: Seat, held: [Card], level: Level) -> Move? {
  var best: Move? = none, to_beat = merit(position, position.board, seat, level)
  for move in legal_plays(position.board, seat, held) {
    after = with_card(position.board, seat, held[move.slot], move) catch _ {
      panic("the play is legal")
    }

    found = merit(position, after, seat, level)
    if found > to_beat {
      best = move
      to_beat = found
    }
  }

  best
}

// Of two boards, a level prefers the one with the greater first number, or else the greater second.
fn merit(position: Position, board: Board, seat: Seat, level: Level) -> (Int, Int) {
  contents = board.work_out()
  total = income(contents, seat)
  match level {
    :easy => (total, total)
    :hard => {
      best_rival = List
          .filled_by(position.players.size, other => Seat(other))
          .filter(other => other != seat and not position.players[other].has_left)
          .map(rival => income(contents, rival))
          .max()
        else panic("a game that's on has a rival")
      (total - best_rival, total)
    }
  }
}

// These are in the order that breaks ties: by card, then by bag, and then by each blank.
fn legal_plays(board: Board, seat: Seat, held: [Card]) -> List<Move> {
  rivals_bags = board.bags().filter(bag => owner(bag) != seat)
  var plays = List<Move>()
  for slot, card in held {
    for bag in bags_of(seat) {
      for named in fillings(card.blank_count(), rivals_bags) {
        plays.push(Move { slot, bag, named })
      }
    }
  }

  plays
}

// Returns every way to fill this many blanks. Two of them may name the same bag.
fn fillings(blanks: Size, bags: [Bag]) -> List<List<Bag>> {
  if blanks == 0 { return [[]] }
  fillings(blanks - 1, bags).flat_map(earlier => bags.map(bag => earlier + [bag]))
}
