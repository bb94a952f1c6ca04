// How the computer chooses a move, for a bot or for a hint.
import ./board { Board }
import ./cards { Card }
import ./game { Game, Move, Slot, is_legal, with_card }
import ./position { Position, income }
import ./things { Bag, Seat, bags_of, owner }

pub type Level = easy | hard

// Returns what a bot would play from this seat, whoever's turn it is, or none if it would pass.
pub fn choose(game: Game, seat: Seat, level: Level) -> Move? {
  claim before Game.hand(_, holder) { holder == seat }

  // A play is legal, and strictly better than the board as it stands.
  claim if result is some(chosen) {
    is_legal(game.position.board, seat, game.hand(seat), chosen)
      and merit(game.position, game.preview(seat, chosen), seat, level)
        > merit(game.position, game.position.board, seat, level)
  }

  best_play(game.position, seat, game.hand(seat), level)
}

// This is given just what the player in that seat can see, so it can't cheat.
fn best_play(position: Position, seat: Seat, held: [Card], level: Level) -> Move? {
  claim if result is some(chosen) {
    is_legal(position.board, seat, held, chosen)
      and merit_of_play(position, seat, held, level, chosen)
        > merit(position, position.board, seat, level)
  }

  claim every move: Move {
    if is_legal(position.board, seat, held, move) {
      merit_of_play(position, seat, held, level, move)
        <= if result is some(chosen) {
          merit_of_play(position, seat, held, level, chosen)
        } else {
          merit(position, position.board, seat, level)
        }
    }
  }

  plays = legal_plays(position.board, seat, held)
  var best: Move? = none, to_beat = merit(position, position.board, seat, level)
  for at, move in plays {
    invariant if best is some(chosen) {
      plays.has(chosen)
        and to_beat == merit_of_play(position, seat, held, level, chosen)
        and to_beat > merit(position, position.board, seat, level)
    } else {
      to_beat == merit(position, position.board, seat, level)
    }

    invariant every earlier in 0..at {
      merit_of_play(position, seat, held, level, plays[earlier]) <= to_beat
    }

    found = merit_of_play(position, seat, held, level, move)
    if found > to_beat {
      best = move
      to_beat = found
    }
  }

  best
}

fn merit_of_play(
  position: Position,
  seat: Seat,
  held: [Card],
  level: Level,
  move: Move,
) -> (Int, Int) {
  after = with_card(position.board, seat, held[move.slot], move) catch _ {
    panic("the play is legal")
  }

  merit(position, after, seat, level)
}

// Of two boards, a level prefers the one with the greater first number, or else the greater second.
fn merit(position: Position, board: Board, seat: Seat, level: Level) -> (Int, Int) {
  claim result.1 == income(board.work_out(), seat)
  claim if level is :easy { result.0 == result.1 }

  // Hard's margin is its lead over one rival, and it leads no rival by less.
  claim if level is :hard {
    (any rival: Seat {
      is_rival(position, seat, rival) and result.0 == result.1 - income(board.work_out(), rival)
    })
      and every rival: Seat {
        if is_rival(position, seat, rival) {
          result.0 <= result.1 - income(board.work_out(), rival)
        }
      }
  }

  contents = board.work_out()
  total = income(contents, seat)
  match level {
    :easy => (total, total)
    :hard => {
      best_rival = List
          .filled_by(position.players.size, other => Seat(other))
          .filter(other => other != seat and not position.players[other].has_left)
          .map(rival => income(contents, rival))
          .max()
        else panic("a game that's on has a rival")
      (total - best_rival, total)
    }
  }
}

// These are in the order that breaks ties: by card, then by bag, and then by each blank.
fn legal_plays(board: Board, seat: Seat, held: [Card]) -> List<Move> {
  claim every move in result { is_legal(board, seat, held, move) }
  claim every move: Move {
    if is_legal(board, seat, held, move) { result.has(move) }
  }

  rivals_bags = board.bags().filter(bag => owner(bag) != seat)
  prove every bag: Bag {
    rivals_bags.has(bag) == (bag < board.labels.size and owner(bag) != seat)
  }

  var plays = List<Move>()
  for slot, card in held {
    plays.append(plays_of(slot, seat, fillings(card.blank_count(), rivals_bags)))
  }

  plays
}

fn plays_of(slot: Slot, seat: Seat, choices: [List<Bag>]) -> List<Move> {
  claim every move: Move {
    result.has(move) == (move.slot == slot and owner(move.bag) == seat and choices.has(move.named))
  }

  bags_of(seat).flat_map(bag => choices.map(named => Move { slot, bag, named }))
}

// Returns every way to fill this many blanks. Two of them may name the same bag.
fn fillings(blanks: Size, bags: [Bag]) -> List<List<Bag>> {
  claim every named: List<Bag> {
    result.has(named) == (named.size == blanks and every bag in named { bags.has(bag) })
  }

  prove every named: List<Bag> {
    (named.size != 0 or named == [])
      and (named.size != 1 or named == [named[0]])
      and (named.size != 2 or named == [named[0], named[1]])
  }

  match blanks {
    0 => [[]]
    1 => bags.map(bag => [bag])
    2 => bags.flat_map(first => bags.map(second => [first, second]))
    else => panic("no card has more than two blanks")
  }
}

spec fn is_rival(position: Position, seat: Seat, other: Seat) -> Bool {
  other != seat and position.players.get(other) is some(player) and not player.has_left
}

// No play that `try` accepts beats the choice, even if that's to pass. Nothing calls this.
pub fn nothing_beats_the_choice(
  game: Game,
  seat: Seat,
  level: Level,
  other: Move,
) -> ProofOnly<Bool> fails nothing {
  claim result

  position = game.position
  tried = game.preview(seat, other) catch _ { return proof_only(true) }
  after = match choose(game, seat, level) {
    some(chosen) => game.preview(seat, chosen) catch _ { return proof_only(false) }
    none => position.board
  }

  prove is_legal(position.board, seat, game.hand(seat), other)
  found = merit(position, tried, seat, level)
  prove found == merit_of_play(position, seat, game.hand(seat), level, other)
  best = merit(position, after, seat, level)
  proof_only(found <= best)
}
