import random
import ./helpers { any_game, any_move, sample_hand, stacked }
import ./view

// ann has labeled A "everything not in D", and bob holds these cards.
fn after_opening(players: helpers.Players, held: [Card]) -> Game {
  var game = stacked(players, List.filled(5, Card.outside) + held)
  game.play(0, Move { slot: 0, bag: 0, named: [3] })
  game
}

test "easy wants the most for itself, and hard wants the widest margin" {
  game = after_opening(2, sample_hand)
  expect choose(game, 1, :easy) == Move { slot: 0, bag: 4, named: [0] }
  expect choose(game, 1, :hard) == Move { slot: 2, bag: 3 }
}

test "a play that's no better than the board as it stands isn't made" {
  expect choose(stacked(2, List.filled(5, Card.inside)), 0, each(Level.all)) is none
}

// Each of ann's bags copies one of bob's, so she gains whatever he does.
test "hard plays for a higher total even if the margin stays the same" {
  var game = stacked(2, List.filled(5, Card.inside) + List.filled(5, Card.all_bags))
  for bag in 0..3 {
    game.play(0, Move { slot: bag, bag, named: [3 + bag] })
    while game.position.mover() == 1 { game.skip() }
  }

  expect choose(game, 1, :hard) == Move { slot: 0, bag: 3 }
}

// A slow model of "How a bot chooses" in README.md. It tries all that a player could type, and
// reads the totals from the words of each reply.
fn model_choice(game: Game, seat: Seat, level: Level) -> Move? {
  var tried = List<(List<Int>, Move)>()
  for move in all_that_can_be_typed() {
    after = game.preview(seat, move) catch _ { continue }
    tried.push((model_measure(game, after, seat, level), move))
  }

  as_it_stands = model_measure(game, game.position.board, seat, level)
  top = tried.map(((measure, _)) => measure).sorted().last() else panic("there's always a play")
  if top <= as_it_stands { return none }
  tied = tried.filter(((measure, _)) => measure == top).map(((_, move)) => move)
  tied.sorted_by(move => (move.slot, move.bag, move.named))[0]
}

fn all_that_can_be_typed() -> List<Move> {
  var moves = List<Move>()
  for bag in reverse 0..12 {
    for slot in reverse 0..5 {
      moves.push(Move { slot, bag })
      for first in reverse 0..12 {
        moves.push(Move { slot, bag, named: [first] })
        for second in 0..12 { moves.push(Move { slot, bag, named: [first, second] }) }
      }
    }
  }

  moves
}

fn model_measure(game: Game, after: Board, seat: Seat, level: Level) -> List<Int> {
  var own = 0, rivals = List<Int>()
  for line in view.preview(game.position, after, 0).lines() {
    (name, change) = line.cut_text("'s total a round ")
    words = change else continue
    total = words.trim_suffix(".").words().last()?.to_int() else panic("there's no total: {line}")
    if name == game.position.players[seat].name { own = total } else { rivals.push(total) }
  }

  if level is :easy { [own] } else { [own - rivals.sorted()[rivals.size - 1], own] }
}

test "in games of random moves, each level chooses as the model does" {
  var rng = random.new(each(0..24))
  var game = any_game(edit rng)
  while game.position.mover() is some(mover) {
    seat = rng.below(game.position.players.size)
    if rng.below(4) == 0 and not game.position.players[seat].has_left {
      for level in Level.all {
        expect choose(game, seat, level) == model_choice(game, seat, level)
      }
    }

    if rng.below(20) == 0 {
      game.leave(seat)
    } else {
      game.play(mover, any_move(edit rng, game, mover))
    }
  }
}
