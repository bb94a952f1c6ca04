import random
import ./helpers { Players, any_game, any_move, names, stacked }

const duel: List<Card> = [
  :outside,
  :colored(:red),
  :inside,
  :all_bags,
  :all_bags,
  :inside,
  :non_self_holders,
  :all_bags,
  :all_bags,
  :all_bags,
]

fn scores(game: Game) -> List<Int> { game.position.players.map(player => player.score) }

fn pass_turn(edit game: Game) -> Seat {
  seat = game.position.mover() else panic("the game is on")
  game.pass(seat)
  seat
}

// Returns the game with each card in the deck, the hands and the traded hands drawn afresh, apart
// from the viewer's. A card that's being played stays too, or if it's refused, keeps just its
// number of blanks.
pub fn with_other_secrets(
  edit rng: random.Rng,
  real: Game,
  viewer: Seat?,
  played: Played?,
) -> Game {
  pack = cards.full_deck()
  var game = copy real
  for edit card in game.deck { card = pack[rng.below(pack.size)] }
  for edit turn in game.turns {
    if turn.deed is :passed(traded) and turn.seat != viewer {
      turn.deed = :passed(traded.map(_ => pack[rng.below(pack.size)]))
    }
  }

  for seat, edit hand in game.hands {
    if viewer == seat { continue }
    for slot, edit card in hand {
      choices = if played is some(play) and play.seat == seat and play.slot == slot {
        pack.filter(other => {
          if play.is_refused { other.blank_count() == card.blank_count() } else { other == card }
        })
      } else {
        pack
      }

      card = choices[rng.below(choices.size)]
    }
  }

  game
}

pub data Played { seat: Seat, slot: Slot, is_refused: Bool }

test "sure contents score at the end of each round, and unsettled ones cost" {
  var game = stacked(2, duel)
  game.play(0, Move { slot: 1, bag: 0 })
  expect scores(game) == [0, 0]

  // A has three trinkets and two bags. D has B, C, E and F, and is unsettled about itself.
  game.play(1, Move { slot: 1, bag: 3 })
  expect scores(game) == [7, 7]

  // A and E are unsettled about all fifteen things, and so D is about A and E too.
  game.play(1, Move { slot: 0, bag: 4, named: [0] })
  game.play(0, Move { slot: 0, bag: 0, named: [4] })
  expect scores(game) == [7 - 15, 7 - 15 + 3]
}

test "each foul is named" {
  var game = stacked(2, duel)
  expect game.play(1, Move { slot: 1, bag: 3 }) fails :out_of_turn(0)
  expect game.pass(1) fails :out_of_turn(0)
  expect game.play(0, Move { slot: 1, bag: 3 }) fails :not_your_bag(3)
  expect game.play(0, Move { slot: 0, bag: 0 }) fails :wrong_blanks(:outside)
  expect game.play(0, Move { slot: 1, bag: 0, named: [3] }) fails :wrong_blanks(_)
  expect game.play(0, Move { slot: 0, bag: 0, named: [1] }) fails :not_a_rivals_bag(1)
  expect game.play(0, Move { slot: 0, bag: 0, named: [6] }) fails :not_a_rivals_bag(6)
}

test "everyone moves once a round, and last equally often" {
  count: Players = each(2..=4)
  var game = stacked(count, []), order = List<Seat>()
  while not game.position.is_over() { order.push(pass_turn(edit game)) }

  rounds = order.chunks(count).map(round => copy round)
  expect rounds.size == game.position.round_count()
  expect rounds.all(round => round.sorted() == List.filled_by(count, seat => Seat(seat)))
  for seat in 0..count {
    expect rounds.count(round => round.last() == seat) * count == rounds.size
  }

  expect game.position.leaders() == names(count)
  expect game.pass(0) fails :game_over
}

test "a player who leaves stops scoring, loses their turns and can't win" {
  var game = stacked(3, duel)
  game.play(0, Move { slot: 3, bag: 0 })
  game.pass(1)
  game.pass(2)
  game.pass(1)
  game.pass(2)
  game.leave(0)
  expect game.position.rounds_scored == 2
  expect scores(game) == [18, 0, 0]

  while not game.position.is_over() { expect pass_turn(edit game) != 0 }
  expect game.position.leaders() == ["bob", "cy"]
}

test "the last player left wins at once" {
  var game = stacked(2, duel)
  game.leave(each(0, 1))
  expect game.position.is_over()
  expect game.position.leaders().size == 1
}

test "no card is lost or made in a game of random moves" {
  deck = cards.full_deck()
  var rng = random.new(each(0..60))
  var game = any_game(edit rng)
  while game.position.mover() is some(seat) {
    match rng.below(30) {
      0 => game.leave(rng.below(game.position.players.size))
      1..=4 => game.pass(seat)
      else => game.play(seat, any_move(edit rng, game, seat))
    }

    everywhere = game.deck
      + game.hands.flat_map(hand => hand)
      + game.position.board.labels.filter_map(label => label?.card)
    expect everywhere.size == deck.size
    for card in deck {
      expect everywhere.count(other => other == card) == deck.count(other => other == card)
    }

    expect game.hands.all(hand => hand.size == hand_size)
  }
}

test "each play, pass and skip is recorded, and only its owner is shown a traded hand" {
  var game = stacked(2, duel)
  game.play(0, Move { slot: 0, bag: 0, named: [3] })
  game.skip()
  game.pass(1)
  game.play(0, Move { slot: 1, bag: 0 })

  reader: Seat? = each(none, 0, 1)
  expect game.history(reader) == [
    Turn { round: 1, seat: 0, deed: :played(0, Label { card: :outside, named: [3] }, none) },
    Turn { round: 1, seat: 1, deed: :skipped },
    Turn { round: 2, seat: 1, deed: :passed(if reader == 1 { duel[5..] } else { [] }) },
    Turn { round: 2, seat: 0, deed: :played(0, Label { card: :colored(:red) }, :outside) },
  ]
}

test "a try, a foul and leaving aren't turns, even if the leaver ends a round" {
  var game = stacked(3, duel)
  _ = game.preview(0, Move { slot: 1, bag: 0 })
  expect game.play(0, Move { slot: 1, bag: 3 }) fails :not_your_bag(3)
  expect game.pass(1) fails :out_of_turn(0)
  expect game.history(0) == []

  game.skip()
  game.skip()
  game.leave(2)
  game.skip()
  expect game.history(0).map(turn => (turn.round, turn.seat)) == [(1, 0), (1, 1), (2, 1)]
}
