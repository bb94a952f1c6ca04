import ./cards { Card }
import ./helpers { Draft, Players, busy_board, drafted, labeled }

// Lists what's in a bag, with a ? after whatever is unsettled.
fn held(board: Board, bag: Bag) -> Text {
  contents = board.work_out()
  sure = contents.list(bag, :yes).map(thing => thing.name())
  (sure + contents.list(bag, :unsettled).map(thing => "{thing.name()}?")).join(" ")
}

// Returns what F holds with this label, when A has everything red and B has the keys.
fn held_by(card: Card, named: Str = "") -> Text {
  held(labeled([("A", :colored(:red), ""), ("B", :shaped(:key), ""), ("F", card, named)]), 5)
}

test "each card collects what it says" {
  expect held_by(:colored(:green)) == "green-key green-coin green-bell B E"
  expect held_by(:shaped(:coin)) == "red-coin green-coin blue-coin A F"
  expect held_by(:all_bags) == "A B C D E F"
  expect held_by(:empty_bags) == "C D E"
  expect held_by(:self_holders) == "A B"
  expect held_by(:non_self_holders) == "C D E F?"
  expect held_by(:holders_of_color(:green)) == "B F"
  expect held_by(:non_holders_of_color(:blue)) == "A C D E"
  expect held_by(:non_holders_of, "D") == "B C D E"
  expect held_by(:inside, "A") == "red-key red-coin red-bell A D"
  expect held_by(:outside, "A")
    == "green-key green-coin green-bell blue-key blue-coin blue-bell B C E F"
  expect held_by(:in_either, "AB") == "red-key red-coin red-bell green-key blue-key A B D F"
  expect held_by(:in_first_only, "AB") == "red-coin red-bell D"
  expect held_by(:nested_inside, "A") == "red-key red-coin red-bell A D"
}

test "bags that only copy each other hold nothing" {
  board = labeled([("A", :inside, "D"), ("D", :inside, "A")])
  expect held(board, each(0, 3)) == ""
}

test "a label tangles the rival's bag that depends on it" {
  board = labeled([("A", :inside, "D"), ("D", :in_first_only, "BA"), ("B", :colored(:red), "")])
  expect held(board, each(0, 3)) == "red-key? red-coin? red-bell? A? D?"
}

test "the bag of empty bags is a paradox once no other bag is empty" {
  var board = labeled([("A", :empty_bags, "")])
  for bag in 1..6 {
    expect not held(board, 0).contains("?")
    board.labels[bag] = Label { card: :all_bags }
  }

  expect held(board, 0) == "A?"
}

// A slow model, from the cards' words, by another method than the logic module's. It fills the bags
// from empty, taking every "not" from a guess. Too small a guess gives too much and too large a
// guess too little, so guessing the last answer closes in on what's sure and what's possible.
pub type Filling = Set<(Thing, Int)>

fn model_fill(board: Board, guess: Filling) -> Filling {
  var filled = Filling()
  loop {
    size = filled.size
    for bag, label in board.labels {
      some(on_bag) = label else continue
      for thing in model_things(board) {
        if model_takes(board, on_bag, thing, filled, guess) { filled.add((thing, bag)) }
      }
    }

    if filled.size == size { return filled }
  }
}

pub fn model_things(board: Board) -> List<Thing> {
  trinkets = Color.all.flat_map(color => things.Shape.all.map(shape => Thing.trinket(color, shape)))
  trinkets + List.filled_by(board.labels.size, bag => Thing.bag(bag))
}

fn model_color(thing: Thing) -> Color {
  match thing {
    :trinket(color, _) => color
    :bag(0 | 3 | 6 | 9) => :red
    :bag(1 | 4 | 7 | 10) => :green
    :bag(_) => :blue
  }
}

pub fn model_takes(
  board: Board,
  label: Label,
  thing: Thing,
  filled: Filling,
  guess: Filling,
) -> Bool {
  all = model_things(board)
  named = label.named
  match label.card {
    :colored(color) => model_color(thing) == color
    :shaped(shape) => match thing {
      :trinket(_, its_shape) => its_shape == shape
      :bag(bag) =>
        all.any(item => item is :trinket(_, s) and s == shape and filled.has((item, bag)))
    }
    :all_bags => thing is :bag(_)
    :empty_bags => thing is :bag(bag) and not all.any(item => guess.has((item, bag)))
    :self_holders => thing is :bag(bag) and filled.has((thing, bag))
    :non_self_holders => thing is :bag(bag) and not guess.has((thing, bag))
    :holders_of_color(color) =>
      thing is :bag(bag) and all.any(item => model_color(item) == color and filled.has((item, bag)))
    :non_holders_of_color(color) => thing is :bag(bag)
      and not all.any(item => model_color(item) == color and guess.has((item, bag)))
    :non_holders_of => thing is :bag(bag) and not guess.has((:bag(named[0]), bag))
    :inside => filled.has((thing, named[0]))
    :outside => not guess.has((thing, named[0]))
    :in_either => named.any(bag => filled.has((thing, bag)))
    :in_first_only => filled.has((thing, named[0])) and not guess.has((thing, named[1]))
    :nested_inside => all.any(
      item => item is :bag(inner) and filled.has((item, named[0])) and filled.has((thing, inner))
    )
  }
}

fn expect_model_agrees(board: Board) {
  var sure = Filling(), possible = model_fill(board, sure)
  while model_fill(board, possible) != sure {
    sure = model_fill(board, possible)
    possible = model_fill(board, sure)
  }

  contents = board.work_out()
  for bag in 0..board.labels.size {
    for thing in model_things(board) {
      expect (contents.verdict(thing, bag) == :yes) == sure.has((thing, bag))
      expect (contents.verdict(thing, bag) == :no) == not possible.has((thing, bag))
    }
  }
}

test "any board agrees with the model" (players: Players, drafts: [Draft; 12]) {
  expect_model_agrees(drafted(players, drafts))
}

test "busy boards agree with the model" { expect_model_agrees(busy_board(each(0..300))) }

// Moving the players along by a seat keeps each bag's color, but changes the order of examination.
test "the result is the same whichever player's bags come first" {
  board = busy_board(each(0..300))
  count = board.labels.size
  var moved = copy board
  for bag, label in board.labels {
    moved.labels[(bag + 3) % count] =
      label.map(was => Label { ..was, named: was.named.map(named => Bag((named + 3) % count)) })
  }

  before = board.work_out()
  after = moved.work_out()
  for bag in board.bags() {
    for thing in board.things() {
      moved_thing = if thing is :bag(inner) { Thing.bag((inner + 3) % count) } else { thing }
      expect after.verdict(moved_thing, (bag + 3) % count) == before.verdict(thing, bag)
    }
  }
}
