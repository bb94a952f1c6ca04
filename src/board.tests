import ./cards { Card }
import ./helpers { labeled }

// Lists what's in a bag, with a ? after whatever is unsettled.
fn held(board: Board, bag: Bag) -> Text {
  contents = board.work_out()
  sure = contents.list(bag, :yes).map(thing => thing.name())
  (sure + contents.list(bag, :unsettled).map(thing => "{thing.name()}?")).join(" ")
}

// Returns what F holds with this label, when A has everything red and B has the keys.
fn held_by(card: Card, named: Str = "") -> Text {
  held(labeled([("A", :colored(:red), ""), ("B", :shaped(:key), ""), ("F", card, named)]), 5)
}

test "each card collects what it says" {
  expect held_by(:colored(:green)) == "green-key green-coin green-bell B E"
  expect held_by(:shaped(:coin)) == "red-coin green-coin blue-coin A F"
  expect held_by(:all_bags) == "A B C D E F"
  expect held_by(:empty_bags) == "C D E"
  expect held_by(:self_holders) == "A B"
  expect held_by(:non_self_holders) == "C D E F?"
  expect held_by(:holders_of_color(:green)) == "B F"
  expect held_by(:non_holders_of_color(:blue)) == "A C D E"
  expect held_by(:non_holders_of, "D") == "B C D E"
  expect held_by(:inside, "A") == "red-key red-coin red-bell A D"
  expect held_by(:outside, "A")
    == "green-key green-coin green-bell blue-key blue-coin blue-bell B C E F"
  expect held_by(:in_either, "AB") == "red-key red-coin red-bell green-key blue-key A B D F"
  expect held_by(:in_first_only, "AB") == "red-coin red-bell D"
  expect held_by(:nested_inside, "A") == "red-key red-coin red-bell A D"
}

test "bags that only copy each other hold nothing" {
  board = labeled([("A", :inside, "D"), ("D", :inside, "A")])
  expect held(board, each(0, 3)) == ""
}

test "a label tangles the rival's bag that depends on it" {
  board = labeled([("A", :inside, "D"), ("D", :in_first_only, "BA"), ("B", :colored(:red), "")])
  expect held(board, each(0, 3)) == "red-key? red-coin? red-bell? A? D?"
}

test "the bag of empty bags is a paradox once no other bag is empty" {
  var board = labeled([("A", :empty_bags, "")])
  for bag in 1..6 {
    expect not held(board, 0).contains("?")
    board.labels[bag] = Label { card: :all_bags }
  }

  expect held(board, 0) == "A?"
}
