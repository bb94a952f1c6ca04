// Boards for tests.
import ./board { Board }
import ./cards { Card, Label }
import ./things { Bag }

// Returns a board for two players, such as `labeled([("A", :inside, "D")])`.
pub fn labeled(plays: [(Str, Card, Str)]) -> Board {
  var labels = List.filled_by(6, _ => no_label())
  for (bag, card, named) in plays {
    labels[bag_named(bag[0])] = Label { card, named: named.bytes.map(bag_named) }
  }

  Board { labels }
}

fn no_label() -> Label? { none }

fn bag_named(letter: u8) -> Bag { letter - 'A' }
