// The proofs know a card by its case, and a player knows it by its words. This ties the two, and
// is the table in README.md.
const printed: List<(Card, Text, Size)> = [
  (:colored(:red), "everything red", 2),
  (:colored(:green), "everything green", 2),
  (:colored(:blue), "everything blue", 2),
  (:shaped(:key), "every key, and every bag that holds a key", 1),
  (:shaped(:coin), "every coin, and every bag that holds a coin", 1),
  (:shaped(:bell), "every bell, and every bag that holds a bell", 1),
  (:holders_of_color(:red), "every bag that holds something red", 1),
  (:holders_of_color(:green), "every bag that holds something green", 1),
  (:holders_of_color(:blue), "every bag that holds something blue", 1),
  (:non_holders_of_color(:red), "every bag that holds nothing red", 1),
  (:non_holders_of_color(:green), "every bag that holds nothing green", 1),
  (:non_holders_of_color(:blue), "every bag that holds nothing blue", 1),
  (:all_bags, "every bag", 1),
  (:empty_bags, "every empty bag", 3),
  (:self_holders, "every bag that holds itself", 2),
  (:non_self_holders, "every bag that doesn't hold itself", 4),
  (:non_holders_of, "every bag that doesn't hold _", 4),
  (:inside, "everything in _", 6),
  (:outside, "everything not in _", 3),
  (:in_either, "everything in _ or in _", 3),
  (:in_first_only, "everything in _ but not in _", 4),
  (:nested_inside, "everything in the bags that _ holds", 3),
]

test "the deck has each card as it's printed, and no others" {
  deck = full_deck()
  for (card, words, copies) in printed {
    expect card.phrase() == words
    expect deck.count(other => other == card) == copies
  }

  expect deck.size == printed.sum(row => row.2)
}
