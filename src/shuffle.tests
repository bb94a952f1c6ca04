// Whoever found a seed that fits their own cards would know everyone else's.
test "no one random number decides the whole deck" {
  Random.below.answer_next(0)
  first = shuffled_deck()
  Random.below.answer_next(0)
  expect shuffled_deck() != first
}

// There's just one "every bag", so it's easy to follow. Each place should get it about 200 times.
test "a shuffle keeps every card, and can put one anywhere" {
  pack = cards.full_deck()
  var times = List.filled(pack.size, 0)
  for _ in 0..200 * pack.size {
    deck = shuffled_deck()
    times[deck.find(:all_bags) else panic("the deck has it")] += 1
  }

  expect times.all(count => 120 <= count <= 280)

  deck = shuffled_deck()
  expect deck.size == pack.size
  for card in pack {
    expect deck.count(other => other == card) == pack.count(other => other == card)
  }
}
