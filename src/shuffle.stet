// Shuffles the deck for a new game.
import ./cards { Card }

// The order is a secret, so it mustn't come from a seeded generator.
pub fn shuffled_deck() -> List<Card> {
  var deck = cards.full_deck()
  for at in 1..deck.size { deck.swap(at, Random.below(at + 1)) }
  deck
}
