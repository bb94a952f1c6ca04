// Boards and games for tests.
import random
import ./board { Board }
import ./cards { Card, Label }
import ./game { Game, Move, hand_size }
import ./things { Bag, Seat, bags_of, owner }

// Returns a board for two players, such as `labeled([("A", :inside, "D")])`.
pub fn labeled(plays: [(Str, Card, Str)]) -> Board {
  var labels = List.filled_by(6, _ => no_label())
  for (bag, card, named) in plays {
    labels[bag_named(bag[0])] = Label { card, named: named.bytes.map(bag_named) }
  }

  Board { labels }
}

fn no_label() -> Label? { none }

fn bag_named(letter: u8) -> Bag { letter - 'A' }

pub type Players = Int where 2 <= it <= 4

// One bag's label before it's fitted to a board. Generated tests draw these.
pub data Draft { card: Card?, first: Bag, second: Bag }

pub fn drafted(players: Players, drafts: [Draft; 12]) -> Board {
  count = 3 * players
  labels = drafts[..count].map(draft => draft.card.map(card => {
    named = [draft.first, draft.second][..card.blank_count()].map(bag => Bag(bag % count))
    Label { card, named }
  }))

  Board { labels }
}

const every_card: List<Card> = [
  :colored(:red),
  :shaped(:key),
  :all_bags,
  :empty_bags,
  :self_holders,
  :non_self_holders,
  :holders_of_color(:red),
  :non_holders_of_color(:green),
  :non_holders_of,
  :inside,
  :outside,
  :in_either,
  :in_first_only,
  :nested_inside,
]

// Every bag is labeled, so these have longer circles than most generated boards.
pub fn busy_board(seed: Int) -> Board {
  var rng = random.new(seed), labels = List<Label?>()
  count = 3 * rng.between(2, 4)
  for _ in 0..count {
    card = every_card[rng.below(every_card.size)]
    labels.push(Label {
      card,
      named: List.filled_by(card.blank_count(), _ => Bag(rng.below(count))),
    })
  }

  Board { labels }
}

pub fn names(count: Players) -> List<Text> {
  ["ann", "bob", "cy", "di"][..count].map(name => copy name)
}

pub const sample_hand: List<Card> = [
  :inside,
  :colored(:red),
  :all_bags,
  :colored(:green),
  :self_holders,
]

// Deals these cards first, five to a player, and then a full deck.
pub fn stacked(count: Players, top: [Card]) -> Game { Game(names(count), top + cards.full_deck()) }

// Deals a shuffled deck to two, three or four players.
pub fn any_game(edit rng: random.Rng) -> Game {
  var deck = cards.full_deck()
  rng.shuffle(edit deck)
  Game(names(rng.between(2, 4)), deck)
}

// Returns a move that this seat could make on its turn.
pub fn any_move(edit rng: random.Rng, game: Game, seat: Seat) -> Move {
  slot = rng.below(hand_size)
  rivals = game.position.board.bags().filter(bag => owner(bag) != seat)
  named = List.filled_by(game.hand(seat)[slot].blank_count(), _ => rivals[rng.below(rivals.size)])
  Move { slot, bag: bags_of(seat)[rng.below(3)], named }
}
