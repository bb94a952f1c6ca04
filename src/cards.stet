// The phrase cards, and the labels that they become once their blanks are filled in.
import ./things { Bag, Color, Shape, letter }

pub type Card =
  | colored(Color)
  | shaped(Shape)
  | all_bags
  | empty_bags
  | self_holders
  | non_self_holders
  | holders_of_color(Color)
  | non_holders_of_color(Color)
  | non_holders_of
  | inside
  | outside
  | in_either
  | in_first_only
  | nested_inside

// Each _ is a blank for the name of a bag.
pub fn Card.phrase(self) -> Text {
  match self {
    :colored(color) => "everything {color.name}"
    :shaped(shape) => "every {shape.name}, and every bag that holds a {shape.name}"
    :all_bags => "every bag"
    :empty_bags => "every empty bag"
    :self_holders => "every bag that holds itself"
    :non_self_holders => "every bag that doesn't hold itself"
    :holders_of_color(color) => "every bag that holds something {color.name}"
    :non_holders_of_color(color) => "every bag that holds nothing {color.name}"
    :non_holders_of => "every bag that doesn't hold _"
    :inside => "everything in _"
    :outside => "everything not in _"
    :in_either => "everything in _ or in _"
    :in_first_only => "everything in _ but not in _"
    :nested_inside => "everything in the bags that _ holds"
  }
}

pub fn Card.blank_count(self) -> Size { @phrase().count("_") }

// A card, and the bags that its blanks name.
pub data Label { card: Card, named: List<Bag> = [] } where named.size == card.blank_count()

pub fn Label.phrase(self) -> Text {
  var phrase = ""
  for at, part in @card.phrase().split('_').list() {
    if at > 0 { phrase.add(letter(@named[at - 1])) }
    phrase.add(part)
  }

  phrase
}

expect Label { card: :colored(:red) }.phrase() == "everything red"
expect Label { card: :in_first_only, named: [3, 11] }.phrase() == "everything in D but not in L"

// Returns every card in the game, unshuffled.
pub fn full_deck() -> List<Card> {
  var deck = List<Card>()
  for color in Color.all {
    deck.extend([
      :colored(color),
      :colored(color),
      :holders_of_color(color),
      :non_holders_of_color(color),
    ])
  }

  for shape in Shape.all { deck.push(:shaped(shape)) }
  for (card, copies) in other_cards { deck.grow_by(copies, card) }
  deck
}

const other_cards: List<(Card, Size)> = [
  (:all_bags, 1),
  (:empty_bags, 3),
  (:self_holders, 2),
  (:non_self_holders, 4),
  (:non_holders_of, 4),
  (:inside, 6),
  (:outside, 3),
  (:in_either, 3),
  (:in_first_only, 4),
  (:nested_inside, 3),
]

expect full_deck().size == 48
