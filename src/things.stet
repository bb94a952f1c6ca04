// The things that a bag can hold: nine trinkets, and the bags themselves.

pub const max_players = 4
pub const bags_each = 3  // One of each color.
pub const max_bags = max_players * bags_each
pub const trinket_count = 9
pub const max_things = trinket_count + max_bags

pub type Color = red | green | blue
pub type Shape = key | coin | bell

// A player's place in the first round's order of play.
pub type Seat = Int where 0 <= it < max_players

// Seat 0 has bags A to C, seat 1 has D to F, and so on.
pub type Bag = Int where 0 <= it < max_bags

pub type Thing = trinket(Color, Shape) | bag(Bag)

pub fn owner(bag: Bag) -> Seat { bag / bags_each }

pub fn bags_of(seat: Seat) -> List<Bag> {
  List.filled_by(bags_each, at => Bag(seat * bags_each + at))
}

pub fn letter(bag: Bag) -> Text { "{Char(u8('A' + bag))}" }

// Returns the trinkets, and then the first `bag_count` bags.
pub fn in_play(bag_count: Size) -> List<Thing> {
  // None is left out, and none could be scored twice.
  claim every thing: Thing { result.has(thing) == is_in_play(thing, bag_count) }
  claim every later in 0..result.size {
    every earlier in 0..later { result[earlier] != result[later] }
  }

  listed = List.filled_by(trinket_count + bag_count, Thing.from_index)
  prove every thing: Thing {
    if is_in_play(thing, bag_count) { listed[thing.index()] == thing }
  }

  listed
}

pub spec fn is_in_play(thing: Thing, bag_count: Int) -> Bool {
  match thing {
    :trinket(_, _) => true
    :bag(bag) => bag < bag_count
  }
}

pub fn Thing.color(self) -> Color {
  claim result == color_of(self)

  match self {
    :trinket(color, _) => color
    :bag(bag) => Color.all[bag % bags_each]
  }
}

// Each player has a red bag, a green one and a blue one, in that order.
pub spec fn color_of(thing: Thing) -> Color {
  match thing {
    :trinket(color, _) => color
    :bag(0 | 3 | 6 | 9) => :red
    :bag(1 | 4 | 7 | 10) => :green
    :bag(_) => :blue
  }
}

pub fn Thing.name(self) -> Text {
  match self {
    :trinket(color, shape) => "{color.name}-{shape.name}"
    :bag(bag) => letter(bag)
  }
}

pub fn Thing.from_name(name: Str) -> Thing? {
  in_play(max_bags).first_where(thing => thing.name().equals_no_case_ascii(name))
}

pub fn Thing.index(self) -> Size {
  claim result < max_things and Thing.from_index(result) == self

  match self {
    :trinket(color, shape) => Int(color) * Shape.all.size + Int(shape)
    :bag(bag) => trinket_count + bag
  }
}

pub fn Thing.from_index(index: Int) -> Thing {
  require 0 <= index < max_things

  if index >= trinket_count { return :bag(index - trinket_count) }
  :trinket(Color.all[index / Shape.all.size], Shape.all[index % Shape.all.size])
}

expect in_play(2).map(thing => thing.name()).join(" ")
  == "red-key red-coin red-bell green-key green-coin green-bell blue-key blue-coin blue-bell A B"

expect bags_of(1).map(bag => "{letter(bag)} {Thing.bag(bag).color().name}")
  == ["D red", "E green", "F blue"]

test "a thing is found again by its index, and by its name" (thing: Thing) {
  expect Thing.from_name(thing.name().lower_ascii()) == thing
  expect Thing.from_index(thing.index()) == thing
}
