// What players are shown of a game. Nothing here is given a Game, so it can't read a rival's hand
// or the deck.
import unicode/wrapping
import ./board { Board, Contents }
import ./cards { Card, Label }
import ./game { Deed, Foul, Move, Turn }
import ./position { Position, income }
import ./things { Bag, Seat, Thing, bags_of, letter, owner }

const screen_width = 78

pub fn whole_board(position: Position) -> Text {
  contents = position.board.work_out()
  var text = ""
  for seat, player in position.players {
    outlook = if player.has_left {
      " (left)"
    } else if position.is_over() {
      ""
    } else {
      ", {signed(income(contents, seat))} a round as things stand"
    }

    text.add("{player.name}: {player.score.with_noun("point")}{outlook}\n")
    for bag in bags_of(seat) { text.add(one_bag(contents, bag)) }
  }

  text
}

fn one_bag(contents: Contents, bag: Bag) -> Text {
  title = "  {letter(bag)} ({Thing.bag(bag).color().name})".pad_end(12)
  label = contents.board.labels[bag] else return "{title}no label\n"
  "{title}\"{label.phrase()}\" {signed(contents.worth(bag))}\n"
    + listing("in", contents.list(bag, :yes))
    + listing("unsettled", contents.list(bag, :unsettled))
}

fn listing(heading: Str, items: [Thing]) -> Text {
  if items.is_empty() { return "" }
  trinkets = items.filter(item => item is :trinket(_, _)).map(item => item.name())
  bags = items.filter(item => item is :bag(_)).map(item => item.name())
  shown = if trinkets.size == things.trinket_count { ["all the trinkets"] } else { trinkets }
  paragraph("{heading}: {(shown + bags).join(", ")}", 14)
}

pub fn hand(seat: Seat, held: [Card]) -> Text {
  var text = "Your cards, for your bags {bags_of(seat).map(letter).join(", ")}:\n"
  for slot, card in held { text.add("  {slot + 1}. {card.phrase()}\n") }
  text
}

// Announces a bag's new label, and what that did to every bag's worth.
pub fn new_label(before: Board, position: Position, labeled: Bag) -> Text {
  label = position.board.labels[labeled] else panic("the bag was just labeled")
  var text = labeling(position.players[owner(labeled)].name, labeled, label)
  was = before.work_out()
  now = position.board.work_out()
  for bag in changed_bags(was, now, labeled) {
    unsettled = now.list(bag, :unsettled).size
    tangle = if unsettled == 0 { "" } else { ", with {unsettled} unsettled" }
    text.add(
      "  {position.players[owner(bag)].name}'s {letter(bag)} {shift(was.worth(bag), now.worth(bag))}{tangle}.\n"
    )
  }

  text
}

fn labeling(name: Str, bag: Bag, label: Label) -> Text {
  "{name} labels {letter(bag)} \"{label.phrase()}\".\n"
}

pub fn history(position: Position, turns: [Turn]) -> Text {
  if turns.is_empty() { return "No turn has been taken yet.\n" }
  var text = ""
  for round in turns.chunks_by(turn => turn.round) {
    text.add("Round {round[0].round}:\n")
    for turn in round {
      text.add(one_turn(position.players[turn.seat].name, turn.deed))
    }
  }

  text
}

fn one_turn(name: Str, deed: Deed) -> Text {
  match deed {
    :played(bag, label, covered) =>
      "  {labeling(name, bag, label)}{covered.map(under_the_deck) else ""}"
    :passed(traded) => "  {name} passes.\n{traded.map(under_the_deck).join("")}"
    :skipped => "  {name} is skipped.\n"
  }
}

fn under_the_deck(card: Card) -> Text { "    under the deck: {card.phrase()}\n" }

// Shows what a move would do, without making it.
pub fn preview(position: Position, after: Board, labeled: Bag) -> Text {
  was = position.board.work_out()
  now = after.work_out()
  var text = "If you played that:\n"
  for bag in changed_bags(was, now, labeled) { text.add(one_bag(now, bag)) }
  for seat, player in position.players {
    if not player.has_left {
      text.add("{player.name}'s total a round {shift(income(was, seat), income(now, seat))}.\n")
    }
  }

  text
}

// Returns the words that a player would type to make this move.
pub fn typed(move: Move) -> Text {
  "play {move.slot + 1} {([move.bag] + move.named).map(letter).join(" ")}"
}

fn changed_bags(was: Contents, now: Contents, labeled: Bag) -> List<Bag> {
  now.board.bags().filter(bag => {
    bag == labeled
      or now.board.things().any(thing => was.verdict(thing, bag) != now.verdict(thing, bag))
  })
}

fn shift(was: Int, now: Int) -> Text {
  if was == now { "stays at {signed(now)}" } else { "goes from {signed(was)} to {signed(now)}" }
}

// Reports the round that was scored between two states of a game, if there was one.
pub fn scoring(before: Position, after: Position) -> Text {
  if after.rounds_scored == before.rounds_scored { return "" }
  var text = "Round {after.rounds_scored} is scored.\n"
  for seat, player in after.players {
    if player.has_left { continue }
    gain = player.score - before.players[seat].score
    text.add("  {player.name} scores {signed(gain)}, and has {player.score.with_noun("point")}.\n")
  }

  text
}

pub fn foul(position: Position, reason: Foul) -> Text {
  match reason {
    :game_over => "The game is over. Type start to play again."
    :out_of_turn(seat) => "It's {position.players[seat].name}'s turn."
    :not_your_bag(bag) => "{letter(bag)} isn't your bag."
    :not_a_rivals_bag(bag) => "A blank needs a rival's bag, and {letter(bag)} isn't one."
    :wrong_blanks(card) => "\"{card.phrase()}\" has {card.blank_count().with_noun("blank")}. After your own bag, name a rival's for each."
  }
}

// Says whose turn it is, or who won.
pub fn status(position: Position) -> Text {
  if position.mover() is some(seat) {
    round = "Round {position.rounds_scored + 1} of {position.round_count()}"
    return "{round}: it's {position.players[seat].name}'s turn.\n"
  }

  result = match position.leaders() {
    [winner] => "{winner} wins"
    else => "{position.leaders().join(" and ")} share the win"
  }

  "The game is over: {result}! Type start to play again.\n"
}

fn signed(points: Int) -> Text {
  if points < 0 { "{points}" } else { "+{points}" }
}

// Fits the words to the screen. Rows after the first hang in by two more columns.
pub fn paragraph(words: Str, indent: Size) -> Text {
  rows = wrapping.at_spaces(words, F64(screen_width - indent - 2), word => F64(word.size))
  var text = ""
  for at, row in rows {
    text.add("{" ".repeat(if at == 0 { indent } else { indent + 2 })}{row}\n")
  }

  text
}
