// What players are shown of a game. Only `hand` shows anything that's private.
import unicode/wrapping
import ./board { Contents }
import ./game { Game, income }
import ./things { Bag, Seat, Thing, bags_of, letter }

const screen_width = 78

pub fn whole_board(game: Game) -> Text {
  contents = game.board.work_out()
  var text = ""
  for seat, player in game.players {
    outlook = if player.has_left {
      " (left)"
    } else if game.is_over() {
      ""
    } else {
      ", {signed(income(contents, seat))} a round as things stand"
    }

    text.add("{player.name}: {player.score.with_noun("point")}{outlook}\n")
    for bag in bags_of(seat) { text.add(one_bag(contents, bag)) }
  }

  text
}

fn one_bag(contents: Contents, bag: Bag) -> Text {
  title = "  {letter(bag)} ({Thing.bag(bag).color().name})".pad_end(12)
  label = contents.board.labels[bag] else return "{title}no label\n"
  "{title}\"{label.phrase()}\" {signed(contents.worth(bag))}\n"
    + listing("in", contents.list(bag, :yes))
    + listing("unsettled", contents.list(bag, :unsettled))
}

fn listing(heading: Str, items: [Thing]) -> Text {
  if items.is_empty() { return "" }
  trinkets = items.filter(item => item is :trinket(_, _)).map(item => item.name())
  bags = items.filter(item => item is :bag(_)).map(item => item.name())
  shown = if trinkets.size == things.trinket_count { ["all the trinkets"] } else { trinkets }
  paragraph("{heading}: {(shown + bags).join(", ")}", 14)
}

pub fn hand(game: Game, seat: Seat) -> Text {
  var text = "Your cards, for your bags {bags_of(seat).map(letter).join(", ")}:\n"
  for slot, card in game.players[seat].hand { text.add("  {slot + 1}. {card.phrase()}\n") }
  text
}

// Says whose turn it is, or who won.
pub fn status(game: Game) -> Text {
  if game.mover() is some(seat) {
    round = "Round {game.rounds_scored + 1} of {game.round_count()}"
    return "{round}: it's {game.players[seat].name}'s turn.\n"
  }

  result = match game.leaders() {
    [winner] => "{winner} wins"
    else => "{game.leaders().join(" and ")} share the win"
  }

  "The game is over: {result}! Type start to play again.\n"
}

fn signed(points: Int) -> Text {
  if points < 0 { "{points}" } else { "+{points}" }
}

// Fits the words to the screen. Rows after the first hang in by two more columns.
pub fn paragraph(words: Str, indent: Size) -> Text {
  rows = wrapping.at_spaces(words, F64(screen_width - indent - 2), word => F64(word.size))
  var text = ""
  for at, row in rows {
    text.add("{" ".repeat(if at == 0 { indent } else { indent + 2 })}{row}\n")
  }

  text
}
