// Reads the board, a preview and the scoring as a player would, from their words alone, and checks
// them against each other and against the reasoning, all through games of random moves.
import random
import ./board { Question, model_things }
import ./helpers { any_game, any_move }
import ./position { Position }
import ./reasoning
import ./things { letter }
import ./view

// What the screen says of a bag. `words` is all of that, without its line breaks.
data ShownBag { words: Text, worth: Int, sure: List<Text>, unsettled: List<Text> }

test "the board, a preview, the reasoning and the scores all agree" {
  var rng = random.new(each(0..24))
  var game = any_game(edit rng)
  while game.position.mover() is some(seat) {
    before = copy game.position
    if rng.below(25) == 0 {
      game.leave(rng.below(before.players.size))
    } else {
      move = any_move(edit rng, game, seat)
      preview = view.preview(before, game.preview(seat, move), move.bag)
      game.play(seat, move)
      expect_foretold(
        preview,
        view.new_label(before.board, game.position, move.bag),
        before,
        game.position,
      )
    }

    if game.position.rounds_scored > before.rounds_scored {
      expect_reasoning_agrees(game.position)
      expect_scored_as_shown(before, game.position)
    }
  }
}

// A preview shows each bag that changes, just as it then is, and the news gives its worth.
fn expect_foretold(preview: Str, news: Str, before: Position, after: Position) {
  was = bags_in(view.whole_board(before))
  now = bags_in(view.whole_board(after))
  foretold = bags_in(preview)
  for bag, shown in now {
    expect shown == (foretold.get(bag) else was[bag])
    expect news.contains("'s {bag} {change(was[bag].worth, shown.worth)}") == foretold.has(bag)
  }

  for seat, player in after.players {
    line = "{player.name}'s total a round {change(total(was, seat), total(now, seat))}.\n"
    expect preview.contains(line) == not player.has_left
  }
}

fn expect_reasoning_agrees(position: Position) {
  shown_bags = bags_in(view.whole_board(position))
  contents = position.board.work_out()
  for bag in position.board.bags() {
    shown = shown_bags[letter(bag)]
    var sure = List<Text>(), unsettled = List<Text>(), worth = 0
    for thing in model_things(position.board) {
      answer = reasoning.explain(contents, Question { thing, bag }).lines()[0].cut_text("? ").1
      if answer == "Yes." {
        sure.push(thing.name())
        worth += if thing is :bag(_) { 2 } else { 1 }
      } else if answer != "No." {
        unsettled.push(thing.name())
        worth -= 1
      }
    }

    expect shown == ShownBag { ..shown, worth, sure, unsettled }
  }
}

fn expect_scored_as_shown(before: Position, after: Position) {
  screen = view.whole_board(after)
  var report = "Round {after.rounds_scored} is scored.\n"
  for seat, player in after.players {
    gain = if player.has_left { 0 } else { total(bags_in(screen), seat) }
    points = (before.players[seat].score + gain).with_noun("point")
    if player.has_left {
      expect screen.contains("{player.name}: {points} (left)\n")
    } else {
      outlook = if after.is_over() { "" } else { ", {plus(gain)} a round as things stand" }
      expect screen.contains("{player.name}: {points}{outlook}\n")
      report.add("  {player.name} scores {plus(gain)}, and has {points}.\n")
    }
  }

  expect view.scoring(before, after) == report
}

fn total(bags: Map<Text, ShownBag>, seat: Int) -> Int {
  ["ABC", "DEF", "GHI", "JKL"][seat].char_list().sum(bag => bags["{bag}"].worth)
}

fn change(was: Int, now: Int) -> Text {
  if was == now { "stays at {plus(now)}" } else { "goes from {plus(was)} to {plus(now)}" }
}

fn plus(points: Int) -> Text { "{if points >= 0 { "+" } else { "" }}{points}" }

// Returns each bag on the screen, by its letter.
fn bags_in(screen: Str) -> Map<Text, ShownBag> {
  unwrapped = screen.replace("\n   ", " ")
  var bags = Map<Text, ShownBag>()
  for row in unwrapped.lines().filter(row => row.starts_with("  ")) {
    words = row.words().list().join(" ")
    (rest, unsettled) = words.cut_text(" unsettled: ")
    (title, sure) = rest.cut_text(" in: ")
    bags[words[..1]] = ShownBag {
      words,
      worth: if title.ends_with("no label") { 0 } else { read_worth(title) },
      sure: read_list(sure),
      unsettled: read_list(unsettled),
    }
  }

  bags
}

fn read_worth(title: Str) -> Int {
  title.cut_last(' ').1?.to_int() else panic("there's no worth in: {title}")
}

fn read_list(words: Str?) -> List<Text> {
  all_trinkets =
    "red-key, red-coin, red-bell, green-key, green-coin, green-bell, blue-key, blue-coin, blue-bell"
  spelled_out = (words else return []).replace("all the trinkets", all_trinkets)
  spelled_out.split_text(", ").map(name => copy name)
}
