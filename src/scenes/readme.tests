// Plays the first game in README.md, as a newcomer would.
import random
import server/scenarios
import ../cards
import ../main { deal_next, receive, send, with_server }

const readme: [u8] = embed "../../README.md"

// Returns the example's rows, apart from the blank ones.
fn example() -> List<Text> {
  page = readme.utf8_lossy()
  rest = page.cut_text("## Your first game").1 else panic("README.md has a first game")
  rest.cut_text("\n## ").0.lines().filter_map(row => row.strip_prefix("    ")).map(row => copy row)
}

test "the first game runs as README.md shows it, whatever is dealt" (seed: Int) with scenarios {
  var rng = random.new(seed), deck = cards.full_deck()
  rng.shuffle(edit deck)
  with_server(() => {
    deal_next(deck)
    _ = receive("ann")
    var screen = ""
    for row in example().filter(row => row.starts_with("> ")) {
      screen.add("{row}\n{send("ann", "{row[2..]}\n")}")
    }

    for slot, card in deck[..5] {
      screen = screen.replace("{slot + 1}. {card.phrase()}\n", "{slot + 1}. ...\n")
    }

    expect screen.replace("\n\n", "\n") == "{example().join("\n")}\n"

    var heard = ""
    for _ in 0..6 {
      hint = send("ann", "hint\n")
      heard = send("ann", "{hint.lines()[0].trim_prefix("Hint: ")}\n")
    }

    expect heard.contains("The game is over:")
  })
}
