// Plays fifty four-player games at once, and then asks for each one's history, and the reasoning
// behind its every verdict. Then twenty people each play three bots.
import net
import tasks
import ./harness { ask, ask_in_time, with_server }

const room_count = 50
const bot_room_count = 20
const letters = "ABCDEFGHIJKL"

const trinkets: List<Text> =
  ["red", "green", "blue"].flat_map(color => ["{color}-key", "{color}-coin", "{color}-bell"])

pub fn check() {
  with_server(port => {
    _ = tasks.map_index(room_count, room => play_game(port, room))
    _ = tasks.map_index(bot_room_count, room => play_bots(port, room))
  })
}

fn play_game(port: net.Port, room: Int) {
  clients = List.filled_by(4, _ => net.connect("127.0.0.1", port))
  for seat, client in clients { _ = ask(client, "join p{seat} room-{room}") }
  _ = ask(clients[0], "start")

  var labeled = Set<u8>()
  for turn in 0..32 {
    seat = (turn / 4 + turn) % 4
    _ = ask(clients[seat], "")
    blanks = ask(clients[seat], "hand").lines()[1].count("_")
    own = letters[3 * seat + Random.below(3)]
    labeled.add(own)
    var move = "1 {Char(own)}"
    for _ in 0..blanks {
      move.add(" {Char(letters[(3 * seat + 3 + Random.below(9)) % 12])}")
    }

    if not ask(clients[seat], "try {move}\nplay {move}").contains("p{seat} labels") {
      panic("{move} wasn't played")
    }
  }

  if not ask(clients[0], "").contains("The game is over") { panic("the game didn't end") }

  // Every play but the first on each bag covered a label.
  history = ask(clients[0], "history")
  if ["Round ", " labels ", "under the deck"].map(words => history.count(words))
      != [8, 32, 32 - labeled.size] {
    panic("the history is wrong: {history}")
  }

  things = trinkets + letters.char_list().map(letter => "{letter}")
  for bag in letters.chars {
    answers = ask(clients[0], things.map(thing => "why {thing} in {bag}").join("\n"))
    if answers.count(" in {bag}? ") != things.size { panic("a question about {bag} got no answer") }
  }
}

// Follows every hint through two games. In each, the bots once make six moves in a row.
fn play_bots(port: net.Port, room: Int) {
  client = net.connect("127.0.0.1", port)
  _ = ask(client, "join ann bots-{room}\nbot rob\nbot sam\nbot tim easy")
  for _ in 0..2 {
    var heard = ask_in_time(client, "start")
    for _ in 0..8 {
      hint = ask_in_time(client, "hint")
      heard = ask_in_time(client, hint.lines()[0].trim_prefix("Hint: "))
    }

    if not heard.contains("The game is over") { panic("the game with bots didn't end") }

    history = ask(client, "history")
    if history.count(" labels ") + history.count(" passes.") != 32 {
      panic("the history with bots is wrong: {history}")
    }
  }
}
