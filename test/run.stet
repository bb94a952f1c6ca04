// Plays fifty four-player games at once against the built server, whose path is in PROGRAM, and
// then asks for each one's history, and the reasoning behind its every verdict. Then twenty people
// each play three bots.
import exec
import net
import settings
import tasks
import unix

const room_count = 50
const bot_room_count = 20
const letters = "ABCDEFGHIJKL"

const trinkets: List<Text> =
  ["red", "green", "blue"].flat_map(color => ["{color}-key", "{color}-coin", "{color}-bell"])

// Replies have no end mark, so each request is followed by a line whose refusal serves as one.
const end_mark = "! That isn't a command. For a list, type: help\n"

fn ask(client: net.Conn, lines: Str) -> Text {
  client.add("{lines}\nover\n".bytes)
  var reply = ""
  while not reply.ends_with(end_mark) {
    reply.add((client.next() else panic("the server hung up")).utf8_lossy())
  }

  text = reply.trim_suffix(end_mark)
  if text.lines().any(line => line.starts_with("!")) { panic("{lines} was refused: {text}") }
  text
}

fn play_game(port: net.Port, room: Int) {
  clients = List.filled_by(4, _ => net.connect("127.0.0.1", port))
  for seat, client in clients { _ = ask(client, "join p{seat} room-{room}") }
  _ = ask(clients[0], "start")

  var labeled = Set<u8>()
  for turn in 0..32 {
    seat = (turn / 4 + turn) % 4
    _ = ask(clients[seat], "")
    blanks = ask(clients[seat], "hand").lines()[1].count("_")
    own = letters[3 * seat + Random.below(3)]
    labeled.add(own)
    var move = "1 {Char(own)}"
    for _ in 0..blanks {
      move.add(" {Char(letters[(3 * seat + 3 + Random.below(9)) % 12])}")
    }

    if not ask(clients[seat], "try {move}\nplay {move}").contains("p{seat} labels") {
      panic("{move} wasn't played")
    }
  }

  if not ask(clients[0], "").contains("The game is over") { panic("the game didn't end") }

  // Every play but the first on each bag covered a label.
  history = ask(clients[0], "history")
  if ["Round ", " labels ", "under the deck"].map(words => history.count(words))
      != [8, 32, 32 - labeled.size] {
    panic("the history is wrong: {history}")
  }

  things = trinkets + letters.char_list().map(letter => "{letter}")
  for bag in letters.chars {
    answers = ask(clients[0], things.map(thing => "why {thing} in {bag}").join("\n"))
    if answers.count(" in {bag}? ") != things.size { panic("a question about {bag} got no answer") }
  }
}

// Follows every hint through two games. In each, the bots once make six moves in a row.
fn play_bots(port: net.Port, room: Int) {
  client = net.connect("127.0.0.1", port)
  _ = ask(client, "join ann bots-{room}\nbot rob\nbot sam\nbot tim easy")
  for _ in 0..2 {
    var heard = ask_in_time(client, "start")
    for _ in 0..8 {
      hint = ask_in_time(client, "hint")
      heard = ask_in_time(client, hint.lines()[0].trim_prefix("Hint: "))
    }

    if not heard.contains("The game is over") { panic("the game with bots didn't end") }

    history = ask(client, "history")
    if history.count(" labels ") + history.count(" passes.") != 32 {
      panic("the history with bots is wrong: {history}")
    }
  }
}

fn ask_in_time(client: net.Conn, line: Str) -> Text {
  began = Clock.monotonic()
  reply = ask(client, line)
  took = Clock.monotonic() - began
  if took > 2s { panic("{line} took {took}") }
  reply
}

fn main() {
  program = Env.get("PROGRAM") else panic("PROGRAM isn't set")
  port = settings.port("PORT") else panic("PORT isn't set")
  command = exec.any_program(program, ["--listen", "127.0.0.1:{port}"])
  :started(server) = exec.start(command, exec.Start { output: :pipe, error: :inherit })
    else panic("the server didn't start")
  if Exec.stream(server, :output)?.next() is none { panic("the server didn't start") }

  _ = tasks.map_index(room_count, room => play_game(port, room))
  _ = tasks.map_index(bot_room_count, room => play_bots(port, room))

  // On Windows, :term is a kill.
  stopped = exec.stop(server, :term, 10s)
  if stopped is not :exited(0) and Process.system() is not :windows {
    panic("the server didn't stop cleanly")
  }
}
