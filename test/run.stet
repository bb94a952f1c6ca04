// Plays fifty four-player games at once against the built server, and
// then asks for each one's history, and the reasoning behind its every verdict. Then twenty people
// each play three bots. Last, it times newcomers while other clients keep the server busy.
import error
import net
import tasks
import ./harness { ask, greeted, receive, with_server }

const room_count = 50
const bot_room_count = 20
const letters = "ABCDEFGHIJKL"

const trinkets: List<Text> =
  ["red", "green", "blue"].flat_map(color => ["{color}-key", "{color}-coin", "{color}-bell"])

fn play_game(port: net.Port, room: Int) {
  clients = List.filled_by(4, _ => net.connect("127.0.0.1", port))
  for seat, client in clients { _ = ask(client, "join p{seat} room-{room}") }
  _ = ask(clients[0], "start")

  var labeled = Set<u8>()
  for turn in 0..32 {
    seat = (turn / 4 + turn) % 4
    _ = ask(clients[seat], "")
    blanks = ask(clients[seat], "hand").lines()[1].count("_")
    own = letters[3 * seat + Random.below(3)]
    labeled.add(own)
    var move = "1 {Char(own)}"
    for _ in 0..blanks {
      move.add(" {Char(letters[(3 * seat + 3 + Random.below(9)) % 12])}")
    }

    if not ask(clients[seat], "try {move}\nplay {move}").contains("p{seat} labels") {
      panic("{move} wasn't played")
    }
  }

  if not ask(clients[0], "").contains("The game is over") { panic("the game didn't end") }

  // Every play but the first on each bag covered a label.
  history = ask(clients[0], "history")
  if ["Round ", " labels ", "under the deck"].map(words => history.count(words))
      != [8, 32, 32 - labeled.size] {
    panic("the history is wrong: {history}")
  }

  things = trinkets + letters.char_list().map(letter => "{letter}")
  for bag in letters.chars {
    answers = ask(clients[0], things.map(thing => "why {thing} in {bag}").join("\n"))
    if answers.count(" in {bag}? ") != things.size { panic("a question about {bag} got no answer") }
  }
}

// Follows every hint through two games. In each, the bots once make six moves in a row.
fn play_bots(port: net.Port, room: Int) {
  client = net.connect("127.0.0.1", port)
  _ = ask(client, "join ann bots-{room}\nbot rob\nbot sam\nbot tim easy")
  for _ in 0..2 {
    var heard = ask_in_time(client, "start")
    for _ in 0..8 {
      hint = ask_in_time(client, "hint")
      heard = ask_in_time(client, hint.lines()[0].trim_prefix("Hint: "))
    }

    if not heard.contains("The game is over") { panic("the game with bots didn't end") }

    history = ask(client, "history")
    if history.count(" labels ") + history.count(" passes.") != 32 {
      panic("the history with bots is wrong: {history}")
    }
  }
}

fn ask_in_time(client: net.Conn, lines: Str) -> Text { in_time(lines, () => ask(client, lines)) }

fn in_time<R: Owned, E>(what: Str, wait: fn() -> R fails E) -> R {
  began = Clock.monotonic()
  answer = wait()
  took = Clock.monotonic() - began
  if took > 2s { panic("{what} took {took}") }
  answer
}

fn start_with_bots(port: net.Port, room: Str) -> net.Conn {
  client = net.connect("127.0.0.1", port)
  _ = ask(client, "join ann {room}\nbot rob\nbot sam\nbot tim\nstart")
  client
}

// Runs `check` while each of these clients does its work.
fn beside(
  clients: [net.Conn],
  work: concurrent fn(net.Conn) fails error.Error,
  check: fn() fails error.Error,
) {
  tasks.cancel_when(check, () => tasks.each_index(clients.size, at => {
    work(clients[at]) catch e {
      if not tasks.is_canceled() { panic("a busy client failed: {e}") }
    }
  }))
}

fn keep_reading(client: net.Conn) {
  loop { _ = receive(client) }
}

// What a busy client does without a pause: it sends these lines all at once, or else one by one.
data Load { lines: List<Text>, is_at_once: Bool }

const whole_game: List<Text> = List.filled(8, Text("pass")) + ["start"]

const loads: List<Load> = [["hint"], ["hint easy", "hand"], whole_game].flat_map(lines => [
  Load { lines, is_at_once: true },
  Load { lines, is_at_once: false },
])

fn keep_busy(client: net.Conn, load: Load) {
  if load.is_at_once {
    client.add("{load.lines.join("\n")}\n".repeat(5000 / load.lines.size).bytes)
    keep_reading(client)
  }

  loop {
    for line in load.lines { _ = ask(client, line) }
  }
}

fn arrive_together(port: net.Port) {
  _ = tasks.map_index(20, room => {
    client = in_time("a greeting", () => greeted(port))
    if not ask_in_time(client, "join dee new-{room}").contains("dee joined") {
      panic("dee didn't join")
    }
  })
}

fn pass_beside_hints(port: net.Port) {
  crowd = List.filled_by(50, room => start_with_bots(port, "busy-{room}"))
  ann = start_with_bots(port, "main")
  for client in crowd { client.add("hint\n".repeat(5000).bytes) }
  beside(crowd, keep_reading, () => {
    heard = ask_in_time(ann, "pass\nhand")
    if not heard.starts_with("ann passes") or heard.count("Your cards") != 2 {
      panic("pass and hand got {heard}")
    }
  })
}

fn arrive_beside_bots(port: net.Port) {
  crowd = List.filled_by(20, room => start_with_bots(port, "busy-{room}"))
  beside(
    crowd,
    client => keep_busy(client, Load { lines: whole_game, is_at_once: false }),
    () => {
      _ = tasks.sleep(1s)
      arrive_together(port)
    },
  )
}

// What a newcomer types. Each group is sent at once, after a pause.
const visit: List<Text> = [
  "help\nrules\njoin eve\nbot rob\nbot sam\nbot tim\nstart\nhint\npass\nhand\nlook",
  "pass\npass\nhistory\nwhy A in D\nleave",
]

fn visit_beside(port: net.Port, load: Load) {
  crowd = List.filled_by(50, room => start_with_bots(port, "busy-{room}"))
  beside(
    crowd,
    client => keep_busy(client, load),
    () => {
      _ = tasks.sleep(1s)
      arrive_together(port)
      eve = in_time("a greeting", () => greeted(port))
      for lines in visit {
        _ = tasks.sleep(1.5s)
        _ = ask_in_time(eve, lines)
      }
    },
  )
}

fn main() {
  with_server(port => {
    _ = tasks.map_index(room_count, room => play_game(port, room))
    _ = tasks.map_index(bot_room_count, room => play_bots(port, room))
  })

  with_server(pass_beside_hints)
  with_server(arrive_beside_bots)
  for load in loads { with_server(port => visit_beside(port, load)) }
}
