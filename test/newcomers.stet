// Times newcomers while other clients keep the server busy.
import error
import net
import tasks
import ./harness { ask, ask_in_time, greeted, in_time, receive, with_server }

// What a busy client does without a pause: it sends these lines all at once, or else one by one.
data Load { lines: List<Text>, is_at_once: Bool }

const whole_game: List<Text> = List.filled(8, Text("pass")) + ["start"]

const loads: List<Load> = [["hint"], ["hint easy", "hand"], whole_game].flat_map(lines => [
  Load { lines, is_at_once: true },
  Load { lines, is_at_once: false },
])

// What a newcomer types. Each group is sent at once, after a pause.
const visit: List<Text> = [
  "help\nrules\njoin eve\nbot rob\nbot sam\nbot tim\nstart\nhint\npass\nhand\nlook",
  "pass\npass\nhistory\nwhy A in D\nleave",
]

pub fn check() {
  with_server(pass_beside_hints)
  with_server(port => visit_beside(port, 20, Load { lines: whole_game, is_at_once: false }))
  for load in loads { with_server(port => visit_beside(port, 50, load)) }
}

fn pass_beside_hints(port: net.Port) {
  crowd = List.filled_by(50, room => start_with_bots(port, "busy-{room}"))
  ann = start_with_bots(port, "main")
  for client in crowd { client.add("hint\n".repeat(5000).bytes) }
  beside(crowd, keep_reading, () => {
    heard = ask_in_time(ann, "pass\nhand")
    if not heard.starts_with("ann passes") or heard.count("Your cards") != 2 {
      panic("pass and hand got {heard}")
    }
  })
}

fn visit_beside(port: net.Port, crowd_size: Size, load: Load) {
  crowd = List.filled_by(crowd_size, room => start_with_bots(port, "busy-{room}"))
  beside(
    crowd,
    client => keep_busy(client, load),
    () => {
      _ = tasks.sleep(1s)
      arrive_together(port)
      eve = in_time("a greeting", () => greeted(port))
      for lines in visit {
        _ = tasks.sleep(1.5s)
        _ = ask_in_time(eve, lines)
      }
    },
  )
}

fn arrive_together(port: net.Port) {
  _ = tasks.map_index(20, room => {
    client = in_time("a greeting", () => greeted(port))
    if not ask_in_time(client, "join dee new-{room}").contains("dee joined") {
      panic("dee didn't join")
    }
  })
}

fn start_with_bots(port: net.Port, room: Str) -> net.Conn {
  client = net.connect("127.0.0.1", port)
  _ = ask(client, "join ann {room}\nbot rob\nbot sam\nbot tim\nstart")
  client
}

// Runs `check` while each of these clients does its work.
fn beside(
  clients: [net.Conn],
  work: concurrent fn(net.Conn) fails error.Error,
  check: fn() fails error.Error,
) {
  tasks.cancel_when(check, () => tasks.each_index(clients.size, at => {
    work(clients[at]) catch e {
      if not tasks.is_canceled() { panic("a busy client failed: {e}") }
    }
  }))
}

fn keep_busy(client: net.Conn, load: Load) {
  if load.is_at_once {
    client.add("{load.lines.join("\n")}\n".repeat(5000 / load.lines.size).bytes)
    keep_reading(client)
  }

  loop {
    for line in load.lines { _ = ask(client, line) }
  }
}

fn keep_reading(client: net.Conn) {
  loop { _ = receive(client) }
}
