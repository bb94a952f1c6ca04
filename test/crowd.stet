// Fills the built server with clients that each hold as much of its memory as they can. It has to
// turn newcomers away before it runs out, and cut nobody off. Nor may it put out someone who is
// still reading the greeting.
import exec
import net
import sockets
import tasks
import ./harness { ask, greeted, is_welcomed, with_server }

const most_clients = 500  // More than fit in the server's memory.

// Returns a client that asks for far more than it will read, or none if the server is full.
fn stalled_client(port: net.Port, join: Str) -> net.Conn? {
  :ok(client) = Sockets.open(:ipv4) else panic("there's no socket")

  // With these, little of its backlog fits in the system's buffers.
  _ = Sockets.set_option(client, :receive_buffer, :number(2048))
  _ = Sockets.set_option(client, :segment_size, :number(536))
  if Sockets.connect(client, "127.0.0.1", port) is not :connected { panic("it didn't connect") }
  if not is_welcomed(client) { return none }

  _ = ask(client, join)
  client.add("rules\n".repeat(12_000).bytes)
  client
}

fn fill_server(port: net.Port) -> List<net.Conn> {
  visitor = net.connect("127.0.0.1", port)
  var crowd = List<net.Conn>()
  for room in 0..most_clients / 3 {
    for seat in 0..3 {
      crowd.push(stalled_client(port, "join p{seat} room-{room}") else return crowd)
    }

    // This news nearly fills their outboxes.
    for _ in 0..10 { _ = ask(visitor, "join v room-{room}\nleave\n".repeat(100)) }
  }

  panic("the server never said that it was full")
}

fn play_beside_stalled_clients(port: net.Port) {
  players = List.filled_by(4, _ => net.connect("127.0.0.1", port))
  for seat, player in players { _ = ask(player, "join p{seat}") }
  _ = ask(players[0], "start")

  crowd = fill_server(port)
  for seat, player in players {
    if not ask(player, "look\npass").contains("p{seat} passes") {
      panic("the game didn't go on beside {crowd.size} stalled clients")
    }
  }
}

// Returns a client that has been welcomed, or none if the server is full.
fn arrive(port: net.Port) -> net.Conn? {
  client = net.connect("127.0.0.1", port)
  if is_welcomed(client) { client } else { none }
}

fn linger_over_greeting(port: net.Port) {
  dee = greeted(port)
  var others = List<net.Conn>()
  while arrive(port) is some(other) {
    if others.size == most_clients { panic("the server never said that it was full") }
    _ = ask(other, "help")
    others.push(other)
  }

  _ = tasks.sleep(10s)
  if arrive(port) is not none { panic("eve was let into a full server") }
  if ask(dee, "join dee") != "dee joined room main. Here now: dee.\n" { panic("dee couldn't join") }

  for other in others { _ = ask(other, "help") }
}

fn main() {
  little_memory = exec.EnvVar { name: "STET_MEMORY", value: "32M" }
  with_server([little_memory], play_beside_stalled_clients)
  with_server([little_memory], linger_over_greeting)
}
