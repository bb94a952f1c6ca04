// What the tests in scenes/ share. They run the real main on a simulated network and clock.
import server/scenarios { wait, write_bytes }
import ./cards { Card }

const arguments: [Str] = ["--listen", "127.0.0.1:8090"]

pub fn with_server(scenario: fn()) { scenarios.run(main, settings: arguments, scenario) }

pub const places = 4

// A scene has no memory limit, so main would take far too many clients to fill.
fn small_server() -> u8 {
  Options { listen: address } = cli.read<Options>("bags") catch _ { return 2 }
  expect serve(address, listener.Options { ..talk.options, max_connections: places })
  0
}

pub fn with_small_server(scenario: fn()) {
  scenarios.run(small_server, settings: arguments, scenario)
}

// Sends text on the named connection, which stays open, and returns what arrives within a second.
pub fn send(connection: Str, text: Str) -> Text {
  write_bytes(connection, text, 1s).bytes().utf8_lossy()
}

pub fn receive(connection: Str) -> Text { send(connection, "") }

// Connects each name, has it join the room, and reads all that they've been sent.
pub fn gather(names: [Str], room: Str = "main") {
  for name in names {
    expect send(name, "join {name} {room}\n").contains("{name} joined")
  }

  for name in names { _ = receive(name) }
}

pub fn begin(names: [Str]) {
  gather(names)
  expect send(names[0], "start\n").starts_with("The game begins.")
  for name in names { _ = receive(name) }
}

// Makes the next shuffle put these cards on top, by undoing its swaps from the last to the first.
pub fn deal_next(top: [Card]) {
  pack = cards.full_deck()
  var order = List<Int>(), rest = List.filled_by(pack.size, at => at)
  for card in top {
    order.push(rest.remove(rest.find_where(at => pack[at] == card) else panic("the deck has it")))
  }

  order.append(rest)
  var swaps = List<Int>()
  for at in reverse 1..pack.size {
    from = order.find(at) else panic("each card has a place")
    order.swap(at, from)
    swaps.push(from)
  }

  for from in swaps.reversed() { Random.below.answer_next(from) }
}

// With these, ann can label A "everything not in D", by `play 1 A D`.
pub const opening_hand: List<Card> = [:outside] + List.filled(4, Card.non_holders_of)

// Returns the numbered lines of a hand.
pub fn cards_in(text: Str) -> List<Text> {
  text.lines().filter(line => line.get(3) == '.').map(line => copy line[5..])
}

// Returns the arguments that put a player's first card on `bag`, with `rival` in any blanks.
pub fn first_card(name: Str, bag: Str, rival: Str) -> Text {
  "1 {bag}{" {rival}".repeat(cards_in(send(name, "hand\n"))[0].count("_"))}"
}

// ann stays connected for this many minutes without moving, by typing `look` every 50.
pub fn stall(minutes: Int) {
  for _ in 0..minutes / 50 {
    wait(50m)
    expect send("ann", "look\n").ends_with("it's ann's turn.\n")
  }

  wait(1m * (minutes % 50))
}

pub const silence_goodbye = "You've been silent for too long. Goodbye.\n"
