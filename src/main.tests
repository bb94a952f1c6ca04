// These tests run the real main on a simulated network and clock.
import tasks
import server/scenarios { checkpoint, close, send_sigterm, wait, write_bytes }
import ./cards { Card }
import ./helpers { sample_hand }

pub fn with_server(scenario: fn()) {
  scenarios.run(main, settings: ["--listen", "127.0.0.1:8090"], scenario)
}

pub const places = 4

// A scene has no memory limit, so main would take far too many clients to fill.
fn small_server() -> u8 {
  with Shared = hall.new(), Core = Semaphore(1), Busy = Semaphore(1) {
    expect listener.serve(
      "127.0.0.1",
      8090,
      listener.Options { ..talk.options, max_connections: places },
      _ => {},
      connection => talk.handle_connection(edit connection),
      talk.send_goodbye,
    )
  }

  0
}

pub fn with_small_server(scenario: fn()) { scenarios.run(small_server, scenario) }

// Sends text on the named connection, which stays open, and returns what arrives within a second.
pub fn send(connection: Str, text: Str) -> Text {
  write_bytes(connection, text, 1s).bytes().utf8_lossy()
}

pub fn receive(connection: Str) -> Text { send(connection, "") }

// Connects each name, has it join the room, and reads all that they've been sent.
pub fn gather(names: [Str], room: Str = "main") {
  for name in names {
    expect send(name, "join {name} {room}\n").contains("{name} joined")
  }

  for name in names { _ = receive(name) }
}

pub fn begin(names: [Str]) {
  gather(names)
  expect send(names[0], "start\n").starts_with("The game begins.")
  for name in names { _ = receive(name) }
}

// Makes the next shuffle put these cards on top, by undoing its swaps from the last to the first.
pub fn deal_next(top: [Card]) {
  pack = cards.full_deck()
  var order = List<Int>(), rest = List.filled_by(pack.size, at => at)
  for card in top {
    order.push(rest.remove(rest.find_where(at => pack[at] == card) else panic("the deck has it")))
  }

  order.append(rest)
  var swaps = List<Int>()
  for at in reverse 1..pack.size {
    from = order.find(at) else panic("each card has a place")
    order.swap(at, from)
    swaps.push(from)
  }

  for from in swaps.reversed() { Random.below.answer_next(from) }
}

// With these, ann can label A "everything not in D", by `play 1 A D`.
pub const opening_hand: List<Card> = [:outside] + List.filled(4, Card.non_holders_of)

// Returns the numbered lines of a hand.
pub fn cards_in(text: Str) -> List<Text> {
  text.lines().filter(line => line.get(3) == '.').map(line => copy line[5..])
}

// Returns the arguments that put a player's first card on `bag`, with `rival` in any blanks.
pub fn first_card(name: Str, bag: Str, rival: Str) -> Text {
  "1 {bag}{" {rival}".repeat(cards_in(send(name, "hand\n"))[0].count("_"))}"
}

// ann stays connected for this many minutes without moving, by typing `look` every 50.
pub fn stall(minutes: Int) {
  for _ in 0..minutes / 50 {
    wait(50m)
    expect send("ann", "look\n").ends_with("it's ann's turn.\n")
  }

  wait(1m * (minutes % 50))
}

pub const silence_goodbye = "You've been silent for too long. Goodbye.\n"

const no_turns = "No turn has been taken yet.\n"

test "the history is refused as look is, and a try, a hint or a refusal isn't a turn"
    with scenarios {
  with_server(() => {
    _ = receive("ann")
    expect send("ann", "history\n") == "! Join a room first: join NAME [ROOM]\n"
    gather(["ann"])
    expect send("ann", "history\n") == "! No game has started. Type: start\n"
    gather(["bob"])
    _ = send("ann", "start\n")
    expect send("ann", "try {first_card("ann", "A", "D")}\n").starts_with("If you played that:")
    expect send("ann", "hint\n").starts_with("Hint: ")
    expect send("ann", "play 1 D\n") == "! D isn't your bag.\n"
    expect send("ann", "HISTORY\n") == no_turns
    expect send("ann", "history 2\n") == send("ann", "look 2\n")
    expect send("ann", "help\n").contains("\nhistory ")
  })
}

// Returns the reply to `history`, without any news that was waiting.
fn history_for(name: Str) -> Text {
  _ = receive(name)
  send(name, "history\n")
}

test "the history lists each round's plays and the labels that they covered, in private"
    with scenarios {
  with_server(() => {
    deal_next([:outside, :colored(:red), :inside, :inside, :inside, :all_bags, :inside])
    begin(["ann", "bob"])
    _ = send("ann", "play 1 A D\n")
    _ = send("bob", "play 1 D\nplay 2 D A\n")
    _ = receive("ann")
    so_far = """
      Round 1:
        ann labels A "everything not in D".
        bob labels D "every bag".
      Round 2:
        bob labels D "everything in A".
          under the deck: every bag

      """
    expect send("bob", "history\n") == so_far
    expect receive("ann") == ""

    expect send("ann", "play 2 A\n").ends_with("Round 3 of 6: it's ann's turn.\n")
    expect send("ann", "history\n") == so_far + """
        ann labels A "everything red".
          under the deck: everything not in _

      """
  })
}

test "the history shows a traded hand to its owner and nobody else, even after the game"
    with scenarios {
  with_server(() => {
    deal_next([:inside, :colored(:red), :shaped(:key), :inside, :all_bags])
    begin(["ann", "bob"])
    _ = send("ann", "pass\n")
    to_owner = """
      Round 1:
        ann passes.
          under the deck: everything in _
          under the deck: everything red
          under the deck: every key, and every bag that holds a key
          under the deck: everything in _
          under the deck: every bag

      """
    to_others = "Round 1:\n  ann passes.\n"
    expect history_for("ann") == to_owner
    expect history_for("bob") == to_others

    _ = send("bob", "leave\njoin bob\n")
    expect history_for("ann") == to_owner
    expect history_for("bob") == to_others

    // Taking her name doesn't give anyone her seat.
    _ = send("ann", "leave\n")
    expect send("new", "join ann\n").contains("ann joined")
    expect history_for("new") == to_others
    expect history_for("bob") == to_others
  })
}

test "the history lists a skip under the player who was skipped" with scenarios {
  with_server(() => {
    deal_next([:colored(:red)])
    begin(["ann", "bob"])
    _ = send("ann", "play 1 B\n")
    wait(3m)
    _ = send("ann", "skip\n")
    expect history_for("ann") == """
      Round 1:
        ann labels B "everything red".
        bob is skipped.

      """
  })
}

test "the history lists a bot's plays as it does a person's" with scenarios {
  with_server(() => {
    deal_next(opening_hand + sample_hand)
    gather(["ann"])
    heard = send("ann", "bot rob\nstart\nplay 1 A D\n")
    [_, second_play] = heard.lines().filter(line => line.starts_with("rob labels ")) else {
      panic("rob plays twice")
    }

    expect history_for("ann") == """
      Round 1:
        ann labels A "everything not in D".
        rob labels D "every bag".
      Round 2:
        {second_play}

      """
  })
}

test "the history doesn't show the hand that a bot traded in" with scenarios {
  with_server(() => {
    deal_next(opening_hand + List.filled(5, Card.inside))
    gather(["ann"])
    _ = send("ann", "bot rob\nstart\n")
    wait(3m)
    _ = send("ann", "skip\n")
    expect history_for("ann").starts_with("Round 1:\n  ann is skipped.\n  rob passes.\nRound 2:\n")
  })
}

test "a leaver's turns stay in the history, which lasts until the next game" with scenarios {
  with_server(() => {
    deal_next([:colored(:red)] + List.filled(4, Card.inside) + [:colored(:blue)])
    begin(["ann", "bob", "cy"])
    _ = send("ann", "play 1 A\n")
    _ = send("bob", "play 1 D\nleave\n")
    _ = send("cy", "leave\n")
    gather(["dee"])
    for name in ["ann", "dee"] {
      expect history_for(name) == """
        Round 1:
          ann labels A "everything red".
          bob labels D "everything blue".

        """
    }

    _ = send("dee", "start\n")
    for name in ["ann", "dee"] { expect history_for(name) == no_turns }
  })
}

test "a history that's asked for as others move has just the turns that were heard before it"
    with scenarios {
  with_server(() => {
    begin(["p0", "p1", "p2"])
    replies = simulate(only: [], () => tasks.map_index(3, i => send("p{i}", "pass\nhistory\n")))
    for i, reply in replies {
      (news, rest) = reply.cut_text(if reply.contains(no_turns) { no_turns } else { "Round 1:\n" })
      listed = (rest else panic("it was answered")).lines()
      passers = news.lines().filter_map(line => line.strip_suffix(" passes, and draws a new hand."))
      expect listed.filter(line => line.ends_with(" passes.")).map(line => copy line)
        == passers.map(name => "  {name} passes.")
      expect reply.count("under the deck") == if passers.has("p{i}") { 5 } else { 0 }
    }
  })
}
