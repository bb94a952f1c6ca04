// These tests run the real main on a simulated network and clock.
import tasks
import server/scenarios { checkpoint, close, send_sigterm, wait, write_bytes }
import ./cards { Card }
import ./helpers { sample_hand }

pub fn with_server(scenario: fn()) {
  scenarios.run(main, settings: ["--listen", "127.0.0.1:8090"], scenario)
}

pub const places = 4

// A scene has no memory limit, so main would take far too many clients to fill.
fn small_server() -> u8 {
  with Shared = hall.new(), Core = Semaphore(1), Busy = Semaphore(1) {
    expect listener.serve(
      "127.0.0.1",
      8090,
      listener.Options { ..talk.options, max_connections: places },
      _ => {},
      connection => talk.handle_connection(edit connection),
      talk.send_goodbye,
    )
  }

  0
}

pub fn with_small_server(scenario: fn()) { scenarios.run(small_server, scenario) }

// Sends text on the named connection, which stays open, and returns what arrives within a second.
pub fn send(connection: Str, text: Str) -> Text {
  write_bytes(connection, text, 1s).bytes().utf8_lossy()
}

pub fn receive(connection: Str) -> Text { send(connection, "") }

// Connects each name, has it join the room, and reads all that they've been sent.
pub fn gather(names: [Str], room: Str = "main") {
  for name in names {
    expect send(name, "join {name} {room}\n").contains("{name} joined")
  }

  for name in names { _ = receive(name) }
}

pub fn begin(names: [Str]) {
  gather(names)
  expect send(names[0], "start\n").starts_with("The game begins.")
  for name in names { _ = receive(name) }
}

// Makes the next shuffle put these cards on top, by undoing its swaps from the last to the first.
pub fn deal_next(top: [Card]) {
  pack = cards.full_deck()
  var order = List<Int>(), rest = List.filled_by(pack.size, at => at)
  for card in top {
    order.push(rest.remove(rest.find_where(at => pack[at] == card) else panic("the deck has it")))
  }

  order.append(rest)
  var swaps = List<Int>()
  for at in reverse 1..pack.size {
    from = order.find(at) else panic("each card has a place")
    order.swap(at, from)
    swaps.push(from)
  }

  for from in swaps.reversed() { Random.below.answer_next(from) }
}

// With these, ann can label A "everything not in D", by `play 1 A D`.
pub const opening_hand: List<Card> = [:outside] + List.filled(4, Card.non_holders_of)

// Returns the numbered lines of a hand.
pub fn cards_in(text: Str) -> List<Text> {
  text.lines().filter(line => line.get(3) == '.').map(line => copy line[5..])
}

// Returns the arguments that put a player's first card on `bag`, with `rival` in any blanks.
pub fn first_card(name: Str, bag: Str, rival: Str) -> Text {
  "1 {bag}{" {rival}".repeat(cards_in(send(name, "hand\n"))[0].count("_"))}"
}

// ann stays connected for this many minutes without moving, by typing `look` every 50.
pub fn stall(minutes: Int) {
  for _ in 0..minutes / 50 {
    wait(50m)
    expect send("ann", "look\n").ends_with("it's ann's turn.\n")
  }

  wait(1m * (minutes % 50))
}

pub const silence_goodbye = "You've been silent for too long. Goodbye.\n"

test "a hint is a play and what trying it shows, and nobody else hears it" with scenarios {
  with_server(() => {
    deal_next([:colored(:red), :outside, :all_bags, :outside, :inside])
    begin(["ann", "bob"])
    tried = send("ann", "try 2 A D\n")
    expect tried.contains("ann's total a round goes from +0 to +21.\n")
    expect send("ann", "hint\nhint easy\n") == "Hint: play 2 A D\n{tried}".repeat(2)
    expect receive("bob") == ""
  })
}

test "a hint is to pass if no play would help" with scenarios {
  with_server(() => {
    deal_next(List.filled(5, Card.inside))
    begin(["ann", "bob"])
    expect send("ann", "hint\nhint easy\n") == "Hint: pass\n".repeat(2)
  })
}

test "among equal margins, a hard hint has the highest total" with scenarios {
  with_server(() => {
    deal_next(opening_hand + [:colored(:red), :inside, :self_holders, :self_holders, :inside])
    begin(["ann", "bob"])
    _ = send("ann", "play 1 A D\n")
    expect send("bob", "try 2 D A\n")
      .ends_with("from +21 to -15.\nbob's total a round goes from +0 to -15.\n")
    expect send("bob", "try 2 E A\n")
      .ends_with("stays at +21.\nbob's total a round goes from +0 to +21.\n")
    expect send("bob", "hint\n").starts_with("Hint: play 2 E A\n")
  })
}

test "a hint works out of turn, and takes no account of a rival who has left" with scenarios {
  with_server(() => {
    deal_next(opening_hand + sample_hand + [:outside])
    begin(["ann", "bob", "cy"])
    expect send("cy", "hint\n").starts_with("Hint: play 1 G A\n")
    _ = send("ann", "play 1 A D\n")
    _ = receive("bob")
    expect send("bob", "hint\n").starts_with("Hint: play 3 D\n")
    _ = send("ann", "leave\n")
    expect send("bob", "hint\n").starts_with("ann left.\nHint: play 1 E A\n")
  })
}

test "a hint needs a game that's still on" with scenarios {
  with_server(() => {
    _ = receive("ann")
    expect send("ann", "hint\n") == "! Join a room first: join NAME [ROOM]\n"
    expect send("ann", "hint clever\nhint easy hard\n")
      == "! Type it like this: hint [easy|hard]\n".repeat(2)
    gather(["ann", "bob"])
    expect send("ann", "hint\n") == "! No game has started. Type: start\n"
    _ = send("bob", "start\nleave\n")
    gather(["cy"])
    _ = receive("ann")
    for name in ["ann", "cy"] {
      expect send(name, "hint\n") == "! The game is over. Type start to play again.\n"
    }
  })
}

test "bots are seated and dismissed between games, and share names and seats with people"
    with scenarios {
  with_server(() => {
    taken = "! Somebody in room main already has that name.\n"
    gather(["ann"])
    expect send("ann", "bot rob\n") == "rob (hard bot) joined room main. Here now: ann, rob.\n"
    expect send("ann", "bot ROB easy\nbot ann\n") == taken.repeat(2)
    expect send("bob", "join rob\n").ends_with(taken)
    expect send("bob", "bot sam\ndismiss rob\n")
      == "! Join a room first: join NAME [ROOM]\n".repeat(2)
    expect send("ann", "bot sam clever\n") == "! Type it like this: bot NAME [easy|hard]\n"
    expect send("ann", "dismiss\n") == "! Type it like this: dismiss NAME\n"
    expect send("ann", "dismiss ann\ndismiss sam\n") == "! No bot here has that name.\n".repeat(2)

    expect send("ann", "bot sam easy\n")
      == "sam (easy bot) joined room main. Here now: ann, rob, sam.\n"
    expect send("ann", "bot tim\n").starts_with("tim (hard bot) joined")
    expect send("ann", "bot una\n") == "! Room main is full.\n"
    expect send("bob", "join bob\n").starts_with("! Room main is full. Name another:")
    expect send("ann", "dismiss sam\n") == "sam left.\n"
    expect send("bob", "join bob\n") == "bob joined room main. Here now: ann, rob, tim, bob.\n"

    expect send("bob", "start\n").contains("Your cards, for your bags J, K, L:")
    _ = receive("ann")
    expect send("ann", "dismiss rob\ndismiss bob\nbot una\n")
      == "! Wait until the game is over.\n".repeat(3)
  })
}

test "any person may dismiss a bot, which stays when the one who seated it goes" with scenarios {
  with_server(() => {
    gather(["ann", "bob"])
    _ = send("ann", "bot rob\nleave\n")
    expect send("bob", "dismiss rob\n")
      == "rob (hard bot) joined room main. Here now: ann, bob, rob.\nann left.\nrob left.\n"
  })
}

type Exit = quit | leave | drop | silence

fn depart(name: Str, exit: Exit) {
  _ = receive(name)
  match exit {
    :quit => expect send(name, "quit\n") == "Goodbye.\n"
    :leave => expect send(name, "leave\n") == "You left the room.\n"
    :drop => close(name)
    :silence => wait(61m)
  }
}

test "a room, its bots and its game go with its last person" with scenarios {
  with_server(() => {
    gather(["ann"])
    _ = send("ann", "bot rob\nbot sam\n{each("start", "")}\n")
    depart("ann", each(Exit.all))
    _ = receive("bob")
    expect send("bob", "join rob\n") == "rob joined room main. Here now: rob.\n"
    expect send("bob", "look\n") == "! No game has started. Type: start\n"
    expect send("bob", "start\n") == "! Wait for another player to join, or type: bot NAME\n"
  })
}

test "of people and bots who come at once, only four get in" with scenarios {
  with_server(() => {
    gather(["p0", "p1"])
    lines = ["bot rob\n", "bot sam\n", "join p2\n", "join p3\n"]
    replies = simulate(only: [], () => tasks.map_index(4, i => send("p{i}", lines[i])))
    expect replies.count(reply => reply.contains("! Room main is full.")) == 2
    expect replies[0].count(" joined room main.") == 2
  })
}

// Returns just the lines about moves, turns and rounds. Any move is shortened to "NAME moves".
fn story(heard: Str) -> List<Text> {
  var told = List<Text>()
  for line in heard.lines() {
    match line.words().list() {
      [name, "labels" | "passes,", ..] => told.push("{name} moves")
      ["Round", ..] | [_, "left."] | [_, "is", "skipped."] | ["The", "game", ..] => told.push(line)
      else => {}
    }
  }

  told
}

test "a bot answers at once, as its level would, and its hand isn't shown" with scenarios {
  (level, label, to_ann, to_rob) =
    each(("hard", `D "every bag"`, 9, 12), ("easy", `E "everything in A"`, 21, 21))
  with_server(() => {
    deal_next(opening_hand + sample_hand)
    gather(["ann"])
    expect not send("ann", "bot rob {level}\nstart\n").contains("for your bags D")
    heard = send("ann", "play 1 A D\n")
    expect heard.contains("Round 1 of 6: it's rob's turn.\nrob labels {label}.\n")
    expect heard.contains("""
      Round 1 is scored.
        ann scores +{to_ann}, and has {to_ann} points.
        rob scores +{to_rob}, and has {to_rob} points.
      Round 2 of 6: it's rob's turn.
      """)
    expect story(heard)[4..]
      == ["Round 2 of 6: it's rob's turn.", "rob moves", "Round 2 of 6: it's ann's turn."]
    expect cards_in(heard) == cards_in(send("ann", "hand\n"))
  })
}

test "a bot passes if no play would help" with scenarios {
  with_server(() => {
    deal_next(opening_hand + List.filled(5, Card.inside))
    gather(["ann"])
    expect send("ann", "bot rob\nstart\npass\n")
      .contains("it's rob's turn.\nrob passes, and draws a new hand.\nRound 1 is scored.\n")
  })
}

test "three bots play a whole game with one person, and move along for the next" with scenarios {
  with_server(() => {
    gather(["ann"])
    _ = send("ann", "bot rob\nbot sam\nbot tim\nstart\n")

    // The passes all arrive together, so one would be refused if it came ahead of a bot's move.
    told = story(send("ann", "pass\n".repeat(8)))
    for name in ["ann", "rob", "sam", "tim"] {
      expect told.count(line => line == "{name} moves") == 8
    }

    expect told.count(line => line.ends_with("is scored.")) == 8
    expect told[told.size - 1].starts_with("The game is over:")
    expect send("ann", "hint\n") == "! The game is over. Type start to play again.\n"

    heard = send("ann", "start\n")
    expect story(heard).filter(line => line.ends_with("moves"))
      == ["rob moves", "sam moves", "tim moves"]
    expect heard.contains("Your cards, for your bags J, K, L:")
    expect heard.ends_with("Round 1 of 8: it's ann's turn.\n")
  })
}

// Runs a scene in which ann has passed, and it's the turn of bob, who sits before the bot rob.
fn before_a_bots_turn(scenario: fn()) {
  with_server(() => {
    gather(["ann", "bob"])
    expect send("ann", "bot rob\nstart\npass\n").ends_with("it's bob's turn.\n")
    scenario()
  })
}

const rob_ends_the_round: List<Text> = [
  "Round 1 of 6: it's rob's turn.",
  "rob moves",
  "Round 1 is scored.",
]

test "a bot moves when the player before it goes, however they go" with scenarios {
  before_a_bots_turn(() => {
    depart("bob", each(Exit.all))
    expect story(receive("ann"))
      == ["bob left."]
        + rob_ends_the_round
        + ["Round 2 of 6: it's rob's turn.", "rob moves", "Round 2 of 6: it's ann's turn."]
  })
}

test "a bot moves when the player before it is skipped" with scenarios {
  before_a_bots_turn(() => {
    wait(3m)
    expect story(send("ann", "skip\n"))
      == ["bob is skipped."] + rob_ends_the_round + ["Round 2 of 6: it's bob's turn."]
  })
}

test "a bot moves once if the player before it passes as they're skipped" with scenarios {
  before_a_bots_turn(() => {
    wait(3m)
    _ = receive("bob")
    (to_ann, to_bob) = simulate(only: [], () => {
      tasks.all(() => send("ann", "hint\nskip\nhint\n"), () => send("bob", "pass\n"))
    })

    // If the skip comes first, the pass is bob's move in round 2, and rob follows that too.
    told = story(to_ann)
    expect told == story(to_bob) and told[1..4] == rob_ends_the_round
    expect told.count(line => line == "rob moves") == if told[0] == "bob moves" { 1 } else { 2 }
    expect not to_ann.contains("! rob gets") and not to_bob.contains("! It's")
  })
}

const no_turns = "No turn has been taken yet.\n"

test "the history is refused as look is, and a try, a hint or a refusal isn't a turn"
    with scenarios {
  with_server(() => {
    _ = receive("ann")
    expect send("ann", "history\n") == "! Join a room first: join NAME [ROOM]\n"
    gather(["ann"])
    expect send("ann", "history\n") == "! No game has started. Type: start\n"
    gather(["bob"])
    _ = send("ann", "start\n")
    expect send("ann", "try {first_card("ann", "A", "D")}\n").starts_with("If you played that:")
    expect send("ann", "hint\n").starts_with("Hint: ")
    expect send("ann", "play 1 D\n") == "! D isn't your bag.\n"
    expect send("ann", "HISTORY\n") == no_turns
    expect send("ann", "history 2\n") == send("ann", "look 2\n")
    expect send("ann", "help\n").contains("\nhistory ")
  })
}

// Returns the reply to `history`, without any news that was waiting.
fn history_for(name: Str) -> Text {
  _ = receive(name)
  send(name, "history\n")
}

test "the history lists each round's plays and the labels that they covered, in private"
    with scenarios {
  with_server(() => {
    deal_next([:outside, :colored(:red), :inside, :inside, :inside, :all_bags, :inside])
    begin(["ann", "bob"])
    _ = send("ann", "play 1 A D\n")
    _ = send("bob", "play 1 D\nplay 2 D A\n")
    _ = receive("ann")
    so_far = """
      Round 1:
        ann labels A "everything not in D".
        bob labels D "every bag".
      Round 2:
        bob labels D "everything in A".
          under the deck: every bag

      """
    expect send("bob", "history\n") == so_far
    expect receive("ann") == ""

    expect send("ann", "play 2 A\n").ends_with("Round 3 of 6: it's ann's turn.\n")
    expect send("ann", "history\n") == so_far + """
        ann labels A "everything red".
          under the deck: everything not in _

      """
  })
}

test "the history shows a traded hand to its owner and nobody else, even after the game"
    with scenarios {
  with_server(() => {
    deal_next([:inside, :colored(:red), :shaped(:key), :inside, :all_bags])
    begin(["ann", "bob"])
    _ = send("ann", "pass\n")
    to_owner = """
      Round 1:
        ann passes.
          under the deck: everything in _
          under the deck: everything red
          under the deck: every key, and every bag that holds a key
          under the deck: everything in _
          under the deck: every bag

      """
    to_others = "Round 1:\n  ann passes.\n"
    expect history_for("ann") == to_owner
    expect history_for("bob") == to_others

    _ = send("bob", "leave\njoin bob\n")
    expect history_for("ann") == to_owner
    expect history_for("bob") == to_others

    // Taking her name doesn't give anyone her seat.
    _ = send("ann", "leave\n")
    expect send("new", "join ann\n").contains("ann joined")
    expect history_for("new") == to_others
    expect history_for("bob") == to_others
  })
}

test "the history lists a skip under the player who was skipped" with scenarios {
  with_server(() => {
    deal_next([:colored(:red)])
    begin(["ann", "bob"])
    _ = send("ann", "play 1 B\n")
    wait(3m)
    _ = send("ann", "skip\n")
    expect history_for("ann") == """
      Round 1:
        ann labels B "everything red".
        bob is skipped.

      """
  })
}

test "the history lists a bot's plays as it does a person's" with scenarios {
  with_server(() => {
    deal_next(opening_hand + sample_hand)
    gather(["ann"])
    heard = send("ann", "bot rob\nstart\nplay 1 A D\n")
    [_, second_play] = heard.lines().filter(line => line.starts_with("rob labels ")) else {
      panic("rob plays twice")
    }

    expect history_for("ann") == """
      Round 1:
        ann labels A "everything not in D".
        rob labels D "every bag".
      Round 2:
        {second_play}

      """
  })
}

test "the history doesn't show the hand that a bot traded in" with scenarios {
  with_server(() => {
    deal_next(opening_hand + List.filled(5, Card.inside))
    gather(["ann"])
    _ = send("ann", "bot rob\nstart\n")
    wait(3m)
    _ = send("ann", "skip\n")
    expect history_for("ann").starts_with("Round 1:\n  ann is skipped.\n  rob passes.\nRound 2:\n")
  })
}

test "a leaver's turns stay in the history, which lasts until the next game" with scenarios {
  with_server(() => {
    deal_next([:colored(:red)] + List.filled(4, Card.inside) + [:colored(:blue)])
    begin(["ann", "bob", "cy"])
    _ = send("ann", "play 1 A\n")
    _ = send("bob", "play 1 D\nleave\n")
    _ = send("cy", "leave\n")
    gather(["dee"])
    for name in ["ann", "dee"] {
      expect history_for(name) == """
        Round 1:
          ann labels A "everything red".
          bob labels D "everything blue".

        """
    }

    _ = send("dee", "start\n")
    for name in ["ann", "dee"] { expect history_for(name) == no_turns }
  })
}

test "a history that's asked for as others move has just the turns that were heard before it"
    with scenarios {
  with_server(() => {
    begin(["p0", "p1", "p2"])
    replies = simulate(only: [], () => tasks.map_index(3, i => send("p{i}", "pass\nhistory\n")))
    for i, reply in replies {
      (news, rest) = reply.cut_text(if reply.contains(no_turns) { no_turns } else { "Round 1:\n" })
      listed = (rest else panic("it was answered")).lines()
      passers = news.lines().filter_map(line => line.strip_suffix(" passes, and draws a new hand."))
      expect listed.filter(line => line.ends_with(" passes.")).map(line => copy line)
        == passers.map(name => "  {name} passes.")
      expect reply.count("under the deck") == if passers.has("p{i}") { 5 } else { 0 }
    }
  })
}
