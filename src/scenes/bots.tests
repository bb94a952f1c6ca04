// Seating bots, and playing against them.
import tasks
import server/scenarios { close, wait }
import ../cards { Card }
import ../helpers { sample_hand }
import ../main { cards_in, deal_next, gather, opening_hand, receive, send, with_server }

test "bots are seated and dismissed between games, and share names and seats with people"
    with scenarios {
  with_server(() => {
    taken = "! Somebody in room main already has that name.\n"
    gather(["ann"])
    expect send("ann", "bot rob\n") == "rob (hard bot) joined room main. Here now: ann, rob.\n"
    expect send("ann", "bot ROB easy\nbot ann\n") == taken.repeat(2)
    expect send("bob", "join rob\n").ends_with(taken)
    expect send("bob", "bot sam\ndismiss rob\n")
      == "! Join a room first: join NAME [ROOM]\n".repeat(2)
    expect send("ann", "bot sam clever\n") == "! Type it like this: bot NAME [easy|hard]\n"
    expect send("ann", "dismiss\n") == "! Type it like this: dismiss NAME\n"
    expect send("ann", "dismiss ann\ndismiss sam\n") == "! No bot here has that name.\n".repeat(2)

    expect send("ann", "bot sam easy\n")
      == "sam (easy bot) joined room main. Here now: ann, rob, sam.\n"
    expect send("ann", "bot tim\n").starts_with("tim (hard bot) joined")
    expect send("ann", "bot una\n") == "! Room main is full.\n"
    expect send("bob", "join bob\n").starts_with("! Room main is full. Name another:")
    expect send("ann", "dismiss sam\n") == "sam left.\n"
    expect send("bob", "join bob\n") == "bob joined room main. Here now: ann, rob, tim, bob.\n"

    expect send("bob", "start\n").contains("Your cards, for your bags J, K, L:")
    _ = receive("ann")
    expect send("ann", "dismiss rob\ndismiss bob\nbot una\n")
      == "! Wait until the game is over.\n".repeat(3)
  })
}

test "a game is the first reason to refuse a seat, and a full room comes before a taken name"
    with scenarios {
  with_server(() => {
    gather(["ann"])
    _ = send("ann", "bot rob\nbot sam\nbot tim\n")
    _ = receive("new")
    expect send("ann", "bot rob\n") == "! Room main is full.\n"
    expect send("new", "join rob\n") == "! Room main is full. Name another: join rob ROOM\n"

    _ = send("ann", "start\n")
    expect send("ann", "bot rob\n") == "! Wait until the game is over.\n"
    expect send("new", "join rob\n") == "! Room main is in a game. Name another: join rob ROOM\n"
  })
}

test "any person may dismiss a bot, which stays when the one who seated it goes" with scenarios {
  with_server(() => {
    gather(["ann", "bob"])
    _ = send("ann", "bot rob\nleave\n")
    expect send("bob", "dismiss rob\n")
      == "rob (hard bot) joined room main. Here now: ann, bob, rob.\nann left.\nrob left.\n"
  })
}

type Exit = quit | leave | drop | silence

fn depart(name: Str, exit: Exit) {
  _ = receive(name)
  match exit {
    :quit => expect send(name, "quit\n") == "Goodbye.\n"
    :leave => expect send(name, "leave\n") == "You left the room.\n"
    :drop => close(name)
    :silence => wait(61m)
  }
}

test "a room, its bots and its game go with its last person" with scenarios {
  with_server(() => {
    gather(["ann"])
    _ = send("ann", "bot rob\nbot sam\n{each("start", "")}\n")
    depart("ann", each(Exit.all))
    _ = receive("bob")
    expect send("bob", "join rob\n") == "rob joined room main. Here now: rob.\n"
    expect send("bob", "look\n") == "! No game has started. Type: start\n"
    expect send("bob", "start\n") == "! Wait for another player to join, or type: bot NAME\n"
  })
}

test "of people and bots who come at once, only four get in" with scenarios {
  with_server(() => {
    gather(["p0", "p1"])
    lines = ["bot rob\n", "bot sam\n", "join p2\n", "join p3\n"]
    replies = simulate(only: [], () => tasks.map_index(4, i => send("p{i}", lines[i])))
    expect replies.count(reply => reply.contains("! Room main is full.")) == 2
    expect replies[0].count(" joined room main.") == 2
  })
}

// Returns just the lines about moves, turns and rounds. Any move is shortened to "NAME moves".
fn story(heard: Str) -> List<Text> {
  var told = List<Text>()
  for line in heard.lines() {
    match line.words().list() {
      [name, "labels" | "passes,", ..] => told.push("{name} moves")
      ["Round", ..] | [_, "left."] | [_, "is", "skipped."] | ["The", "game", ..] => told.push(line)
      else => {}
    }
  }

  told
}

test "a bot answers at once, as its level would, and its hand isn't shown" with scenarios {
  (level, label, to_ann, to_rob) =
    each(("hard", `D "every bag"`, 9, 12), ("easy", `E "everything in A"`, 21, 21))
  with_server(() => {
    deal_next(opening_hand + sample_hand)
    gather(["ann"])
    expect not send("ann", "bot rob {level}\nstart\n").contains("for your bags D")
    heard = send("ann", "play 1 A D\n")
    expect heard.contains("Round 1 of 6: it's rob's turn.\nrob labels {label}.\n")
    expect heard.contains("""
      Round 1 is scored.
        ann scores +{to_ann}, and has {to_ann} points.
        rob scores +{to_rob}, and has {to_rob} points.
      Round 2 of 6: it's rob's turn.
      """)
    expect story(heard)[4..]
      == ["Round 2 of 6: it's rob's turn.", "rob moves", "Round 2 of 6: it's ann's turn."]
    expect cards_in(heard) == cards_in(send("ann", "hand\n"))
  })
}

test "a bot passes if no play would help" with scenarios {
  with_server(() => {
    deal_next(opening_hand + List.filled(5, Card.inside))
    gather(["ann"])
    expect send("ann", "bot rob\nstart\npass\n")
      .contains("it's rob's turn.\nrob passes, and draws a new hand.\nRound 1 is scored.\n")
  })
}

test "three bots play a whole game with one person, and move along for the next" with scenarios {
  with_server(() => {
    gather(["ann"])
    _ = send("ann", "bot rob\nbot sam\nbot tim\nstart\n")

    // The passes all arrive together, so one would be refused if it came ahead of a bot's move.
    told = story(send("ann", "pass\n".repeat(8)))
    for name in ["ann", "rob", "sam", "tim"] {
      expect told.count(line => line == "{name} moves") == 8
    }

    expect told.count(line => line.ends_with("is scored.")) == 8
    expect told[told.size - 1].starts_with("The game is over:")
    expect send("ann", "hint\n") == "! The game is over. Type start to play again.\n"

    heard = send("ann", "start\n")
    expect story(heard).filter(line => line.ends_with("moves"))
      == ["rob moves", "sam moves", "tim moves"]
    expect heard.contains("Your cards, for your bags J, K, L:")
    expect heard.ends_with("Round 1 of 8: it's ann's turn.\n")
  })
}

// Runs a scene in which ann has passed, and it's the turn of bob, who sits before the bot rob.
fn before_a_bots_turn(scenario: fn()) {
  with_server(() => {
    gather(["ann", "bob"])
    expect send("ann", "bot rob\nstart\npass\n").ends_with("it's bob's turn.\n")
    scenario()
  })
}

const rob_ends_the_round: List<Text> = [
  "Round 1 of 6: it's rob's turn.",
  "rob moves",
  "Round 1 is scored.",
]

test "a bot moves when the player before it goes, however they go" with scenarios {
  before_a_bots_turn(() => {
    depart("bob", each(Exit.all))
    expect story(receive("ann"))
      == ["bob left."]
        + rob_ends_the_round
        + ["Round 2 of 6: it's rob's turn.", "rob moves", "Round 2 of 6: it's ann's turn."]
  })
}

test "a bot moves when the player before it is skipped" with scenarios {
  before_a_bots_turn(() => {
    wait(3m)
    expect story(send("ann", "skip\n"))
      == ["bob is skipped."] + rob_ends_the_round + ["Round 2 of 6: it's bob's turn."]
  })
}

test "a bot moves once if the player before it passes as they're skipped" with scenarios {
  before_a_bots_turn(() => {
    wait(3m)
    _ = receive("bob")
    (to_ann, to_bob) = simulate(only: [], () => {
      tasks.all(() => send("ann", "hint\nskip\nhint\n"), () => send("bob", "pass\n"))
    })

    // If the skip comes first, the pass is bob's move in round 2, and rob follows that too.
    told = story(to_ann)
    expect told == story(to_bob) and told[1..4] == rob_ends_the_round
    expect told.count(line => line == "rob moves") == if told[0] == "bob moves" { 1 } else { 2 }
    expect not to_ann.contains("! rob gets") and not to_bob.contains("! It's")
  })
}
