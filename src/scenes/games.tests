// A game between people, from the deal to the end.
import tasks
import server/scenarios { close }
import ../main { begin, cards_in, deal_next, first_card, gather, receive, send, with_server }

test "a game needs two players, and each sees only their own hand" with scenarios {
  with_server(() => {
    gather(["ann"])
    expect send("ann", "start\n") == "! Wait for another player to join, or type: bot NAME\n"
    expect send("ann", "look\n") == "! No game has started. Type: start\n"

    gather(["bob"])
    to_bob = send("bob", "start\n")
    to_ann = receive("ann")
    expect to_ann.ends_with("Round 1 of 6: it's ann's turn.\n")
    expect to_ann.contains("Your cards, for your bags A, B, C:")
    expect to_bob.contains("Your cards, for your bags D, E, F:")
    expect cards_in(to_ann).size == 5
    expect cards_in(to_ann) == cards_in(send("ann", "hand\n"))
    expect cards_in(to_bob) == cards_in(send("bob", "hand\n"))
    expect cards_in(to_ann) != cards_in(to_bob)
    expect send("ann", "look\n") == send("bob", "look\n")
    expect send("cy", "join cy\n").contains("! Room main is in a game.")
  })
}

test "players who start at once get one game" with scenarios {
  with_server(() => {
    gather(["p0", "p1", "p2"])
    replies = simulate(only: [], () => tasks.map_index(3, i => send("p{i}", "start\n")))
    expect replies.all(reply => reply.count("The game begins.") == 1)
    expect replies.count(reply => reply.contains("! The game has already started.")) == 2

    // A refusal never arrives ahead of the news that explains it.
    expect replies.all(reply => reply.starts_with("The game begins."))
  })
}

test "a label is played only in turn and on your own bag, and trying it changes nothing"
    with scenarios {
  with_server(() => {
    begin(["ann", "bob"])
    board = send("ann", "look\n")
    move = first_card("bob", "D", "A")
    expect send("bob", "play {move}\n") == "! It's ann's turn.\n"
    expect send("bob", "pass\n") == "! It's ann's turn.\n"
    expect send("bob", "try {move}\n").starts_with("If you played that:")
    expect send("ann", "play 1 D\n") == "! D isn't your bag.\n"
    expect send("ann", "play 1 A D D D\n").ends_with("name a rival's for each.\n")
    expect send("ann", "look\n") == board

    phrase = cards_in(send("ann", "hand\n"))[0].replace("_", "E")
    news = "ann labels B \"{phrase}\".\n"
    to_ann = send("ann", "play {first_card("ann", "B", "E")}\n")
    to_bob = receive("bob")
    expect to_ann.starts_with(news) and to_bob.starts_with(news)
    expect cards_in(to_ann) == []
    expect cards_in(to_bob) == cards_in(send("bob", "hand\n"))
  })
}

test "a blank has to be filled, with a rival's bag that's in the game" with scenarios {
  with_server(() => {
    deal_next([:inside])
    begin(["ann", "bob"])
    for bag in ["B", "G"] {
      expect send("ann", "play 1 A {bag}\n")
        == "! A blank needs a rival's bag, and {bag} isn't one.\n"
    }

    expect send("ann", "play 1 A\n")
      == "! \"everything in _\" has 1 blank. After your own bag, name a rival's for each.\n"
  })
}

test "a refusal that names a card goes only to its holder" with scenarios {
  with_server(() => {
    begin(["ann", "bob"])
    for (name, bag, rival) in [("ann", "A", "bob"), ("bob", "D", "ann")] {
      card = cards_in(send(name, "hand\n"))[0]
      expect send(name, "try 1 {bag} A A A\n").starts_with("! \"{card}\" has ")
      expect receive(rival) == ""
    }

    expect send("ann", "play 1 A D D D\n").starts_with("! \"")
    expect receive("bob") == ""
  })
}

test "players who all move at once are taken in turn" with scenarios {
  with_server(() => {
    begin(["p0", "p1", "p2"])
    moves = [first_card("p0", "A", "D"), first_card("p1", "D", "A"), first_card("p2", "G", "A")]
    replies = simulate(only: [], () => tasks.map_index(3, i => send("p{i}", "play {moves[i]}\n")))

    // Everyone hears the same story, in which a player either labeled a bag or was refused.
    story = replies[0].lines().filter(line => line.contains(" labels ")).map(line => copy line)
    expect story.size >= 1
    for i, reply in replies {
      expect reply.lines().filter(line => line.contains(" labels ")).map(line => copy line) == story
      if i < story.size { expect story[i].starts_with("p{i} labels") }
      expect reply.contains("! It's") == (i >= story.size)
    }
  })
}

test "any player can ask for the reasoning, at any time" with scenarios {
  with_server(() => {
    begin(["ann", "bob"])
    expect send("bob", "why red-key in A\n")
      == "Is red-key in A? No.\n  A has no label, so it holds nothing.\n"
    expect send("bob", "why G in A\nwhy A in L\n")
      == "! This game has no bag G.\n! This game has no bag L.\n"
    expect receive("ann") == ""

    close("ann")
    _ = receive("bob")
    expect send("bob", "why A D\n").starts_with("Is A in D? No.")
  })
}

test "a game is played to its end, and then another can start" with scenarios {
  with_server(() => {
    begin(["ann", "bob"])
    for round in 1..=6 {
      for name in if round % 2 == 1 { ["ann", "bob"] } else { ["bob", "ann"] } {
        expect send(name, "look\n").ends_with("Round {round} of 6: it's {name}'s turn.\n")
        expect send(name, "pass\n").starts_with("{name} passes")
      }
    }

    expect receive("bob").ends_with("ann and bob share the win! Type start to play again.\n")
    expect send("bob", "pass\n") == "! The game is over. Type start to play again.\n"
    gather(["cy"])
    expect send("cy", "hand\n") == "! You haven't been dealt in. Type: start\n"
    expect send("cy", "start\n").contains("Your cards, for your bags D, E, F:")
    expect receive("ann").ends_with("Round 1 of 6: it's bob's turn.\n")
  })
}

test "three players who only pass share the win" with scenarios {
  names = ["ann", "bob", "cy"]
  with_server(() => {
    begin(names)
    var heard = ""
    for round in 0..6 {
      for place in 0..3 { heard = send(names[(round + place) % 3], "pass\n") }
    }

    expect heard.lines().last()
      == "The game is over: ann and bob and cy share the win! Type start to play again."
  })
}

test "the game goes on without those who drop out, until one player is left" with scenarios {
  with_server(() => {
    begin(["ann", "bob", "cy", "di"])
    close("cy")
    expect receive("di") == "cy left.\n"
    close("ann")
    expect receive("di") == "ann left.\nRound 1 of 8: it's bob's turn.\n"
    expect send("bob", "pass\n").ends_with("it's di's turn.\n")
    _ = send("bob", "leave\n")
    expect receive("di").ends_with("The game is over: di wins! Type start to play again.\n")
  })
}

test "a round is scored once if its last mover passes as another player drops out" with scenarios {
  with_server(() => {
    begin(["p0", "p1", "p2", "p3"])
    for name in ["p0", "p1", "p2"] { _ = send(name, "pass\n") }
    _ = receive("p0")
    _ = simulate(only: [], () => tasks.map(["p1", "p2", "p3"], name => {
      send(name, if name == "p1" { "quit\n" } else if name == "p2" { "look\n" } else { "pass\n" })
    }))

    heard = receive("p0")
    expect heard.count("is scored.") == 1 and heard.count("p1 left.") == 1
    expect send("p0", "look\n").ends_with("Round 2 of 8: it's p2's turn.\n")
  })
}
