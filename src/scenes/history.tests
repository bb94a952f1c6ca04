// What `history` lists, and for whom.
import tasks
import server/scenarios { wait }
import ../cards { Card }
import ../helpers { sample_hand }
import ../main { begin, deal_next, first_card, gather, opening_hand, receive, send, with_server }

const no_turns = "No turn has been taken yet.\n"

test "the history is refused as look is, and a try, a hint or a refusal isn't a turn"
    with scenarios {
  with_server(() => {
    _ = receive("ann")
    expect send("ann", "history\n") == "! Join a room first: join NAME [ROOM]\n"
    gather(["ann"])
    expect send("ann", "history\n") == "! No game has started. Type: start\n"
    gather(["bob"])
    _ = send("ann", "start\n")
    expect send("ann", "try {first_card("ann", "A", "D")}\n").starts_with("If you played that:")
    expect send("ann", "hint\n").starts_with("Hint: ")
    expect send("ann", "play 1 D\n") == "! D isn't your bag.\n"
    expect send("ann", "HISTORY\n") == no_turns
    expect send("ann", "history 2\n") == send("ann", "look 2\n")
    expect send("ann", "help\n").contains("\nhistory ")
  })
}

// Returns the reply to `history`, without any news that was waiting.
fn history_for(name: Str) -> Text {
  _ = receive(name)
  send(name, "history\n")
}

test "the history lists each round's plays and the labels that they covered, in private"
    with scenarios {
  with_server(() => {
    deal_next([:outside, :colored(:red), :inside, :inside, :inside, :all_bags, :inside])
    begin(["ann", "bob"])
    _ = send("ann", "play 1 A D\n")
    _ = send("bob", "play 1 D\nplay 2 D A\n")
    _ = receive("ann")
    so_far = """
      Round 1:
        ann labels A "everything not in D".
        bob labels D "every bag".
      Round 2:
        bob labels D "everything in A".
          under the deck: every bag

      """
    expect send("bob", "history\n") == so_far
    expect receive("ann") == ""

    expect send("ann", "play 2 A\n").ends_with("Round 3 of 6: it's ann's turn.\n")
    expect send("ann", "history\n") == so_far + """
        ann labels A "everything red".
          under the deck: everything not in _

      """
  })
}

test "the history shows a traded hand to its owner and nobody else, even after the game"
    with scenarios {
  with_server(() => {
    deal_next([:inside, :colored(:red), :shaped(:key), :inside, :all_bags])
    begin(["ann", "bob"])
    _ = send("ann", "pass\n")
    to_owner = """
      Round 1:
        ann passes.
          under the deck: everything in _
          under the deck: everything red
          under the deck: every key, and every bag that holds a key
          under the deck: everything in _
          under the deck: every bag

      """
    to_others = "Round 1:\n  ann passes.\n"
    expect history_for("ann") == to_owner
    expect history_for("bob") == to_others

    _ = send("bob", "leave\njoin bob\n")
    expect history_for("ann") == to_owner
    expect history_for("bob") == to_others

    // Taking her name doesn't give anyone her seat.
    _ = send("ann", "leave\n")
    expect send("new", "join ann\n").contains("ann joined")
    expect history_for("new") == to_others
    expect history_for("bob") == to_others
  })
}

test "the history lists a skip under the player who was skipped" with scenarios {
  with_server(() => {
    deal_next([:colored(:red)])
    begin(["ann", "bob"])
    _ = send("ann", "play 1 B\n")
    wait(3m)
    _ = send("ann", "skip\n")
    expect history_for("ann") == """
      Round 1:
        ann labels B "everything red".
        bob is skipped.

      """
  })
}

test "the history lists a bot's plays as it does a person's" with scenarios {
  with_server(() => {
    deal_next(opening_hand + sample_hand)
    gather(["ann"])
    heard = send("ann", "bot rob\nstart\nplay 1 A D\n")
    [_, second_play] = heard.lines().filter(line => line.starts_with("rob labels ")) else {
      panic("rob plays twice")
    }

    expect history_for("ann") == """
      Round 1:
        ann labels A "everything not in D".
        rob labels D "every bag".
      Round 2:
        {second_play}

      """
  })
}

test "the history doesn't show the hand that a bot traded in" with scenarios {
  with_server(() => {
    deal_next(opening_hand + List.filled(5, Card.inside))
    gather(["ann"])
    _ = send("ann", "bot rob\nstart\n")
    wait(3m)
    _ = send("ann", "skip\n")
    expect history_for("ann").starts_with("Round 1:\n  ann is skipped.\n  rob passes.\nRound 2:\n")
  })
}

test "a leaver's turns stay in the history, which lasts until the next game" with scenarios {
  with_server(() => {
    deal_next([:colored(:red)] + List.filled(4, Card.inside) + [:colored(:blue)])
    begin(["ann", "bob", "cy"])
    _ = send("ann", "play 1 A\n")
    _ = send("bob", "play 1 D\nleave\n")
    _ = send("cy", "leave\n")
    gather(["dee"])
    for name in ["ann", "dee"] {
      expect history_for(name) == """
        Round 1:
          ann labels A "everything red".
          bob labels D "everything blue".

        """
    }

    _ = send("dee", "start\n")
    for name in ["ann", "dee"] { expect history_for(name) == no_turns }
  })
}

test "a history that's asked for as others move has just the turns that were heard before it"
    with scenarios {
  with_server(() => {
    begin(["p0", "p1", "p2"])
    replies = simulate(only: [], () => tasks.map_index(3, i => send("p{i}", "pass\nhistory\n")))
    for i, reply in replies {
      (news, rest) = reply.cut_text(if reply.contains(no_turns) { no_turns } else { "Round 1:\n" })
      listed = (rest else panic("it was answered")).lines()
      passers = news.lines().filter_map(line => line.strip_suffix(" passes, and draws a new hand."))
      expect listed.filter(line => line.ends_with(" passes.")).map(line => copy line)
        == passers.map(name => "  {name} passes.")
      expect reply.count("under the deck") == if passers.has("p{i}") { 5 } else { 0 }
    }
  })
}
