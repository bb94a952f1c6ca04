// Ending the turn of a player who takes too long.
import tasks
import server/scenarios { close, wait }
import ../main { begin, cards_in, receive, send, with_server }

test "a silent player can be skipped after three minutes, but only once" with scenarios {
  with_server(() => {
    begin(["p0", "p1", "p2"])
    wait(170s)
    expect send("p1", "skip\n") == "! p0 gets 3 minutes to think.\n"
    wait(10s)
    replies = simulate(only: [], () => tasks.map_index(2, i => send("p{i + 1}", "skip\n")))
    expect replies.all(reply => reply.count("is skipped") == 1)
    expect replies.count(reply => reply.contains("! p1 gets 3 minutes to think.")) == 1
  })
}

test "a turn's three minutes start when it does, and nothing else restarts them" with scenarios {
  with_server(() => {
    begin(["p0", "p1", "p2"])
    wait(170s)
    expect send("p0", "pass\n").starts_with("p0 passes")
    wait(170s)
    _ = send("p1", "look\ntry 1 D\nplay 1 A\n")
    close("p2")
    expect send("p0", "skip\n").ends_with("! p1 gets 3 minutes to think.\n")
    wait(10s)
    expect send("p0", "skip\n").starts_with("p1 is skipped")

    _ = send("p1", "leave\n")
    wait(3m)
    expect send("p0", "skip\n").ends_with("! The game is over. Type start to play again.\n")
  })
}

test "a skipped player who moves again at once plays the card that they were looking at"
    with scenarios {
  with_server(() => {
    begin(["ann", "bob"])
    _ = send("ann", "pass\n")
    _ = receive("bob")
    held = cards_in(send("bob", "hand\n"))
    wait(3m)
    heard = [send("ann", "skip\n"), receive("bob")]
    expect cards_in(send("bob", "hand\n")) == held
    for news in heard {
      expect news.starts_with("bob is skipped.\nRound 1 is scored.\n")
      expect news.ends_with("Round 2 of 6: it's bob's turn.\n")
    }

    expect send("bob", "play 2 D{" A".repeat(held[1].count("_"))}\n")
      .starts_with("bob labels D \"{held[1].replace("_", "A")}\".\n")
  })
}
