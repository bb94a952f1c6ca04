// Joining and leaving a room, and who sits where.
import tasks
import server/scenarios { close, write_bytes }
import ../main { begin, gather, receive, send, with_server }

test "players in a room hear who comes and goes, and other rooms don't" with scenarios {
  with_server(() => {
    gather(["ann"])
    gather(["cy"], "attic")
    expect receive("bob").starts_with("Welcome to The Bag of All Bags,")
    expect send("bob", "JOIN Bob\r\n") == "bob joined room main. Here now: ann, bob.\n"
    expect send("bob", "leave\n") == "You left the room.\n"
    expect receive("ann") == "bob joined room main. Here now: ann, bob.\nbob left.\n"
    expect receive("cy") == ""
  })
}

test "a name is free again once its connection drops or quits" with scenarios {
  with_server(() => {
    gather(["ann", "bob"])
    expect send("new", "join bob\n").ends_with("! Somebody in room main already has that name.\n")
    close("bob")
    expect receive("ann") == "bob left.\n"
    expect send("new", "join bob\n").starts_with("bob joined")
    expect send("new", "join bob attic\n") == "! You're already in room main.\n"

    reply = write_bytes("new", "quit\n", 1s)
    expect reply.bytes() == "Goodbye.\n"
    expect reply.is_closed()
    expect receive("ann").ends_with("bob left.\n")
  })
}

test "of five who join at once, four get in" with scenarios {
  with_server(() => {
    replies = simulate(only: [], () => tasks.map_index(5, i => send("p{i}", "join p{i}\n")))
    expect replies.count(reply => reply.contains("! Room main is full.")) == 1
  })
}

test "the second seat leads the next game, even if the first player leaves and comes back"
    with scenarios {
  with_server(() => {
    begin(["ann", "bob"])
    expect send("ann", "leave\njoin ann\nstart\n").ends_with("Round 1 of 6: it's bob's turn.\n")
  })
}
