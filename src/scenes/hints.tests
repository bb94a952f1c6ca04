// Asking what a bot would do.
import server/scenarios
import ../cards { Card }
import ../helpers { sample_hand }
import ../main { begin, deal_next, gather, opening_hand, receive, send, with_server }

test "a hint is a play and what trying it shows, and nobody else hears it" with scenarios {
  with_server(() => {
    deal_next([:colored(:red), :outside, :all_bags, :outside, :inside])
    begin(["ann", "bob"])
    tried = send("ann", "try 2 A D\n")
    expect tried.contains("ann's total a round goes from +0 to +21.\n")
    expect send("ann", "hint\nhint easy\n") == "Hint: play 2 A D\n{tried}".repeat(2)
    expect receive("bob") == ""
  })
}

test "a hint is to pass if no play would help" with scenarios {
  with_server(() => {
    deal_next(List.filled(5, Card.inside))
    begin(["ann", "bob"])
    expect send("ann", "hint\nhint easy\n") == "Hint: pass\n".repeat(2)
  })
}

test "among equal margins, a hard hint has the highest total" with scenarios {
  with_server(() => {
    deal_next(opening_hand + [:colored(:red), :inside, :self_holders, :self_holders, :inside])
    begin(["ann", "bob"])
    _ = send("ann", "play 1 A D\n")
    expect send("bob", "try 2 D A\n")
      .ends_with("from +21 to -15.\nbob's total a round goes from +0 to -15.\n")
    expect send("bob", "try 2 E A\n")
      .ends_with("stays at +21.\nbob's total a round goes from +0 to +21.\n")
    expect send("bob", "hint\n").starts_with("Hint: play 2 E A\n")
  })
}

test "a hint works out of turn, and takes no account of a rival who has left" with scenarios {
  with_server(() => {
    deal_next(opening_hand + sample_hand + [:outside])
    begin(["ann", "bob", "cy"])
    expect send("cy", "hint\n").starts_with("Hint: play 1 G A\n")
    _ = send("ann", "play 1 A D\n")
    _ = receive("bob")
    expect send("bob", "hint\n").starts_with("Hint: play 3 D\n")
    _ = send("ann", "leave\n")
    expect send("bob", "hint\n").starts_with("ann left.\nHint: play 1 E A\n")
  })
}

test "a hint needs a game that's still on" with scenarios {
  with_server(() => {
    _ = receive("ann")
    expect send("ann", "hint\n") == "! Join a room first: join NAME [ROOM]\n"
    expect send("ann", "hint clever\nhint easy hard\n")
      == "! Type it like this: hint [easy|hard]\n".repeat(2)
    gather(["ann", "bob"])
    expect send("ann", "hint\n") == "! No game has started. Type: start\n"
    _ = send("bob", "start\nleave\n")
    gather(["cy"])
    _ = receive("ann")
    for name in ["ann", "cy"] {
      expect send(name, "hint\n") == "! The game is over. Type start to play again.\n"
    }
  })
}
