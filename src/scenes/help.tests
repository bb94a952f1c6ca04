// What the server tells a new player.
import server/scenarios
import ../main { receive, send, with_server }

test "the help and the rules can be read before joining, and the help lists real commands"
    with scenarios {
  with_server(() => {
    _ = receive("ann")
    expect send("ann", "rules\n").contains("without assuming itself")
    for line in send("ann", "help\n").lines().filter(line => not line.starts_with(" ")) {
      word = line.cut(' ').0.trim_chars(",")
      expect not send("ann", "{word}\n").contains("That isn't a command")
    }
  })
}

test "the greeting and the help say how to play alone" with scenarios {
  with_server(() => {
    for text in [receive("ann"), send("ann", "help\n")] {
      expect text.contains("To play alone") and text.contains("bot NAME")
    }
  })
}

test "the rules tell everyone that cards can be counted" with scenarios {
  with_server(() => {
    expect send("ann", "rules\n")
      .contains("A traded hand and a covered label go under the deck in order")
  })
}
