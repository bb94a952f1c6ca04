// What players are told when the server shuts down.
import tasks
import server/scenarios { checkpoint, send_sigterm, wait, write_bytes }
import ../main { begin, gather, receive, send, with_server }

test "a shutdown says goodbye, and doesn't wait for the players" with scenarios {
  with_server(() => {
    gather(["ann"])
    since = checkpoint()
    send_sigterm()
    expect receive("ann") == "The server is shutting down. Goodbye.\n"
    expect since.exit_codes() == [0]
  })
}

test "a player who is still being answered at a shutdown isn't told that they won" with scenarios {
  with_server(() => {
    begin(["ann", "bob"])
    _ = write_bytes("bob", "rules\n".repeat(500), 0s)
    (_, to_bob) = tasks.all(send_sigterm, () => {
      wait(100ms)
      expect send("ann", "hand\n").ends_with("The server is shutting down. Goodbye.\n")
      receive("bob")
    })

    expect to_bob.ends_with("The server is shutting down. Goodbye.\n")
    expect not to_bob.contains("bob wins")
  })
}

type Activity = idle | typing | behind

test "whatever the players are doing, a shutdown sends them only their replies and a goodbye"
    with scenarios {
  names = ["ann", "bob", "cy"][..each(2, 3)]
  activities = names.map(_ => each(Activity.all))
  with_server(() => {
    begin(names)
    rules = send(names[0], "rules\n")
    for seat, name in names {
      if activities[seat] is :behind { _ = write_bytes(name, "rules\n".repeat(200), 0s) }
    }

    (_, during) = tasks.all(send_sigterm, () => List.filled_by(names.size, seat => {
      match activities[seat] {
        :idle => ""
        :typing => send(names[seat], "rules\n")
        :behind => receive(names[seat])
      }
    }))

    for seat, name in names {
      heard = if activities[seat] is :idle { receive(name) } else { during[seat] }
      expect heard.replace(rules, "") == "The server is shutting down. Goodbye.\n"
    }
  })
}
