// Clients that flood the server, stop reading or fill it.
import tasks
import server/scenarios { close, wait, write_bytes }
import ../help
import ../main {
  begin, gather, places, receive, send, silence_goodbye, with_server, with_small_server,
}

test "clients who send many slow and quick lines at once each get every reply, in order"
    with scenarios {
  with_server(() => {
    for i in 0..3 { _ = receive("p{i}") }
    replies = simulate(only: [], () => tasks.map_index(3, i => {
      send("p{i}", List.filled_by(20, n => "join p{n} room-{i}\npass\nleave\n").join(""))
    }))

    for i, reply in replies {
      expect reply
        == List
          .filled_by(20, n => """
            p{n} joined room room-{i}. Here now: p{n}.
            ! No game has started. Type: start
            You left the room.

            """)
          .join("")
    }
  })
}

test "a client that stops reading is dropped, and holds up nobody" with scenarios {
  with_server(() => {
    gather(["ann", "bob"])
    for _ in 0..30 {
      expect send("bob", "leave\njoin bob\n".repeat(100)).count("bob joined") == 100
    }

    var heard = ""
    for _ in 0..5 {
      if not heard.ends_with("Goodbye.\n") { heard.add(receive("ann")) }
    }

    expect heard.ends_with("You fell too far behind. Goodbye.\n")
    expect receive("bob") == "ann left.\n"
  })
}

test "a client that sends slow commands and stops reading holds up nobody else's" with scenarios {
  with_server(() => {
    begin(["ann", "bob"])
    _ = write_bytes("cy", "join cy attic\nleave\n".repeat(3000), 0s)
    wait(1s)
    expect send("ann", "pass\n".repeat(100)).count("! It's bob's turn.") == 99
  })
}

type Visitor = ann | bob | cy | di | eve | flo
type Visit = arrive(Visitor) | type_part(Visitor) | type_line(Visitor) | hang_up(Visitor) | doze
type Visits = List<Visit> where it.size <= 20

test "nobody who was welcomed makes way for a newcomer, who gets in just if there's a free place" (
  visits: Visits,
) with scenarios {
  with_small_server(() => {
    // How many times each connected client has dozed since its last input. Three make over an hour.
    var dozes = Map<Text, Int>()
    for visit in Visitor.all.map(who => Visit.arrive(who)) + visits {
      match visit {
        :arrive(who) => if not dozes.has(who.name) {
          reply = write_bytes(who.name, "", 1s)
          if dozes.size < places {
            expect reply.bytes() == help.greeting and not reply.is_closed()
            dozes[who.name] = 0
          } else {
            expect reply.bytes() == "The server is full. Try again later.\n" and reply.is_closed()
            close(who.name)
          }
        }
        :type_part(who) => if dozes.has(who.name) {
          expect send(who.name, " ") == ""
          dozes[who.name] = 0
        }
        :type_line(who) => if dozes.has(who.name) {
          expect send(who.name, "help\n") == help.commands
          dozes[who.name] = 0
        }
        :hang_up(who) => if dozes.swap_remove(who.name) is not none { close(who.name) }
        :doze => {
          wait(25m)
          for name in dozes.keys() { dozes.increment(name) }
        }
      }

      wait(6s)
      for name in dozes.keys() {
        if dozes.get(name) == 3 {
          expect receive(name) == silence_goodbye
          close(name)
          _ = dozes.swap_remove(name)
        } else {
          expect receive(name) == ""
        }
      }
    }
  })
}
