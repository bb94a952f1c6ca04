// When a silent client is dropped, and when it isn't.
import random
import server/scenarios { checkpoint, close, send_sigterm, wait, write_bytes }
import ../main { begin, gather, receive, send, silence_goodbye, stall, with_server }

const bob_wins = "ann left.\nThe game is over: bob wins! Type start to play again.\n"

test "a player is dropped after an hour of silence" with scenarios {
  with_server(() => {
    gather(["ann"])
    wait(59m)
    expect receive("ann") == ""
    wait(2m)
    expect receive("ann") == silence_goodbye
  })
}

test "news from the room doesn't keep a silent player connected" with scenarios {
  with_server(() => {
    gather(["ann", "bob"])
    for _ in 0..2 {
      wait(29m)
      _ = send("bob", "leave\njoin bob\n")
      expect receive("ann").ends_with("Here now: ann, bob.\n")
    }

    wait(3m)
    expect receive("ann") == silence_goodbye
  })
}

test "part of a line starts a client's hour again" with scenarios {
  with_server(() => {
    gather(["ann"])
    wait(30m)
    expect send("ann", "lo") == ""
    wait(59m)
    expect receive("ann") == ""
    wait(2m)
    expect receive("ann") == silence_goodbye
  })
}

test "a player who is waiting for a rival's move isn't dropped for silence" with scenarios {
  with_server(() => {
    begin(["ann", "bob"])
    stall(180)
    expect receive("bob") == ""
    _ = send("ann", "pass\n")
    expect receive("bob").ends_with("it's bob's turn.\n")
    wait(59m)
    expect send("bob", "pass\n").starts_with("bob passes")
  })
}

test "a host who waited for a rival gets a whole hour for the first turn" with scenarios {
  with_server(() => {
    gather(["ann"])
    wait(59m)
    _ = send("bob", "join bob\nstart\n")
    wait(59m)
    expect receive("ann").ends_with("it's ann's turn.\n")
    wait(2m)
    expect receive("ann") == silence_goodbye
    expect receive("bob") == bob_wins
  })
}

test "if both are silent, the mover forfeits, and the winner gets an hour from the game's end"
    with scenarios {
  with_server(() => {
    begin(["ann", "bob"])
    wait(61m)
    expect receive("ann") == silence_goodbye
    expect receive("bob") == bob_wins
    wait(58m)
    expect receive("bob") == ""
    wait(2m)
    expect receive("bob") == silence_goodbye
  })
}

test "of three silent players, only the one whose turn it is gets dropped" with scenarios {
  with_server(() => {
    begin(["ann", "bob", "cy"])
    stall(120)
    expect send("ann", "pass\n").ends_with("it's bob's turn.\n")
    wait(61m)
    expect receive("bob").ends_with("it's bob's turn.\n{silence_goodbye}")
    expect receive("ann") == "bob left.\nRound 1 of 6: it's cy's turn.\n"
    expect receive("cy").ends_with("it's cy's turn.\n")
  })
}

test "a stray key while waiting leaves a player the whole hour for their turn" with scenarios {
  with_server(() => {
    begin(["ann", "bob"])
    expect send("bob", " ") == ""
    stall(58)
    _ = send("ann", "pass\n")
    expect receive("bob").ends_with("it's bob's turn.\n")
    wait(59m)
    expect receive("bob") == "" and receive("ann") == ""
    wait(2m)
    expect receive("bob") == silence_goodbye
    expect receive("ann") == "bob left.\nThe game is over: ann wins! Type start to play again.\n"
  })
}

test "a player who is skipped just as their hour ends is either dropped first or stays"
    with scenarios {
  with_server(() => {
    gather(["ann", "bob", "cy"])
    began = Clock.monotonic()
    _ = send("ann", "start\n")
    wait(began + 1h + 1ms * each(-2..=2) - Clock.monotonic())
    heard = simulate(only: [], () => send("bob", "skip\n"))
    wait(1m)
    expect receive("ann").ends_with(silence_goodbye) != heard.contains("ann is skipped.")
  })
}

// Runs a scene in which bob has waited for ann's first move, in silence, for over an hour.
fn after_long_wait(scenario: fn()) {
  with_server(() => {
    begin(["ann", "bob"])
    stall(100)
    scenario()
  })
}

test "after a long wait, lines are read as usual" with scenarios {
  after_long_wait(() => {
    match each(0..3) {
      0 => expect send("bob", "pass\npass\n") == "! It's ann's turn.\n".repeat(2)
      1 => expect send("bob", "{"x".repeat(5000)}\n") == "! That line is too long.\n"
      else => {
        expect send("bob", "lo") == ""
        stall(59)
        expect send("bob", "ok\n").ends_with("it's ann's turn.\n")
      }
    }

    reply = write_bytes("bob", "quit\n", 1s)
    expect reply.bytes() == "Goodbye.\n" and reply.is_closed()
  })
}

test "after a long wait, a dropped connection still forfeits" with scenarios {
  after_long_wait(() => {
    close("bob")
    expect receive("ann").starts_with("bob left.\nThe game is over: ann wins!")
  })
}

test "after a long wait, a shutdown still says goodbye" with scenarios {
  after_long_wait(() => {
    since = checkpoint()
    send_sigterm()
    expect receive("bob") == "The server is shutting down. Goodbye.\n"
    expect since.exit_codes() == [0]
  })
}

// Each side of a line's limit, and more than the listener reads at once.
const unfinished_sizes: List<Int> = [1, 256, 257, 258, 5000, 200_000]

type Event = move | rival_drops | shutdown | long_wait

test "a player with an unfinished line of any size is treated just as a silent one is"
    with scenarios {
  size = each(unfinished_sizes)
  event = each(Event.all)
  with_server(() => {
    begin(["ann", "bob", "cy", "di"])
    expect send("cy", "x".repeat(size)) == ""
    match event {
      :move => _ = send("ann", "pass\n")
      :rival_drops => close("ann")
      :shutdown => send_sigterm()
      :long_wait => wait(61m)
    }

    heard = receive("di")
    expect heard != "" and receive("cy") == heard
  })
}

// The rule for silence, worked out from just what one client has typed and heard.
data Silence { hour_began: Int, is_waiting: Bool = false }

fn Silence.hear(edit self, name: Str, minute: Int, text: Str) {
  for line in text.lines() {
    if line.starts_with("Round ") and line.ends_with("'s turn.") {
      self = Silence { hour_began: minute, is_waiting: not line.ends_with("it's {name}'s turn.") }
    } else if line.starts_with("The game is over:") or line == "You left the room." {
      self = Silence { hour_began: minute }
    }
  }
}

test "whatever is typed, a client is dropped just as its hour runs out, and never while it waits"
    with scenarios {
  var rng = random.new(each(0..20))
  leaves_lines_unfinished = each(false, true)
  names = ["ann", "bob", "cy"]
  with_server(() => {
    began = Clock.monotonic()
    var connected = Map<Text, Silence>()
    for minute in 0..600 {
      // Seven doesn't divide 60, so no line races with the end of an hour.
      if minute % 7 == 0 and rng.below(4) > 0 {
        typist = names[rng.below(names.size)]
        join = "join {typist}\nstart"
        lines = [join, join, join, "pass", "pass", "skip", "leave", "hand", "dance", ""]
        edit silence = connected.get_or_insert(typist, Silence { hour_began: minute })
        silence.hour_began = minute
        typed = if leaves_lines_unfinished and rng.below(3) == 0 {
          " ".repeat(unfinished_sizes[rng.below(unfinished_sizes.size)])
        } else {
          "{lines[rng.below(lines.size)]}\n"
        }

        silence.hear(typist, minute, send(typist, typed))
      }

      wait(10s)
      for name in connected.keys() {
        edit silence = connected.get(name) else panic("it's a key")
        is_due = not silence.is_waiting and minute - silence.hour_began >= 60
        reply = write_bytes(name, "", 1s)
        expect reply.is_closed() == is_due
        expect reply.bytes().ends_with(silence_goodbye) == is_due
        silence.hear(name, minute, reply.bytes().utf8_lossy())
        if is_due {
          close(name)
          _ = connected.swap_remove(name)
        }
      }

      wait(began + 1m * (minute + 1) - Clock.monotonic())
    }
  })
}
