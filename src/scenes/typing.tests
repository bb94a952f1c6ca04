// How lines are read, and how a line that makes no sense is refused.
import server/scenarios { write_bytes }
import ../main { begin, receive, send, stall, with_server }

test "an unknown word is refused, in a game or out of one" with scenarios {
  with_server(() => {
    begin(["ann", "bob"])
    _ = receive("cy")
    expect send(each("bob", "cy"), "{each("dance", "peek")}\n")
      == "! That isn't a command. For a list, type: help\n"
  })
}

test "a bad line is refused, and the connection stays open" with scenarios {
  with_server(() => {
    _ = receive("ann")
    expect send("ann", "dance\n").starts_with("! That isn't a command.")
    expect send("ann", "{"x".repeat(5000)}\n\n") == "! That line is too long.\n"
    expect send("ann", "leave\n") == "! Join a room first: join NAME [ROOM]\n"
    expect send("ann", "join ann\n").starts_with("ann joined")
  })
}

test "a mistyped command is told what's wrong with it, even before joining" with scenarios {
  move_form = "CARD YOUR-BAG [A RIVAL'S BAG FOR EACH _]"
  with_server(() => {
    _ = receive("ann")
    for (line, reason) in [
      ("play", "Type it like this: play {move_form}"),
      ("try 1", "Type it like this: try {move_form}"),
      ("play 6 A", "Choose a card by its number in your hand, from 1 to 5."),
      ("play 1 M", "Name a bag by its letter, such as A."),
      ("why A in red-key", "Name a bag by its letter, such as A."),
      ("why gold-key in A", "Name a trinket, such as red-key, or a bag, such as A."),
      ("why A", "Type it like this: why THING in BAG"),
      ("join ann attic now", "Type it like this: join NAME [ROOM]"),
    ] {
      expect send("ann", "{line}\n") == "! {reason}\n"
    }
  })
}

test "a name is short and plain, but capitals and tabs make no difference" with scenarios {
  bad_name = "! A name is up to 16 letters, digits or hyphens.\n"
  with_server(() => {
    for name in ["ann", "bob"] { _ = receive(name) }
    expect write_bytes("ann", concat(["join ", [0xFF, 0xFE], "\n"]), 1s).bytes() == bad_name
    expect send("ann", "dismiss rob:\n") == bad_name
    expect send("ann", "join ann {"r".repeat(17)}\n") == bad_name
    expect send("ann", "join\tANN\tAttic\n") == "ann joined room attic. Here now: ann.\n"
    expect send("bob", "join bob ATTIC\n") == "bob joined room attic. Here now: ann, bob.\n"
  })
}

test "a browser's request is closed before any command in it is run" with scenarios {
  with_server(() => {
    _ = receive("page")
    reply = write_bytes("page", "POST /{"x".repeat(each(0, 5000))} HTTP/1.1\r\n\r\njoin ann\n", 1s)
    expect reply.is_closed() and reply.bytes() == ""
  })
}

test "a line may have 256 bytes, and no more" with scenarios {
  with_server(() => {
    _ = receive("ann")
    expect send("ann", "{"join ann".pad_end(257)}\n") == "! That line is too long.\n"
    expect send("ann", "{"join ann".pad_end(256)}{each("\n", "\r\n")}").starts_with("ann joined")
  })
}

test "a waiting player can finish a line three hours later" with scenarios {
  with_server(() => {
    begin(["ann", "bob"])
    expect send("bob", "lo") == ""
    stall(180)
    expect receive("ann") == "" and receive("bob") == ""
    board = send("bob", "ok\n")
    expect board == send("ann", "look\n") and board.ends_with("Round 1 of 6: it's ann's turn.\n")
  })
}

test "a line that's too long is refused when it ends, even three hours later" with scenarios {
  with_server(() => {
    begin(["ann", "bob"])
    dealt = send("bob", "hand\n")
    expect send("bob", "x".repeat(5000)) == ""
    stall(180)
    expect send("bob", "\n") == "! That line is too long.\n"
    expect send("bob", "hand\n") == dealt
  })
}

type Cuts = List<u16> where it.size <= 6

test "lines get the same replies however they're split, with hours between the pieces" (cuts: Cuts)
    with scenarios {
  longest = "look".pad_end(256)
  typed = "hand\r\n\n{longest}\r\n{longest} \n{longest}\r\r\n{longest}{longest}\nwhy A in D\n"
  with_server(() => {
    begin(["ann", "bob"])
    whole = send("bob", typed)
    expect whole.count("! That line is too long.\n") == 3 and whole.count("!") == 3

    var heard = "", from = 0
    for to in cuts.map(cut => Int(cut) % typed.size).sorted() {
      heard.add(send("bob", typed[from..to]))
      from = to
      stall(100)
    }

    expect heard + send("bob", typed[from..]) == whole
  })
}
