// What a player can type. Case doesn't matter.

const max_name_size = 16
const default_room = "main"

// Other players see a name, so it mustn't be able to pass for a message or move their cursor.
pub type Name = Text where is_name(it)

fn is_name(word: Str) -> Bool {
  1 <= word.size <= max_name_size and word.bytes.all(byte => byte is 'a'..='z' | '0'..='9' | '-')
}

pub type Command = join(name: Name, room: Name) | start | look | hand | leave | quit

// Why a line did nothing, in words for the player who sent it.
pub data Refused { reason: Text }

pub fn parse(line: Str) -> Command {
  lower = line.lower_ascii()
  match lower.words().list() {
    ["join", name] => :join(parse_name(name), default_room)
    ["join", name, room] => :join(parse_name(name), parse_name(room))
    ["join", ..] => fail usage("join NAME [ROOM]")
    ["start"] => :start
    ["look"] => :look
    ["hand"] => :hand
    ["leave"] => :leave
    ["quit"] => :quit
    else => fail Refused { reason: "That isn't a command." }
  }
}

fn usage(form: Str) -> Refused { Refused { reason: "Type it like this: {form}" } }

fn parse_name(word: Str) -> Name {
  Name.of(word)
    else fail Refused { reason: "A name is up to {max_name_size} letters, digits or hyphens." }
}

expect parse("  JOIN Ann ") == :join("ann", "main")
expect parse("join ann attic") == :join("ann", "attic")
expect parse("join {"a".repeat(17)}") fails Refused { .. }
expect parse("join a\rb c") fails Refused { .. }
expect parse("join ann:") fails Refused { .. }
