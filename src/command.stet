// What a player can type. Case doesn't matter.
import ./board { Question }
import ./bot { Level }
import ./game { Move, Slot, hand_size }
import ./things { Bag, Thing }

const max_name_size = 16
const default_room = "main"
const default_level = Level.hard

// Other players see a name, so it mustn't be able to pass for a message or move their cursor.
pub type Name = Text where is_name(it)

fn is_name(word: Str) -> Bool {
  1 <= word.size <= max_name_size and word.bytes.all(byte => byte is 'a'..='z' | '0'..='9' | '-')
}

pub type Command =
  | join(name: Name, room: Name)
  | seat_bot(name: Name, level: Level)
  | dismiss(Name)
  | start
  | look
  | history
  | hand
  | play(Move)
  | preview(Move)
  | hint(Level)
  | pass
  | skip
  | why(Question)
  | leave
  | rules
  | help
  | quit

// Why a line did nothing, in words for the player who sent it.
pub data Refused { reason: Text }

pub fn parse(line: Str) -> Command {
  lower = line.lower_ascii()
  words = lower.words().list()
  match words {
    ["join", name] => :join(parse_name(name), default_room)
    ["join", name, room] => :join(parse_name(name), parse_name(room))
    ["join", ..] => fail usage("join NAME [ROOM]")
    ["bot", name] => :seat_bot(parse_name(name), default_level)
    ["bot", name, word] if Level.from_name(word) is some(level) =>
      :seat_bot(parse_name(name), level)
    ["bot", ..] => fail usage("bot NAME [easy|hard]")
    ["dismiss", name] => :dismiss(parse_name(name))
    ["dismiss", ..] => fail usage("dismiss NAME")
    ["start"] => :start
    ["look"] => :look
    ["history"] => :history
    ["hand"] => :hand
    ["play", ..] => :play(parse_move(words))
    ["try", ..] => :preview(parse_move(words))
    ["hint"] => :hint(default_level)
    ["hint", word] if Level.from_name(word) is some(level) => :hint(level)
    ["hint", ..] => fail usage("hint [easy|hard]")
    ["pass"] => :pass
    ["skip"] => :skip
    ["why", thing, bag] | ["why", thing, "in", bag] =>
      :why(Question { thing: parse_thing(thing), bag: parse_bag(bag) })
    ["why", ..] => fail usage("why THING in BAG")
    ["leave"] => :leave
    ["rules"] => :rules
    ["help"] => :help
    ["quit"] => :quit
    else => fail Refused { reason: "That isn't a command. For a list, type: help" }
  }
}

fn usage(form: Str) -> Refused { Refused { reason: "Type it like this: {form}" } }

fn parse_name(word: Str) -> Name {
  Name.of(word)
    else fail Refused { reason: "A name is up to {max_name_size} letters, digits or hyphens." }
}

fn parse_move(words: [Str]) -> Move {
  [_, number, bag, ..] =
    words else fail usage("{words[0]} CARD YOUR-BAG [A RIVAL'S BAG FOR EACH _]")
  Move { slot: parse_slot(number), bag: parse_bag(bag), named: words[3..].map(parse_bag) }
}

fn parse_slot(word: Str) -> Slot {
  if word.to_int() is some(number) and 1 <= number <= hand_size { return number - 1 }
  fail Refused { reason: "Choose a card by its number in your hand, from 1 to {hand_size}." }
}

fn parse_thing(word: Str) -> Thing {
  Thing.from_name(word)
    else fail Refused { reason: "Name a trinket, such as red-key, or a bag, such as A." }
}

fn parse_bag(word: Str) -> Bag {
  some(:bag(bag)) = Thing.from_name(word)
    else fail Refused { reason: "Name a bag by its letter, such as A." }
  bag
}

expect parse("play 5 a D l") == :play(Move { slot: 4, bag: 0, named: [3, 11] })
expect parse("why blue-bell in b") == :why(Question { thing: :trinket(:blue, :bell), bag: 1 })
expect parse("why C b") == :why(Question { thing: :bag(2), bag: 1 })
expect parse("try 1 C") == :preview(Move { slot: 0, bag: 2 })
expect parse(each("hint", "hint hard")) == :hint(:hard)
expect parse("HINT Easy") == :hint(:easy)

expect parse(
  "play {each("", "1", "0 a", "6 a", "-9223372036854775808 a", "1 m", "1 a red-key")}"
) fails Refused { .. }

expect parse("  JOIN Ann ") == :join("ann", "main")
expect parse("join ann attic") == :join("ann", "attic")
expect parse("join {"a".repeat(17)}") fails Refused { .. }
expect parse("join a\rb c") fails Refused { .. }
expect parse("join ann:") fails Refused { .. }

expect parse("BOT Rob Easy") == :seat_bot("rob", :easy)
expect parse("bot easy") == :seat_bot("easy", :hard)
expect parse("{each("bot", "dismiss")} {each("", "rob:", "rob easy hard")}") fails Refused { .. }
