// Compares each client's history with notes that are taken from what its room heard.

// What someone with a pencil would write down of one game, from just the words that they hear.
data Notes {
  lines: List<Note> = [],
  round: Text = "",
  on_bag: Map<Text, Text> = Map(),  // the card that each bag has, with its blanks empty
}

// If it has a `keeper`, only that client knows it.
data Note { text: Text, keeper: Int? = none }

// `held` is the hand of the client who typed, as it was shown just before.
fn Notes.hear(edit self, line: Str, typist: Int, held: [Text]) {
  if line.starts_with(" ") { return }  // A turn that a history recalls isn't news.
  match line.words().list() {
    ["The", "game", "begins."] => self = Notes {}
    ["Round", number, "of", ..] => @round = "Round {number}:"
    [_, "is", "skipped."] => @add_turn(line)
    [name, "passes,", ..] => {
      @add_turn("{name} passes.")
      if name != name_of(typist) { return }
      for card in held {
        @lines.push(Note { text: "    under the deck: {card}", keeper: typist })
      }
    }
    [_, "labels", bag, ..] => {
      @add_turn(line)
      if @on_bag.get(bag) is some(card) { @lines.push(Note { text: "    under the deck: {card}" }) }
      phrase = line.split('"').list()[1]
      @on_bag[bag] = phrase.words()
        .map(word => if word.size == 1 and word != "a" { "_" } else { word })
        .join(" ")
    }
    else => {}
  }
}

fn Notes.add_turn(edit self, line: Str) {
  @lines.push_unique(Note { text: @round })
  @lines.push(Note { text: "  {line}" })
}

fn Notes.history_for(self, client: Int) -> Text {
  if @lines.is_empty() { return "No turn has been taken yet.\n" }
  @lines
    .filter(note => note.keeper is none or note.keeper == client)
    .map(note => "{note.text}\n")
    .join("")
}

fn reply_to(hall: Hall, client: Int, typed: Command) -> Text {
  take_step(hall, Step { client, typed }).heard[client]
}

test "after every step, each client's history is what they could have noted down" {
  var notes_by_room = Map<Text, Notes>()
  play_at_random(each(0..12), (edit _, hall, step, outcome) => {
    after = outcome.hall
    held = reply_to(hall, step.client, :hand).lines()[1..].map(line => copy line[5..])
    for room in after.rooms.keys() {
      edit notes = notes_by_room.get_or_insert(room, Notes {})
      witness = after.rooms.at(room).clients()[0]
      for line in outcome.heard[witness].lines() { notes.hear(line, step.client, held) }

      // Someone who leaves and comes back is a newcomer.
      notes.lines.retain(note => after.rooms.at(room).clients().has(note.keeper else witness))
    }

    for client in after.clients.keys() {
      asked = take_step(after, Step { client, typed: :history })
      expect asked.hall.rooms.keys().sorted() == after.rooms.keys().sorted()
      for room in after.rooms.keys() { expect asked.hall.rooms.at(room) == after.rooms.at(room) }
      expect asked.hall.clients.at(client) == after.clients.at(client)
      expect asked.heard.all((other, text) => other == client or text == "")
      if after.clients.at(client).room is some(room) and game_for(after, client) is not none {
        expect asked.heard[client] == notes_by_room[room].history_for(client)
      } else {
        expect asked.is_refused and asked.heard[client] == reply_to(after, client, :look)
      }
    }
  }, has_bots: each(false, true))
}
