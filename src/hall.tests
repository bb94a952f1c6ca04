// Six clients type at random, in two rooms, and each line is checked against what it may do.
import clock { FakeRandom }
import random
import ./cards
import ./game { Played, with_other_secrets }
import ./helpers { any_move }
import ./things { Bag, letter }

const client_count = 6

// A command that a client types. With none, its connection drops, and it connects again.
data Step { client: Int, typed: Command? }

// What came of a step. `heard` is what each client was sent, by its id.
data Outcome { hall: Hall, is_refused: Bool, heard: Map<Int, Text> }

// Does what talk.stet does with a command, on a draft of the hall.
fn take_step(hall: Hall, step: Step) -> Outcome {
  var draft = copy hall, tx = Tx.for_test(), is_refused = false
  if step.typed is some(typed) {
    draft.run(edit tx, step.client, typed) catch refused {
      draft = copy hall
      draft.refuse(edit tx, step.client, refused)
      is_refused = true
    }
  } else {
    draft.disconnect(edit tx, step.client)
    _ = draft.connect()
  }

  var heard = Map<Int, Text>()
  for client in draft.clients.keys() { heard[client] = draft.take_outbox(client).text }
  Outcome { hall: draft, is_refused, heard }
}

fn game_for(hall: Hall, client: Int) -> Game? {
  hall.rooms.at(try hall.clients.get(client)?.room).game
}

fn name_of(client: Int) -> Text { "p{client}" }

// This goes by the names that players see, and not by the seats that the hall keeps.
fn seat_by_name(game: Game, client: Int) -> Seat? {
  game.position.players.find_where(player => player.name == name_of(client)).map(seat => Seat(seat))
}

fn hand_of(hall: Hall, client: Int) -> List<cards.Card>? {
  game = try game_for(hall, client)
  copy game.hand(try seat_by_name(game, client))
}

// The mover often types, and leaving is rare, so that games get to their end.
fn any_step(edit rng: random.Rng, hall: Hall) -> Step {
  clients = hall.clients.keys().sorted()
  var client = clients[rng.below(clients.size)]
  game = game_for(hall, client) else {
    room = if rng.below(4) == 0 { "attic" } else { "main" }
    lines = ["join {name_of(client)} {room}", "start", "hand", "look", "pass", "try 1 A"]
    line = lines[if rng.below(2) == 0 { 0 } else { rng.below(lines.size) }]
    return Step { client, typed: command.parse(line) }
  }

  if game.position.mover() is some(mover) and rng.below(2) == 0 {
    client = clients.first_where(other => name_of(other) == game.position.players[mover].name)
      else panic("the game waits for someone who has gone")
  }

  // Some moves are another seat's, or have a blank too many.
  own = seat_by_name(game, client) else 0
  move = any_move(
    edit rng,
    game,
    if rng.below(5) == 0 { rng.below(game.position.players.size) } else { own },
  )
  bags = [move.bag] + move.named + if rng.below(8) == 0 { [Bag(rng.below(12))] } else { [] }
  words = "{move.slot + 1} {bags.map(letter).join(" ")}"
  line: Text = match rng.below(66) {
    0 => return Step { client, typed: none }
    1 => "leave"
    2..=5 => "start"
    6..=9 => "pass"
    10..=13 => "skip"
    14..=17 => "hand"
    18..=20 => "look"
    21..=23 => "why {letter(rng.below(12))} in {letter(move.bag)}"
    24..=26 => "hint {Level.all[rng.below(2)].name}"
    27..=34 => "try {words}"
    35..=37 => "history"
    else => "play {words}"
  }

  Step { client, typed: command.parse(line) }
}

// Bots have two names between them, so that a name is often taken, and often there to dismiss.
fn any_bot_step(edit rng: random.Rng, hall: Hall) -> Step {
  clients = hall.clients.keys().sorted()
  name = ["rob", "sam"][rng.below(2)]
  lines = ["bot {name}", "bot {name} easy", "dismiss {name}", "leave"]
  Step { client: clients[rng.below(clients.size)], typed: command.parse(lines[rng.below(4)]) }
}

fn play_at_random(
  seed: Int,
  check: fn(edit random.Rng, Hall, Step, Outcome),
  has_bots: Bool = false,
) {
  var rng = random.new(seed), hall = Hall {}
  for _ in 0..client_count { _ = hall.connect() }
  for _ in 0..250 {
    if rng.below(10) == 0 { _ = tasks.sleep(3m) }
    step = if has_bots and rng.below(5) == 0 {
      any_bot_step(edit rng, hall)
    } else {
      any_step(edit rng, hall)
    }

    outcome = take_step(hall, step)
    check(edit rng, hall, step, outcome)
    hall = outcome.hall
  }
}

test "nothing that a client is sent depends on a rival's hand or on the deck" {
  play_at_random(each(0..8), expect_no_card_given_away, has_bots: each(false, true))
}

// The commands are generated from their type, so this covers a new one as soon as it's declared.
// Each input has many, since a quick run tries only a few inputs. They're typed on copies of the
// hall, or their leaving would end every game early.
test "no command gives a hidden card away, or changes a hand that it shouldn't" (
  seed: Int,
  commands: [Command; 64],
  has_bots: Bool,
) {
  play_at_random(seed, (edit rng, reached, _, _) => {
    if rng.below(4) != 0 { return }
    var hall = copy reached
    clients = hall.clients.keys().sorted()
    for _ in 0..3 {
      typed = commands[rng.below(commands.size)]
      client = clients[rng.below(clients.size)]
      step = Step {
        client,
        typed: if typed is :join(_, room) { :join(Name(name_of(client)), room) } else { typed },
      }

      outcome = take_step(hall, step)
      expect_no_card_given_away(edit rng, hall, step, outcome)
      expect_hands_kept(hall, step, outcome)
      hall = outcome.hall
    }
  }, has_bots)
}

// A bot's move may depend on its hand. So a step that sets one moving has to give nothing away with
// people in the bots' places, and the bots have to be heard just as those people would.
fn expect_no_card_given_away(edit rng: random.Rng, hall: Hall, step: Step, real: Outcome) {
  (staffed, stand_ins) = with_stand_ins(hall)
  staffed_outcome = take_step(staffed, step)
  if stand_ins.any(stand_in => has_turn(staffed_outcome.hall, stand_in)) {
    expect_same_in_disguise(edit rng, staffed, step, staffed_outcome)
    expect_bots_act_as_people(hall, step)
  } else {
    expect_same_in_disguise(edit rng, hall, step, real)
  }
}

// Takes the step again for each client, in a hall where all that's hidden from it is different.
fn expect_same_in_disguise(edit rng: random.Rng, hall: Hall, step: Step, real: Outcome) {
  for viewer, _ in real.heard {
    if not hall.clients.has(viewer) or is_stand_in(viewer) { continue }
    other = take_step(disguised(edit rng, hall, viewer, step, real.is_refused), step)
    expect apart_from_own_hand(other, viewer) == apart_from_own_hand(real, viewer)

    // Nor is a card noted elsewhere in a room, for a later reply to give away.
    expect apart_from_cards(other.hall) == apart_from_cards(real.hall)
  }
}

// Returns the rooms with the same cards in their hands and decks, whatever was there.
fn apart_from_cards(hall: Hall) -> List<Room> {
  var rng = random.new(0)
  hall.rooms.keys().sorted().map(name => {
    room = hall.rooms.at(name)
    Room { ..room, game: room.game.map(game => with_other_secrets(edit rng, game, none, none)) }
  })
}

fn disguised(edit rng: random.Rng, hall: Hall, viewer: Int, step: Step, is_refused: Bool) -> Hall {
  var other = copy hall
  for name in hall.rooms.keys().sorted() {
    game = hall.rooms.at(name).game else continue
    played = if step.typed is some(:play(move)) {
      seat_by_name(game, step.client).map(seat => Played { seat, slot: move.slot, is_refused })
    } else {
      none
    }

    other.rooms.at_to_edit(name).game =
      with_other_secrets(edit rng, game, seat_by_name(game, viewer), played)
  }

  other
}

// What a player is dealt or draws does depend on the deck, so their own hand is blanked out.
fn apart_from_own_hand(outcome: Outcome, viewer: Int) -> Text {
  heard = outcome.heard[viewer]
  game = game_for(outcome.hall, viewer) else return heard
  seat = seat_by_name(game, viewer) else return heard
  heard.replace(view.hand(seat, game.hand(seat)), "(their own hand)")
}

test "only a player's own play or pass changes their hand during a game" {
  play_at_random(
    each(0..40),
    (edit _, hall, step, outcome) => expect_hands_kept(hall, step, outcome),
    has_bots: each(false, true),
  )
}

fn expect_hands_kept(hall: Hall, step: Step, outcome: Outcome) {
  for client in hall.clients.keys() {
    if client == step.client and step.typed is some(:play(_) | :pass) { continue }
    before = game_for(hall, client) else continue
    if before.position.is_over() or game_for(outcome.hall, client) is none { continue }
    expect hand_of(outcome.hall, client) == hand_of(hall, client)
  }
}

// A person who takes a bot's place.
data StandIn { client: Int, name: Text, level: Level }

fn is_stand_in(client: Int) -> Bool { client < 0 }

fn with_stand_ins(hall: Hall) -> (Hall, List<StandIn>) {
  var staffed = copy hall, stand_ins = List<StandIn>()
  for room in hall.rooms.keys().sorted() {
    for at, member in hall.rooms.at(room).members {
      :bot(level) = member.kind else continue
      client = -1 - stand_ins.size
      stand_ins.push(StandIn { client, name: member.name, level })
      staffed.clients.put(client, Client { room: Name(room) })
      staffed.rooms.at_to_edit(room).members[at].kind = :person(client)
    }
  }

  (staffed, stand_ins)
}

fn has_turn(hall: Hall, stand_in: StandIn) -> Bool {
  game = game_for(hall, stand_in.client) else return false
  game.position.mover() is some(seat) and game.position.players[seat].name == stand_in.name
}

test "a bot does just what a person would who typed each hint, and no game waits for one" {
  play_at_random(each(0..24), (edit _, hall, step, _) => {
    if step.typed is not some(:dismiss(_)) { expect_bots_act_as_people(hall, step) }
  }, has_bots: true)
}

fn expect_bots_act_as_people(hall: Hall, step: Step) {
  (staffed, stand_ins) = with_stand_ins(hall)
  real = take_step_with_fixed_shuffle(hall, step)
  var model = take_step_with_fixed_shuffle(staffed, step)
  while stand_ins.first_where(stand_in => has_turn(model.hall, stand_in)) is some(mover) {
    hint = take_step(model.hall, Step { client: mover.client, typed: :hint(mover.level) })
    typed = command.parse(hint.heard[mover.client].lines()[0].trim_prefix("Hint: ")) catch _ {
      panic("a hint can be typed")
    }

    moved = take_step(model.hall, Step { client: mover.client, typed })
    expect not moved.is_refused
    model.hall = moved.hall
    for client, text in moved.heard { model.heard[client].add(text) }
  }

  for client, text in real.heard { expect text == model.heard[client] }
  for name in model.hall.rooms.keys() {
    room = model.hall.rooms.at(name)
    if room.clients().all(is_stand_in) {
      expect not real.hall.rooms.has(name)
    } else {
      expect real.hall.rooms.at(name).game == room.game
      expect real.hall.rooms.at(name).turn_began == room.turn_began
    }
  }
}

fn take_step_with_fixed_shuffle(hall: Hall, step: Step) -> Outcome {
  with Random = FakeRandom { seed: u64(hall.last_client) } { take_step(hall, step) }
}
