// Drives the hall for the tests in hall/. Six clients type at random, in two rooms, and a test
// checks each step against what it may do.
import random
import ./cards
import ./helpers { any_move }
import ./things { Bag, letter }

const client_count = 6

// A command that a client types. With none, its connection drops, and it connects again.
data Step { client: Int, typed: Command? }

// What came of a step. `heard` is what each client was sent, by its id.
data Outcome { hall: Hall, is_refused: Bool, heard: Map<Int, Text> }

// Does what talk.stet does with a command, on a draft of the hall.
fn take_step(hall: Hall, step: Step) -> Outcome {
  var draft = copy hall, tx = Tx.for_test(), is_refused = false
  if step.typed is some(typed) {
    draft.obey_and_move_bots(edit tx, step.client, typed) catch refused {
      draft = copy hall
      draft.refuse(edit tx, step.client, refused)
      is_refused = true
    }
  } else {
    draft.disconnect(edit tx, step.client)
    _ = draft.connect()
  }

  var heard = Map<Int, Text>()
  for client in draft.clients.keys() { heard[client] = draft.take_outbox(client).text }
  Outcome { hall: draft, is_refused, heard }
}

fn game_for(hall: Hall, client: Int) -> Game? {
  hall.rooms.at(try hall.clients.get(client)?.room).game()
}

// Puts another game in the place of the room's, and leaves its clock alone.
fn Room.swap_game(edit self, take game: Game) {
  @stage = match @stage {
    :gathering => panic("the room has a game")
    :playing(_, turn_began) => :playing(game, turn_began)
    :finished(_, ended) => :finished(game, ended)
  }
}

fn name_of(client: Int) -> Text { "p{client}" }

// This goes by the names that players see, and not by the seats that the hall keeps.
fn seat_by_name(game: Game, client: Int) -> Seat? {
  game.position.players.find_where(player => player.name == name_of(client)).map(seat => Seat(seat))
}

fn hand_of(hall: Hall, client: Int) -> List<cards.Card>? {
  game = try game_for(hall, client)
  copy game.hand(try seat_by_name(game, client))
}

// How often a client who has a game does each thing. Plays are the most common, since many are
// refused, and tries come next, since they read a hand. Going is rare, so that games get to their
// end.
table Intent | weight: Size {
  drop       | 1
  leave      | 1
  start      | 4
  pass       | 4
  skip       | 4
  hand       | 4
  look       | 3
  why        | 3
  hint       | 3
  preview    | 8
  history    | 3
  play       | 28
}

const weighted_intents: List<Intent> =
  Intent.all.flat_map(intent => List.filled(intent.weight, intent))

// A client with no game mostly tries to join one. In a game, half the steps go to the mover.
fn any_step(edit rng: random.Rng, hall: Hall) -> Step {
  clients = hall.clients.keys().sorted()
  var client = clients[rng.below(clients.size)]
  game = game_for(hall, client) else {
    room = if rng.below(4) == 0 { "attic" } else { "main" }
    lines = ["join {name_of(client)} {room}", "start", "hand", "look", "pass", "try 1 A"]
    line = lines[if rng.below(2) == 0 { 0 } else { rng.below(lines.size) }]
    return Step { client, typed: command.parse(line) }
  }

  if game.position.mover() is some(mover) and rng.below(2) == 0 {
    client = clients.first_where(other => name_of(other) == game.position.players[mover].name)
      else panic("the game waits for someone who has gone")
  }

  // Some moves are another seat's, or have a blank too many.
  own = seat_by_name(game, client) else 0
  move = any_move(
    edit rng,
    game,
    if rng.below(5) == 0 { rng.below(game.position.players.size) } else { own },
  )
  bags = [move.bag] + move.named + if rng.below(8) == 0 { [Bag(rng.below(12))] } else { [] }
  words = "{move.slot + 1} {bags.map(letter).join(" ")}"
  intent = weighted_intents[rng.below(weighted_intents.size)]
  line: Text = match intent {
    :drop => return Step { client, typed: none }
    :leave | :start | :pass | :skip | :hand | :look | :history => intent.name
    :why => "why {letter(rng.below(12))} in {letter(move.bag)}"
    :hint => "hint {Level.all[rng.below(2)].name}"
    :preview => "try {words}"
    :play => "play {words}"
  }

  Step { client, typed: command.parse(line) }
}

// Bots have two names between them, so that a name is often taken, and often there to dismiss.
fn any_bot_step(edit rng: random.Rng, hall: Hall) -> Step {
  clients = hall.clients.keys().sorted()
  name = ["rob", "sam"][rng.below(2)]
  lines = ["bot {name}", "bot {name} easy", "dismiss {name}", "leave"]
  Step { client: clients[rng.below(clients.size)], typed: command.parse(lines[rng.below(4)]) }
}

fn play_at_random(
  seed: Int,
  check: fn(edit random.Rng, Hall, Step, Outcome),
  has_bots: Bool = false,
) {
  var rng = random.new(seed), hall = Hall {}
  for _ in 0..client_count { _ = hall.connect() }
  for _ in 0..250 {
    if rng.below(10) == 0 { _ = tasks.sleep(3m) }
    step = if has_bots and rng.below(5) == 0 {
      any_bot_step(edit rng, hall)
    } else {
      any_step(edit rng, hall)
    }

    outcome = take_step(hall, step)
    check(edit rng, hall, step, outcome)
    hall = outcome.hall
  }
}

// Types these commands at many points in random games, and checks those steps alone. They're typed
// on copies of the hall, or their leaving would end every game early.
fn type_during_games(
  seed: Int,
  commands: [Command],
  check: fn(edit random.Rng, Hall, Step, Outcome),
  has_bots: Bool,
) {
  play_at_random(seed, (edit rng, reached, _, _) => {
    if rng.below(4) != 0 { return }
    var hall = copy reached
    clients = hall.clients.keys().sorted()
    for _ in 0..3 {
      typed = commands[rng.below(commands.size)]
      client = clients[rng.below(clients.size)]
      step = Step {
        client,
        typed: if typed is :join(_, room) { :join(Name(name_of(client)), room) } else { typed },
      }

      outcome = take_step(hall, step)
      check(edit rng, hall, step, outcome)
      hall = outcome.hall
    }
  }, has_bots)
}

// A person who takes a bot's place.
data StandIn { client: Int, name: Text, level: Level }

fn is_stand_in(client: Int) -> Bool { client < 0 }

fn with_stand_ins(hall: Hall) -> (Hall, List<StandIn>) {
  var staffed = copy hall, stand_ins = List<StandIn>()
  for room in hall.rooms.keys().sorted() {
    for at, member in hall.rooms.at(room).members {
      :bot(level) = member.kind else continue
      client = -1 - stand_ins.size
      stand_ins.push(StandIn { client, name: member.name, level })
      staffed.clients.put(client, Client { room: Name(room) })
      staffed.rooms.at_to_edit(room).members[at].kind = :person(client)
    }
  }

  (staffed, stand_ins)
}

fn has_turn(hall: Hall, stand_in: StandIn) -> Bool {
  game = game_for(hall, stand_in.client) else return false
  game.position.mover() is some(seat) and game.position.players[seat].name == stand_in.name
}
