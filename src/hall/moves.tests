// Compares the hall with a game that's played without it.
import ../cards

test "a client changes only its own game, from its own seat, and only its room hears" {
  play_at_random(each(0..40), (edit _, hall, step, outcome) => {
    expect_seats_match_names(outcome.hall)
    parsed = step.typed else Command.leave
    is_private =
      outcome.is_refused or parsed is :look | :history | :hand | :preview(_) | :hint(_) | :why(_)
    room = hall.clients.at(step.client).room else outcome.hall.clients.get(step.client)?.room
    for client in hall.clients.keys().filter(client => client != step.client) {
      is_told = not is_private and room is not none and hall.clients.at(client).room == room
      expect (outcome.heard[client] != "") == is_told
    }

    for name in hall.rooms.keys() {
      if is_private or name != room { expect outcome.hall.rooms.get(name) == hall.rooms.get(name) }
    }

    // During a game, the hall does just what the game alone would for that seat.
    if room is some(name) and hall.rooms.get(name) is some(before) and before.is_playing() {
      expected = game_after(before, step.client, parsed)
      expect outcome.is_refused == (expected is none)
      after = outcome.hall.rooms.at(name)
      expect if expected is some(game) { after.game() == game } else { after == before }
    }
  })
}

// Returns none if the command should be refused.
fn game_after(room: Room, client: Int, parsed: Command) -> Game? {
  :playing(before, turn_began) = room.stage else panic("the game is on")
  var game = copy before
  seat = try seat_by_name(game, client)
  match parsed {
    :play(move) => game.play(seat, move) catch _ { return none }
    :preview(move) => _ = game.preview(seat, move) catch _ { return none }
    :pass => game.pass(seat) catch _ { return none }
    :skip if game.position.is_over() or Clock.monotonic() - turn_began < 3m => return none
    :skip => game.skip()
    :leave => game.leave(seat)
    :why(question) => if not game.position.board.has(question.thing) { return none }
    :join(_, _) | :seat_bot(_, _) | :dismiss(_) | :start => return none
    :look | :history | :hand | :hint(_) | :rules | :help | :quit => {}
  }

  game
}

// During a game, those in the room are just the players who haven't left, each at their own seat.
fn expect_seats_match_names(hall: Hall) {
  for name in hall.rooms.keys() {
    room = hall.rooms.at(name)
    expect room.clients().sorted()
      == hall.clients.keys_where((_, client) => client.room == name).sorted()

    game = room.game() else continue
    expect room.is_playing() != game.position.is_over()
    for member in room.members {
      if member.seat is some(seat) {
        expect seat == seat_by_name(game, member.client() else continue)
      }
    }

    if room.is_playing() {
      here = game.position.players.filter(player => not player.has_left)
      expect room.members.map(member => Text(member.name)) == here.map(player => player.name)
    }
  }
}

// Returns the hall after these steps, in a game for two that's dealt from an unshuffled deck.
fn after_steps(steps: [Step]) -> Hall {
  var hall = Hall {}
  for _ in 0..2 {
    client = hall.connect()
    hall = take_step(hall, Step { client, typed: :join(Name(name_of(client)), "main") }).hall
  }

  hall = take_step(hall, Step { client: 1, typed: :start }).hall
  hall.rooms.at_to_edit("main").swap_game(Game([name_of(1), name_of(2)], cards.full_deck()))
  _ = tasks.sleep(3m)
  for step in steps { hall = take_step(hall, step).hall }
  hall
}

test "a skip takes no card from the deck" {
  skipped = after_steps([Step { client: 2, typed: :skip }, Step { client: 2, typed: :pass }])
  passed = after_steps([Step { client: 1, typed: :pass }])
  expect hand_of(skipped, 2) == hand_of(passed, 1)
  expect hand_of(passed, 1) == cards.full_deck()[10..15]
}
