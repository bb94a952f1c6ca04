// Starting a game, taking its turns, and telling the room about them.
part of hall

const thinking_minutes = 3  // After this long, the others may skip a player's turn.

fn Hall.start(edit self, edit tx: Tx, room_name: Name) {
  edit room = @rooms.at_to_edit(room_name)
  if room.is_playing() { fail Refused { reason: "The game has already started." } }
  if room.members.size < min_players {
    fail Refused { reason: "Wait for another player to join, or type: bot NAME" }
  }

  // With three or four players the early seats win more often, so a rematch moves everyone along.
  // If the first seat's player has left, the others have moved along already.
  if room.members[0].seat == 0 {
    first = room.members.remove(0)
    room.members.push(first)
  }

  for seat, edit member in room.members { member.seat = seat }
  game = Game(room.members.map(member => Text(member.name)), shuffled_deck())
  room.stage = Stage(game, Clock.monotonic())
  @tell_room(edit tx, room_name, "The game begins.\n")
  for member in copy @rooms.at(room_name).members {
    client = member.client() else continue
    if member.seat != game.position.mover() { @show_hand(edit tx, client) }
  }

  @announce_turn(edit tx, room_name, game)
}

fn Hall.play(edit self, edit tx: Tx, room_name: Name, take game: Game, seat: Seat, move: Move) {
  before = game.position.board
  game.play(seat, move) catch foul { fail refusal(game, foul) }
  @end_turn(edit tx, room_name, game, view.new_label(before, game.position, move.bag))
}

fn Hall.pass(edit self, edit tx: Tx, room_name: Name, take game: Game, seat: Seat) {
  game.pass(seat) catch foul { fail refusal(game, foul) }
  @end_turn(
    edit tx,
    room_name,
    game,
    "{game.position.players[seat].name} passes, and draws a new hand.\n",
  )
}

fn Hall.skip(edit self, edit tx: Tx, client: Int) {
  var game = @game_of(client)
  room_name = @room_of(client)
  :playing(_, turn_began) = @rooms.at(room_name).stage else fail refusal(game, :game_over)
  mover = game.position.mover() else panic("a game that's on has a mover")
  name = game.position.players[mover].name
  if Clock.monotonic() - turn_began < 1m * thinking_minutes {
    fail Refused { reason: "{name} gets {thinking_minutes} minutes to think." }
  }

  game.skip()
  @end_turn(edit tx, room_name, game, "{name} is skipped.\n")
}

// Takes a player out of the room's game, if that's still on.
fn Hall.forfeit(edit self, edit tx: Tx, room_name: Name, seat: Seat) {
  :playing(before, turn_began) = @rooms.at(room_name).stage else return
  had_turn = before.position.mover() == seat
  var game = copy before
  game.leave(seat)

  // Someone else's turn goes on, and so does its clock, unless they're now the last player left.
  if had_turn or game.position.is_over() {
    @end_turn(edit tx, room_name, game, "")
  } else {
    @rooms.at_to_edit(room_name).stage = :playing(game, turn_began)
  }
}

fn refusal(game: Game, foul: Foul) -> Refused { Refused { reason: view.foul(game.position, foul) } }

// Keeps the game as it is after a turn, and tells the room what happened.
fn Hall.end_turn(edit self, edit tx: Tx, room_name: Name, game: Game, news: Str) {
  ended = replace(edit @rooms.at_to_edit(room_name).stage, Stage(game, Clock.monotonic()))
  :playing(before, _) = ended else panic("a turn is in a game")
  @tell_room(edit tx, room_name, "{news}{view.scoring(before.position, game.position)}")
  @announce_turn(edit tx, room_name, game)
}

// Tells everyone whose turn it is, and shows that player all that they need to choose a move.
fn Hall.announce_turn(edit self, edit tx: Tx, room_name: Name, game: Game) {
  for member in copy @rooms.at(room_name).members {
    client = member.client() else continue
    if game.position.mover() is some(seat) and member.seat == seat {
      @tell(edit tx, client, "\n{view.whole_board(game.position)}")
      @show_hand(edit tx, client) catch _ { panic("the mover has a game and a seat") }
    }

    @tell(edit tx, client, view.status(game.position))
  }
}
