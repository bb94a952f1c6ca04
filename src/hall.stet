// The state that all connections share: who is in which room, and what each has yet to be sent.
// A change runs on a draft, so one that's refused, or that panics, leaves the state as it was.
part hall/room, hall/seating, hall/outbox, hall/silence

import shared_state { SharedState, Table, Tx, Visitor }
import tasks
import ./bot { Level }
import ./command { Command, Name, Refused }
import ./game { Foul, Game, Move }
import ./help
import ./position { min_players }
import ./reasoning
import ./shuffle { shuffled_deck }
import ./things { Seat, max_players }
import ./view

const thinking_minutes = 3  // After this long, the others may skip a player's turn.

pub shared port Shared = SharedState<Hall>

data Client { outbox: Outbox = Outbox {}, room: Name? = none }

// A room exists only while it has a person, so the listener's limit on clients bounds both tables.
pub type Hall {
  clients: Table<Int, Client> = Table(),
  rooms: Table<Text, Room> = Table(),
  last_client: Int = 0,
}

fn Hall.visit_tables(edit self, edit visitor: Visitor) {
  @clients.visit(edit visitor)
  @rooms.visit(edit visitor)
}

pub fn new() -> SharedState<Hall> { shared_state.new(Hall {}, Hall.visit_tables) }

// Returns the new client's id.
pub fn Hall.connect(edit self) -> Int {
  @last_client += 1
  @clients.put(@last_client, Client {})
  @last_client
}

pub fn Hall.disconnect(edit self, edit tx: Tx, client: Int) {
  claim if (old @clients).at(client).room is some(room) { @bot_to_move(room) is none }

  if copy @clients.at(client).room is some(room) {
    @leave(edit tx, client, room)
    @move_bots(edit tx, room)
  }

  @clients.remove(client)
}

// The bots move in the same change as the command, so no other command can come between them.
pub fn Hall.run(edit self, edit tx: Tx, client: Int, command: Command) {
  claim before Hall.obey(_, _, asker, asked) { asker == client and asked == command }

  // The client's room isn't left waiting for a bot.
  claim if succeeds and (old @clients).at(client).room is some(name) { @bot_to_move(name) is none }

  room = @clients.at(client).room
  @obey(edit tx, client, command)
  if room is some(name) { @move_bots(edit tx, name) }
}

fn Hall.obey(edit self, edit tx: Tx, client: Int, command: Command) {
  // A client plays, tries cards and passes only from its own seat.
  claim before Game.play(_, seat, _) { is_seat_of(client, seat) }
  claim before Game.preview(_, seat, _) { is_seat_of(client, seat) }
  claim before Game.pass(_, seat) { is_seat_of(client, seat) }

  // A client is shown only its own history, and asking for that changes no room.
  claim before Hall.show_history(_, _, reader) { reader == client }
  claim if command is :history { identical(@rooms, old @rooms) }

  // Only `leave` gives up a place, the client's own, and only `skip` ends a rival's turn.
  claim before Hall.leave(_, _, leaver, _) { leaver == client and command is :leave }
  claim before Hall.skip(_, _, _) { command is :skip }

  match command {
    :join(name, room) => @join(edit tx, client, name, room)
    :seat_bot(name, level) => @seat_bot(edit tx, @room_of(client), name, level)
    :dismiss(name) => @dismiss(edit tx, @room_of(client), name)
    :start => @start(edit tx, @room_of(client))
    :look => {
      position = @game_of(client).position
      @tell(edit tx, client, view.whole_board(position) + view.status(position))
    }
    :history => @show_history(edit tx, client)
    :hand => @show_hand(edit tx, client)
    :play(move) => @play(edit tx, @room_of(client), @game_of(client), @seat_of(client), move)
    :preview(move) => @tell(edit tx, client, preview(@game_of(client), @seat_of(client), move))
    :hint(level) => @hint(edit tx, client, level)
    :pass => @pass(edit tx, @room_of(client), @game_of(client), @seat_of(client))
    :skip => @skip(edit tx, client)
    :why(question) => {
      board = @game_of(client).position.board
      for thing in [question.thing, :bag(question.bag)] {
        if not board.has(thing) {
          fail Refused { reason: "This game has no bag {thing.name()}." }
        }
      }

      @tell(edit tx, client, reasoning.explain(board.work_out(), question))
    }
    :leave => {
      @leave(edit tx, client, @room_of(client))
      @tell(edit tx, client, "You left the room.\n")
    }
    :rules => @tell(edit tx, client, help.rules)
    :help => @tell(edit tx, client, help.commands)
    :quit => {
      @tell(edit tx, client, "Goodbye.\n")
      @clients.at_to_edit(client).outbox.is_last = true
    }
  }
}

fn Hall.room_of(self, client: Int) -> Name {
  @clients.at(client).room else fail Refused { reason: "Join a room first: join NAME [ROOM]" }
}

fn Hall.game_of(self, client: Int) -> Game {
  @rooms.at(@room_of(client)).game else fail Refused { reason: "No game has started. Type: start" }
}

fn Hall.seat_of(self, client: Int) -> Seat {
  @find_seat(client) else fail Refused { reason: "You haven't been dealt in. Type: start" }
}

fn Hall.find_seat(self, client: Int) -> Seat? {
  member = @rooms.at(@room_of(client)).members.first_where(member => member.client() == client)
    else panic("a client is a member of its room")
  member.seat
}

// Whether `seat_of` has given this seat for this client, earlier in the same call.
spec fn is_seat_of(client: Int, seat: Seat) -> Bool {
  any Hall.seat_of(_, asked) returned found { asked == client and found == seat }
}

fn Hall.start(edit self, edit tx: Tx, room_name: Name) {
  edit room = @rooms.at_to_edit(room_name)
  if room.is_playing() { fail Refused { reason: "The game has already started." } }
  if room.members.size < min_players {
    fail Refused { reason: "Wait for another player to join, or type: bot NAME" }
  }

  // With three or four players the early seats win more often, so a rematch moves everyone along.
  // If the first seat's player has left, the others have moved along already.
  if room.members[0].seat == 0 {
    first = room.members.remove(0)
    room.members.push(first)
  }

  for seat, edit member in room.members { member.seat = seat }
  game = Game(room.members.map(member => Text(member.name)), shuffled_deck())
  room.game = game
  @tell_room(edit tx, room_name, "The game begins.\n")
  for member in copy @rooms.at(room_name).members {
    client = member.client() else continue
    if member.seat != game.position.mover() { @show_hand(edit tx, client) }
  }

  @begin_turn(edit tx, room_name, game)
}

fn preview(game: Game, seat: Seat, move: Move) -> Text {
  after = game.preview(seat, move) catch foul { fail refusal(game, foul) }
  view.preview(game.position, after, move.bag)
}

fn Hall.hint(edit self, edit tx: Tx, client: Int, level: Level) {
  // It weighs just the hand at this client's seat, at the level asked for, and tells nobody else.
  claim before bot.choose(_, seat, asked) { is_seat_of(client, seat) and asked == level }
  claim before Hall.tell(_, _, told, _) { told == client }

  // Asking changes no room, and so no game.
  claim identical(@rooms, old @rooms)

  game = @game_of(client)
  if game.position.is_over() { fail refusal(game, :game_over) }
  seat = @seat_of(client)
  @tell(edit tx, client, match bot.choose(game, seat, level) {
    some(move) => "Hint: {view.typed(move)}\n{preview(game, seat, move)}"
    none => "Hint: pass\n"
  })
}

// Takes each bot's turn, up to a person's turn or the game's end.
fn Hall.move_bots(edit self, edit tx: Tx, room_name: Name) {
  claim @bot_to_move(room_name) is none

  // It moves only for a bot whose turn it is, and makes just the move that its level chooses.
  claim before bot.choose(_, seat, level) {
    last Hall.bot_to_move(_, room_name) returned some((seat, level))
  }

  claim before Game.play(game, seat, move) { last bot.choose(game, seat, _) returned some(move) }
  claim before Game.pass(game, seat) { last bot.choose(game, seat, _) returned none }

  while @bot_to_move(room_name) is some((seat, level)) {
    game = @rooms.at(room_name).game else panic("a turn is in a game")
    match bot.choose(game, seat, level) {
      some(move) => @play(edit tx, room_name, game, seat, move)
      none => @pass(edit tx, room_name, game, seat)
    } catch _ {
      panic("a bot's move is legal")
    }
  }
}

// If this room exists and it's a bot's turn there, returns that bot's seat and level.
fn Hall.bot_to_move(self, room_name: Name) -> (Seat, Level)? {
  room = try @rooms.get(room_name)
  seat = try room.game?.position.mover()
  mover = room.members.first_where(member => member.seat == seat) else panic("the mover is here")
  if mover.kind is :bot(level) { (seat, level) } else { none }
}

fn Hall.play(edit self, edit tx: Tx, room_name: Name, take game: Game, seat: Seat, move: Move) {
  before = game.position.board
  game.play(seat, move) catch foul { fail refusal(game, foul) }
  @end_turn(edit tx, room_name, game, view.new_label(before, game.position, move.bag))
}

fn Hall.pass(edit self, edit tx: Tx, room_name: Name, take game: Game, seat: Seat) {
  game.pass(seat) catch foul { fail refusal(game, foul) }
  @end_turn(
    edit tx,
    room_name,
    game,
    "{game.position.players[seat].name} passes, and draws a new hand.\n",
  )
}

fn Hall.skip(edit self, edit tx: Tx, client: Int) {
  var game = @game_of(client)
  room_name = @room_of(client)
  mover = game.position.mover() else fail refusal(game, :game_over)
  name = game.position.players[mover].name
  if Clock.monotonic() - @rooms.at(room_name).turn_began < 1m * thinking_minutes {
    fail Refused { reason: "{name} gets {thinking_minutes} minutes to think." }
  }

  game.skip()
  @end_turn(edit tx, room_name, game, "{name} is skipped.\n")
}

fn refusal(game: Game, foul: Foul) -> Refused { Refused { reason: view.foul(game.position, foul) } }

// Keeps the game as it is after a turn, and tells the room what happened.
fn Hall.end_turn(edit self, edit tx: Tx, room_name: Name, game: Game, news: Str) {
  before = replace(edit @rooms.at_to_edit(room_name).game, game) else panic("a turn is in a game")
  @tell_room(edit tx, room_name, "{news}{view.scoring(before.position, game.position)}")
  @begin_turn(edit tx, room_name, game)
}

// Tells everyone whose turn it is, and shows that player all that they need to choose a move.
fn Hall.begin_turn(edit self, edit tx: Tx, room_name: Name, game: Game) {
  @rooms.at_to_edit(room_name).turn_began = Clock.monotonic()
  for member in copy @rooms.at(room_name).members {
    client = member.client() else continue
    if game.position.mover() is some(seat) and member.seat == seat {
      @tell(edit tx, client, "\n{view.whole_board(game.position)}")
      @show_hand(edit tx, client) catch _ { panic("the mover has a game and a seat") }
    }

    @tell(edit tx, client, view.status(game.position))
  }
}

fn Hall.show_hand(edit self, edit tx: Tx, client: Int) {
  // It reads just the hand at this client's seat, and tells nobody else.
  claim before Game.hand(_, seat) { is_seat_of(client, seat) }
  claim before Hall.tell(_, _, told, _) { told == client }

  game = @game_of(client)
  seat = @seat_of(client)
  @tell(edit tx, client, view.hand(seat, game.hand(seat)))
}

fn Hall.show_history(edit self, edit tx: Tx, client: Int) {
  // It reads the history just as this client's seat may, and tells nobody else.
  claim before Game.history(_, reader) { last Hall.find_seat(_, client) returned reader }
  claim before Hall.tell(_, _, told, _) { told == client }

  // Asking changes no room, and so no game.
  claim identical(@rooms, old @rooms)

  game = @game_of(client)
  @tell(edit tx, client, view.history(game.position, game.history(@find_seat(client))))
}
