// The state that all connections share: who is in which room, and what each has yet to be sent.
// A change runs on a draft, so one that's refused, or that panics, leaves the state as it was.
part hall/room
part hall/seating
part hall/moves
part hall/bots
part hall/hands
part hall/questions
part hall/outbox
part hall/silence

import shared_state { SharedState, Table, Tx, Visitor }
import tasks
import ./board { Question }
import ./bot { Level }
import ./command { Command, Name, Refused }
import ./game { Foul, Game, Move }
import ./help
import ./position { min_players }
import ./reasoning
import ./shuffle { shuffled_deck }
import ./things { Seat, max_players }
import ./view

pub shared port Shared = SharedState<Hall>

data Client { outbox: Outbox = Outbox {}, room: Name? = none }

// A room exists only while it has a person, so the listener's limit on clients bounds both tables.
pub type Hall {
  clients: Table<Int, Client> = Table(),
  rooms: Table<Text, Room> = Table(),
  last_client: Int = 0,
}

fn Hall.visit_tables(edit self, edit visitor: Visitor) {
  @clients.visit(edit visitor)
  @rooms.visit(edit visitor)
}

pub fn new() -> SharedState<Hall> { shared_state.new(Hall {}, Hall.visit_tables) }

// Returns the new client's id.
pub fn Hall.connect(edit self) -> Int {
  @last_client += 1
  @clients.put(@last_client, Client {})
  @last_client
}

pub fn Hall.disconnect(edit self, edit tx: Tx, client: Int) {
  claim if (old @clients).at(client).room is some(room) { @bot_to_move(room) is none }

  if copy @clients.at(client).room is some(room) {
    @leave(edit tx, client, room)
    @move_bots(edit tx, room)
  }

  @clients.remove(client)
}

// The bots move in the same change as the command, so no other command can come between them.
pub fn Hall.obey_and_move_bots(edit self, edit tx: Tx, client: Int, command: Command) {
  claim before Hall.obey(_, _, asker, asked) { asker == client and asked == command }

  // The client's room isn't left waiting for a bot.
  claim if succeeds and (old @clients).at(client).room is some(name) { @bot_to_move(name) is none }

  room = @clients.at(client).room
  @obey(edit tx, client, command)
  if room is some(name) { @move_bots(edit tx, name) }
}

fn Hall.obey(edit self, edit tx: Tx, client: Int, command: Command) {
  // A client plays, tries cards and passes only from its own seat.
  claim before Game.play(_, seat, _) { is_seat_of(client, seat) }
  claim before Game.preview(_, seat, _) { is_seat_of(client, seat) }
  claim before Game.pass(_, seat) { is_seat_of(client, seat) }

  // A client is shown only its own history, and asking for that changes no room.
  claim before Hall.show_history(_, _, reader) { reader == client }
  claim if command is :history { identical(@rooms, old @rooms) }

  // Only `leave` gives up a place, the client's own, and only `skip` ends a rival's turn.
  claim before Hall.leave(_, _, leaver, _) { leaver == client and command is :leave }
  claim before Hall.skip(_, _, _) { command is :skip }

  match command {
    :join(name, room) => @join(edit tx, client, name, room)
    :seat_bot(name, level) => @seat_bot(edit tx, @room_of(client), name, level)
    :dismiss(name) => @dismiss(edit tx, @room_of(client), name)
    :start => @start(edit tx, @room_of(client))
    :look => @show_board(edit tx, client)
    :history => @show_history(edit tx, client)
    :hand => @show_hand(edit tx, client)
    :play(move) => @play(edit tx, @room_of(client), @game_of(client), @seat_of(client), move)
    :preview(move) => @tell(edit tx, client, preview(@game_of(client), @seat_of(client), move))
    :hint(level) => @hint(edit tx, client, level)
    :pass => @pass(edit tx, @room_of(client), @game_of(client), @seat_of(client))
    :skip => @skip(edit tx, client)
    :why(question) => @show_reasoning(edit tx, client, question)
    :leave => {
      @leave(edit tx, client, @room_of(client))
      @tell(edit tx, client, "You left the room.\n")
    }
    :rules => @tell(edit tx, client, help.rules)
    :help => @tell(edit tx, client, help.commands)
    :quit => @say_goodbye(edit tx, client)
  }
}

fn Hall.room_of(self, client: Int) -> Name {
  @clients.at(client).room else fail Refused { reason: "Join a room first: join NAME [ROOM]" }
}

fn Hall.game_of(self, client: Int) -> Game {
  @rooms.at(@room_of(client)).game()
    else fail Refused { reason: "No game has started. Type: start" }
}

fn Hall.seat_of(self, client: Int) -> Seat {
  @find_seat(client) else fail Refused { reason: "You haven't been dealt in. Type: start" }
}

fn Hall.find_seat(self, client: Int) -> Seat? { @rooms.at(@room_of(client)).find_seat(client) }

// Whether `seat_of` has given this seat for this client, earlier in the same call.
spec fn is_seat_of(client: Int, seat: Seat) -> Bool {
  any Hall.seat_of(_, asked) returned found { asked == client and found == seat }
}
