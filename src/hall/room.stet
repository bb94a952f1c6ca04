// One room: who is in it, and its game.
part of hall

type Kind = person(client: Int) | bot(Level)

// Someone who joined after a game ended has no seat until the next one.
data Member { kind: Kind, name: Name, seat: Seat? = none }

fn Member.client(self) -> Int? {
  if @kind is :person(client) { client } else { none }
}

data Room { members: List<Member> = [], stage: Stage = :gathering }

// A finished game stays until the next one starts, so that players can still ask about it.
type Stage =
  | gathering
  | playing(game: Game, turn_began: MonotonicTime)
  | finished(game: Game, ended: MonotonicTime)

// The stage of a room whose game has just begun a turn, or has just ended.
fn Stage.new(take game: Game, now: MonotonicTime) -> Stage {
  if game.position.is_over() { :finished(game, now) } else { :playing(game, now) }
}

fn Room.game(self) -> read Game? {
  match @stage {
    :gathering => none
    :playing(game, _) | :finished(game, _) => game
  }
}

fn Room.is_playing(self) -> Bool { @stage is :playing(_, _) }

fn Room.check_between_games(self) {
  if @is_playing() { fail Refused { reason: "Wait until the game is over." } }
}

fn Room.clients(self) -> List<Int> { @members.filter_map(member => member.client()) }

// Returns where this client is among the members.
fn Room.place_of(self, client: Int) -> Size {
  @members.find_where(member => member.client() == client)
    else panic("a client is a member of its room")
}

fn Room.find_seat(self, client: Int) -> Seat? { @members[@place_of(client)].seat }
