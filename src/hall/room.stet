// One room: who is in it, and its game.
part of hall

type Kind = person(client: Int) | bot(Level)

// Someone who joined after a game ended has no seat until the next one.
data Member { kind: Kind, name: Name, seat: Seat? = none }

fn Member.client(self) -> Int? {
  if @kind is :person(client) { client } else { none }
}

// A finished game stays until the next one starts, so that players can still ask about it. Its
// `turn_began` is when it ended.
data Room { members: List<Member> = [], game: Game? = none, turn_began: MonotonicTime }

fn Room.is_playing(self) -> Bool { @game is some(game) and not game.position.is_over() }

fn Room.check_between_games(self) {
  if @is_playing() { fail Refused { reason: "Wait until the game is over." } }
}

fn Room.clients(self) -> List<Int> { @members.filter_map(member => member.client()) }
