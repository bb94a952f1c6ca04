// How people and bots come into a room, and go out of it.
part of hall

fn Hall.join(edit self, edit tx: Tx, client: Int, name: Name, room_name: Name) {
  if @clients.at(client).room is some(current) {
    fail Refused { reason: "You're already in room {current}." }
  }

  edit room = @rooms.get_or_insert(room_name, Room {})
  if room.is_playing() {
    fail Refused { reason: "Room {room_name} is in a game. Name another: join {name} ROOM" }
  }

  if room.members.size >= max_players {
    fail Refused { reason: "Room {room_name} is full. Name another: join {name} ROOM" }
  }

  @clients.at_to_edit(client).room = room_name
  @admit(edit tx, room_name, Member { kind: :person(client), name })
}

fn Hall.seat_bot(edit self, edit tx: Tx, room_name: Name, name: Name, level: Level) {
  room = @rooms.at(room_name)
  room.check_between_games()
  if room.members.size >= max_players { fail Refused { reason: "Room {room_name} is full." } }
  @admit(edit tx, room_name, Member { kind: :bot(level), name })
}

fn Hall.admit(edit self, edit tx: Tx, room_name: Name, newcomer: Member) {
  edit room = @rooms.at_to_edit(room_name)
  if room.members.any(member => member.name == newcomer.name) {
    fail Refused { reason: "Somebody in room {room_name} already has that name." }
  }

  room.members.push(newcomer)
  names = room.members.map(member => member.name).join(", ")
  note = if newcomer.kind is :bot(level) { " ({level.name} bot)" } else { "" }
  @tell_room(
    edit tx,
    room_name,
    "{newcomer.name}{note} joined room {room_name}. Here now: {names}.\n",
  )
}

fn Hall.dismiss(edit self, edit tx: Tx, room_name: Name, name: Name) {
  edit room = @rooms.at_to_edit(room_name)
  room.check_between_games()
  at = room.members.find_where(member => member.name == name and member.kind is :bot(_))
    else fail Refused { reason: "No bot here has that name." }
  room.members.remove(at)
  @tell_room(edit tx, room_name, "{name} left.\n")
}

fn Hall.leave(edit self, edit tx: Tx, client: Int, room_name: Name) {
  @clients.at_to_edit(client).room = none
  edit room = @rooms.at_to_edit(room_name)
  leaver = room.members.remove(room.place_of(client))
  if room.clients().is_empty() { return @rooms.remove(room_name) }
  @tell_room(edit tx, room_name, "{leaver.name} left.\n")
  if leaver.seat is some(seat) { @forfeit(edit tx, room_name, seat) }
}
