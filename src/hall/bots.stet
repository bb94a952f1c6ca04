// Taking the bots' turns.
part of hall

// Takes each bot's turn, up to a person's turn or the game's end.
fn Hall.move_bots(edit self, edit tx: Tx, room_name: Name) {
  claim @bot_to_move(room_name) is none

  // It moves only for a bot whose turn it is, and makes just the move that its level chooses.
  claim before bot.choose(_, seat, level) {
    last Hall.bot_to_move(_, room_name) returned some((seat, level))
  }

  claim before Game.play(game, seat, move) { last bot.choose(game, seat, _) returned some(move) }
  claim before Game.pass(game, seat) { last bot.choose(game, seat, _) returned none }

  while @bot_to_move(room_name) is some((seat, level)) {
    game = @rooms.at(room_name).game() else panic("a turn is in a game")
    match bot.choose(game, seat, level) {
      some(move) => @play(edit tx, room_name, game, seat, move)
      none => @pass(edit tx, room_name, game, seat)
    } catch _ {
      panic("a bot's move is legal")
    }
  }
}

// If this room exists and it's a bot's turn there, returns that bot's seat and level.
fn Hall.bot_to_move(self, room_name: Name) -> (Seat, Level)? {
  room = try @rooms.get(room_name)
  seat = try room.game()?.position.mover()
  mover = room.members.first_where(member => member.seat == seat) else panic("the mover is here")
  if mover.kind is :bot(level) { (seat, level) } else { none }
}
