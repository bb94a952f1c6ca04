// The replies that come from a client's own hand, which nobody else may hear.
part of hall

fn Hall.show_hand(edit self, edit tx: Tx, client: Int) {
  // It reads just the hand at this client's seat, and tells nobody else.
  claim before Game.hand(_, seat) { is_seat_of(client, seat) }
  claim before Hall.tell(_, _, told, _) { told == client }

  game = @game_of(client)
  seat = @seat_of(client)
  @tell(edit tx, client, view.hand(seat, game.hand(seat)))
}

fn preview(game: Game, seat: Seat, move: Move) -> Text {
  after = game.preview(seat, move) catch foul { fail refusal(game, foul) }
  view.preview(game.position, after, move.bag)
}

fn Hall.hint(edit self, edit tx: Tx, client: Int, level: Level) {
  // It weighs just the hand at this client's seat, at the level asked for, and tells nobody else.
  claim before bot.choose(_, seat, asked) { is_seat_of(client, seat) and asked == level }
  claim before Hall.tell(_, _, told, _) { told == client }

  // Asking changes no room, and so no game.
  claim identical(@rooms, old @rooms)

  game = @game_of(client)
  if game.position.is_over() { fail refusal(game, :game_over) }
  seat = @seat_of(client)
  @tell(edit tx, client, match bot.choose(game, seat, level) {
    some(move) => "Hint: {view.typed(move)}\n{preview(game, seat, move)}"
    none => "Hint: pass\n"
  })
}
