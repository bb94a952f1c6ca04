// The questions that anyone in a room may ask about its game, even without a seat.
part of hall

fn Hall.show_board(edit self, edit tx: Tx, client: Int) {
  position = @game_of(client).position
  @tell(edit tx, client, view.whole_board(position) + view.status(position))
}

fn Hall.show_reasoning(edit self, edit tx: Tx, client: Int, question: Question) {
  board = @game_of(client).position.board
  for thing in [question.thing, :bag(question.bag)] {
    if not board.has(thing) {
      fail Refused { reason: "This game has no bag {thing.name()}." }
    }
  }

  @tell(edit tx, client, reasoning.explain(board.work_out(), question))
}

fn Hall.show_history(edit self, edit tx: Tx, client: Int) {
  // It reads the history just as this client's seat may, and tells nobody else.
  claim before Game.history(_, reader) { last Hall.find_seat(_, client) returned reader }
  claim before Hall.tell(_, _, told, _) { told == client }

  // Asking changes no room, and so no game.
  claim identical(@rooms, old @rooms)

  game = @game_of(client)
  @tell(edit tx, client, view.history(game.position, game.history(@find_seat(client))))
}
