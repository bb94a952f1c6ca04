test "whoever comes and goes between games, those who stay move up, and the leader goes last" {
  play_at_random(each(0..40), (edit _, hall, step, outcome) => {
    if step.typed is not some(:start) or outcome.is_refused { return }
    name = hall.clients.at(step.client).room else panic("a game starts in a room")
    game = outcome.hall.rooms.at(name).game() else panic("it started")

    // Each member's place in line. Those who had no seat wait in the order that they joined.
    members = hall.rooms.at(name).members
    in_line = members.sorted_by(member => match member.seat {
      some(0) => max_players + 1
      some(seat) => Int(seat)
      none => max_players
    })

    expect game.position.players.map(player => player.name)
      == in_line.map(member => Text(member.name))
  }, has_bots: each(false, true))
}
