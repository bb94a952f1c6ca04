// Compares bots with people in their places, who ask for a hint on each turn and type it.
import clock { FakeRandom }

test "a bot does just what a person would who typed each hint, and no game waits for one" {
  play_at_random(
    each(0..32),
    (edit _, hall, step, _) => expect_bots_act_as_people(hall, step),
    has_bots: true,
  )
}

test "bots act as people would, whatever command sets them moving" (
  seed: Int,
  commands: [Command; 64],
) {
  type_during_games(
    seed,
    commands,
    (edit _, hall, step, _) => expect_bots_act_as_people(hall, step),
    has_bots: true,
  )
}

fn expect_bots_act_as_people(hall: Hall, step: Step) {
  if step.typed is some(:dismiss(_)) { return }  // A person can't be dismissed.

  (staffed, stand_ins) = with_stand_ins(hall)
  real = take_step_with_fixed_shuffle(hall, step)
  var model = take_step_with_fixed_shuffle(staffed, step)
  while stand_ins.first_where(stand_in => has_turn(model.hall, stand_in)) is some(mover) {
    hint = take_step(model.hall, Step { client: mover.client, typed: :hint(mover.level) })
    typed = command.parse(hint.heard[mover.client].lines()[0].trim_prefix("Hint: ")) catch _ {
      panic("a hint can be typed")
    }

    moved = take_step(model.hall, Step { client: mover.client, typed })
    expect not moved.is_refused
    model.hall = moved.hall
    for client, text in moved.heard { model.heard[client].add(text) }
  }

  for client, text in real.heard { expect text == model.heard[client] }
  for name in model.hall.rooms.keys() {
    room = model.hall.rooms.at(name)
    if room.clients().all(is_stand_in) {
      expect not real.hall.rooms.has(name)
    } else {
      expect real.hall.rooms.at(name).stage == room.stage
    }
  }
}

fn take_step_with_fixed_shuffle(hall: Hall, step: Step) -> Outcome {
  with Random = FakeRandom { seed: u64(hall.last_client) } { take_step(hall, step) }
}
