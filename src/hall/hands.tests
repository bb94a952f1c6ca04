// Checks that no hidden card is given away, by taking each step again with different ones.
import random
import ../game { Played, with_other_secrets }

test "nothing that a client is sent depends on a rival's hand or on the deck" {
  play_at_random(each(0..8), expect_no_card_given_away, has_bots: each(false, true))
}

// The commands are generated from their type, so this covers a new one as soon as it's declared.
// Each input has many, since a quick run tries only a few inputs.
test "no command gives a hidden card away, or changes a hand that it shouldn't" (
  seed: Int,
  commands: [Command; 64],
  has_bots: Bool,
) {
  type_during_games(seed, commands, (edit rng, hall, step, outcome) => {
    expect_no_card_given_away(edit rng, hall, step, outcome)
    expect_hands_kept(hall, step, outcome)
  }, has_bots)
}

test "only a player's own play or pass changes their hand during a game" {
  play_at_random(
    each(0..40),
    (edit _, hall, step, outcome) => expect_hands_kept(hall, step, outcome),
    has_bots: each(false, true),
  )
}

fn expect_hands_kept(hall: Hall, step: Step, outcome: Outcome) {
  for client in hall.clients.keys() {
    if client == step.client and step.typed is some(:play(_) | :pass) { continue }
    before = game_for(hall, client) else continue
    if before.position.is_over() or game_for(outcome.hall, client) is none { continue }
    expect hand_of(outcome.hall, client) == hand_of(hall, client)
  }
}

// A bot's move may depend on its hand. So a step that sets one moving has to give nothing away with
// people in the bots' places, and bots.tests checks that the bots are heard just as those would be.
fn expect_no_card_given_away(edit rng: random.Rng, hall: Hall, step: Step, real: Outcome) {
  (staffed, stand_ins) = with_stand_ins(hall)
  staffed_outcome = take_step(staffed, step)
  if stand_ins.any(stand_in => has_turn(staffed_outcome.hall, stand_in)) {
    expect_same_in_disguise(edit rng, staffed, step, staffed_outcome)
  } else {
    expect_same_in_disguise(edit rng, hall, step, real)
  }
}

// Takes the step again for each client, in a hall where all that's hidden from it is different.
fn expect_same_in_disguise(edit rng: random.Rng, hall: Hall, step: Step, real: Outcome) {
  for viewer, _ in real.heard {
    if not hall.clients.has(viewer) or is_stand_in(viewer) { continue }
    other = take_step(disguised(edit rng, hall, viewer, step, real.is_refused), step)
    expect apart_from_own_hand(other, viewer) == apart_from_own_hand(real, viewer)

    // Nor is a card noted elsewhere in a room, for a later reply to give away.
    expect apart_from_cards(other.hall) == apart_from_cards(real.hall)
  }
}

// Returns the rooms with the same cards in their hands and decks, whatever was there.
fn apart_from_cards(hall: Hall) -> List<Room> {
  var rng = random.new(0)
  hall.rooms.keys().sorted().map(name => {
    var room = copy hall.rooms.at(name)
    if room.game() is some(game) {
      room.swap_game(with_other_secrets(edit rng, game, none, none))
    }

    room
  })
}

fn disguised(edit rng: random.Rng, hall: Hall, viewer: Int, step: Step, is_refused: Bool) -> Hall {
  var other = copy hall
  for name in hall.rooms.keys().sorted() {
    game = hall.rooms.at(name).game() else continue
    played = if step.typed is some(:play(move)) {
      seat_by_name(game, step.client).map(seat => Played { seat, slot: move.slot, is_refused })
    } else {
      none
    }

    other.rooms.at_to_edit(name)
      .swap_game(with_other_secrets(edit rng, game, seat_by_name(game, viewer), played))
  }

  other
}

// What a player is dealt or draws does depend on the deck, so their own hand is blanked out.
fn apart_from_own_hand(outcome: Outcome, viewer: Int) -> Text {
  heard = outcome.heard[viewer]
  game = game_for(outcome.hall, viewer) else return heard
  seat = seat_by_name(game, viewer) else return heard
  heard.replace(view.hand(seat, game.hand(seat)), "(their own hand)")
}
