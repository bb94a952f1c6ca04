import ./game { Move }
import ./helpers { stacked }

test "the board shows each label, what it collects and what that's worth" {
  var game = stacked(2, [:outside, :inside, :inside, :inside, :inside, :non_self_holders])
  game.play(0, Move { slot: 0, bag: 1, named: [3] })
  game.play(1, Move { slot: 0, bag: 3 })
  expect whole_board(game.position) == """
    ann: 7 points, +7 a round as things stand
      A (red)   no label
      B (green) "everything not in D" +7
                  in: all the trinkets
                  unsettled: B, D
      C (blue)  no label
    bob: 6 points, +6 a round as things stand
      D (red)   "every bag that doesn't hold itself" +6
                  in: A, C, E, F
                  unsettled: B, D
      E (green) no label
      F (blue)  no label

    """
  expect status(game.position) == "Round 2 of 6: it's bob's turn.\n"
}

test "a long list is wrapped" {
  expect listing("in", things.in_play(2)[1..]) == """
                  in: red-coin, red-bell, green-key, green-coin, green-bell,
                    blue-key, blue-coin, blue-bell, A, B

    """
}

test "a label that tangles a rival is previewed, announced and scored" {
  var game = stacked(2, [:outside, :inside, :inside, :inside, :inside, :inside])
  game.play(0, Move { slot: 0, bag: 0, named: [3] })
  move = Move { slot: 0, bag: 3, named: [0] }
  expect preview(game.position, game.preview(1, move), 3) == """
    If you played that:
      A (red)   "everything not in D" -15
                  unsettled: all the trinkets, A, B, C, D, E, F
      D (red)   "everything in A" -15
                  unsettled: all the trinkets, A, B, C, D, E, F
    ann's total a round goes from +21 to -15.
    bob's total a round goes from +0 to -15.

    """

  before = copy game.position
  game.play(1, move)
  expect new_label(before.board, game.position, 3) + scoring(before, game.position) == """
    bob labels D "everything in A".
      ann's A goes from +21 to -15, with 15 unsettled.
      bob's D goes from +0 to -15, with 15 unsettled.
    Round 1 is scored.
      ann scores -15, and has -15 points.
      bob scores -15, and has -15 points.

    """
}
