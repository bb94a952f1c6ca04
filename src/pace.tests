// Work takes no simulated time, so these commands sleep instead.
import sim

with Line = Permits()

// About the most that three bots take over six moves.
type Cost = Int where 1 <= it <= 300  // in milliseconds

// A busy client either has a flood of lines waiting, or sends each as the last is answered.
data Stranger { cost: Cost, is_flooding: Bool }
type Crowd = List<Stranger> where 1 <= it.size <= 50

// Runs one slow command, and returns how long it had to wait.
fn Pace.time_wait(edit self, backlog: Int, cost: Duration) -> Duration {
  began = Clock.monotonic()
  @schedule(backlog, () => { _ = tasks.sleep(cost) })
  Clock.monotonic() - began - cost
}

// Runs `check` while the crowd keeps the core busy. None of them may wait for over `max_wait`.
fn beside(crowd: [Stranger], max_wait: Duration, check: fn() fails tasks.CancelReason) {
  sim.set_max_delay(0ms)
  tasks.cancel_when(check, () => tasks.each_index(crowd.size, at => {
    var pace = Pace()
    loop {
      backlog = if crowd[at].is_flooding { 25_000 } else { 0 }
      waited = pace.time_wait(backlog, 1ms * crowd[at].cost) catch _ { return }
      expect waited <= max_wait
    }
  }))
}

fn check_player_beside(crowd: [Stranger]) {
  longest = 1ms * (crowd.map(stranger => stranger.cost).max() else panic("there's a crowd"))
  beside(crowd, forever, () => {
    // Those who send one line at a time aren't known to be busy until their fourth.
    if crowd.any(stranger => not stranger.is_flooding) { _ = tasks.sleep(longest * crowd.size * 4) }
    var pace = Pace()
    for _ in 0..5 {
      for _ in 0..3 { expect pace.time_wait("hand\n".size, 10ms) <= longest }
      _ = tasks.sleep(1s)
    }
  })
}

test "a player who pauses now and then waits for only one command of any busy crowd" (
  crowd: Crowd,
) {
  check_player_beside(crowd)
}

test "that holds of the largest and slowest crowd, and of a mixed one" {
  check_player_beside(
    each(
      List.filled(50, Stranger { cost: 300, is_flooding: true }),
      List.filled(50, Stranger { cost: 300, is_flooding: false }),
      [Stranger { cost: 5, is_flooding: false }, Stranger { cost: 6, is_flooding: true }],
    )
  )
}

test "clients who are busy in the same way each wait for the others just once" (
  crowd: Crowd,
  is_flooding: Bool,
) {
  alike = crowd.map(stranger => Stranger { ..stranger, is_flooding })
  round = 1ms * crowd.sum(stranger => stranger.cost)
  beside(alike, round, () => { _ = tasks.sleep(round * 10) })
}

test "a command that's refused gives up its place in line" {
  var pace = Pace()
  for _ in 0..5 {
    expect pace.schedule(0, () => { fail command.Refused { reason: "no" } }) fails command.Refused {
      ..,
    }
  }
}
