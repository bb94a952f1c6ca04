// Runs the checks that time the built server. Scripts run side by side, so these share one, to keep
// either from slowing the other down.
import ./games
import ./newcomers

fn main() {
  games.check()
  newcomers.check()
}
