// bags --listen HOST:PORT
//
// Serves The Bag of All Bags to line-by-line clients.

import cli
import net
import semaphore { Semaphore }
import tasks
import server/listener
import ./bot
import ./game
import ./hall { Shared }
import ./pace { Busy, Core }
import ./privacy  // for its proof
import ./talk

// Only these functions read a hand or a history, or take a turn, and their claims say for whom.
claim never uses game.Game.hand except [hall.Hall.show_hand, bot.choose]
claim never uses game.Game.history except [hall.Hall.show_history]
claim never uses hall.Hall.show_history except [hall.Hall.obey]
claim never uses bot.choose except [hall.Hall.hint, hall.Hall.move_bots]
claim never uses game.Game.play except [hall.Hall.obey, hall.Hall.move_bots]
claim never uses game.Game.preview except [hall.Hall.obey, game.Game.play]
claim never uses game.Game.pass except [hall.Hall.pass]
claim never uses game.Game.skip except [hall.Hall.skip]
claim never uses hall.Hall.pass except [hall.Hall.obey, hall.Hall.move_bots]
claim never uses hall.Hall.skip except [hall.Hall.obey]

data Options is cli.Cli {
  listen: net.Address,  // where players connect
}

// The exit code is 2 for a bad option, and 1 for any other failure.
fn main() {
  Options { listen: address } = cli.read<Options>("bags")
  with Shared = hall.new(), Core = Semaphore(1), Busy = Semaphore(1) {
    has_listened = listener.serve(
      address.host,
      address.port,
      talk.options,
      port => Console.line("listening on {address.line_with_port(port)}"),
      connection => talk.handle_connection(edit connection),
      talk.send_goodbye,
    )
    if not has_listened { tasks.quit(1) }
  }
}
