// bags --listen HOST:PORT
//
// Serves The Bag of All Bags to line-by-line clients.

import cli
import net
import tasks
import server/listener
import ./bot
import ./game
import ./hall { Shared }
import ./pace { Line, Permits }
import ./privacy  // for its proof
import ./talk

// Only these functions read a hand or a history, or take a turn, and their claims say for whom.
claim never uses game.Game.hand except [hall.Hall.show_hand, bot.choose]
claim never uses game.Game.history except [hall.Hall.show_history]
claim never uses hall.Hall.show_history except [hall.Hall.obey]
claim never uses bot.choose except [hall.Hall.hint, hall.Hall.move_bots]
claim never uses game.Game.play except [hall.Hall.obey, hall.Hall.move_bots]
claim never uses game.Game.preview except [hall.Hall.obey, game.Game.play]
claim never uses game.Game.pass except [hall.Hall.pass]
claim never uses game.Game.skip except [hall.Hall.skip]
claim never uses hall.Hall.pass except [hall.Hall.obey, hall.Hall.move_bots]
claim never uses hall.Hall.skip except [hall.Hall.obey]

data Options is cli.Cli {
  listen: net.Address,  // where players connect
}

// The exit code is 2 for a bad option, and 1 for any other failure.
fn main() {
  Options { listen: address } = cli.read<Options>("bags")
  if not serve(address, talk.options) { tasks.quit(1) }
}

// Serves an empty hall until a shutdown. Returns false if it couldn't listen.
fn serve(address: net.Address, options: listener.Options) -> Bool {
  with Shared = hall.new(), Line = Permits() {
    listener.serve(
      address.host,
      address.port,
      options,
      port => Console.line("listening on {address.line_with_port(port)}"),
      connection => talk.handle_connection(edit connection),
      talk.send_goodbye,
    )
  }
}
