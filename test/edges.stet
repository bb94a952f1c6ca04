// Checks what needs a real socket or a real process: a connection that's half closed, and the ways
// that the program can fail to start.
import exec
import net
import ./harness { ask, greeted, receive, server_command, with_server }

// A line that never ends is never carried out.
fn close_partway_through_a_line(port: net.Port) {
  (ann, bob) = (greeted(port), greeted(port))
  _ = ask(ann, "join ann")
  _ = ask(bob, "join bob\nstart")
  ann.add("pass".bytes)
  Net.shutdown(ann)

  var heard = ""
  while heard.count("\n") < 2 { heard.add(receive(bob)) }
  if heard != "ann left.\nThe game is over: bob wins! Type start to play again.\n" {
    panic("bob heard {heard}")
  }

  history = ask(bob, "history")
  if history != "No turn has been taken yet.\n" { panic("bob's history was {history}") }
}

fn check_exit(arguments: [Text], code: Int) {
  ran = exec.run(server_command(arguments), timeout: 30s) catch e { panic("{e}") }
  if ran.code() != code { panic("it exited with {ran.code()}, and not {code}") }
  if not ran.unchecked_output.is_empty() { panic("it wrote {ran.unchecked_output.utf8_lossy()}") }
}

fn start_second_copy(port: net.Port) {
  ann = greeted(port)
  check_exit(["--listen", "127.0.0.1:{port}"], 1)
  _ = ask(ann, "join ann")
  if not ask(greeted(port), "join bob").ends_with("Here now: ann, bob.\n") {
    panic("the first copy didn't go on")
  }
}

fn main() {
  with_server(close_partway_through_a_line)
  check_exit([], 2)
  check_exit(["--listen", "nonsense"], 2)
  with_server(start_second_copy)
}
