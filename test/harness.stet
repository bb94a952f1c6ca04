// What the scripts share: starting the built server, and talking to it.
import error
import exec
import net
import settings
import unix

// Replies have no end mark, so each request is followed by a line whose refusal serves as one.
const end_mark = "! That isn't a command. For a list, type: help\n"

// The command that runs the built server.
pub fn server_command(arguments: [Text]) -> Command {
  exec.any_program(Env.get("PROGRAM") else panic("PROGRAM isn't set"), arguments)
}

// Runs `work` on a fresh copy of the server.
pub fn with_server(environment: List<exec.EnvVar> = [], work: fn(net.Port) fails error.Error) {
  port = settings.port("PORT") else panic("PORT isn't set")
  command = server_command(["--listen", "127.0.0.1:{port}"])
  options = exec.Start { output: :pipe, error: :inherit, settings: environment }
  :started(server) = exec.start(command, options) else panic("the server didn't start")
  if Exec.stream(server, :output)?.next() is none { panic("the server didn't start") }

  work(port)

  // On Windows, :term is a kill.
  stopped = exec.stop(server, :term, 10s)
  if stopped is not :exited(0) and Process.system() is not :windows {
    panic("the server didn't stop cleanly")
  }
}

// Returns whatever the server sends next.
pub fn receive(client: net.Conn) -> Text {
  (client.next() else panic("the server hung up")).utf8_lossy()
}

// Reads a new connection's greeting. Returns false if it was told just that the server is full.
pub fn is_welcomed(client: net.Conn) -> Bool {
  first = receive(client)
  if first.starts_with("Welcome") { return true }
  if first != "The server is full. Try again later.\n" or client.next() is not none {
    panic("a newcomer was told {first}")
  }

  false
}

// Returns a new client that has read its greeting.
pub fn greeted(port: net.Port) -> net.Conn {
  client = net.connect("127.0.0.1", port)
  if not is_welcomed(client) { panic("the server was full") }
  client
}

// Sends these lines, none of which may be refused, and returns all that's heard up to their end.
pub fn ask(client: net.Conn, lines: Str) -> Text {
  client.add("{lines}\nover\n".bytes)
  var reply = ""
  while not reply.ends_with(end_mark) { reply.add(receive(client)) }

  text = reply.trim_suffix(end_mark)
  if text.lines().any(line => line.starts_with("!")) { panic("{lines} was refused: {text}") }
  text
}

// Panics if the wait takes over two seconds.
pub fn in_time<R: Owned, E>(what: Str, wait: fn() -> R fails E) -> R {
  began = Clock.monotonic()
  answer = wait()
  took = Clock.monotonic() - began
  if took > 2s { panic("{what} took {took}") }
  answer
}

pub fn ask_in_time(client: net.Conn, lines: Str) -> Text {
  in_time(lines, () => ask(client, lines))
}
