// Shares the server's one core among clients. Slow commands run one at a time, and between any two
// of them the server greets newcomers and answers quick lines.
import semaphore { Request, Response, Semaphore }
import tasks
import ./command { Command }

// A client is busy once it has put more than this many commands in line without a pause, or while
// more than this many bytes of its input are waiting.
const max_streak = 3
const pause = 1s
const max_backlog = 256

pub shared port Line = Permits { ask_core, ask_busy }

// Every command in the line waits for `core`. A busy client's waits for `busy` first, so however
// many of those there are, only one is ahead of anyone else's.
pub type Permits { core: Semaphore, busy: Semaphore }

pub fn Permits.new() -> Permits { Permits { core: Semaphore(1), busy: Semaphore(1) } }

fn Permits.ask_core(edit self, request: Request) -> Response { @core.handle(request) }

fn Permits.ask_busy(edit self, request: Request) -> Response { @busy.handle(request) }

pub fn waits_in_line(command: Command) -> Bool {
  match command {
    // These are slow, since they may have to choose moves, for a hint or for bots.
    :hint(_) | :start | :play(_) | :pass | :skip | :leave => true
    // This is quick, but `bot` and `dismiss` could otherwise be repeated to fill the outbox of
    // someone who is in line.
    :dismiss(_) => true
    // This only says goodbye. Any bots move afterward, when the connection ends, as they do if it's
    // dropped. That's outside the line, but no client can do it twice.
    :quit => false
    :join(_, _) | :seat_bot(_, _) => false
    :look | :history | :hand | :preview(_) | :why(_) | :rules | :help => false
  }
}

// How many commands a client has put in line since it paused, and when the last one ran.
pub type Pace { streak: Int = 0, last_ran: MonotonicTime }

pub fn Pace.new() -> Pace { Pace { last_ran: Clock.monotonic() } }

// Waits in line, and then does a command's work. `backlog` is the size of the input that's waiting
// behind it.
pub fn Pace.schedule<E>(edit self, backlog: Int, work: fn() fails E) fails E | tasks.CancelReason {
  if Clock.monotonic() - @last_ran >= pause { @streak = 0 }
  @streak += 1
  if @streak > max_streak or backlog > max_backlog {
    semaphore.with_permit_from(request => Line.ask_busy(request), () => @run_alone(work))
  } else {
    @run_alone(work)
  }
}

fn Pace.run_alone<E>(edit self, work: fn() fails E) fails E | tasks.CancelReason {
  semaphore.with_permit_from(
    request => Line.ask_core(request),
    () => {
      // The work never waits, so this is when other tasks run, and find the permit taken.
      _ = tasks.sleep(0s)
      @last_ran = Clock.monotonic()
      work()
    },
  )
}
