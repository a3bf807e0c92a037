// Receives datagrams, and answers each request once what it changed is on disk.
import net
import tasks
import server/rules
import server/saved_state
import ./center { Center, Config }
import ./policy
import ./protocol { Command, Request }
import ./state { Reply, State, database }

const max_datagram_size = 512

// Requests that are handled together share one write to disk. Beyond this many, they wait in the
// socket's buffer or are dropped, and their jobs send them again.
const max_requests_at_once = 256

data Datagram { sender: net.Peer, bytes: List<u8> }

// Carries the saved clock on from where it stopped. Time that the server was down doesn't count,
// which can only hold bandwidth for longer than it was needed.
type ServerClock { saved: Int, started: MonotonicTime }

fn ServerClock.now(self) -> Int { @saved + (Clock.monotonic() - @started).seconds() }

fn carry_out(center: Center, clock: ServerClock, request: Request) -> Reply {
  // Every other reply is the result of a change that's on disk.
  claim result is :unavailable
    or any saved_state.Database<State>.change<Reply>(_, _, _) returned saved { saved == result }

  Request { job, serial, command } = request
  database.change(rules.no_caller(), (state, tx) => {
    state.advance_to(clock.now())
    match command {
      :ask(report) => state.ask(center, tx.now, job, serial, report)
      :done => {
        tx.allow_when_full()
        state.finish(job, serial)
        Reply.ok
      }
    }
  }) catch _ {
    :unavailable
  }  // The store has logged why.
}

// That it's too late needs nothing saved, so a job is warned even if its question can't be.
fn warn_if_refused(center: Center, date: Moment, command: Command, reply: Reply) -> Reply {
  claim if reply is :full | :unavailable
      and command is :ask(report)
      and center.seconds_until_shutdown(date) is some(left)
      and policy.is_too_late(center, left, report) {
    result is :answer(:warn(_, :too_late, told)) and told == left
  } else {
    result == reply
  }

  if reply is :full | :unavailable and command is :ask(report) {
    warning = policy.too_late_warning(center, center.seconds_until_shutdown(date), report)
    if warning is some(answer) { return :answer(answer) }
  }

  reply
}

fn reply_to(clock: ServerClock, request: Request) -> Reply {
  claim if result is :answer(:save(_, _)) {
    any carry_out(_, _, _) returned saved { saved == result }
  }

  center = Config.center()
  reply = carry_out(center, clock, request)
  if reply is :answer(:save(rate, seconds)) {
    Log.line("approved {request.job} {request.serial}: {rate} MB/s for {seconds} s")
  }

  warn_if_refused(center, Clock.now(), request.command, reply)
}

// Only requests get a reply, or two servers could be made to answer each other forever.
fn respond(clock: ServerClock, datagram: [u8]) -> Text? {
  request = protocol.parse(datagram) catch e {
    return match e {
      :not_a_request => none
      :invalid(field) => protocol.invalid_line(field)
    }
  }

  protocol.reply_line(request, reply_to(clock, request))
}

fn next_datagram(socket: net.Socket) -> tasks.Next<Datagram> {
  var bytes = List<u8>()
  match Udp.receive(socket, edit bytes, max_datagram_size) {
    :ok(_, sender) => :ok(Datagram { sender, bytes })
    :refused | :timed_out => :not_yet
    :closed | :canceled | :malformed => :done
  }
}

// Returns true if it was canceled, and false if the socket failed.
pub fn serve(socket: net.Socket) -> Bool {
  clock = ServerClock { saved: database.state().now, started: Clock.monotonic() }
  tasks.workers<Datagram>(
    max_tasks: max_requests_at_once,
    limits: tasks.request_limits,
    () => next_datagram(socket),
    datagram => {
      line = respond(clock, datagram.bytes) else return
      _ = Udp.reply(socket, datagram.sender, line)  // If it's lost, the job asks again.
    },
  )
  tasks.is_canceled()
}
