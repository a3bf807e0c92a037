// Receives datagrams, and answers each request once what it changed is on disk.
import net
import tasks
import server/rules
import ./center { Center, Config }
import ./policy
import ./protocol { Request }
import ./state { Reply, database }

const max_datagram_size = 512

// Requests that are handled together share one write to disk. Beyond this many, they wait in the
// socket's buffer or are dropped, and their jobs send them again.
const max_requests_at_once = 256

data Datagram { sender: net.Peer, bytes: List<u8> }

// Carries the saved clock on from where it stopped. Time that the server was down doesn't count,
// which can only hold bandwidth for longer than it was needed.
type ServerClock { saved: Int, started: MonotonicTime }

fn ServerClock.now(self) -> Int { @saved + (Clock.monotonic() - @started).seconds() }

fn carry_out(center: Center, clock: ServerClock, request: Request) -> Reply {
  Request { job, serial, command } = request
  database.change(rules.no_caller(), (state, tx) => {
    state.advance_to(clock.now())
    match command {
      :ask(report) => state.ask(center, tx.now, job, serial, report)
      :done => {
        tx.allow_when_full()
        state.finish(job, serial)
        Reply.ok
      }
    }
  }) catch _ {
    :unavailable
  }  // The store has logged why.
}

// That it's too late needs nothing saved, so a job is warned even if its question can't be.
fn reply_to(clock: ServerClock, request: Request) -> Reply {
  center = Config.center()
  reply = carry_out(center, clock, request)
  if reply is :answer(:save(rate, seconds)) {
    Log.line("approved {request.job} {request.serial}: {rate} MB/s for {seconds} s")
  }

  if reply is :full | :unavailable and request.command is :ask(report) {
    until_shutdown = center.seconds_until_shutdown(Clock.now())
    warning = policy.too_late_warning(until_shutdown, report, center.full_rate(report.nodes))
    if warning is some(answer) { return :answer(answer) }
  }

  reply
}

// Only requests get a reply, or two servers could be made to answer each other forever.
fn respond(clock: ServerClock, datagram: [u8]) -> Text? {
  request = protocol.parse(datagram) catch e {
    return match e {
      :not_a_request => none
      :invalid(field) => protocol.invalid_line(field)
    }
  }

  protocol.reply_line(request, reply_to(clock, request))
}

fn next_datagram(socket: net.Socket) -> tasks.Next<Datagram> {
  var bytes = List<u8>()
  match Udp.receive(socket, edit bytes, max_datagram_size) {
    :ok(_, sender) => :ok(Datagram { sender, bytes })
    :refused | :timed_out => :not_yet
    :closed | :canceled | :malformed => :done
  }
}

// Returns true if it was canceled, and false if the socket failed.
pub fn serve(socket: net.Socket) -> Bool {
  clock = ServerClock { saved: database.state().now, started: Clock.monotonic() }
  tasks.workers<Datagram>(
    max_tasks: max_requests_at_once,
    limits: tasks.request_limits,
    () => next_datagram(socket),
    datagram => {
      line = respond(clock, datagram.bytes) else return
      _ = Udp.reply(socket, datagram.sender, line)  // If it's lost, the job asks again.
    },
  )
  tasks.is_canceled()
}
