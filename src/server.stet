// Receives datagrams, and answers each request once what it changed is on disk. Only the replies
// that early.stet finds are sent sooner.
import net
import semaphore
import tasks
import server/rules
import server/saved_state
import ./center { Center, Config }
import ./early
import ./protocol { Request }
import ./startup { Startup }
import ./state { Reply, State, database }
import ./warned { Warned, WarnedQuestions }

const max_datagram_size = 512

// Requests that wait together share one write to disk. Beyond this many, they're dropped and their
// jobs send them again, so that a disk that hangs can't keep the server from listening.
const max_requests_at_once = 1024
shared port DiskQueue = semaphore.Semaphore

data Datagram { sender: net.Peer, bytes: List<u8> }

fn carry_out(center: Center, startup: Startup, request: Request) -> Reply {
  // Every other reply is the result of a change that's on disk.
  claim result is :unavailable
    or any saved_state.Database<State>.change<Reply>(_, _, _) returned saved { saved == result }

  Request { job, serial, command } = request
  database.change(rules.no_caller(), (state, tx) => {
    // `tx.now` won't do for the date, since it stands still when that's set back a little.
    clocks = startup.read_clocks()
    state.advance_to(clocks.now)
    match command {
      :ask(report) => state.ask(center, clocks.date, job, serial, report)
      :more(seconds) => state.lengthen(center, clocks, startup.inherited(job), job, serial, seconds)
      :done => {
        tx.allow_when_full()
        state.finish(job, serial)
        Reply.ok
      }
    }
  }) catch _ {
    :unavailable
  }  // The store has logged why.
}

// It's none if the request was dropped, because too many are waiting for the disk.
fn try_to_carry_out(center: Center, startup: Startup, request: Request) -> Reply? {
  claim if result is some(reply) and reply is :answer(:save(_, _)) {
    any carry_out(_, _, _) returned saved { saved == reply }
  }

  reply = semaphore.with_permit(DiskQueue, 0s, () => carry_out(center, startup, request)) catch _ {
    return none
  }

  if reply is :answer(:save(rate, seconds)) {
    Log.line("approved {request.job} {request.serial}: {rate} MB/s for {seconds} s")
  }

  reply
}

// If it's lost, the job asks again.
fn send(socket: net.Socket, to: net.Peer, line: Str) { _ = Udp.reply(socket, to, line) }

fn respond(socket: net.Socket, startup: Startup, datagram: Datagram) {
  request = protocol.parse(datagram.bytes) catch e {
    // Only requests get a reply, or two servers could be made to answer each other forever.
    if e is :invalid(field) { send(socket, datagram.sender, protocol.invalid_line(field)) }
    return
  }

  center = Config.center()
  match early.reply_for(center, startup, request) {
    none => if try_to_carry_out(center, startup, request) is some(reply) {
      send(socket, datagram.sender, protocol.reply_line(request, reply))
    }
    some(:warning(warning)) => {
      warned.remember(request)
      send(socket, datagram.sender, protocol.reply_line(request, :answer(warning)))

      // A question that's too late still ends the job's last save, and gives up its place in line.
      _ = try_to_carry_out(center, startup, request)
    }

    // This isn't carried out, which could lengthen a permission that the newer question has ended.
    some(:stale(latest)) =>
      send(socket, datagram.sender, protocol.reply_line(request, :stale(latest)))
  }

  warned.forget_if_saved(request)
}

fn next_datagram(socket: net.Socket) -> tasks.Next<Datagram> {
  var bytes = List<u8>()
  match Udp.receive(socket, edit bytes, max_datagram_size) {
    :ok(_, sender) => :ok(Datagram { sender, bytes })
    :refused | :timed_out => :not_yet
    :closed | :canceled | :malformed => :done
  }
}

// Returns true if it was canceled, and false if the socket failed.
pub fn serve(socket: net.Socket) -> Bool {
  startup = Startup(database.state())
  with DiskQueue = semaphore.Semaphore.new(max_requests_at_once), Warned = WarnedQuestions {} {
    tasks.workers<Datagram>(
      max_tasks: 2 * max_requests_at_once,  // so that some are always free to send warnings
      limits: tasks.request_limits,
      () => next_datagram(socket),
      datagram => respond(socket, startup, datagram),
    )
  }

  tasks.is_canceled()
}
