// Receives datagrams, and answers each request once what it changed is on disk. Only a warning that
// it's too late is sent sooner, and a `stale` that follows from one.
import net
import semaphore
import tasks
import server/rules
import server/saved_state
import ./answer { Answer }
import ./calendar { Calendar }
import ./center { Center, Config }
import ./policy
import ./protocol { Command, Request }
import ./startup { Startup }
import ./state { Reply, State, database }
import ./units { Serial }
import ./warned { Warned, WarnedQuestions }

const max_datagram_size = 512

// Requests that wait together share one write to disk. Beyond this many, they're dropped and their
// jobs send them again, so that a disk that hangs can't keep the server from listening.
const max_requests_at_once = 1024
shared port DiskQueue = semaphore.Semaphore

data Datagram { sender: net.Peer, bytes: List<u8> }

fn carry_out(center: Center, startup: Startup, request: Request) -> Reply {
  // Every other reply is the result of a change that's on disk.
  claim result is :unavailable
    or any saved_state.Database<State>.change<Reply>(_, _, _) returned saved { saved == result }

  Request { job, serial, command } = request
  database.change(rules.no_caller(), (state, tx) => {
    // `tx.now` won't do for the date, since it stands still when that's set back a little.
    clocks = startup.read_clocks()
    state.advance_to(clocks.now)
    match command {
      :ask(report) => state.ask(center, clocks.date, job, serial, report)
      :more(seconds) => state.lengthen(center, clocks, startup.inherited(job), job, serial, seconds)
      :done => {
        tx.allow_when_full()
        state.finish(job, serial)
        Reply.ok
      }
    }
  }) catch _ {
    :unavailable
  }  // The store has logged why.
}

// It's none if the request was dropped.
fn reply_to(center: Center, startup: Startup, request: Request) -> Reply? {
  claim if result is some(reply) and reply is :answer(:save(_, _)) {
    any carry_out(_, _, _) returned saved { saved == reply }
  }

  reply = semaphore.with_permit(DiskQueue, 0s, () => carry_out(center, startup, request)) catch _ {
    return none
  }

  if reply is :answer(:save(rate, seconds)) {
    Log.line("approved {request.job} {request.serial}: {rate} MB/s for {seconds} s")
  }

  reply
}

fn warning_for(center: Center, date: Moment, command: Command) -> Answer? {
  spec calendar = Calendar(center, date)
  claim if command is :ask(report)
      and calendar.until_deadline(report) is some(left)
      and policy.is_too_late(center, left, report) {
    result is some(warning)
      and warning.is_too_late()
      and policy.names_deadline(calendar, report, warning)
  } else {
    result is none
  }

  // Whatever the shutdowns, a job is warned once its limit would cut its save off.
  claim if command is :ask(report) and report.ends is some(ends) {
    write = report.megabytes.ceil_div(center.full_rate(report.nodes))
    if date.micros() + write * 1_000_000 > ends * 1_000_000 { result is not none }
  }

  :ask(report) = command else return none
  policy.too_late_warning(center, Calendar(center, date), report)
}

// This goes by what's already on disk.
fn overrun_warning(center: Center, startup: Startup, request: Request) -> Answer? {
  claim if result is some(warning) { warning.is_too_late() }

  :more(seconds) = request.command else return none
  (clocks, inherited) = (startup.read_clocks(), startup.inherited(request.job))
  database.state().overrun_warning(center, clocks, inherited, request.job, request.serial, seconds)
}

// The serial of a newer question that was warned, while the disk still has an older one.
fn overtaken_by(request: Request) -> Serial? {
  warned = try Warned.latest(request.job)
  if request.command is :done or request.serial >= warned { return none }
  if database.state().has_older_question(request.job, warned) { warned } else { none }
}

// The reply that needs nothing saved, and so doesn't wait for the disk, if there is one.
fn early_reply(center: Center, startup: Startup, request: Request) -> Reply? {
  claim if result is some(reply) and reply is not :stale(_) {
    reply is :answer(answer) and answer.is_too_late()
  }

  if warning_for(center, Clock.now(), request.command) is some(warning) {
    Warned.add(request.job, request.serial)
    return :answer(warning)
  }

  if overtaken_by(request) is some(latest) { return :stale(latest) }
  :answer(try overrun_warning(center, startup, request))
}

// If it's lost, the job asks again.
fn send(socket: net.Socket, to: net.Peer, line: Str) { _ = Udp.reply(socket, to, line) }

fn respond(socket: net.Socket, startup: Startup, datagram: Datagram) {
  request = protocol.parse(datagram.bytes) catch e {
    // Only requests get a reply, or two servers could be made to answer each other forever.
    if e is :invalid(field) { send(socket, datagram.sender, protocol.invalid_line(field)) }
    return
  }

  center = Config.center()
  if early_reply(center, startup, request) is some(reply) {
    send(socket, datagram.sender, protocol.reply_line(request, reply))

    // If the newer question wasn't saved, carrying this out could lengthen the permission.
    if reply is :stale(_) { return }

    // A question that's too late still ends the job's last save, and gives up its place in line.
    _ = reply_to(center, startup, request)
  } else if reply_to(center, startup, request) is some(reply) {
    send(socket, datagram.sender, protocol.reply_line(request, reply))
  }

  // If a warned question couldn't be saved, it's remembered until a copy or a newer one is.
  if not database.state().has_older_question(request.job, request.serial) {
    Warned.forget_up_to(request.job, request.serial)
  }
}

fn next_datagram(socket: net.Socket) -> tasks.Next<Datagram> {
  var bytes = List<u8>()
  match Udp.receive(socket, edit bytes, max_datagram_size) {
    :ok(_, sender) => :ok(Datagram { sender, bytes })
    :refused | :timed_out => :not_yet
    :closed | :canceled | :malformed => :done
  }
}

// Returns true if it was canceled, and false if the socket failed.
pub fn serve(socket: net.Socket) -> Bool {
  startup = Startup(database.state())
  with DiskQueue = semaphore.Semaphore.new(max_requests_at_once), Warned = WarnedQuestions {} {
    tasks.workers<Datagram>(
      max_tasks: 2 * max_requests_at_once,  // so that some are always free to send warnings
      limits: tasks.request_limits,
      () => next_datagram(socket),
      datagram => respond(socket, startup, datagram),
    )
  }

  tasks.is_canceled()
}
