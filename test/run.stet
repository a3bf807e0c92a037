// Tries the built server on real sockets: the largest numbers, the most jobs, and a kill.
import exec
import io
import net
import settings
import tasks

const max_jobs = 100_000
const batch_size = 50

// The storage has room for 1,000 jobs of one node.
const center_json = `{"storage_mb_per_second": 100000, "node_mb_per_second": 100, "failure_history": [{"nodes": 100, "days": 10, "failures": 99}]}`

fn start_server(port: net.Port) -> exec.Child {
  program = Env.get("PROGRAM") else panic("PROGRAM isn't set")
  command = exec.any_program(program, ["--listen", "127.0.0.1:{port}", "--config", "center.json"])
  :started(server) =
    exec.start(command, exec.Start { output: :pipe }) else panic("the server didn't start")
  if Exec.stream(server, :output)?.next() is none { panic("the server didn't start") }
  server
}

// Sends the requests together, and returns their replies in any order.
fn exchange(socket: net.Socket, requests: [Text]) -> List<Text> {
  for request in requests {
    if Udp.write(socket, request) is not :sent { panic("couldn't send") }
  }

  requests.map(_ => {
    var bytes = List<u8>()
    if tasks.limit_waits(30s, () => Udp.receive(socket, edit bytes, 512)) is not :ok(_, _) {
      panic("no reply")
    }

    bytes.utf8_lossy().trim_end()
  })
}

fn check(socket: net.Socket, request: Str, expected: Str) {
  reply = exchange(socket, [request])[0]
  if reply != expected { panic("`{request}` got `{reply}`, and not `{expected}`") }
}

fn main() {
  port = settings.port("PORT") else panic("PORT isn't set")
  io.save("center.json", center_json)
  server = start_server(port)
  :ok(socket) = Udp.connect("127.0.0.1", port) else panic("no socket")

  id = "{"x".repeat(64)} {Int.max_value()}"
  check(
    socket,
    "ask {id} 10000000 1000000000 1000000000000 1000000000",
    "save {id} 100000 12500010",
  )
  check(socket, "more {id} 1000000000", "save {id} 100000 37500030")
  check(socket, "done {id}", "ok {id}")
  largest = "ask {id} 10000000 1000000000 1000000000000 1000000000"
  check(socket, "{largest} 10000000000", "stale {id} {Int.max_value()}")
  check(socket, "{largest} 1000000000", "warn {id} 900 too_late 0 limit")

  var saves = List<Text>(), waits = 0
  for first in 1..max_jobs by batch_size {
    size = min(batch_size, max_jobs - first)
    requests = List.filled_by(size, i => "ask job-{first + i} 1 1 9000000 1000000")
    for reply in exchange(socket, requests) {
      if reply.ends_with(" 100 12510") { saves.push(reply) }
      if reply.ends_with(" 900 busy") { waits += 1 }
    }
  }

  if saves.size != 1000 or waits != max_jobs - 1001 { panic("{saves.size} saves, {waits} waits") }
  check(socket, "ask extra 1 1 9000000 1000000", "error extra 1 full")

  // Every save is lengthened, with the storage and the line both full.
  jobs = saves.map(reply => "{reply.words().list()[1]}")
  for batch in jobs.chunks(batch_size) {
    for reply in exchange(socket, batch.map(job => "more {job} 1 1000000000")) {
      if not reply.ends_with(" 1 100 37530") { panic("`more` got `{reply}`") }
    }
  }

  _ = exec.stop(server, :kill, 10s)
  restarted = start_server(port)
  job = jobs[999]
  check(socket, "more {job} 1 1", "save {job} 1 100 37530")
  check(socket, "ask {job} 1 1 9000000 1000000", saves[999])
  check(socket, "ask job-99999 2 1 900000000 1000000", "wait job-99999 2 900 busy")

  // With room for one more save, a closing job goes before the whole line.
  check(socket, "done {job} 1", "ok {job} 1")
  check(socket, "ask job-99998 2 1 8000000 1000000", "wait job-99998 2 900 busy")
  ends = Clock.now().seconds() + 14_000
  check(socket, "ask job-99998 3 1 8000000 1000000 0 {ends}", "save job-99998 3 100 12510")

  // A request for more time is stale as soon as a newer question is too late, before any sync.
  for serial in 4..200 by 2 {
    newer = serial + 1
    check(
      socket,
      "ask job-99998 {serial} 1 8000000 1000000 0 {ends}",
      "save job-99998 {serial} 100 12510",
    )
    check(
      socket,
      "ask job-99998 {newer} 1 8000000 1000000 0 1000000000",
      "warn job-99998 {newer} 900 too_late 0 limit",
    )
    check(socket, "more job-99998 {serial} 20000", "stale job-99998 {serial} {newer}")
  }

  if exec.stop(restarted, :term, 10s) is not :exited(0) { panic("the server didn't stop cleanly") }
}
