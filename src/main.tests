// A scene runs the real main on a simulated network, disk and clock. This has the helpers that
// scenes share, and scenes/ has a file for each subject.
import json { Json }
import tasks
import server/scenarios {
  checkpoint, kill, power_loss, reload_config, run_command, send_sigterm, start, udp_connect_to,
  wait, write_bytes, write_file,
}

with scenarios

// The config file. These types are the tests' own, so that they hold the server to its field names.
pub data Period { nodes: Int, days: Int, failures: Int }
pub data Shutdown { from: Moment, until: Moment }

// By default ten nodes can fill the storage, and a job of that size fails once a day. A field
// that's none is left out.
pub data ConfigFile is Json {
  storage_mb_per_second: Int = 1000,
  node_mb_per_second: Int = 100,
  failure_history: List<Period> = [Period { nodes: 100, days: 10, failures: 99 }],
  shutdowns: List<Shutdown>? = none,
  drain_seconds: Int? = none,
  limit_drain_seconds: Int? = none,
}

pub fn with_server(scenario: fn()) {
  scenarios.run(
    main,
    settings: ["--listen", "127.0.0.1:8090", "--config", "center.json"],
    files: [("center.json", json.encode(ConfigFile {}))],
    () => {
      udp_connect_to("client", 8090)
      scenario()
    },
  )
}

// ## Sending requests

// Returns the reply, which is empty if there wasn't one.
pub fn send(request: Str, client: Str = "client") -> Text {
  write_bytes(client, request, 2s).bytes().utf8_lossy().trim_end()
}

// Sends the requests at the same time, each from its own socket.
pub fn send_together(requests: [Str]) -> List<Text> {
  for i in 0..requests.size { udp_connect_to("client-{i}", 8090) }
  tasks.map_index(requests.size, i => send(requests[i], "client-{i}"))
}

// Sends a request halfway through that second after `epoch`, when the server started.
pub fn send_at(epoch: Moment, second: Int, request: Str) -> Text {
  wait(max(epoch + Duration.from_seconds(second) + 500ms - Clock.now(), 0s))
  send(request)
}

// The ENDS that a request at 0 s finds `second` whole seconds away. Requests come halfway through
// a second, so that's the next whole one.
pub fn limit_at(epoch: Moment, second: Int) -> Int { epoch.seconds() + second + 1 }

// A second, the request that's sent then, and its reply. `@200` stands for a limit at 200 s.
pub type Exchange = (Int, Str, Str)

// Sends each request at its second, and checks the reply.
pub fn expect_replies(epoch: Moment, exchanges: [Exchange]) {
  for (second, request, reply) in exchanges {
    words = request.words().map(word => if word.strip_prefix("@")?.to_int() is some(limit) {
      "{limit_at(epoch, limit)}"
    } else {
      "{word}"
    })

    expect send_at(epoch, second, words.join(" ")) == reply
  }
}

// ## Changing the config, and restarting

pub fn configure(config: ConfigFile) { reload_config([("center.json", json.encode(config))]) }

// Edits the config file to be `config`, with a shutdown of an hour.
pub fn announce_shutdown(after: Duration, config: ConfigFile = ConfigFile {}) {
  from = Clock.now() + after
  configure(ConfigFile { ..config, shutdowns: [Shutdown { from, until: from + 1h }] })
}

// It begins just after that second's requests would come, so that the seconds left are whole.
pub fn announce_shutdown_at(epoch: Moment, second: Int, config: ConfigFile = ConfigFile {}) {
  announce_shutdown(epoch + Duration.from_seconds(second) + 900ms - Clock.now(), config)
}

pub type Stop = kill | power_loss | sigterm

// The server's clock misses the downtime, and up to a second more.
pub fn restart(stop: Stop = :kill, downtime: Duration = 0s) {
  match stop {
    :kill => kill()
    :power_loss => power_loss()
    :sigterm => send_sigterm()
  }

  wait(downtime)
  start([])
}

// ## Common beginnings

// "a" has the whole bandwidth until 35 s. `limit` goes at the end of its question.
pub fn begin_save(epoch: Moment, limit: Str = "") {
  expect_replies(epoch, [(0, "ask a 1 10 90000 20000 {limit}", "save a 1 1000 35")])
}

// Puts jobs in line behind a short save, which is done at `idle_from` and leaves the storage idle.
pub fn line_up(epoch: Moment, waiters: [Exchange], idle_from: Int = 0) {
  expect_replies(epoch, [(0, "ask x 1 10 90000 2000", "save x 1 1000 12")])
  expect_replies(epoch, waiters)
  expect_replies(epoch, [(idle_from, "done x 1", "ok x 1")])
}

// "a" is expected back at 5 s, and "b" at 7 s.
pub const two_waiters: [Exchange] = [
  (0, "ask a 1 10 90000 20000", "wait a 1 5 busy"),
  (2, "ask b 1 10 90000 20000", "wait b 1 5 busy"),
]

// ## The program itself

test "a bad request is told which field is wrong, and anything else gets no reply" {
  with_server(() => {
    expect send("ask a 1 0 90000 60000") == "invalid nodes"
    expect send("invalid nodes") == ""
    expect send("save a 1 600 135") == ""
  })
}

test "a datagram of over 512 bytes gets no reply, and books nothing" {
  with_server(() => {
    expect send("ask a 1 10 90000 100000".pad_end(513)) == ""
    expect send("ask b 1 10 90000 100000".pad_end(512)) == "save b 1 1000 135"
  })
}

test "a bad edit of the config file changes nothing" {
  with_server(() => {
    since = checkpoint()
    configure(ConfigFile { storage_mb_per_second: 0 })
    expect since.was_logged("storage_mb_per_second")
    expect send("ask a 1 10 90000 100000") == "save a 1 1000 135"
  })
}

test "SIGTERM stops the server at once" {
  with_server(() => {
    expect send("ask a 1 6 90000 60000") == "save a 1 600 135"
    since = checkpoint()
    send_sigterm()
    expect since.exit_codes() == [0] and checkpoint().at - since.at < 1000
  })
}

test "a second server on the same data exits with 3, and the first carries on" {
  with_server(() => {
    begin_save(Clock.now())
    expect run_command("--listen 127.0.0.1:8091 --config center.json").exit_code == 3
    expect send("ask b 1 10 90000 20000").ends_with(" busy")
  })
}

test "a server whose config has an unknown key exits with 2, and names the key" {
  with_server(() => {
    config = json.encode(ConfigFile { shutdowns: [] }).replace("shutdowns", "shutdown")
    write_file("bad.json", config)
    ended = run_command("--listen 127.0.0.1:8091 --config bad.json --data other")
    expect ended.exit_code == 2 and ended.stderr.contains("shutdown")
  })
}
