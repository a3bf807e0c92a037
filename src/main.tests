// A scene runs the real main on a simulated network, disk and clock. This has the helpers that
// scenes share, and scenes/ has a file for each subject.
import json { Json }
import tasks
import server/scenarios {
  checkpoint, kill, power_loss, reload_config, send_sigterm, start, udp_connect_to, wait,
  write_bytes,
}

with scenarios

// The config file. These types are the tests' own, so that they hold the server to its field names.
pub data Period { nodes: Int, days: Int, failures: Int }
pub data Shutdown { from: Moment, until: Moment }

// By default ten nodes can fill the storage, and a job of that size fails once a day. A field
// that's none is left out.
pub data ConfigFile is Json {
  storage_mb_per_second: Int = 1000,
  node_mb_per_second: Int = 100,
  failure_history: List<Period> = [Period { nodes: 100, days: 10, failures: 99 }],
  shutdowns: List<Shutdown>? = none,
  drain_seconds: Int? = none,
  limit_drain_seconds: Int? = none,
}

pub fn with_server(scenario: fn()) {
  scenarios.run(
    main,
    settings: ["--listen", "127.0.0.1:8090", "--config", "center.json"],
    files: [("center.json", json.encode(ConfigFile {}))],
    () => {
      udp_connect_to("client", 8090)
      scenario()
    },
  )
}

// ## Sending requests

// Returns the reply, which is empty if there wasn't one.
pub fn send(request: Str, client: Str = "client") -> Text {
  write_bytes(client, request, 2s).bytes().utf8_lossy().trim_end()
}

// Sends the requests at the same time, each from its own socket.
pub fn send_together(requests: [Str]) -> List<Text> {
  for i in 0..requests.size { udp_connect_to("client-{i}", 8090) }
  tasks.map_index(requests.size, i => send(requests[i], "client-{i}"))
}

// Sends a request halfway through that second after `epoch`, when the server started.
pub fn send_at(epoch: Moment, second: Int, request: Str) -> Text {
  wait(max(epoch + Duration.from_seconds(second) + 500ms - Clock.now(), 0s))
  send(request)
}

// The ENDS that a request at 0 s finds `second` whole seconds away. Requests come halfway through
// a second, so that's the next whole one.
pub fn limit_at(epoch: Moment, second: Int) -> Int { epoch.seconds() + second + 1 }

// A second, the request that's sent then, and its reply. `@200` stands for a limit at 200 s.
pub type Exchange = (Int, Str, Str)

// Sends each request at its second, and checks the reply.
pub fn expect_replies(epoch: Moment, exchanges: [Exchange]) {
  for (second, request, reply) in exchanges {
    words = request.words().map(word => if word.strip_prefix("@")?.to_int() is some(limit) {
      "{limit_at(epoch, limit)}"
    } else {
      "{word}"
    })

    expect send_at(epoch, second, words.join(" ")) == reply
  }
}

// ## Changing the config, and restarting

pub fn configure(config: ConfigFile) { reload_config([("center.json", json.encode(config))]) }

// Edits the config file to be `config`, with a shutdown of an hour.
pub fn announce_shutdown(after: Duration, config: ConfigFile = ConfigFile {}) {
  from = Clock.now() + after
  configure(ConfigFile { ..config, shutdowns: [Shutdown { from, until: from + 1h }] })
}

// It begins just after that second's requests would come, so that the seconds left are whole.
pub fn announce_shutdown_at(epoch: Moment, second: Int, config: ConfigFile = ConfigFile {}) {
  announce_shutdown(epoch + Duration.from_seconds(second) + 900ms - Clock.now(), config)
}

pub type Stop = kill | power_loss | sigterm

// The server's clock misses the downtime, and up to a second more.
pub fn restart(stop: Stop = :kill, downtime: Duration = 0s) {
  match stop {
    :kill => kill()
    :power_loss => power_loss()
    :sigterm => send_sigterm()
  }

  wait(downtime)
  start([])
}

// ## Common beginnings

// "a" has the whole bandwidth until 35 s. `limit` goes at the end of its question.
pub fn begin_save(epoch: Moment, limit: Str = "") {
  expect_replies(epoch, [(0, "ask a 1 10 90000 20000 {limit}", "save a 1 1000 35")])
}

// Puts jobs in line behind a short save, which is done at `idle_from` and leaves the storage idle.
pub fn line_up(epoch: Moment, waiters: [Exchange], idle_from: Int = 0) {
  expect_replies(epoch, [(0, "ask x 1 10 90000 2000", "save x 1 1000 12")])
  expect_replies(epoch, waiters)
  expect_replies(epoch, [(idle_from, "done x 1", "ok x 1")])
}

// "a" is expected back at 5 s, and "b" at 7 s.
pub const two_waiters: [Exchange] = [
  (0, "ask a 1 10 90000 20000", "wait a 1 5 busy"),
  (2, "ask b 1 10 90000 20000", "wait b 1 5 busy"),
]

// ## Tests

test "a job is told to wait until its unsaved work is worth a save" {
  with_server(() => {
    // A save takes 48 s, so the interval is the root of 2 * 48 * 86,400, which is 2,880 s.
    expect send("ask a 1 10 0 48000") == "wait a 1 900 early"
    expect send("ask a 2 10 2800 48000") == "wait a 2 80 early"
    expect send("ask a 3 10 2879 48000") == "wait a 3 1 early"
    expect send("ask a 4 10 2880 48000") == "save a 4 1000 70"
  })
}

test "saves share the bandwidth, and a job that doesn't fit is told when it should" {
  with_server(() => {
    expect send("ask a 1 6 90000 60000") == "save a 1 600 135"
    expect send("ask b 1 6 90000 80000") == "save b 1 400 260"
    expect send("ask c 1 6 90000 60000") == "wait c 1 100 busy"
    wait(137s)
    expect send("ask c 2 6 90000 60000") == "save c 2 600 135"
  })
}

test "a retransmission gets the same answer, and books nothing more" {
  with_server(() => {
    for _ in 0..3 { expect send("ask a 7 5 90000 50000") == "save a 7 500 135" }
    expect send("ask b 1 5 90000 50000") == "save b 1 500 135"
    expect send("ask a 6 5 90000 50000") == "stale a 6 7"
    wait(137s)
    expect send("ask a 7 5 90000 50000") == "stale a 7 7"
    expect send("ask c 1 10 90000 100000") == "save c 1 1000 135"
  })
}

test "a late copy of a question that was refused can't book a save that nobody hears of" {
  with_server(() => {
    expect send("ask a 1 10 90000 2000000") == "save a 1 1000 2510"
    expect send("ask b 1 10 90000 100000") == "wait b 1 900 busy"
    expect send("done a 1") == "ok a 1"
    expect send("ask b 1 10 90000 100000") == "wait b 1 900 busy"
    expect send("ask b 2 10 90000 100000") == "save b 2 1000 135"
  })
}

test "a job's next question ends its save, and a late `done` doesn't end the next one" {
  with_server(() => {
    expect send("ask a 1 10 90000 2000000") == "save a 1 1000 2510"
    expect send("ask a 2 10 90000 2000000") == "save a 2 1000 2510"
    expect send("done a 1") == "ok a 1"
    expect send("ask b 1 10 90000 100000") == "wait b 1 900 busy"
    expect send("done a 2") == "ok a 2"
    expect send("ask a 2 10 90000 2000000") == "stale a 2 2"
  })
}

test "of three jobs that ask at once for half of the bandwidth, two get it" {
  with_server(() => {
    replies = simulate(only: [], () => send_together([
      "ask a 1 5 90000 50000",
      "ask b 1 5 90000 50000",
      "ask c 1 5 90000 50000",
    ]))
    expect replies.count(reply => reply.ends_with(" 1 500 135")) == 2
    expect replies.count(reply => reply.ends_with(" busy")) == 1
  })
}

test "a question that races with its own copy books one save" {
  with_server(() => {
    replies = simulate(only: [], () => send_together([
      "ask a 1 5 90000 50000",
      "ask a 1 5 90000 50000",
      "ask b 1 5 90000 50000",
    ]))
    expect replies == ["save a 1 500 135", "save a 1 500 135", "save b 1 500 135"]
  })
}

test "a shutdown that's announced while the server runs brings final saves and warnings" {
  with_server(() => {
    expect send("ask a 1 10 2000 100000") == "wait a 1 900 early"
    announce_shutdown(300.9s)
    expect send("ask large 1 10 500 400000") == "warn large 1 900 too_late 300"
    expect send("ask a 2 10 2000 100000") == "save a 2 1000 135"
    expect send("ask b 1 10 2000 100000 250") == "warn b 1 100 busy 300"
  })
}

test "a bad edit of the config file changes nothing" {
  with_server(() => {
    since = checkpoint()
    configure(ConfigFile { storage_mb_per_second: 0 })
    expect since.was_logged("storage_mb_per_second")
    expect send("ask a 1 10 90000 100000") == "save a 1 1000 135"
  })
}

test "when the bandwidth is cut, nothing more is approved until the saves fit in it" {
  with_server(() => {
    expect send("ask a 1 6 90000 60000") == "save a 1 600 135"
    configure(ConfigFile { storage_mb_per_second: 500 })
    expect send("ask b 1 1 90000 10000") == "wait b 1 100 busy"
    expect send("done a 1") == "ok a 1"
    expect send("ask c 1 10 90000 50000") == "save c 1 500 135"
  })
}

test "the log says who holds the bandwidth, so that the operator can end a dead job's save" {
  with_server(() => {
    since = checkpoint()
    expect send("ask dead 41 10 90000 2000000") == "save dead 41 1000 2510"
    expect since.was_logged(`approved dead 41: 1000 MB/s for 2510 s`)
    expect send("done dead 41") == "ok dead 41"
    expect send("ask b 1 10 90000 100000") == "save b 1 1000 135"
  })
}

test "a bad request is told which field is wrong, and anything else gets no reply" {
  with_server(() => {
    expect send("ask a 1 0 90000 60000") == "invalid nodes"
    expect send("invalid nodes") == ""
    expect send("save a 1 600 135") == ""
  })
}

test "a datagram of over 512 bytes gets no reply, and books nothing" {
  with_server(() => {
    expect send("ask a 1 10 90000 100000".pad_end(513)) == ""
    expect send("ask b 1 10 90000 100000".pad_end(512)) == "save b 1 1000 135"
  })
}

test "SIGTERM stops the server at once" {
  with_server(() => {
    expect send("ask a 1 6 90000 60000") == "save a 1 600 135"
    since = checkpoint()
    send_sigterm()
    expect since.exit_codes() == [0] and checkpoint().at - since.at < 1000
  })
}

test "a job saves once in its limit's drain, and again at its last safe pause" {
  with_server(() => {
    epoch = Clock.now()
    configure(ConfigFile { limit_drain_seconds: 60 })
    expect_replies(epoch, [
      (0, "ask a 1 10 100 20000 0 @200", "wait a 1 105 early"),
      (105, "ask a 2 10 205 20000 0 @200", "save a 2 1000 35"),
      (125, "ask a 3 10 0 20000 0 @200", "wait a 3 40 early"),
      (165, "ask a 4 10 40 20000 0 @200", "save a 4 1000 35"),
    ])
  })
}

test "each question is answered by its own limit, which is checked" {
  with_server(() => expect_replies(Clock.now(), [
    (0, "ask a 1 10 100 20000 0 @1836", "wait a 1 1 early"),
    (0, "ask a 2 10 100 20000 0 @1835", "save a 2 1000 35"),
    (0, "ask a 3 10 100 20000 0 @20", "save a 3 1000 20"),
    (0, "ask a 4 10 100 20000 0 @19", "warn a 4 900 too_late 19 limit"),
    (0, "ask a 5 10 100 20000 0 @-5", "warn a 5 900 too_late 0 limit"),
    (0, "ask a 6 10 100 20000", "wait a 6 900 early"),
    (0, "ask a 7 10 100 20000 0 999999999", "invalid ends"),
    (0, "ask a 7 10 100 20000 0 10000000001", "invalid ends"),
    (0, "ask a 7 10 100 20000 0 10000000000", "wait a 7 900 early"),
    (0, "ask a 8 10 100 20000 0 @200 1", "invalid fields"),
  ]))
}

test "a limit that's no sooner than the shutdown brings no final save, and isn't warned of" {
  with_server(() => {
    epoch = Clock.now()
    announce_shutdown_at(epoch, 1000, ConfigFile { drain_seconds: 0 })
    expect_replies(epoch, [
      (0, "ask a 1 10 1000 20000 0 @1000", "wait a 1 860 early"),
      (0, "ask a 2 10 1000 20000 0 @999", "save a 2 1000 35"),
      (0, "ask a 3 10 1000 2000000 0 @1000", "warn a 3 900 too_late 1000"),
      (0, "ask a 4 10 1000 2000000 0 @999", "warn a 4 900 too_late 999 limit"),
    ])
  })
}

test "a shutdown's drain still brings a final save if the job's limit is sooner" {
  with_server(() => {
    epoch = Clock.now()
    announce_shutdown_at(epoch, 1000, ConfigFile { limit_drain_seconds: 0 })
    expect_replies(epoch, [(0, "ask a 1 10 1000 20000 0 @500", "save a 1 1000 35")])
  })
}

test "a limit takes a shutdown's place in a job's rate, its warnings and its retransmissions" {
  with_server(() => expect_replies(Clock.now(), [
    (0, "ask x 1 4 90000 40000", "save x 1 400 135"),
    (0, "ask a 1 10 2000 30000 0 @49", "warn a 1 5 busy 49 limit"),
    (0, "ask a 2 10 2000 30000 0 @50", "save a 2 600 50"),
    (1, "ask a 2 10 2000 30000 0 @50", "stale a 2 2"),
    (21, "ask a 2 10 2000 30000 0 @50", "warn a 2 900 too_late 29 limit"),
  ]))
}

test "a waiter hasn't saved in the drain unless it sends less time, even after a restart" {
  (has_limit, restarts, starts_afresh) = (each(false, true), each(false, true), each(false, true))
  with_server(() => {
    epoch = Clock.now()
    if not has_limit { announce_shutdown_at(epoch, 1835) }
    limit = if has_limit { "0 @1835" } else { "" }
    expect_replies(epoch, [
      (0, "ask a 1 10 90000 60000", "save a 1 1000 85"),
      (0, "ask b 1 10 50 20000 {limit}", "wait b 1 60 busy"),
    ])
    if restarts {
      wait(epoch + 59s - Clock.now())
      restart()
    }

    expect_replies(epoch, [(60, "done a 1", "ok a 1")])
    if starts_afresh {
      expect_replies(epoch, [(60, "ask b 2 10 49 20000 {limit}", "wait b 2 900 early")])
    } else {
      expect_replies(epoch, [
        (60, "ask b 2 10 50 20000 {limit}", "save b 2 1000 35"),
        (80, "done b 2", "ok b 2"),
        (110, "ask b 3 10 30 20000 {limit}", "wait b 3 900 early"),
      ])
    }
  })
}

test "when the bandwidth is cut, no save is lengthened until they all fit in it" {
  with_server(() => {
    expect send("ask a 1 5 90000 50000") == "save a 1 500 135"
    expect send("ask b 1 5 90000 50000") == "save b 1 500 135"
    configure(ConfigFile { storage_mb_per_second: 500 })
    expect send("more a 1 200") == "save a 1 500 135"
    expect send("done b 1") == "ok b 1"
    expect send("more a 1 200") == "save a 1 500 200"
  })
}
