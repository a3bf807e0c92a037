// Jobs that wait in line, and who goes first.
import server/scenarios
import ../main {
  ConfigFile, Exchange, announce_shutdown_at, configure, expect_replies, line_up, restart, send_at,
  two_waiters, with_server,
}

with scenarios

test "a job that isn't closing computes until its next pause, and waits for at least 5 s" {
  with_server(() => expect_replies(Clock.now(), [
    (0, "ask x 1 10 90000 2000", "save x 1 1000 12"),
    (1, "ask b 1 10 90000 20000 300", "wait b 1 5 busy"),
  ]))
}

// ## Priority

test "two paused jobs that keep sending the same unsaved time save in turn" {
  has_shutdown = each(false, true)
  with_server(() => {
    epoch = Clock.now()
    if has_shutdown { announce_shutdown_at(epoch, 90) }
    (a_waits, b_waits) = if has_shutdown { (2, 1) } else { (5, 5) }  // They're closing if it has.
    waiters: List<Exchange> = [
      (0, "ask a 1 10 90000 20000", "wait a 1 {a_waits} busy"),
      (2, "ask b 1 10 90000 20000", "wait b 1 {b_waits} busy"),
    ]
    line_up(epoch, waiters, idle_from: 3)
    expect send_at(epoch, 5, "ask a 2 10 90000 20000") == "save a 2 1000 35"
    expect send_at(epoch, 7, "ask b 2 10 90000 20000") == "wait b 2 18 busy"
    expect send_at(epoch, 25, "done a 2") == "ok a 2"
    expect send_at(epoch, 25, "ask b 3 10 90000 20000") == "save b 3 1000 35"
  })
}

test "a job starts afresh if it sends a lower unsaved time, or has given up its place" {
  gives_up = each(false, true)
  with_server(() => {
    epoch = Clock.now()
    line_up(epoch, two_waiters, idle_from: 3)
    if gives_up { expect send_at(epoch, 4, "done a 1") == "ok a 1" }
    unsaved = if gives_up { 90_000 } else { 89_999 }
    expect send_at(epoch, 5, "ask a 2 10 {unsaved} 20000") == "wait a 2 5 busy"
    expect send_at(epoch, 7, "ask b 2 10 90000 20000") == "save b 2 1000 35"
  })
}

test "whether a waiter's save is due goes by the unsaved time that it sends" {
  with_server(() => {
    epoch = Clock.now()
    expect send_at(epoch, 0, "ask x 1 10 90000 2000") == "save x 1 1000 12"
    expect send_at(epoch, 0, "ask a 1 10 1860 20000") == "wait a 1 5 busy"
    expect send_at(epoch, 5, "ask a 2 10 1860 21000") == "wait a 2 45 early"
  })
}

test "a waiter that moves or drops its limit keeps the priority that it has built up" {
  ends = each("", " 0 @9000")
  with_server(() => {
    epoch = Clock.now()
    waiters: List<Exchange> = [
      (0, "ask a 1 10 90000 20000 0 @5000", "wait a 1 5 busy"),
      (2, "ask b 1 10 90000 20000", "wait b 1 5 busy"),
    ]
    line_up(epoch, waiters, idle_from: 3)
    expect_replies(epoch, [(5, "ask a 2 10 90000 20000{ends}", "save a 2 1000 35")])
  })
}

// ## Waiters that will be too late

// It's expected back at 40 s, and needs 200 s to write.
const big_waiter: Exchange = (0, "ask big 1 10 900000 200000 40", "wait big 1 5 busy")

test "room is kept for a waiter only if a new shutdown leaves it time once it's back" {
  (shutdown, reply) =
    each((65, "save small 1 1000 60"), (239, "save small 1 1000 66"), (240, "wait small 1 36 busy"))
  with_server(() => {
    epoch = Clock.now()
    line_up(epoch, [big_waiter])
    announce_shutdown_at(epoch, shutdown)
    expect send_at(epoch, 5, "ask small 1 10 90005 45000") == reply
  })
}

test "room is kept for a waiter that's overdue only while it could still finish" {
  with_server(() => {
    epoch = Clock.now()
    line_up(epoch, [big_waiter])
    announce_shutdown_at(epoch, 245)
    expect send_at(epoch, 45, "ask small 1 10 90045 45000") == "wait small 1 1 busy"
    expect send_at(epoch, 46, "ask small 2 10 90046 45000") == "save small 2 1000 66"
  })
}

test "room is kept for a waiter again once the shutdown is called off" {
  with_server(() => {
    epoch = Clock.now()
    line_up(epoch, [big_waiter])
    announce_shutdown_at(epoch, 65)
    expect send_at(epoch, 5, "ask small 1 10 90005 45000") == "save small 1 1000 60"
    expect send_at(epoch, 5, "done small 1") == "ok small 1"
    configure(ConfigFile {})
    expect send_at(epoch, 10, "ask small 2 10 90010 45000") == "wait small 2 31 busy"
  })
}

test "room is kept for a waiter only while it could finish before its limit, even after a restart" {
  restarts = each(false, true)
  with_server(() => {
    epoch = Clock.now()
    line_up(epoch, [(0, "ask big 1 10 900000 200000 40 @225", "warn big 1 2 busy 225 limit")])
    if restarts { restart() }
    expect_replies(epoch, [
      (25, "ask small 1 10 90025 45000", "wait small 1 5 busy"),
      (26, "ask small 2 10 90026 45000", "save small 2 1000 66"),
    ])
  })
}

test "a waiter isn't too late because of the asking job's limit" {
  with_server(() => {
    epoch = Clock.now()
    line_up(epoch, [(0, "ask big 1 10 900000 200000 40 @1000", "warn big 1 2 busy 1000 limit")])
    expect_replies(epoch, [(5, "ask small 1 10 100 45000 0 @65", "wait small 1 1 busy")])
  })
}

// ## Closing jobs

test "a closing job is called back in under 5 s, and is warned if it gives a next pause" {
  with_server(() => expect_replies(Clock.now(), [
    (0, "ask x 1 10 90000 2000", "save x 1 1000 12"),
    (0, "ask b 1 10 90000 20000 1 @1835", "warn b 1 2 busy 1835 limit"),
    (0, "ask b 2 10 90000 20000 0 @1835", "wait b 2 2 busy"),
    (0, "ask b 3 10 90000 20000 1 @1836", "wait b 3 5 busy"),
  ]))
}

test "a closing job goes before a waiter that isn't, whatever they have at risk" {
  with_server(() => {
    epoch = Clock.now()
    line_up(epoch, [big_waiter])
    expect_replies(epoch, [(5, "ask small 1 10 100 45000 0 @65", "save small 1 1000 60")])
  })
}

test "a waiter may become closing while it's away" {
  (second, reply) = each((4, "save big 1 1000 260"), (5, "wait big 1 26 busy"))
  with_server(() => {
    epoch = Clock.now()
    configure(ConfigFile { limit_drain_seconds: 60 })
    line_up(epoch, [(0, "ask small 1 10 2000 20000 30 @100", "wait small 1 5 busy")])
    expect_replies(epoch, [(second, "ask big 1 10 900000 200000", reply)])
  })
}

test "a job with no limit is closing in a shutdown's drain, which begins sooner for a long write" {
  with_server(() => {
    epoch = Clock.now()
    announce_shutdown_at(epoch, 300, ConfigFile { drain_seconds: 60 })
    line_up(epoch, [(0, "ask a 1 10 900000 20000", "wait a 1 5 busy")])
    expect_replies(epoch, [(0, "ask b 1 10 1000 200000", "save b 1 1000 260")])
  })
}

test "a job that keeps moving its limit doesn't keep itself and another off idle storage" {
  // "a" is 2 s short of closing whenever it asks, so it's closing whenever "b" does.
  with_server(() => {
    epoch = Clock.now()
    line_up(epoch, [(0, "ask a 1 10 2000 20000 0 @1837", "wait a 1 5 busy")])
    expect_replies(epoch, [
      (2, "ask b 1 10 90000 20000", "wait b 1 5 busy"),
      (5, "ask a 2 10 2000 20000 0 @1842", "wait a 2 5 busy"),
      (7, "ask b 2 10 90000 20000", "wait b 2 5 busy"),
      (10, "ask a 3 10 2000 20000 0 @1847", "save a 3 1000 35"),
    ])
  })
}
