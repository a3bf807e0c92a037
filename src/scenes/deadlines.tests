// When a save is due, and what a shutdown or a job's own time limit changes.
import server/scenarios { wait }
import ../main {
  ConfigFile, Exchange, Shutdown, announce_shutdown, announce_shutdown_at, begin_save, configure,
  expect_replies, restart, send, with_server,
}

with scenarios

test "a job is told to wait until its unsaved work is worth a save" {
  with_server(() => {
    // A save takes 48 s, so the interval is the root of 2 * 48 * 86,400, which is 2,880 s.
    expect send("ask a 1 10 0 48000") == "wait a 1 900 early"
    expect send("ask a 2 10 2800 48000") == "wait a 2 80 early"
    expect send("ask a 3 10 2879 48000") == "wait a 3 1 early"
    expect send("ask a 4 10 2880 48000") == "save a 4 1000 70"
  })
}

test "a shutdown that's announced while the server runs brings final saves and warnings" {
  with_server(() => {
    expect send("ask a 1 10 2000 100000") == "wait a 1 900 early"
    announce_shutdown(300.9s)
    expect send("ask large 1 10 500 400000") == "warn large 1 900 too_late 300"
    expect send("ask a 2 10 2000 100000") == "save a 2 1000 135"
    expect send("ask b 1 10 2000 100000 250") == "warn b 1 100 busy 300"
  })
}

test "a job saves once in its limit's drain, and again at its last safe pause" {
  with_server(() => {
    epoch = Clock.now()
    configure(ConfigFile { limit_drain_seconds: 60 })
    expect_replies(epoch, [
      (0, "ask a 1 10 100 20000 0 @200", "wait a 1 105 early"),
      (105, "ask a 2 10 205 20000 0 @200", "save a 2 1000 35"),
      (125, "ask a 3 10 0 20000 0 @200", "wait a 3 40 early"),
      (165, "ask a 4 10 40 20000 0 @200", "save a 4 1000 35"),
    ])
  })
}

test "each question is answered by its own limit, which is checked" {
  with_server(() => expect_replies(Clock.now(), [
    (0, "ask a 1 10 100 20000 0 @1836", "wait a 1 1 early"),
    (0, "ask a 2 10 100 20000 0 @1835", "save a 2 1000 35"),
    (0, "ask a 3 10 100 20000 0 @20", "save a 3 1000 20"),
    (0, "ask a 4 10 100 20000 0 @19", "warn a 4 900 too_late 19 limit"),
    (0, "ask a 5 10 100 20000 0 @-5", "warn a 5 900 too_late 0 limit"),
    (0, "ask a 6 10 100 20000", "wait a 6 900 early"),
    (0, "ask a 7 10 100 20000 0 999999999", "invalid ends"),
    (0, "ask a 7 10 100 20000 0 10000000001", "invalid ends"),
    (0, "ask a 7 10 100 20000 0 10000000000", "wait a 7 900 early"),
    (0, "ask a 8 10 100 20000 0 @200 1", "invalid fields"),
  ]))
}

test "a limit that's no sooner than the shutdown brings no final save, and isn't warned of" {
  with_server(() => {
    epoch = Clock.now()
    announce_shutdown_at(epoch, 1000, ConfigFile { drain_seconds: 0 })
    expect_replies(epoch, [
      (0, "ask a 1 10 1000 20000 0 @1000", "wait a 1 860 early"),
      (0, "ask a 2 10 1000 20000 0 @999", "save a 2 1000 35"),
      (0, "ask a 3 10 1000 2000000 0 @1000", "warn a 3 900 too_late 1000"),
      (0, "ask a 4 10 1000 2000000 0 @999", "warn a 4 900 too_late 999 limit"),
    ])
  })
}

test "a shutdown's drain still brings a final save if the job's limit is sooner" {
  with_server(() => {
    epoch = Clock.now()
    announce_shutdown_at(epoch, 1000, ConfigFile { limit_drain_seconds: 0 })
    expect_replies(epoch, [(0, "ask a 1 10 1000 20000 0 @500", "save a 1 1000 35")])
  })
}

test "a limit takes a shutdown's place in a job's rate, its warnings and its retransmissions" {
  with_server(() => expect_replies(Clock.now(), [
    (0, "ask x 1 4 90000 40000", "save x 1 400 135"),
    (0, "ask a 1 10 2000 30000 0 @49", "warn a 1 5 busy 49 limit"),
    (0, "ask a 2 10 2000 30000 0 @50", "save a 2 600 50"),
    (1, "ask a 2 10 2000 30000 0 @50", "stale a 2 2"),
    (21, "ask a 2 10 2000 30000 0 @50", "warn a 2 900 too_late 29 limit"),
  ]))
}

test "a waiter hasn't saved in the drain unless it sends less time, even after a restart" {
  (has_limit, restarts, starts_afresh) = (each(false, true), each(false, true), each(false, true))
  with_server(() => {
    epoch = Clock.now()
    if not has_limit { announce_shutdown_at(epoch, 1835) }
    limit = if has_limit { "0 @1835" } else { "" }
    expect_replies(epoch, [
      (0, "ask a 1 10 90000 60000", "save a 1 1000 85"),
      (0, "ask b 1 10 50 20000 {limit}", "wait b 1 60 busy"),
    ])
    if restarts {
      wait(epoch + 59s - Clock.now())
      restart()
    }

    expect_replies(epoch, [(60, "done a 1", "ok a 1")])
    if starts_afresh {
      expect_replies(epoch, [(60, "ask b 2 10 49 20000 {limit}", "wait b 2 900 early")])
    } else {
      expect_replies(epoch, [
        (60, "ask b 2 10 50 20000 {limit}", "save b 2 1000 35"),
        (80, "done b 2", "ok b 2"),
        (110, "ask b 3 10 30 20000 {limit}", "wait b 3 900 early"),
      ])
    }
  })
}

test "a waiter's final save stays due only while it keeps its place and its nodes" {
  next: Exchange = each(
    (90, "ask b 2 10 50 20000", "save b 2 1000 35"),
    (91, "ask b 2 10 50 20000", "wait b 2 900 early"),
    (60, "ask b 2 11 50 20000", "wait b 2 900 early"),
    (60, "ask b 2 10 50 60000", "wait b 2 10 early"),
  )
  with_server(() => {
    epoch = Clock.now()
    announce_shutdown_at(epoch, 1835)
    expect_replies(epoch, [
      (0, "ask a 1 10 90000 60000", "save a 1 1000 85"),
      (0, "ask b 1 10 50 20000", "wait b 1 60 busy"),
      (60, "done a 1", "ok a 1"),
      next,
    ])
  })
}

test "a new question that's too late ends its job's save, also across a restart" {
  with_server(() => {
    epoch = Clock.now()
    begin_save(epoch)
    expect_replies(epoch, [
      (0, "ask a 2 10 90000 20000 0 @19", "warn a 2 900 too_late 19 limit"),
      (1, "ask b 1 10 90000 20000", "save b 1 1000 35"),
    ])
    restart()
    expect_replies(epoch, [(3, "more a 1 60", "stale a 1 2")])
  })
}

test "during a shutdown every request is too late, and afterward that no longer holds" {
  with_server(() => {
    epoch = Clock.now()
    configure(ConfigFile { shutdowns: [Shutdown { from: epoch + 40s, until: epoch + 50s }] })
    begin_save(epoch)
    expect_replies(epoch, [
      (45, "more a 1 60", "warn a 1 900 too_late 0"),
      (45, "ask b 1 1 0 1", "warn b 1 900 too_late 0"),
      (51, "more a 1 60", "save a 1 1000 60"),
      (51, "ask b 1 1 0 1", "stale b 1 1"),
    ])
  })
}
