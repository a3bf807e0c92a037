// Saves that ask for more time.
import server/scenarios { wait }
import ../main {
  Exchange, announce_shutdown, announce_shutdown_at, begin_save, expect_replies, send_together,
  with_server,
}

with scenarios

// Checks the replies to the requests that follow `begin_save`'s permission.
fn expect_after_save(exchanges: [Exchange]) {
  with_server(() => {
    epoch = Clock.now()
    begin_save(epoch)
    expect_replies(epoch, exchanges)
  })
}

test "a lengthened save keeps its bandwidth, and is expected to write, until its new end" {
  expect_after_save([
    (30, "more a 1 80", "save a 1 1000 80"),
    (30, "ask b 1 10 90000 20000", "wait b 1 50 busy"),
    (80, "ask b 2 10 90050 20000", "wait b 2 5 busy"),
    (81, "ask b 3 10 90051 20000", "save b 3 1000 35"),
  ])
}

test "a permission only grows, up to three times, and a copy of its question gets the first" {
  expect_after_save([
    (10, "more a 1 20", "save a 1 1000 35"),
    (10, "more a 1 60", "save a 1 1000 60"),
    (10, "more a 1 50", "save a 1 1000 60"),
    (10, "more a 1 106", "save a 1 1000 105"),
    (10, "more a 1 1000000000", "save a 1 1000 105"),
    (10, "ask a 1 10 90000 20000", "save a 1 1000 35"),
    (100, "more a 1 60", "save a 1 1000 105"),
  ])
}

test "a save that isn't lengthened is still expected to end when it was" {
  expect_after_save([
    (10, "more a 1 35", "save a 1 1000 35"),
    (10, "ask b 1 10 90000 20000", "wait b 1 10 busy"),
  ])
}

test "more time is only for a job's latest question, if that got a permission and isn't done" {
  expect_after_save([
    (0, "more a 2 80", "stale a 2 1"),
    (0, "more z 7 80", "stale z 7 7"),
    (0, "ask c 1 10 100 20000", "wait c 1 900 early"),
    (0, "more c 1 80", "stale c 1 1"),
    (40, "done a 1", "ok a 1"),
    (40, "more a 1 80", "stale a 1 1"),
    (40, "ask a 2 10 90000 20000", "save a 2 1000 35"),
    (40, "more a 1 80", "stale a 1 2"),
    (40, "done a 2", "ok a 2"),
    (40, "more a 2 80", "stale a 2 2"),
  ])
}

test "a bad request for more time is told what's wrong" {
  expect_after_save([
    (0, "more a 1 0", "invalid seconds"),
    (0, "more a 1 1000000001", "invalid seconds"),
    (0, "more a 1", "invalid fields"),
    (0, "more a 1 80 1", "invalid fields"),
  ])
}

// ## After the permission has ended

test "a job may ask for more time until 30 s after its permission's last second" {
  expect_after_save(
    each(
      [(65, "more a 1 100", "save a 1 1000 100"), (66, "more a 1 100", "save a 1 1000 100")],
      [(66, "more a 1 100", "stale a 1 1"), (66, "ask b 1 10 90000 20000", "save b 1 1000 35")],
      [(65, "more a 1 70", "save a 1 1000 70"), (100, "more a 1 105", "save a 1 1000 105")],
      [(65, "more a 1 70", "save a 1 1000 70"), (101, "more a 1 105", "stale a 1 1")],
    )
  )
}

test "a permission that has ended is booked again only for a length that hasn't run out" {
  expect_after_save([
    (40, "more a 1 39", "stale a 1 1"),
    (40, "more a 1 40", "save a 1 1000 40"),
    (40, "ask b 1 10 90000 20000", "wait b 1 5 busy"),
    (41, "more a 1 40", "stale a 1 1"),
  ])
}

test "a permission that has ended isn't lengthened while another job has its bandwidth" {
  expect_after_save([
    (36, "ask b 1 1 90000 2000", "save b 1 100 35"),
    (40, "more a 1 80", "stale a 1 1"),
    (40, "ask a 1 10 90000 20000", "stale a 1 1"),
    (50, "done b 1", "ok b 1"),
    (50, "more a 1 80", "save a 1 1000 80"),
  ])
}

test "of a late request for more time and another job's question, only one gets the bandwidth" {
  with_server(() => {
    begin_save(Clock.now())
    wait(40s)
    replies = simulate(only: [], () => send_together(["more a 1 80", "ask b 1 10 90000 20000"]))
    expect replies == ["save a 1 1000 80", "wait b 1 40 busy"]
      or replies == ["stale a 1 1", "save b 1 1000 35"]
  })
}

// ## Up to the deadline

test "more time never runs past the question's limit, or a shutdown that was announced since" {
  has_limit = each(true, false)
  with_server(() => {
    epoch = Clock.now()
    begin_save(epoch, if has_limit { "0 @60" } else { "" })
    if not has_limit { announce_shutdown_at(epoch, 60) }
    warning = if has_limit { "warn a 1 900 too_late 30 limit" } else { "warn a 1 900 too_late 30" }
    expect_replies(epoch, [
      (30, "more a 1 61", warning),
      (30, "more a 1 60", "save a 1 1000 60"),
      (30, "more a 1 61", warning),
      (30, "more a 1 1", "save a 1 1000 60"),
    ])
  })
}

test "more time doesn't run past a deadline by even part of a second" {
  with_server(() => {
    epoch = Clock.now()
    announce_shutdown(60.4s)
    begin_save(epoch)
    expect_replies(epoch - 300ms, [
      (30, "more a 1 60", "warn a 1 900 too_late 30"),
      (30, "more a 1 59", "save a 1 1000 59"),
    ])
  })
}

test "only the time that counts is compared with the deadline" {
  with_server(() => {
    epoch = Clock.now()
    begin_save(epoch, "0 @105")
    expect_replies(epoch, [(30, "more a 1 5000", "save a 1 1000 105")])
  })
}

test "a request for more time that's stale isn't warned, and a warning books nothing" {
  with_server(() => {
    epoch = Clock.now()
    begin_save(epoch, "0 @60")
    expect_replies(epoch, [
      (30, "more a 2 100", "stale a 2 1"),
      (40, "more a 1 100", "warn a 1 900 too_late 20 limit"),
      (40, "ask b 1 10 90000 20000", "save b 1 1000 35"),
      (65, "more a 1 100", "warn a 1 900 too_late 0 limit"),
      (66, "more a 1 100", "stale a 1 1"),
    ])
  })
}
