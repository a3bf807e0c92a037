// What a restart keeps.
import server/scenarios { checkpoint, wait }
import ../main {
  Stop, begin_save, expect_replies, limit_at, line_up, restart, send, send_at, two_waiters,
  with_server,
}

with scenarios

test "an approved save is remembered after a power failure" {
  with_server(() => {
    expect send("ask a 1 10 90000 2000000") == "save a 1 1000 2510"
    restart(:power_loss)
    expect send("ask b 1 10 90000 60000") == "wait b 1 900 busy"
    expect send("ask a 1 10 90000 2000000") == "save a 1 1000 2510"
  })
}

test "the server's clock carries on after a restart" {
  with_server(() => {
    wait(500s)
    expect send("ask a 1 10 90000 100000") == "save a 1 1000 135"
    restart(:power_loss)
    wait(130s)
    expect send("ask b 1 10 90000 100000") == "wait b 1 5 busy"
    wait(7s)
    expect send("ask b 2 10 90000 100000") == "save b 2 1000 135"
  })
}

test "a paused job keeps its priority across a restart" {
  with_server(() => {
    line_up(Clock.now(), two_waiters, idle_from: 3)
    restart()
    expect send("ask a 2 10 90000 20000") == "save a 2 1000 35"
  })
}

test "after a restart, more time is still counted from its question, up to the same limit" {
  with_server(() => {
    epoch = Clock.now()
    begin_save(epoch, "0 @60")
    wait(15s)
    restart(downtime: 10s)
    expect_replies(epoch, [
      (30, "more a 1 61", "warn a 1 900 too_late 30 limit"),
      (30, "more a 1 60", "save a 1 1000 60"),
    ])
  })
}

test "more time is given whoever is waiting, is logged, and is kept across a crash" {
  stop = each(Stop.kill, :power_loss)
  with_server(() => {
    epoch = Clock.now()
    begin_save(epoch)
    since = checkpoint()
    expect_replies(epoch, [
      (0, "ask b 1 10 900000 20000 0 @100", "wait b 1 20 busy"),
      (10, "more a 1 50", "save a 1 1000 50"),
    ])
    expect since.was_logged("approved a 1: 1000 MB/s for 50 s")
    restart(stop)

    // The server's clock carries on from just 10 s, so this is at 20 s by that clock.
    question = "ask b 2 10 900020 20000 0 {limit_at(epoch, 100)}"
    expect send_at(Clock.now(), 10, question) == "wait b 2 30 busy"
  })
}
