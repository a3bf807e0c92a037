// What a restart keeps.
import server/scenarios { checkpoint, kill, move_clock, start, wait, write_file }
import ../main {
  Stop, announce_shutdown_at, begin_save, expect_replies, limit_at, line_up, restart, send, send_at,
  two_waiters, with_server,
}

with scenarios

test "an approved save is remembered after a power failure" {
  with_server(() => {
    expect send("ask a 1 10 90000 2000000") == "save a 1 1000 2510"
    restart(:power_loss)
    expect send("ask b 1 10 90000 60000") == "wait b 1 900 busy"
    expect send("ask a 1 10 90000 2000000") == "save a 1 1000 2510"
  })
}

test "the server's clock carries on after a restart" {
  with_server(() => {
    wait(500s)
    expect send("ask a 1 10 90000 100000") == "save a 1 1000 135"
    restart(:power_loss)
    wait(130s)
    expect send("ask b 1 10 90000 100000") == "wait b 1 5 busy"
    wait(7s)
    expect send("ask b 2 10 90000 100000") == "save b 2 1000 135"
  })
}

test "a paused job keeps its priority across a restart" {
  with_server(() => {
    line_up(Clock.now(), two_waiters, idle_from: 3)
    restart()
    expect send("ask a 2 10 90000 20000") == "save a 2 1000 35"
  })
}

test "after a restart, more time is still counted from its question, up to the same limit" {
  with_server(() => {
    epoch = Clock.now()
    begin_save(epoch, "0 @60")
    wait(15s)
    restart(downtime: 10s)
    expect_replies(epoch, [
      (30, "more a 1 61", "warn a 1 900 too_late 30 limit"),
      (30, "more a 1 60", "save a 1 1000 60"),
    ])
  })
}

test "more time is given whoever is waiting, is logged, and is kept across a crash" {
  stop = each(Stop.kill, :power_loss)
  with_server(() => {
    epoch = Clock.now()
    begin_save(epoch)
    since = checkpoint()
    expect_replies(epoch, [
      (0, "ask b 1 10 900000 20000 0 @100", "wait b 1 20 busy"),
      (10, "more a 1 50", "save a 1 1000 50"),
    ])
    expect since.was_logged("approved a 1: 1000 MB/s for 50 s")
    restart(stop)

    // The server's clock carries on from just 10 s, so this is at 20 s by that clock.
    question = "ask b 2 10 900020 20000 0 {limit_at(epoch, 100)}"
    expect send_at(Clock.now(), 10, question) == "wait b 2 30 busy"
  })
}

// The journal of a server that had two cases for a warning, and so an answer of each kind. It
// started at `older_epoch` with a shutdown at 1000 s, got the questions below and `more a 1 50` at
// 0 s, and was killed. The zeros at its end are left off.
const older_data: [u8] = embed "older_data.bin"
const older_epoch = Moment.from_seconds(1_799_460_205)

test "an older server's answers, permissions and places still hold" {
  with_server(() => {
    kill()
    write_file("data/state.1", older_data)
    move_clock(older_epoch + 5s - Clock.now())
    start([])
    announce_shutdown_at(older_epoch, 1000)
    expect_replies(older_epoch, [
      (5, "ask a 1 10 90000 20000", "save a 1 1000 35"),
      (5, "ask b 1 10 90000 20000 60 @500", "warn b 1 20 busy 495 limit"),
      (5, "ask c 1 10 80000 20000 60", "warn c 1 21 busy 995"),
      (6, "ask e 1 10 10 20000", "wait e 1 900 early"),
      (6, "ask f 1 10 90000 2000000", "warn f 1 900 too_late 994"),
      (6, "more a 1 1", "save a 1 1000 50"),
      (7, "done a 1", "ok a 1"),
      (7, "ask d 1 10 1000 30000", "wait d 1 20 busy"),
    ])
  })
}
