// Setting the date, and what that does to permissions and deadlines.
import server/scenarios { move_clock, wait }
import ../main {
  announce_shutdown, announce_shutdown_at, begin_save, expect_replies, restart, send, with_server,
}

with scenarios

test "setting the date forward or back doesn't change when a permission ends" {
  with_server(() => {
    expect send("ask a 1 10 90000 100000") == "save a 1 1000 135"
    move_clock(each(5h, -5h))
    wait(130s)
    expect send("ask b 1 10 90000 100000") == "wait b 1 5 busy"
    wait(7s)
    expect send("ask b 2 10 90000 100000") == "save b 2 1000 135"
  })
}

test "a limit goes by the date, even if that's set forward" {
  with_server(() => {
    epoch = Clock.now()
    expect_replies(epoch, [(0, "ask a 1 10 2000 20000 0 @3610", "save a 1 1000 35")])
    move_clock(1h)
    expect_replies(epoch, [
      (3601, "ask a 1 10 2000 20000 0 @3610", "warn a 1 900 too_late 9 limit"),
    ])
  })
}

test "more time is compared with the deadline by the date, even if that has been set since" {
  (step, restarts) = (each(3600, -3600), each(false, true))
  with_server(() => {
    epoch = Clock.now()
    begin_save(epoch)
    if restarts { restart() }
    move_clock(Duration.from_seconds(step))
    announce_shutdown_at(epoch, step + 60)
    expect_replies(epoch + 200ms, [
      (step + 30, "more a 1 61", "warn a 1 900 too_late 30"),
      (step + 30, "more a 1 60", "save a 1 1000 60"),
    ])
  })
}

test "more time doesn't run past a limit if the date is set forward after a restart" {
  restarts = each(false, true)
  with_server(() => {
    epoch = Clock.now()
    expect_replies(epoch, [
      (0, "ask a 1 10 900000 1000000 0 @2000", "save a 1 1000 1260"),
      (1000, "ask c 1 1 0 1000", "wait c 1 900 early"),
    ])
    if restarts { restart() }
    wait(10s)
    move_clock(600s)
    expect_replies(epoch, [(1615, "more a 1 1990", "warn a 1 900 too_late 385 limit")])
  })
}

test "a save that fits isn't too late after the date is set back a little" {
  with_server(() => {
    epoch = Clock.now()
    begin_save(epoch, "0 @60")
    expect_replies(epoch, [(10, "ask c 1 1 0 1000", "wait c 1 900 early")])
    move_clock(-50s)
    expect_replies(epoch, [
      (-30, "more a 1 100", "save a 1 1000 100"),
      (-30, "done a 1", "ok a 1"),
      (-30, "ask b 1 10 90000 60000 0 @60", "save b 1 1000 85"),
    ])
  })
}

type Restarts = not_at_all | before_question | after_question | both

test "every deadline goes by the date as it's now set, whenever the server restarted" {
  set_time_limit(120s)
  (restarts, downtime) = (each(Restarts.all), each(0s, 50s))
  step_before_question = each(0s, 600s, -50s)
  step = each(0s, 4s, 50s, 600s, 24h * 3650) * each(1, -1)
  with_server(() => {
    // After a restart, the next question comes in the same second of the server's clock.
    expect send("ask a 1 10 90000 20000") == "save a 1 1000 35"
    if restarts is :before_question | :both { restart(:kill, downtime) }
    move_clock(step_before_question)
    asked = Clock.monotonic()
    expect send("ask a 2 10 900000 1000000") == "save a 2 1000 1260"
    wait(20s)
    if restarts is :after_question | :both { restart(:kill, downtime) }
    expect send("ask c 1 1 0 1000") == "wait c 1 900 early"
    move_clock(step)
    wait(5.4s)

    announce_shutdown(1500.9s)
    longest = (Clock.monotonic() - asked).seconds() + 1500
    expect send("more a 2 {longest + 3}") == "warn a 2 900 too_late 1500"
    expect send("more a 2 {longest - 1}") == "save a 2 1000 {longest - 1}"
    expect send("done a 2") == "ok a 2"
    expect send("ask b 1 10 90000 1501000") == "warn b 1 900 too_late 1500"
    expect send("ask b 2 10 90000 1500000") == "save b 2 1000 1500"
  })
}
