import random
import ./units { Megabytes, Nodes, Rate, Seconds, UnixTime }
import ./calendar { Deadline }
import ./center { Period, Shutdown }
import ./draws { draw }
import ./jobs { Job }
import ./protocol

// Ten nodes can fill the storage, and a job of that size fails once a day.
const small_center = Center {
  storage_mb_per_second: 1000,
  node_mb_per_second: 100,
  failure_history: [Period { nodes: 100, days: 10, failures: 99 }],
}

// The Unix time at which the server's clock reads 0.
const start = 1_800_000_000

fn date_at(time: Int) -> Moment { Moment.from_seconds(start + time) }

fn center_closing_at(time: Int) -> Center {
  from = date_at(time)
  Center { ..small_center, shutdowns: [Shutdown { from, until: from + 8h }] }
}

fn shutdown_in(left: Size) -> Deadline { Deadline { cutoff: :shutdown, left } }

// Asks a new question, with the server's clock and the date both at `now`.
fn State.ask_at(
  edit self,
  now: Int,
  job: JobName,
  report: Report,
  center: Center = small_center,
) -> Answer {
  @advance_to(now)
  serial = (@questions.get(job)?.serial else 0) + 1
  :answer(answer) =
    @ask(center, date_at(now), job, serial, report) else panic("a new question is answered")
  answer
}

// Sends the job's latest question again.
fn State.ask_again_at(edit self, now: Int, job: JobName, report: Report, center: Center) -> Reply {
  @advance_to(now)
  serial = @questions.get(job)?.serial else panic("it has asked")
  @ask(center, date_at(now), job, serial, report)
}

// Asks for more time for the job's latest question.
fn State.more_at(
  edit self,
  now: Int,
  job: JobName,
  seconds: Length,
  center: Center = small_center,
) -> Reply {
  @advance_to(now)
  serial = @questions.get(job)?.serial else panic("it has asked")
  @lengthen(center, Clocks { now, date: date_at(now) }, inherited: none, job, serial, seconds)
}

// Each of these fills the storage for 100 s.
const routine = Report { nodes: 10, unsaved: 10_000, megabytes: 100_000 }
const urgent = Report { ..routine, unsaved: 50_000 }

// The storage is free at 100 s, and the waiter was told to come back then.
fn state_with_waiter(report: Report) -> State {
  var state = State {}
  expect state.ask_at(0, "first", routine) == :save(1000, 135)
  expect state.ask_at(0, "waiter", report) == :wait(100, :busy)
  state.finish("first", 1)
  state
}

test "bandwidth is kept for a waiter with more at risk" {
  var state = state_with_waiter(urgent)
  expect state.ask_at(100, "other", routine) == :wait(5, :busy)
  expect state.ask_at(101, "waiter", urgent) == :save(1000, 135)
  expect state.ask_at(105, "other", routine) == :wait(96, :busy)
}

test "a job with more at risk, or just as much, goes before a waiter" {
  var state = state_with_waiter(routine)
  report = each(urgent, Report { ..routine, unsaved: 10_100 }, Report { ..routine, nodes: 11 })
  expect state.ask_at(100, "other", report) == :save(1000, 135)
}

test "a waiter's priority grows while it's away" {
  var state = state_with_waiter(routine)
  expect state.ask_at(100, "other", Report { ..routine, unsaved: 10_099 }) == :wait(5, :busy)
}

test "a waiter keeps its priority if it sends the same nodes, and no less unsaved time" {
  var state = state_with_waiter(routine)
  expect state.ask_at(100, "rival", Report { ..routine, unsaved: 10_050 }) == :wait(5, :busy)
  report = each(routine, Report { ..routine, unsaved: 10_001, megabytes: 50_000, next_pause: 9 })
  expect state.ask_at(100, "waiter", report) is :save(1000, _)
}

test "a waiter that changes its nodes, or is over 30 s late, is judged by what it sends" {
  var state = state_with_waiter(routine)
  (now, nodes) = each((100, 11), (131, 10))
  _ = state.ask_at(now, "saving", urgent)
  expect state.ask_at(now, "waiter", Report { ..routine, nodes }) == :wait(100, :busy)
  expect state.waiters.get("waiter")?.saved_at == now - 10_000
}

test "a waiter's next place counts the greater of what it sends and what it has built up" {
  var state = state_with_waiter(routine)
  _ = state.ask_at(100, "saving", urgent)
  (unsaved, counted) = each((10_000, 10_100), (10_101, 10_101))
  expect state.ask_at(100, "waiter", Report { ..routine, unsaved }) == :wait(100, :busy)
  state.finish("saving", 1)
  expect state.ask_at(200, "other", Report { ..routine, unsaved: counted + 99 }) == :wait(5, :busy)
  expect state.ask_at(200, "other", Report { ..routine, unsaved: counted + 100 }) is :save(1000, _)
}

test "the line counts on past the largest unsaved time that a job can send" {
  var state = State {}
  longest = Report { ..routine, unsaved: 1_000_000_000 }
  _ = state.ask_at(0, "first", routine)
  expect state.ask_at(0, "a", longest) == :wait(100, :busy)
  expect state.ask_at(1, "b", longest) == :wait(100, :busy)
  expect state.ask_at(50, "a", longest) == :wait(50, :busy)
  state.finish("first", 1)
  expect state.ask_at(100, "b", longest) == :wait(5, :busy)
  expect state.ask_at(100, "a", longest) == :save(1000, 135)
}

test "a place that an older server saved starts afresh once, and builds up from then on" {
  var state = State {}
  state.waiters.put("a", Waiter { nodes: 10, saved_at: -10_000, returns: 5, ready: 5 })
  state.waiters.put("b", Waiter { nodes: 10, saved_at: -9998, returns: 7, ready: 7 })
  expect state.ask_at(5, "a", routine) == :wait(5, :busy)
  expect state.ask_at(7, "b", routine) == :wait(5, :busy)
  expect state.ask_at(10, "a", routine) == :save(1000, 135)
}

test "a small waiter holds only what it can use" {
  var state = state_with_waiter(Report { ..urgent, nodes: 3 })
  expect state.ask_at(100, "other", routine) == :save(700, 188)
}

test "a save that's sure to end before a waiter's next pause goes ahead" {
  var state = state_with_waiter(Report { ..urgent, next_pause: 600 })
  expect state.ask_at(100, "short", routine) == :save(1000, 135)
  expect state.ask_at(500, "just-fits", routine) == :save(1000, 135)
  state.finish("just-fits", 1)
  expect state.ask_at(501, "overlapping", routine) == :wait(100, :busy)
}

test "more unsaved work doesn't make a job's wait longer" {
  var state = State {}
  state.waiters.put("soon", Waiter { nodes: 10, saved_at: -20_000, returns: 10, ready: 10 })
  state.waiters.put("later", Waiter { nodes: 10, saved_at: -50_000, returns: 90, ready: 90 })

  // With either amount it has to let "later" go first, and with the lesser, "soon" too.
  report = Report { ..routine, unsaved: each(19_000, 21_000) }
  expect state.ask_at(0, "a", report) == :wait(91, :busy)
}

test "a waiter that's over 30 s late, or says it's done, loses its place" {
  var state = state_with_waiter(urgent)
  expect state.ask_at(130, "other", routine) == :wait(5, :busy)
  expect state.ask_at(131, "other", routine) == :save(1000, 135)

  state = state_with_waiter(urgent)
  state.finish("waiter", 1)
  expect state.ask_at(100, "other", routine) == :save(1000, 135)
}

test "a full line keeps the jobs with the most at risk" {
  var state = state_with_waiter(routine)
  _ = state.ask_at(0, "saving", Report { ..routine, unsaved: 90_000 })
  for i in 1..max_waiters {
    waiter = Waiter { nodes: 10, saved_at: -20_000, returns: 100, ready: 100 }
    state.waiters.put("job-{i}", waiter)
  }

  expect state.ask_at(0, "less", Report { ..routine, unsaved: 9999 }) == :wait(101, :busy)
  expect state.waiters.has("waiter") and not state.waiters.has("less")
  expect state.ask_at(0, "more", Report { ..routine, unsaved: 10_001 }) == :wait(101, :busy)
  expect state.waiters.has("more") and not state.waiters.has("waiter")
  expect state.waiters.size() == max_waiters
}

test "a save is approved until its last possible second, and then the job is warned" {
  var state = State {}
  center = center_closing_at(1000)
  expect state.ask_at(880, "a", routine, center) == :save(1000, 120)
  expect state.ask_at(900, "a", routine, center) == :save(1000, 100)
  expect state.ask_at(901, "a", routine, center) == :warn(900, :too_late, shutdown_in(99))
  expect state.ask_at(5000, "a", routine, center) == :warn(900, :too_late, shutdown_in(0))
  expect state.ask_at(1000 + 8 * 3600, "a", routine, center) == :save(1000, 135)
}

test "a job isn't given a rate that's too slow to finish in time" {
  var state = State {}
  center = center_closing_at(150)
  expect state.ask_at(0, "a", Report { ..routine, nodes: 4, megabytes: 4000 }, center)
    == :save(400, 22)
  expect state.ask_at(0, "b", routine, center) == :wait(10, :busy)
}

test "a job is warned if its next pause would be too late" {
  var state = State {}
  center = center_closing_at(1000)
  _ = state.ask_at(0, "a", routine, center)
  expect state.ask_at(0, "b", Report { ..routine, next_pause: 901 }, center)
    == :warn(100, :busy, shutdown_in(1000))

  just_saved = Report { ..routine, unsaved: 0 }
  expect state.ask_at(0, "c", Report { ..just_saved, next_pause: 900 }, center)
    == :wait(100, :early)
  expect state.ask_at(0, "c", Report { ..just_saved, next_pause: 901 }, center)
    == :warn(100, :early, shutdown_in(1000))
}

test "a closing job that finds no room is warned if it would compute on, and so is a copy" {
  var state = State {}
  center = Center { ..center_closing_at(1000), drain_seconds: 0 }
  _ = state.ask_at(0, "a", routine, center)
  report = Report { ..routine, next_pause: 864 }  // It's closing from 1 s on.
  expect state.ask_at(0, "b", report, center) == :wait(100, :busy)
  expect state.ask_again_at(1, "b", report, center) == :answer(:warn(100, :busy, shutdown_in(999)))
  expect state.ask_at(1, "b", report, center) == :warn(99, :busy, shutdown_in(999))
}

test "a job that other saves shut out is warned, and doesn't hold up one that can finish" {
  var state = State {}
  center = center_closing_at(110)
  small = Report { nodes: 1, unsaved: 50_000, megabytes: 10_000 }
  expect state.ask_at(0, "a", small, center) == :save(100, 110)
  expect state.ask_at(0, "large", urgent, center) == :warn(5, :busy, shutdown_in(110))
  expect state.ask_at(0, "b", small, center) == :save(100, 110)
}

// With the shutdown at 200 s, 200 MB/s is free now, 700 after 50 s, and the rest after `seconds`.
fn state_freed_in_steps(seconds: Int) -> State {
  var state = State {}
  center = center_closing_at(200)
  slow = Report { nodes: 3, unsaved: 900_000, megabytes: 300 * seconds }
  expect state.ask_at(0, "slow", slow, center) is :save(300, _)
  expect state.ask_at(0, "quick", Report { ..slow, nodes: 5, megabytes: 25_000 }, center)
    is :save(500, _)
  state
}

// 700 MB/s would be enough for this now, but after 50 s it needs 800.
const heavy = Report { ..urgent, megabytes: 120_000 }

test "a job whose room comes too late for its rate doesn't cost another its final save" {
  var state = state_freed_in_steps(190)
  center = center_closing_at(200)
  expect state.ask_at(0, "heavy", heavy, center) == :warn(40, :busy, shutdown_in(200))
  expect state.ask_at(0, "small", Report { ..steady, megabytes: 18_000 }, center) == :save(100, 200)
}

test "a job that needs more room the longer it waits is ready once it has enough" {
  var state = state_freed_in_steps(80)
  center = center_closing_at(200)
  expect state.ask_at(0, "heavy", heavy, center) == :warn(40, :busy, shutdown_in(200))
  small = Report { nodes: 1, unsaved: 9000, megabytes: 8000 }
  expect state.ask_at(0, "long", Report { ..small, megabytes: 8100 }, center) is :wait(_, :busy)
  expect state.ask_at(0, "short", small, center) == :save(100, 110)
}

test "a waiter that will be too late doesn't lengthen another job's wait" {
  var state = state_with_waiter(Report { ..urgent, megabytes: 900_000, next_pause: 150 })
  _ = state.ask_at(0, "saving", Report { ..urgent, unsaved: 90_000, megabytes: 50_000 })
  (shutdown, seconds) = each((1050, 151), (1049, 50))
  report = Report { ..routine, megabytes: 200_000 }
  expect state.ask_at(0, "other", report, center_closing_at(shutdown)) == :wait(seconds, :busy)
}

test "no room is kept for a waiter that a cut in the rates has made too late" {
  var state = state_with_waiter(urgent)
  center = center_closing_at(250)
  report = Report { ..routine, megabytes: 10_000 }
  expect state.ask_at(100, "other", report, center) == :wait(1, :busy)
  cut = each(
    Center { ..center, storage_mb_per_second: 500 },
    Center { ..center, node_mb_per_second: 50 },
  )
  expect state.ask_at(100, "other", report, cut) == :save(500, 35)
}

test "room is still kept for a place that an older server saved, whose size isn't known" {
  var state = State {}
  state.waiters.put("old", Waiter { nodes: 10, saved_at: -50_000, returns: 5, ready: 5 })
  center = Center { ..center_closing_at(200), drain_seconds: 0 }
  expect state.ask_at(0, "other", routine, center) == :wait(6, :busy)
}

test "a retransmission is warned of a shutdown that was announced meanwhile" {
  var state = State {}
  expect state.ask_at(0, "a", routine) == :save(1000, 135)
  expect state.ask(center_closing_at(99), date_at(0), "a", 1, routine)
    == :answer(:warn(900, :too_late, shutdown_in(99)))
}

test "a job whose slow permission was lost isn't told that it's too late for a faster one" {
  var state = State {}
  center = center_closing_at(200)
  expect state.ask_at(0, "other", Report { ..urgent, nodes: 5, megabytes: 1000 }, center)
    == :save(500, 12)
  expect state.ask_at(0, "a", routine, center) == :save(500, 200)
  state.finish("other", 1)
  expect state.ask_again_at(2, "a", routine, center) == :stale(1)
  expect state.ask_at(2, "a", routine, center) == :save(1000, 135)
}

test "a retransmission isn't told that it's too late for a shutdown that was called off" {
  var state = State {}
  expect state.ask_at(0, "a", routine, center_closing_at(99))
    == :warn(900, :too_late, shutdown_in(99))
  expect state.ask_again_at(5, "a", routine, each(small_center, center_closing_at(5000)))
    == :stale(1)
}

// It has just saved, so only a shutdown makes its next save due within the hour.
const rested = Report { ..routine, unsaved: 100 }

test "a repeated wait calls the job back for a shutdown that was announced meanwhile" {
  var state = State {}
  expect state.ask_at(0, "a", rested) == :wait(900, :early)
  expect state.ask_again_at(5, "a", rested, center_closing_at(400)) == :answer(:wait(260, :early))
}

test "a job whose wait was lost is still called back in time for its final save" {
  var state = State {}
  center = center_closing_at(400)
  expect state.ask_at(0, "a", rested, center) == :wait(265, :early)
  expect state.ask_again_at(40, "a", rested, center) == :answer(:wait(225, :early))
  expect state.ask_again_at(265, "a", rested, center) == :stale(1)
}

test "a repeated wait warns of the time that's left now" {
  var state = State {}
  center = center_closing_at(1000)
  report = Report { ..routine, next_pause: 880 }
  _ = state.ask_at(0, "saving", routine, center)
  expect state.ask_at(0, "a", report, center) == :warn(100, :busy, shutdown_in(1000))
  expect state.ask_again_at(30, "a", report, center) == :answer(:warn(100, :busy, shutdown_in(970)))

  expect state.ask_at(30, "a", report, center) == :warn(70, :busy, shutdown_in(970))
  expect state.ask_again_at(40, "a", report, center) == :answer(:warn(70, :busy, shutdown_in(960)))
  expect state.ask_again_at(50, "a", report, small_center) == :answer(:wait(70, :busy))
}

// Its routine save isn't due for hours, and its permission would last 135 s.
const steady = Report { nodes: 1, unsaved: 1000, megabytes: 10_000 }

test "a job saves once as the center drains, and again at the last safe moment" {
  var state = State {}
  center = center_closing_at(2000)
  expect state.ask_at(0, "a", steady, center) == :wait(65, :early)
  expect state.ask_at(65, "a", Report { ..steady, unsaved: 1065 }, center) == :save(100, 135)
  expect state.ask_at(1065, "a", Report { ..steady, unsaved: 900 }, center) == :wait(800, :early)
  expect state.ask_at(1865, "a", Report { ..steady, unsaved: 1700 }, center) == :save(100, 135)
}

test "a job with long pauses saves at its last one, but only once" {
  var state = State {}
  center = center_closing_at(5000)
  report = Report { ..steady, next_pause: 7200 }
  expect state.ask_at(0, "a", report, center) == :save(100, 135)
  expect state.ask_at(100, "a", Report { ..report, unsaved: 0 }, center)
    == :warn(100, :early, shutdown_in(4900))
}

test "a job is remembered for a day after it was last heard, and for as long as it's saving" {
  var state = State {}
  _ = state.ask_at(0, "quiet", steady)
  _ = state.ask_at(0, "repeating", steady)
  expect state.ask_at(0, "saving", Report { ..urgent, unsaved: 900_000, megabytes: 100_000_000 })
    is :save(_, _)
  state.advance_to(86_400)
  expect state.questions.size() == 3
  _ = state.ask(small_center, date_at(0), "repeating", 1, steady)
  state.advance_to(86_401)
  expect state.questions.all().keys() == ["repeating", "saving"]
}

test "a job that says `done` hasn't been silent, so a copy of its question still books nothing" {
  var state = State {}
  huge = Report { ..urgent, unsaved: 900_000, megabytes: 100_000_000 }
  expect state.ask_at(0, "a", huge) == :save(1000, 125_010)
  state.advance_to(100_000)
  state.finish("a", 1)
  state.advance_to(100_001)
  expect state.ask(small_center, date_at(0), "a", 1, huge) == :stale(1)
}

test "a job whose save took over a day is remembered for as long as it may ask for more time" {
  var state = State {}
  huge = Report { ..urgent, unsaved: 900_000, megabytes: 100_000_000 }
  expect state.ask_at(0, "a", huge) == :save(1000, 125_010)
  var forgotten = copy state
  forgotten.advance_to(125_041)
  expect forgotten.questions.size() == 0 and forgotten.permissions.size() == 0

  expect state.more_at(125_040, "a", 130_000) == :answer(:save(1000, 130_000))
}

test "a permission that an older server gave holds, but isn't lengthened past an unknown limit" {
  var state = State {}
  state.questions.put("a", Question { serial: 1, answer: :save(1000, 35), last_heard: 0 })
  state.saves.put("a", Save { rate: 1000, finishes: 20, expires: 35 })
  expect state.more_at(30, "a", 61, center_closing_at(60))
    == :answer(:warn(900, :too_late, shutdown_in(30)))
  expect state.more_at(30, "a", 60, center_closing_at(60)) == :answer(:save(1000, 35))
  expect state.more_at(35, "a", 80) == :answer(:save(1000, 35))
  expect state.more_at(36, "a", 80) == :stale(1)
  expect state.ask_at(36, "a", routine) == :save(1000, 135)
  expect state.more_at(40, "a", 200) == :answer(:save(1000, 200))
}

test "a full server refuses new jobs, and still answers those that it knows" {
  var state = State {}
  for i in 0..max_jobs {
    state.questions.put("job-{i}", Question { serial: 1, answer: :wait(1, :early), last_heard: 0 })
  }

  expect state.ask(small_center, date_at(0), "new", 1, routine) == :full
  expect state.ask_at(0, "job-7", routine) == :save(1000, 135)
  expect state.ask_at(86_401, "new", routine) == :save(1000, 135)
}

// ## Closing jobs

// Its limit's drain has begun.
const closing = Report { ..routine, ends: start + 1000 }

test "no permission is taken back for a closing job" {
  var state = State {}
  expect state.ask_at(0, "saving", routine) == :save(1000, 135)
  expect state.ask_at(0, "a", closing) == :wait(100, :busy)
  expect state.ask_again_at(1, "saving", routine, small_center) == :answer(:save(1000, 135))
}

test "of two closing jobs, the one with more at risk goes first, whichever limit is sooner" {
  var state = state_with_waiter(closing)
  sooner = Report { ..closing, ends: start + 500 }
  expect state.ask_at(100, "other", Report { ..sooner, unsaved: 10_099 }) == :wait(1, :busy)
  expect state.ask_at(100, "other", Report { ..sooner, unsaved: 10_100 }) == :save(1000, 135)
}

test "a closing job's wait isn't lengthened by a waiter that isn't closing" {
  var state = state_with_waiter(Report { ..urgent, next_pause: 150 })
  _ = state.ask_at(0, "saving", Report { ..urgent, unsaved: 90_000, megabytes: 50_000 })
  (report, seconds) = each((routine, 151), (closing, 50))
  expect state.ask_at(0, "other", Report { ..report, megabytes: 200_000 }) == :wait(seconds, :busy)
}

test "a job is closing at its last safe pause, even before the drain" {
  var state = state_with_waiter(urgent)
  (next_pause, answer) = each((2764, Answer.wait(5, :busy)), (2765, :save(1000, 135)))
  report = Report { ..routine, next_pause, ends: start + 3000 }
  expect state.ask_at(100, "other", report) == answer
}

test "a limit that doesn't count doesn't make a job closing" {
  var state = state_with_waiter(urgent)
  center = Center { ..center_closing_at(1000), drain_seconds: 0 }
  expect state.ask_at(100, "other", closing, center) == :wait(5, :busy)
  expect state.ask_at(100, "other", Report { ..closing, ends: start + 999 }, center) is :save(_, _)
}

test "a waiter that moves or drops its limit is no longer closing" {
  var state = state_with_waiter(closing)
  expect state.ask_at(50, "other", urgent) == :wait(51, :busy)
  report = each(routine, Report { ..closing, ends: start + 9000 })
  expect state.ask_at(100, "waiter", report) == :wait(5, :busy)
  expect state.ask_at(101, "other", urgent) == :save(1000, 135)
}

test "a job that backs out of closing again ranks as closing only on idle storage" {
  var state = state_with_waiter(closing)
  later = Report { ..closing, ends: start + 2036 }  // It's closing from 101 s on.
  expect state.ask_at(50, "other", urgent) == :wait(51, :busy)
  expect state.ask_at(100, "waiter", later) == :wait(5, :busy)
  is_idle = each(true, false)
  if not is_idle {
    brief = Report { nodes: 1, unsaved: 900_000, megabytes: 100 }
    expect state.ask_at(100, "brief", brief) == :save(100, 11)
  }

  answer = state.ask_at(105, "waiter", Report { ..later, ends: start + 2041 })
  expect answer == if is_idle { Answer.save(1000, 135) } else { :wait(5, :busy) }
}

test "a full line keeps the jobs with the most at risk, even if another is closing" {
  var state = State {}
  _ = state.ask_at(0, "saving", routine)
  for i in 0..max_waiters {
    state.waiters.put("job-{i}", Waiter { nodes: 10, saved_at: -20_000, returns: 100, ready: 100 })
  }

  expect state.ask_at(0, "a", closing) == :wait(100, :busy)
  expect not state.waiters.has("a")
}

test "a place that an older server saved without its question isn't closing" {
  var state = State {}
  state.waiters.put("old", Waiter { nodes: 10, saved_at: -50_000, returns: 5, ready: 5 })
  expect state.ask_at(0, "other", routine, center_closing_at(200)) == :save(1000, 135)
}

// ## The rules for every change, each broken on purpose

// The rule that's broken by a change to a state in which "a" has 600 MB/s until 135 s.
fn broken_rule(change: fn(edit State)) -> Text? {
  var before = State {}
  expect before.ask_at(0, "a", Report { ..urgent, nodes: 6, megabytes: 60_000 }) == :save(600, 135)
  var after = copy before, tx = saved_state.fake_tx("", Moment.epoch())
  change(edit after)
  saved_state.run_rules(before, after, edit tx)
  tx.broken_rule.map(rule => "{rule.text()}")
}

fn State.book(edit self, job: JobName, serial: Serial, rate: Rate, told: Rate) {
  @questions.put(job, Question { serial, answer: :save(told, 50), last_heard: @now })
  @saves.put(job, Save { rate, finishes: @now + 40, expires: @now + 50 })
}

test "no change turns the clock back" {
  expect broken_rule((edit state) => state.now = -1) == "the server's clock never goes back"
}

test "no change books more than the bandwidth" {
  expect broken_rule((edit state) => state.book("b", 1, 400, told: 400)) is none
  expect broken_rule((edit state) => state.book("b", 1, 401, told: 401))
    == "a new save leaves them all within the bandwidth"
}

test "no change books an old question, or a rate that its job wasn't told" {
  rule = "a save is booked only as it's approved or lengthened"
  expect broken_rule((edit state) => state.book("a", 2, 400, told: 400)) is none
  expect broken_rule((edit state) => state.book("a", 1, 400, told: 400)) == rule
  expect broken_rule((edit state) => state.book("a", 2, 400, told: 500)) == rule
}

test "no change lengthens a save at another rate or to over three times, or shortens it" {
  rule = "a save is booked only as it's approved or lengthened"
  (rate, expires, is_allowed) = each(
    (600, 136, true),
    (600, 405, true),
    (600, 406, false),
    (600, 134, false),
    (599, 200, false),
  )
  broken = broken_rule((edit state) => state.saves.put("a", Save { rate, finishes: 100, expires }))
  expect if is_allowed { broken is none } else { broken == rule }
}

test "no change books a save again over 30 s after its permission" {
  for now in [165, 166] {
    broken = broken_rule((edit state) => {
      state.now = now
      state.questions.put("a", Question { serial: 1, answer: :save(600, 135), last_heard: now })
      state.saves.put("a", Save { rate: 600, finishes: 200, expires: 200 })
    })

    expect (broken is none) == (now == 165)
  }
}

test "no change takes a permission away" {
  expect broken_rule((edit state) => {
    state.now = 136
    state.saves.remove("a")
  }) is none

  expect broken_rule((edit state) => {
    state.now = 135
    state.saves.remove("a")
  }) == "a save ends early only if its job is heard from"
}

test "no change forgets an answer within a day, or alters it" {
  rule = "an answer is kept for a day, or until the next"
  expect broken_rule((edit state) => {
    state.now = 86_401
    state.questions.remove("a")
  }) is none

  expect broken_rule((edit state) => {
    state.now = 86_400
    state.questions.remove("a")
  }) == rule

  altered = Question { serial: each(0, 1), answer: :wait(1, :early), last_heard: 0 }
  expect broken_rule((edit state) => state.questions.put("a", altered)) == rule
}

// ## What the jobs see, when datagrams are repeated and reordered

table Sender | nodes: Nodes | megabytes: Megabytes {
  small      | 2            | 20_000
  medium     | 6            | 30_000
  large      | 40           | 90_000
}

type Event = ask(Sender, unsaved: u16) | resend(u8) | done(u8) | pass(seconds: u8)
data Sent { sender: Sender, serial: Serial, report: Report }
data Held { serial: Serial, rate: Rate, ends: Int }

test "the permissions that jobs hold fit the bandwidth, and each is given once" (
  events: List<Event>,
  shutdown: u16,
) {
  center = center_closing_at(shutdown)
  var state = State {}, now = 0, sent = List<Sent>(), held = Map<Sender, Held>()
  for event in events {
    match event {
      :pass(seconds) => {
        now += seconds
        state.advance_to(now)
        held.retain((_, permission) => permission.ends >= now)
      }
      :ask(sender, unsaved) => {
        report = Report { nodes: sender.nodes, unsaved, megabytes: sender.megabytes }
        serial = sent.size
        sent.push(Sent { sender, serial, report })
        held.swap_remove(sender)
        reply = state.ask(center, date_at(now), sender.name, serial, report)
        if reply is :answer(:save(rate, seconds)) {
          held[sender] = Held { serial, rate, ends: now + seconds }
          expect now + seconds <= shutdown or now >= shutdown + 8 * 3600
        }
      }
      :resend(index) => if sent.get(sent.size - 1 - index % 8) is some(earlier) {
        Sent { sender, serial, report } = earlier
        reply = state.ask(center, date_at(now), sender.name, serial, report)
        if reply is :answer(:save(rate, _)) {
          expect held.get(sender) is some(first) and first.serial == serial and first.rate == rate
        }
      }
      :done(index) => if sent.get(sent.size - 1 - index % 8) is some(earlier) {
        state.finish(earlier.sender.name, earlier.serial)
        if held.get(earlier.sender)?.serial == earlier.serial { held.swap_remove(earlier.sender) }
      }
    }

    booked = held.values().sum(permission => permission.rate)
    expect booked <= 1000 and booked == state.saves.all().values().sum(save => save.rate)
  }
}

// ## A whole center, whose jobs do as they're told

// Carries out a job's next request, and returns the reply.
fn State.hear(edit self, center: Center, job: Job) -> Text {
  request = protocol.parse(job.request())
  @advance_to(job.acts_at.seconds())
  reply = if request.command is :ask(report) {
    @ask(center, date_at(0) + job.acts_at, request.job, request.serial, report)
  } else {
    @finish(request.job, request.serial)
    Reply.ok
  }

  protocol.reply_line(request, reply)
}

// Plays the jobs until `end`. Each reply takes `delay()` to reach its job.
fn play(center: Center, edit crowd: List<Job>, end: Int, delay: fn() -> Duration) {
  var state = State {}
  while crowd.find_min_by(job => job.acts_at) is some(next)
      and crowd[next].acts_at <= Duration.from_seconds(end) {
    reply = state.hear(center, crowd[next])
    crowd[next].obey(reply, delay())
  }
}

test "in a crowded center, every job saves during the drain" {
  var rng = random.new(each(1, 2, 3, 4, 5))
  heeds_early_warnings = each(true, false)
  shutdown = 4 * 3600
  center = center_closing_at(shutdown)

  // One save from each takes about half of the drain's 30 minutes.
  var crowd = List<Job>()
  for i in 0..40 {
    nodes = 1 + rng.below(14)
    megabytes = nodes * (1000 + rng.below(4000))
    next_pause = 10 + rng.below(120)
    unsaved_at_start = Duration.from_seconds(rng.below(5000))
    acts_at = Duration.from_seconds(rng.below(100))
    crowd.push(Job {
      name: "job-{i}",
      nodes,
      unsaved: unsaved_at_start + acts_at,
      megabytes,
      next_pause,
      heeds_early_warnings,
      acts_at,
    })
  }

  play(center, edit crowd, end: shutdown, delay: () => 0s)
  for job in crowd {
    expect not job.is_writing
    expect job.saved_at is some(time) and shutdown - time.seconds() <= center.drain_seconds + 100
  }
}

// ## Drains that are as long as README.md advises

fn shortest_write(job: Job) -> Int { job.megabytes.ceil_div(small_center.full_rate(job.nodes)) }

// Either a job array, whose jobs are all alike, or a mix. They first ask within `spread` seconds.
fn draw_jobs(edit rng: random.Rng, spread: Int) -> List<Job> {
  is_array = rng.below(2) == 0
  nodes = 1 + rng.below(12)
  megabytes = draw(edit rng, [300, 1000, 1100, 2000, 6000, 20_000])
  List.filled_by(draw(edit rng, [2, 5, 10, 30, 60]), i => Job {
    name: "job-{i}",
    nodes: if is_array { nodes } else { 1 + rng.below(12) },
    unsaved: Duration.from_seconds(if is_array { 0 } else { rng.below(3000) }),
    megabytes: if is_array { megabytes } else { megabytes + rng.below(3 * megabytes) },
    acts_at: Duration.from_ms(rng.below(1000 * spread + 1)),
  })
}

test "every job that does as it's told saves in a drain of the advised length" {
  set_time_limit(120s)
  var rng = random.new(each(0..500))
  spread = draw(edit rng, [0, 1, 10, 300])
  var crowd = draw_jobs(edit rng, spread)
  all_writes = crowd.sum(job => max(job.megabytes, 1000)).ceil_div(1000)
  pause = draw(edit rng, [0, 7, all_writes / 2, all_writes, 3 * all_writes, 6 * all_writes])
  drain = 3 * all_writes + (if pause > all_writes / 2 { pause } else { 0 })

  // Every job has asked by the time that its drain begins, which may be just after a pause.
  longest = crowd.map(shortest_write).max() else panic("there are jobs")
  end = spread + rng.below(pause + 2) + drain + longest + longest / 4 + 10
  has_limit = rng.below(2) == 0
  has_one_pause = rng.below(3) > 0
  percent_that_count = draw(edit rng, [0, 50, 100])
  for edit job in crowd {
    job.unsaved += Duration.from_seconds(shortest_write(job))
    job.next_pause = if has_one_pause { pause } else { rng.below(pause + 1) }
    job.counted_percent = if rng.below(100) < percent_that_count { 100 } else { 0 }
    if has_limit { job.ends = start + end }
  }

  // Nodes fail so seldom that only final saves are due.
  center = Center {
    ..if has_limit { small_center } else { center_closing_at(end) },
    failure_history: [Period { nodes: 100_000, days: 1000, failures: 9 }],
    drain_seconds: if has_limit { 0 } else { drain },
    limit_drain_seconds: if has_limit { drain } else { 0 },
  }

  longest_delay = draw(edit rng, [0, 5, 200])
  play(center, edit crowd, end, delay: () => Duration.from_ms(rng.below(longest_delay + 1)))
  expect crowd.count(job => job.saved_at is not none) == crowd.size
}

// ## Jobs that stay paused until they may save

// It has about as much at risk as the others, so that the order of the line is close.
fn draw_paused_job(edit rng: random.Rng, name: Str, acts_at: Duration) -> Job {
  nodes = draw(edit rng, [6, 10, 10, 12])
  Job {
    name,
    nodes,
    unsaved: Duration.from_seconds(90_000 / nodes + rng.below(8)),
    megabytes: 1000 + rng.below(50_000),
    next_pause: draw(edit rng, [0, 0, 7, 40]),
    counted_percent: draw(edit rng, [0, 0, 50, 100]),
    moves_limit: true,
    acts_at,
  }
}

// Has a job whose save is due ask, and returns whether it may save.
fn State.lets_save(edit self, edit job: Job) -> Bool {
  reply = @hear(small_center, job)
  expect reply.words().list()[..] is ["save", ..]
    | ["wait", _, _, _, "busy"]
    | ["warn", _, _, _, "busy", _, "limit"]
  job.obey(reply)
  job.is_writing
}

test "waiting jobs never keep each other off idle storage, however they count paused time" (
  seed: u32,
) {
  var rng = random.new(seed), state = State {}
  expect state.ask_at(0, "first", Report { ..urgent, megabytes: 2000 }) is :save(1000, _)
  count = 2 + rng.below(4)
  var crowd = List.filled_by(count, i => draw_paused_job(edit rng, "job-{i}", acts_at: 1s * i))
  has_limits = each(false, true)
  for edit job in crowd {
    if has_limits and rng.below(3) > 0 {
      // It's closing, or soon will be.
      write = shortest_write(job)
      until_limit = 1800 + write + write / 4 + 10 + rng.below(12) - 2
      job.ends = start + job.acts_at.seconds() + until_limit
    }

    expect not state.lets_save(edit job)
  }

  state.finish("first", 1)

  // In a round, every job asks. One can only pass with no save if a larger job takes the lead,
  // or a job with a limit does so by becoming closing, or backs out of that for the first time.
  var idle_rounds = 0, refused = Set<JobName>()
  while crowd.find_min_by(job => job.acts_at) is some(next) {
    if state.lets_save(edit crowd[next]) {
      saving = crowd.remove(next)
      state.finish(saving.name, saving.serial)
      (idle_rounds, refused) = (0, Set())
    } else {
      refused.add(crowd[next].name)
      if refused.size == crowd.size { (idle_rounds, refused) = (idle_rounds + 1, Set()) }
      sizes = Set.of(crowd.map(job => job.nodes)).size
      expect idle_rounds < sizes + 2 * crowd.count(job => job.ends is not none)
    }
  }
}

// ## A config that changes while a waiter is away

// It has other rates, or up to two shutdowns, which may be over before the waiter is back.
fn draw_center(edit rng: random.Rng) -> Center {
  Center {
    ..small_center,
    storage_mb_per_second: draw(edit rng, [500, 1000, 1500]),
    node_mb_per_second: draw(edit rng, [30, 100]),
    shutdowns: List.filled_by(rng.below(3), _ => {
      from = date_at(rng.below(400))
      Shutdown { from, until: from + draw(edit rng, [10s, 8h]) }
    }),
  }
}

fn draw_due_report(edit rng: random.Rng, unsaved: Seconds) -> Report {
  Report {
    nodes: 2 + rng.below(12),
    unsaved,
    megabytes: 1000 + rng.below(80_000),
    next_pause: draw(edit rng, [0, 0, 40, 150]),
  }
}

test "a waiter that will be too late when it's back changes nothing for any other job" (seed: u32) {
  var rng = random.new(seed)
  for _ in 0..20 {
    report = draw_due_report(edit rng, unsaved: 900_000)
    var state = state_with_waiter(report)
    place = state.waiters.get("waiter") else panic("it's in line")
    center = draw_center(edit rng)
    now = rng.below(place.returns + 31)

    var once_back = copy state, without_waiter = copy state
    is_too_late =
      once_back.ask_at(max(place.returns, now), "waiter", report, center) is :warn(_, :too_late, _)
    without_waiter.finish("waiter", 1)

    other = draw_due_report(edit rng, unsaved: 50_000)
    answer = state.ask_at(now, "other", other, center)
    expect state.waiters.get("waiter") == place
    if is_too_late {
      expect answer == without_waiter.ask_at(now, "other", other, center)
      expect state.waiters.get("other") == without_waiter.waiters.get("other")
    } else if answer is :save(rate, _) and now + other.megabytes.ceil_div(rate) > place.ready {
      expect rate + center.full_rate(report.nodes) <= center.storage_mb_per_second
    }
  }
}
