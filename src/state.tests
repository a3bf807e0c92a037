import ./center { Period }

// Ten nodes can fill the storage, and a job of that size fails once a day.
const small_center = Center {
  storage_mb_per_second: 1000,
  node_mb_per_second: 100,
  failure_history: [Period { nodes: 100, days: 10, failures: 99 }],
}

// Asks a new question at a time on the server's clock.
fn State.ask_at(edit self, now: Int, job: JobName, report: Report) -> Answer {
  @advance_to(now)
  serial = (@questions.get(job)?.serial else 0) + 1
  :answer(answer) = @ask(small_center, job, serial, report) else panic("a new question is answered")
  answer
}

// Each of these fills the storage for 100 s.
const routine = Report { nodes: 10, unsaved: 10_000, megabytes: 100_000 }
const urgent = Report { ..routine, unsaved: 50_000 }

// The storage is free at 100 s, and the waiter was told to come back then.
fn state_with_waiter(report: Report) -> State {
  var state = State {}
  expect state.ask_at(0, "first", routine) == :save(1000, 135)
  expect state.ask_at(0, "waiter", report) == :wait(100, :busy)
  state.finish("first", 1)
  state
}

test "bandwidth is kept for a waiter with more at risk" {
  var state = state_with_waiter(urgent)
  expect state.ask_at(100, "other", routine) == :wait(5, :busy)
  expect state.ask_at(101, "waiter", urgent) == :save(1000, 135)
  expect state.ask_at(105, "other", routine) == :wait(96, :busy)
}

test "a job with more at risk, or just as much, goes before a waiter" {
  var state = state_with_waiter(routine)
  report = each(urgent, Report { ..routine, unsaved: 10_100 }, Report { ..routine, nodes: 11 })
  expect state.ask_at(100, "other", report) == :save(1000, 135)
}

test "a waiter's priority grows while it's away" {
  var state = state_with_waiter(routine)
  expect state.ask_at(100, "other", Report { ..routine, unsaved: 10_099 }) == :wait(5, :busy)
}

test "a small waiter holds only what it can use" {
  var state = state_with_waiter(Report { ..urgent, nodes: 3 })
  expect state.ask_at(100, "other", routine) == :save(700, 188)
}

test "a save that's sure to end before a waiter's next pause goes ahead" {
  var state = state_with_waiter(Report { ..urgent, next_pause: 600 })
  expect state.ask_at(100, "short", routine) == :save(1000, 135)
  expect state.ask_at(500, "overlapping", routine) == :wait(101, :busy)
}

test "a waiter that's over 30 s late, or says it's done, loses its place" {
  var state = state_with_waiter(urgent)
  expect state.ask_at(130, "other", routine) == :wait(5, :busy)
  expect state.ask_at(131, "other", routine) == :save(1000, 135)

  state = state_with_waiter(urgent)
  state.finish("waiter", 1)
  expect state.ask_at(100, "other", routine) == :save(1000, 135)
}
