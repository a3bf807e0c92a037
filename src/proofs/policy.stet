// Lemmas for the policy's claims.
part of policy

// What the loop in `seconds_until_due` comes to, which a proof that compares two calls can't see.
spec fn soonest_save(
  center: Center,
  calendar: Calendar,
  report: Report,
  keeps_priority: Bool,
) -> Int {
  routine = center.save_interval(report.nodes, shortest_write(center, report)) - report.unsaved
  before_shutdown = if calendar.until_shutdown is some(left) {
    seconds_until_final_save(center, left, center.drain_seconds, report, keeps_priority)
  } else {
    routine
  }

  before_limit = if calendar.until_limit(report.ends) is some(left) {
    seconds_until_final_save(center, left, center.limit_drain_seconds, report, keeps_priority)
  } else {
    routine
  }

  min(routine, min(before_shutdown, before_limit))
}

proof fn holds_no_more(
  center: Center,
  situation: Situation,
  less: Report,
  more: Report,
  rate: Int,
) {
  require rate > 0
  require more == Report { ..less, unsaved: more.unsaved } and more.unsaved >= less.unsaved
  claim situation.waiters.sum(waiter => situation.rate_owed(center, waiter, more, rate))
    <= situation.waiters.sum(waiter => situation.rate_owed(center, waiter, less, rate))
}

proof fn holds_what_is_owed(
  center: Center,
  situation: Situation,
  report: Report,
  slowest: Int,
  rate: Int,
) {
  require 0 < slowest <= rate
  claim situation.waiters.sum(waiter => situation.rate_owed(center, waiter, report, rate))
    <= situation.waiters.sum(waiter => situation.rate_owed(center, waiter, report, slowest))
}

proof fn waits_no_longer(center: Center, situation: Situation, less: Report, more: Report) {
  require more == Report { ..less, unsaved: more.unsaved } and more.unsaved >= less.unsaved
  require not is_too_late(center, situation.time_left(less), less)
  claim if situation.seconds_until_turn(center, less) returns with_less {
    if situation.seconds_until_turn(center, more) returns with_more { with_more <= with_less }
  }

  if situation.seconds_until_turn(center, less) returns with_less {
    if situation.seconds_until_turn(center, more) returns with_more {
      rate = situation.slowest_rate(center, less)
      awaits_no_more(center, situation, less, more, rate, with_less)

      // So when there's room for the lesser report, there's room for the greater.
      prove situation.has_room_after(center, more, with_less)
      prove with_more <= with_less
    }
  }
}

proof fn awaits_no_more(
  center: Center,
  situation: Situation,
  less: Report,
  more: Report,
  rate: Int,
  seconds: Int,
) {
  require more == Report { ..less, unsaved: more.unsaved } and more.unsaved >= less.unsaved
  claim situation.rate_awaited_after(center, more, rate, seconds)
    <= situation.rate_awaited_after(center, less, rate, seconds)
}

proof fn later_holds_remain(holds: [Hold], at: Int, seconds: Int) {
  require 0 <= at < holds.size and holds.sorted((a, b) => a.seconds < b.seconds)
  claim if seconds < holds[at].seconds {
    held_after(holds, seconds) >= holds[at..].sum(hold => hold.rate)
  } else {
    held_after(holds, seconds) <= holds[at + 1..].sum(hold => hold.rate)
  }
}

proof fn only_later_holds_remain(holds: [Hold], at: Int, seconds: Int) {
  require 0 <= at < holds.size and holds.sorted((a, b) => a.seconds < b.seconds)
  require seconds < holds[at].seconds, every ended in holds[..at] { ended.seconds <= seconds }
  claim held_after(holds, seconds) == holds[at..].sum(hold => hold.rate)
}

// A job that's told to wait until one of its pauses, or less, is back by then.
proof fn returns_no_later(a: Report, b: Report, wait_a: Int, wait_b: Int) {
  require a.next_pause == b.next_pause
  claim if seconds_until_return(a, wait_a) returns return_a {
    if seconds_until_return(b, wait_b) returns return_b {
      (wait_a > return_b or return_a <= return_b) and (wait_b > return_a or return_b <= return_a)
    }
  }
}

spec fn Situation.lacks_only_harmless_waiters(
  self,
  center: Center,
  whole: Situation,
  report: Report,
) -> Bool {
  @is_without_late_waiters(center, whole)
    or (is_closing(center, whole.calendar, report) and @has_only_closing_waiters(center, whole))
}

proof fn answers_the_same(
  center: Center,
  situation: Situation,
  without: Situation,
  report: Report,
) {
  require without.lacks_only_harmless_waiters(center, situation, report)
  claim if decide(center, situation, report) returns answer {
    if decide(center, without, report) returns answer_without { answer == answer_without }
  }

  holds_the_same(center, situation, without, report, center.full_rate(report.nodes))
  holds_the_same(center, situation, without, report, situation.slowest_rate(center, report))
  if not is_too_late(center, situation.time_left(report), report) {
    waits_the_same(center, situation, without, report)
  }
}

proof fn holds_the_same(
  center: Center,
  situation: Situation,
  without: Situation,
  report: Report,
  rate: Int,
) {
  require rate > 0, without.lacks_only_harmless_waiters(center, situation, report)
  claim situation.waiters.sum(waiter => situation.rate_owed(center, waiter, report, rate))
    == without.waiters.sum(waiter => without.rate_owed(center, waiter, report, rate))
}

proof fn awaits_the_same(
  center: Center,
  situation: Situation,
  without: Situation,
  report: Report,
  rate: Int,
  seconds: Int,
) {
  require without.lacks_only_harmless_waiters(center, situation, report)
  claim situation.rate_awaited_after(center, report, rate, seconds)
    == without.rate_awaited_after(center, report, rate, seconds)
}

proof fn waits_the_same(center: Center, situation: Situation, without: Situation, report: Report) {
  require without.lacks_only_harmless_waiters(center, situation, report)
  require not is_too_late(center, situation.time_left(report), report)
  claim if situation.seconds_until_turn(center, report) returns wait {
    if without.seconds_until_turn(center, report) returns wait_without { wait == wait_without }
  }

  if situation.seconds_until_turn(center, report) returns wait {
    if without.seconds_until_turn(center, report) returns wait_without {
      rate = situation.slowest_rate(center, report)
      awaits_the_same(center, situation, without, report, rate, wait)
      awaits_the_same(center, situation, without, report, rate, wait_without)
    }
  }
}
