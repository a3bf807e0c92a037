// The terms that the policy's claims use, and the claims that compare two questions. None of this
// runs in the server. Several terms look like the code that they check, and have to stay apart from
// it, or one slip would change both.
part of policy

// ## What `decide` promises of its answer

// A save at `rate` fits beside those under way, and also leaves what's owed to the waiters.
pub spec fn Situation.leaves_room_for_others(
  self,
  center: Center,
  report: Report,
  rate: Int,
) -> Bool {
  booked = @saves.sum(save => save.rate)
  owed = @waiters.sum(waiter => @rate_owed(center, waiter, report, rate))
  rate + booked <= center.storage_mb_per_second
    and rate + booked + owed <= center.storage_mb_per_second
}

// A job that isn't too late is told that it's early exactly when its save isn't due.
pub spec fn Situation.is_early_exactly_if_not_due(
  self,
  center: Center,
  report: Report,
  answer: Answer,
) -> Bool {
  if is_too_late(center, @time_left(report), report) { return true }
  answer.is_early() == not is_due(center, @calendar, report, @keeps_priority(report))
}

// However long a closing job waits in line, it isn't sent away with work that's worth its write.
pub spec fn Situation.keeps_closing_waiter_due(
  self,
  center: Center,
  report: Report,
  answer: Answer,
) -> Bool {
  if not (@keeps_priority(report) and is_closing(center, @calendar, report)) { return true }
  not answer.is_early() or report.unsaved * center.full_rate(report.nodes) < report.megabytes
}

// A closing job that finds no room is called back by the first second at which there should be
// some. Any other waits for at least 5 s.
pub spec fn Situation.calls_back_for_room(
  self,
  center: Center,
  report: Report,
  answer: Answer,
) -> Bool {
  :wait(told, :busy) | :warn(told, :busy, _) = answer else return true
  if not is_closing(center, @calendar, report) { return told >= 5 }
  every seconds in 1..told { not @has_room_after(center, report, seconds) }
}

// A closing job that finds no room doesn't compute past the time that it's called back.
pub spec fn Situation.keeps_closing_job_paused(
  self,
  center: Center,
  report: Report,
  answer: Answer,
) -> Bool {
  :wait(seconds, :busy) = answer else return true
  not is_closing(center, @calendar, report) or seconds_until_return(report, seconds) == seconds
}

// A save that's due gets all the room that it can use, if that's fast enough and no waiter goes
// first.
pub spec fn Situation.gives_all_room_in_turn(
  self,
  center: Center,
  report: Report,
  answer: Answer,
) -> Bool {
  room = room_for(center, @saves.sum(save => save.rate), report)
  is_its_turn = is_due(center, @calendar, report, @keeps_priority(report))
    and @waiters.all(waiter => not @goes_first(center, waiter, report))
    and is_fast_enough(center, @time_left(report), report, room)
  not is_its_turn or (answer is :save(rate, _) and rate == room)
}

// ## Deadlines

pub spec fn is_too_late(center: Center, until_deadline: Int?, report: Report) -> Bool {
  until_deadline is some(left)
    and (report.megabytes > left * center.storage_mb_per_second
      or report.megabytes > left * (report.nodes * center.node_mb_per_second))
}

pub spec fn is_fast_enough(
  center: Center,
  until_deadline: Int?,
  report: Report,
  rate: Int,
) -> Bool {
  2 * rate >= center.full_rate(report.nodes)
    and if until_deadline is some(left) { report.megabytes <= rate * left } else { true }
}

// Whether a job that does as it's told can finish its save, or else has been warned.
pub spec fn can_be_trusted(
  center: Center,
  until_deadline: Int?,
  report: Report,
  answer: Answer,
) -> Bool {
  match answer {
    :save(rate, seconds) => rate <= center.full_rate(report.nodes) <= 2 * rate
      and report.megabytes <= rate * seconds
      and if until_deadline is some(left) { seconds <= left } else { true }
    :wait(seconds, reason) => 1 <= seconds <= 900
      and reason != :too_late
      and if until_deadline is some(left) {
        not is_too_late(center, left - seconds_until_return(report, seconds), report)
      } else {
        true
      }
    :warn(seconds, _, told) =>
      1 <= seconds <= 900 and until_deadline is some(left) and told.left == left
  }
}

// Whether a warning gives the time until the job's deadline, and says which that is.
pub spec fn names_deadline(calendar: Calendar, report: Report, answer: Answer) -> Bool {
  match answer {
    :save(_, _) | :wait(_, _) => true
    :warn(_, _, told) => match told.cutoff {
      :shutdown =>
        calendar.until_shutdown == told.left and calendar.until_limit(report.ends) is none
      :limit => calendar.until_limit(report.ends) == told.left
    }
  }
}

// ## When a save is due

// A save is due at Young's interval, and before the next shutdown and a limit that counts.
pub spec fn is_due(
  center: Center,
  calendar: Calendar,
  report: Report,
  keeps_priority: Bool,
) -> Bool {
  write = report.megabytes.ceil_div(center.full_rate(report.nodes))
  until_limit = calendar.until_limit(report.ends)
  report.unsaved >= center.save_interval(report.nodes, write)
    or is_final_save_due(
      center, calendar.until_shutdown, center.drain_seconds, report, keeps_priority,
    )
    or is_final_save_due(center, until_limit, center.limit_drain_seconds, report, keeps_priority)
}

// It's due at the job's last safe pause, and once in the drain, unless the write would take longer
// than the work that it saves. A job that keeps its priority in line hasn't yet saved in the drain.
spec fn is_final_save_due(
  center: Center,
  until_end: Int?,
  drain: Int,
  report: Report,
  keeps_priority: Bool,
) -> Bool {
  left = until_end else return false
  write = report.megabytes.ceil_div(center.full_rate(report.nodes))
  spare = left - (write + write / 4 + 10)
  time_in_drain = drain - spare
  is_yet_to_save = keeps_priority or time_in_drain < report.unsaved
  report.unsaved >= write
    and (spare <= report.next_pause or (time_in_drain >= 0 and is_yet_to_save))
}

// ## Who goes first

pub spec fn Waiter.at_risk(self, now: Time) -> Int { @nodes * (now - @saved_at) }

// Whether its job keeps what this place has built up, if it asks a new question with `report`.
pub spec fn Waiter.is_continued_by(self, report: Report) -> Bool {
  @report is some(earlier) and report.nodes == @nodes and report.unsaved >= earlier.unsaved
}

pub spec fn Situation.keeps_priority(self, report: Report) -> Bool {
  @own_place is some(place) and place.is_continued_by(report)
}

// What the asking job has at risk.
pub spec fn Situation.at_risk(self, report: Report) -> Int {
  as_sent = report.nodes * report.unsaved
  place = @own_place else return as_sent
  if place.is_continued_by(report) { max(as_sent, place.at_risk(@now)) } else { as_sent }
}

pub spec fn Situation.is_too_late_once_back(self, center: Center, waiter: Waiter) -> Bool {
  waiter.report is some(report)
    and @time_left(report) is some(left)
    and is_too_late(center, left - max(waiter.returns - @now, 0), report)
}

pub spec fn is_closing(center: Center, calendar: Calendar, report: Report) -> Bool {
  write = report.megabytes.ceil_div(center.full_rate(report.nodes))
  needed = write + write / 4 + 10
  (calendar.until_shutdown is some(left)
      and left - needed <= max(center.drain_seconds, report.next_pause))
    or (calendar.until_limit(report.ends) is some(left)
      and left - needed <= max(center.limit_drain_seconds, report.next_pause))
}

pub spec fn Waiter.is_closing(self, center: Center, calendar: Calendar) -> Bool {
  @report is some(report) and is_closing(center, calendar, report)
}

// Whether the storage is idle, and the asking job has a closing place after backing out of one.
spec fn Situation.is_held_to_its_place(self, center: Center) -> Bool {
  @saves.size == 0
    and @own_place is some(place)
    and place.has_backed_out
    and place.is_closing(center, @calendar)
}

// Whether a waiter goes before the asking job, and could still use its turn.
pub spec fn Situation.goes_first(self, center: Center, waiter: Waiter, report: Report) -> Bool {
  has_more_at_risk = waiter.at_risk(@now) > @at_risk(report)
  is_before = if is_closing(center, @calendar, report) or @is_held_to_its_place(center) {
    waiter.is_closing(center, @calendar) and has_more_at_risk
  } else {
    waiter.is_closing(center, @calendar) or has_more_at_risk
  }

  is_before and not @is_too_late_once_back(center, waiter)
}

// The bandwidth that the asking job's save at `rate` has to leave for a waiter.
pub spec fn Situation.rate_owed(
  self,
  center: Center,
  waiter: Waiter,
  report: Report,
  rate: Int,
) -> Int {
  is_still_writing = (waiter.ready - @now) * rate < report.megabytes
  if @goes_first(center, waiter, report) and is_still_writing {
    center.full_rate(waiter.nodes)
  } else {
    0
  }
}

// ## When there is room

type NotNegative = Int where it >= 0

// The most that a job could write beside saves that take up `booked`.
pub spec fn room_for(center: Center, booked: Int, report: Report) -> Int {
  min(report.nodes * center.node_mb_per_second, center.storage_mb_per_second - booked)
}

spec fn held_after(holds: [Hold], seconds: Int) -> Int {
  holds.sum(hold => if hold.seconds > seconds { hold.rate } else { 0 })
}

spec fn Situation.rate_in_use_after(self, seconds: Int) -> Int {
  @saves.sum(save => if save.finishes - @now > seconds { save.rate } else { 0 })
}

spec fn Situation.rate_awaited_after(
  self,
  center: Center,
  report: Report,
  rate: Int,
  seconds: Int,
) -> Int {
  @waiters.sum(waiter => if waiter.ready - @now >= seconds {
    @rate_owed(center, waiter, report, rate)
  } else {
    0
  })
}

spec fn Situation.has_room_after(self, center: Center, report: Report, seconds: Int) -> Bool {
  rate = @slowest_rate(center, report)
  @rate_in_use_after(seconds) + @rate_awaited_after(center, report, rate, seconds) + rate
    <= center.storage_mb_per_second
}

spec fn Situation.fits_beside(
  self,
  center: Center,
  report: Report,
  held: Int,
  seconds: Int,
) -> Bool {
  room = room_for(center, held, report)
  if not is_fast_enough(center, none, report, room) { return false }
  left = @time_left(report) else return true
  report.megabytes <= room * (left - seconds)
}

// Whether a save that began after `seconds` would have enough room to finish in time.
spec fn Situation.could_begin_after(self, center: Center, report: Report, seconds: Int) -> Bool {
  @fits_beside(center, report, @rate_in_use_after(seconds), seconds)
}

// Whether `chance` is the first time from `earliest` on that a save could begin, or none if it
// can't.
spec fn Situation.is_first_chance(
  self,
  center: Center,
  report: Report,
  earliest: Int,
  chance: Int?,
) -> Bool {
  if chance is some(first) and (first < earliest or not @could_begin_after(center, report, first)) {
    return false
  }

  every seconds: Int {
    if seconds >= earliest and @could_begin_after(center, report, seconds) {
      chance is some(first) and first <= seconds
    }
  }
}

// When a job that's told `busy` is expected to ask again.
spec fn seconds_until_back(report: Report, answer: Answer) -> Int? {
  match answer {
    :wait(seconds, :busy) => seconds_until_return(report, seconds)
    :warn(seconds, :busy, _) => seconds
    else => none
  }
}

// ## Retransmissions

// Whether an answer is no use any more to a job that still has time to save.
pub spec fn is_out_of_date(
  center: Center,
  calendar: Calendar,
  report: Report,
  answer: Answer,
) -> Bool {
  match answer {
    :save(rate, _) =>
      calendar.until_deadline(report) is some(left) and report.megabytes > rate * left
    :wait(_, reason) | :warn(_, reason, _) => reason is :too_late
      or (reason is :early and is_due(center, calendar, report, keeps_priority: false))
  }
}

// A permission is repeated as it was. A wait keeps its reason, and is never longer.
pub spec fn is_repeat_of(answer: Answer, first: Answer) -> Bool {
  if first is :wait(longest, reason) | :warn(longest, reason, _) {
    answer is :wait(seconds, why) | :warn(seconds, why, _) and why == reason and seconds <= longest
  } else {
    answer == first
  }
}

// If nothing has changed, a copy of a question gets just the same answer.
pub proof fn repeats_exactly(center: Center, situation: Situation, report: Report) {
  claim if decide(center, situation, report) returns first {
    if repeat(center, situation, report, first) returns again { again == first }
  }
}

// ## Claims that compare two questions

// **Waiters that are too late.** A job gets the answer that it would if they weren't in line.
pub proof fn late_waiters_hold_up_nobody(
  center: Center,
  situation: Situation,
  without: Situation,
  report: Report,
) {
  require without.is_without_late_waiters(center, situation)
  claim if decide(center, situation, report) returns answer {
    if decide(center, without, report) returns answer_without { answer == answer_without }
  }

  answers_the_same(center, situation, without, report)
}

spec fn Situation.is_without_late_waiters(self, center: Center, whole: Situation) -> Bool {
  self == Situation { ..whole, waiters: @waiters }
    and @waiters == whole.waiters.filter(waiter => not whole.is_too_late_once_back(center, waiter))
}

// **Closing jobs.** One gets the answer that it would if only closing jobs were in line.
pub proof fn closing_job_waits_only_for_closing_jobs(
  center: Center,
  situation: Situation,
  without: Situation,
  report: Report,
) {
  require is_closing(center, situation.calendar, report)
  require without.has_only_closing_waiters(center, situation)
  claim if decide(center, situation, report) returns answer {
    if decide(center, without, report) returns answer_without { answer == answer_without }
  }

  answers_the_same(center, situation, without, report)
}

spec fn Situation.has_only_closing_waiters(self, center: Center, whole: Situation) -> Bool {
  self == Situation { ..whole, waiters: @waiters }
    and @waiters == whole.waiters.filter(waiter => waiter.is_closing(center, whole.calendar))
}

// **Priority.** If a job may save, then with more unsaved work it still may, and no slower.
pub proof fn more_unsaved_work_never_hurts(
  center: Center,
  situation: Situation,
  less: Report,
  more: Report,
) {
  require more == Report { ..less, unsaved: more.unsaved } and more.unsaved >= less.unsaved

  claim situation.at_risk(more) >= situation.at_risk(less)
  claim if decide(center, situation, less) returns with_less {
    if decide(center, situation, more) returns with_more {
      if with_less is :save(rate, _) { with_more is :save(new_rate, _) and new_rate >= rate }
    }
  }

  holds_no_more(center, situation, less, more, center.full_rate(less.nodes))
  holds_no_more(center, situation, less, more, situation.slowest_rate(center, less))
}

// If a job gets a place in line, then with more unsaved work it may save or gets a place too. That
// place has no less at risk, and is ready no later, so it holds up every job that the first did.
pub proof fn more_unsaved_work_keeps_its_place(
  center: Center,
  situation: Situation,
  less: Report,
  more: Report,
) {
  require more == Report { ..less, unsaved: more.unsaved } and more.unsaved >= less.unsaved

  claim if decide(center, situation, less) returns with_less {
    if decide(center, situation, more) returns with_more {
      if place_in_line(center, situation, less, with_less) returns some(place) {
        if place_in_line(center, situation, more, with_more) returns new_place {
          with_more is :save(_, _) or (new_place is some(new) and new.is_as_good_as(place))
        }
      }
    }
  }

  if decide(center, situation, less) returns (:wait(longer, :busy) | :warn(longer, :busy, _)) {
    if decide(center, situation, more) returns (:wait(shorter, :busy) | :warn(shorter, :busy, _)) {
      waits_no_longer(center, situation, less, more)
      returns_no_later(less, more, longer, shorter)
    }
  }
}

pub spec fn Waiter.is_as_good_as(self, other: Waiter) -> Bool {
  @nodes == other.nodes
    and @report?.nodes == other.report?.nodes
    and @report?.megabytes == other.report?.megabytes
    and @report?.next_pause == other.report?.next_pause
    and @report?.ends == other.report?.ends
    and @has_backed_out == other.has_backed_out
    and @saved_at <= other.saved_at
    and @returns <= other.returns
    and @ready <= other.ready
}

// Whoever asks next, and whatever the config is by then, a place that's as good is owed as much.
pub proof fn better_place_is_owed_no_less(
  center: Center,
  situation: Situation,
  better: Waiter,
  place: Waiter,
  report: Report,
  rate: Rate,
) {
  require better.is_as_good_as(place)
  claim situation.rate_owed(center, better, report, rate)
    >= situation.rate_owed(center, place, report, rate)
}
