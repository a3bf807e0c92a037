// Decides whether a job should save now. Nothing here changes the state or reads a clock.
// Begin at `decide`. policy_rank.stet says who goes first, and policy_room.stet when there's room.
part policy_rank, policy_room, policy_claims, proofs/policy

import ./answer { Answer, Reason, longest_wait, too_late }
import ./calendar { Calendar, Cutoff }
import ./center { Center }
import ./units { Megabytes, Nodes, Rate, Report, Seconds, Time }

// The least that a job which finds no room is told to wait. The storage may be idle while a job is
// away, and a closing job has no time to spare for that.
const shortest_routine_wait = 5
const shortest_closing_wait = 1

// An approved save. Its times are in seconds on the server's clock.
pub data Save {
  rate: Rate,
  finishes: Int,  // if it writes at its rate throughout
  expires: Int,   // the last second of its permission
}

// A job whose save is due, and that was told to wait.
pub data Waiter {
  nodes: Nodes,
  saved_at: Time,  // when its unsaved work began, so that its priority grows while it's away
  returns: Int,    // when it's expected to ask again
  ready: Int,      // when it could begin, which is later if saves are in its way until then

  // The question that gave it this place, as sent. It's none in a place that an older server saved.
  report: Report? = none,

  // Whether, since it joined the line, its job has had a closing place and asked a question that
  // wasn't closing, as it does by moving its limit.
  has_backed_out: Bool = false,
}

// What the other jobs are doing, and how long they all have.
pub data Situation {
  now: Time,
  calendar: Calendar,
  saves: List<Save>,
  waiters: List<Waiter>,
  own_place: Waiter?,  // the one that the asking job had until this question
}

// The answer to a new question. The claims' terms are in policy_claims.stet.
pub fn decide(center: Center, situation: Situation, report: Report) -> Answer {
  claim if result is :save(rate, _) { situation.offer(center, report) == rate }
  claim if result is :save(rate, _) { situation.leaves_room_for_others(center, report, rate) }
  claim result.is_too_late() == is_too_late(center, situation.time_left(report), report)
  claim can_be_trusted(center, situation.time_left(report), report, result)
  claim names_deadline(situation.calendar, report, result)
  claim situation.is_early_exactly_if_not_due(center, report, result)
  claim situation.keeps_closing_waiter_due(center, report, result)
  claim situation.calls_back_for_room(center, report, result)
  claim situation.keeps_closing_job_paused(center, report, result)
  claim situation.gives_all_room_in_turn(center, report, result)

  if too_late_warning(center, situation.calendar, report) is some(answer) { return answer }

  keeps_priority = situation.continued_place(report) is not none
  until_due = seconds_until_due(center, situation.calendar, report, keeps_priority)
  if until_due > 0 { return situation.put_off(center, report, until_due, :early) }

  rate = situation.offer(center, report) else {
    until_turn = situation.seconds_until_turn(center, report)
    return situation.put_off(center, report, until_turn, :busy)
  }

  seconds = with_slack(write_seconds(report.megabytes, rate))
  :save(rate, if situation.time_left(report) is some(left) { min(seconds, left) } else { seconds })
}

// What to tell a job that sends its question again, or none if it has to ask a new one. The first
// reply may have been lost, so this one has to be true now.
pub fn repeat(center: Center, situation: Situation, report: Report, first: Answer) -> Answer? {
  spec left = situation.time_left(report)
  claim if is_too_late(center, left, report) {
    result is some(answer) and answer.is_too_late()
  } else if is_out_of_date(center, situation.calendar, report, first) {
    result is none
  } else {
    result is some(answer) and is_repeat_of(answer, first)
  }

  claim if result is some(answer) and answer is not :save(_, _) {
    can_be_trusted(center, left, report, answer)
      and names_deadline(situation.calendar, report, answer)
  }

  if too_late_warning(center, situation.calendar, report) is some(answer) { return answer }

  match first {
    :save(rate, _) => {
      is_too_slow = situation.time_left(report) is some(seconds)
        and write_seconds(report.megabytes, rate) > seconds
      if is_too_slow { none } else { first }  // A new permission may be faster.
    }
    :wait(seconds, reason) | :warn(seconds, reason, _) => match reason {
      :busy => situation.put_off(center, report, seconds, :busy)
      :early => {
        // That answer ended any place that the job had.
        until_due = seconds_until_due(center, situation.calendar, report, keeps_priority: false)
        if until_due <= 0 { return none }
        situation.put_off(center, report, min(seconds, until_due), :early)
      }
      :too_late => none
    }
  }
}

// The place in line that goes with an answer. A job gets none if the saves under way leave it no
// chance before its deadline, since it would only hold up jobs that have one.
pub fn place_in_line(
  center: Center,
  situation: Situation,
  report: Report,
  answer: Answer,
) -> Waiter? {
  // A job that's told `busy` gets a place, unless it would have no room in time once it's back.
  // It's ready as soon as it's back and the saves under way have left it room.
  claim if seconds_until_back(report, answer) is some(back) {
    if result is some(waiter) {
      waiter.returns == situation.now + back
        and situation.is_first_chance(center, report, back, waiter.ready - situation.now)
    } else {
      situation.is_first_chance(center, report, back, none)
    }
  } else {
    result is none
  }

  claim if result is some(waiter) {
    waiter.nodes == report.nodes
      and waiter.report == report
      and waiter.at_risk(situation.now) == situation.at_risk(report)
  }

  // Only a job that had a place can have backed out.
  claim if result is some(waiter) {
    waiter.has_backed_out
      == (situation.own_place is some(place)
        and (place.has_backed_out
          or (place.is_closing(center, situation.calendar)
            and not is_closing(center, situation.calendar, report))))
  }

  until_return = match answer {
    :wait(seconds, :busy) => seconds_until_return(report, seconds)

    // A job that's warned stays paused if it has to.
    :warn(seconds, :busy, _) => seconds
    else => return none
  }

  until_room = try situation.seconds_until_room(center, report, until_return)
  Waiter {
    nodes: report.nodes,
    saved_at: situation.now - situation.counted_unsaved(report),
    returns: situation.now + until_return,
    ready: situation.now + until_room,
    report,
    has_backed_out: situation.has_backed_out(center, report),
  }
}

// ## How long a save takes, and whether there is time

pub fn write_seconds(megabytes: Megabytes, rate: Rate) -> Int {
  claim (result - 1) * rate < megabytes <= result * rate

  megabytes.ceil_div(rate)
}

// How long a job's save takes at its full rate.
fn shortest_write(center: Center, report: Report) -> Int {
  claim not is_too_late(center, result, report) and is_too_late(center, result - 1, report)

  write_seconds(report.megabytes, center.full_rate(report.nodes))
}

// A permission lasts longer than its write, to allow for lost replies and a slow start.
fn with_slack(seconds: Int) -> Int { seconds + seconds / 4 + 10 }

fn Situation.time_left(self, report: Report) -> Size? { @calendar.until_deadline(report) }

// The warning for a job that couldn't finish before its deadline, even if it began now.
pub fn too_late_warning(center: Center, calendar: Calendar, report: Report) -> Answer? {
  deadline = try calendar.deadline(report.ends)
  if shortest_write(center, report) <= deadline.left { none } else { too_late(deadline) }
}

// ## When a save is due

// Zero or less if a save is due now.
fn seconds_until_due(
  center: Center,
  calendar: Calendar,
  report: Report,
  keeps_priority: Bool,
) -> Int {
  claim (result <= 0) == is_due(center, calendar, report, keeps_priority)
  claim result == soonest_save(center, calendar, report, keeps_priority)

  var seconds = center.save_interval(report.nodes, shortest_write(center, report)) - report.unsaved
  for cutoff in Cutoff.all {
    left = calendar.until(cutoff, report.ends) else continue
    drain = drain_before(center, cutoff)
    seconds = min(seconds, seconds_until_final_save(center, left, drain, report, keeps_priority))
  }

  seconds
}

fn drain_before(center: Center, cutoff: Cutoff) -> Seconds {
  match cutoff {
    :shutdown => center.drain_seconds
    :limit => center.limit_drain_seconds
  }
}

// A shutdown or a time limit is a failure that's sure to come. A job saves once in its drain, while
// there's still time to queue, and again at its last safe pause if there's room.
fn seconds_until_final_save(
  center: Center,
  left: Size,
  drain: Seconds,
  report: Report,
  keeps_priority: Bool,
) -> Int {
  needed = shortest_write(center, report)
  until_drain = left - with_slack(needed) - drain
  until_last_pause = left - with_slack(needed) - report.next_pause

  // A waiter may leave paused time out, so its unsaved time doesn't show when it last saved.
  has_saved_in_drain = not keeps_priority and report.unsaved <= -until_drain
  until_wanted = if has_saved_in_drain {
    until_last_pause
  } else {
    min(until_drain, until_last_pause)
  }

  // Without this, a job that had just saved could be told to save again at once.
  max(until_wanted, needed - report.unsaved)
}

// ## The rate that it gets

// The rate that a job could have now, if there's one that's fast enough.
fn Situation.offer(self, center: Center, report: Report) -> Rate? {
  // Nobody jumps the queue: a save leaves room for every waiter that outranks it and will be
  // back in time for its deadline, and ready before that save is written.
  claim if result is some(rate) {
    rate
        + @saves.sum(save => save.rate)
        + @waiters.sum(waiter => @rate_owed(center, waiter, report, rate))
      <= center.storage_mb_per_second
  }

  claim if not is_too_late(center, @time_left(report), report)
      and @waiters.all(waiter => not @goes_first(center, waiter, report)) {
    room = room_for(center, @saves.sum(save => save.rate), report)
    if is_fast_enough(center, @time_left(report), report, room) {
      result is some(rate) and rate == room
    }
  }

  free = @free_rate(center)
  full_rate = center.full_rate(report.nodes)
  if free - @rate_held_ahead(center, report, full_rate) >= full_rate { return full_rate }

  // A slower save lasts longer, so it has to leave room for more of the waiters.
  slowest = @slowest_rate(center, report)
  rate = min(full_rate, free - @rate_held_ahead(center, report, slowest))
  if rate < slowest { return none }
  proof holds_what_is_owed(center, self, report, slowest, rate)
  rate
}

fn Situation.free_rate(self, center: Center) -> Int {
  center.storage_mb_per_second - @saves.sum(save => save.rate)
}

// A save keeps its job from computing, so none is approved at under half of its full rate. Nor is
// one that's too slow to finish before its deadline.
fn Situation.slowest_rate(self, center: Center, report: Report) -> Int {
  claim if not is_too_late(center, @time_left(report), report) {
    every rate: Int {
      (rate >= result) == is_fast_enough(center, @time_left(report), report, rate)
    }
  }

  half = center.full_rate(report.nodes).ceil_div(2)
  if @time_left(report) is some(left) and left > 0 {
    max(half, report.megabytes.ceil_div(left))
  } else {
    half
  }
}

// ## Telling a job to wait

// Tells a job to wait, but calls it back in time for its deadline, or else warns it.
fn Situation.put_off(self, center: Center, report: Report, wanted: Int, reason: Reason) -> Answer {
  require wanted > 0
  claim if result is :wait(seconds, _) and @time_left(report) is some(left) {
    shortest_write(center, report) <= left - seconds_until_return(report, seconds)
  }

  deadline = @calendar.deadline(report.ends) else return :wait(min(wanted, longest_wait), reason)
  needed = shortest_write(center, report)
  last_start = deadline.left - needed
  seconds = min(min(wanted, longest_wait), longest_wait_before(deadline.left, needed))

  // Closing jobs that compute on would leave the storage idle, and may all be back together.
  should_stay_paused = reason is :busy and report.next_pause > 0 and @is_closing(center, report)
  if should_stay_paused
      or seconds_until_return(report, seconds) > last_start
      or @may_be_shut_out(center, report, last_start) {
    :warn(seconds, reason, deadline)
  } else {
    :wait(seconds, reason)
  }
}

// The most that a job is told to wait, with `left` until its deadline and `needed` for its write.
// It should be back while a permission can still have its slack. When it's too late for that, it
// gets a routine wait, so as not to ask every second, but not one past its last chance to begin.
fn longest_wait_before(left: Size, needed: Int) -> Int {
  until_slack_is_cut = left - with_slack(needed)
  until_last_start = left - needed
  max(until_slack_is_cut, until_last_start.clamp(1, shortest_routine_wait))
}

// When a job that's told to wait will ask again, which is at its first pause after that.
fn seconds_until_return(report: Report, wait: Int) -> Int {
  claim if report.next_pause == 0 {
    result == wait
  } else {
    result % report.next_pause == 0 and wait <= result < wait + report.next_pause
  }

  if report.next_pause == 0 { wait } else { wait.round_up(report.next_pause) }
}

// Whether the saves under way may still be in a job's way, at the last moment that it could begin.
fn Situation.may_be_shut_out(self, center: Center, report: Report, last_start: Int) -> Bool {
  in_the_way = @saves.sum(save => if save.expires >= @now + last_start { save.rate } else { 0 })
  in_the_way + center.full_rate(report.nodes) > center.storage_mb_per_second
}
