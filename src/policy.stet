// Decides whether a job should save now. Nothing here changes the state or reads a clock.
import ./center { Center }
import ./units { Megabytes, Nodes, Rate, Report }

const longest_wait = 900
const shortest_busy_wait = 5

pub type Reason = early | busy

pub type Answer = save(rate: Rate, seconds: Int) | wait(seconds: Int, reason: Reason)

// An approved save. Its times are in seconds on the server's clock.
pub data Save {
  rate: Rate,
  finishes: Int,  // if it writes at its rate throughout
  expires: Int,   // the last second of its permission
}

// A job whose save is due, and that was told to wait.
pub data Waiter {
  nodes: Nodes,
  saved_at: Int,  // when its unsaved work began, so that its priority grows while it's away
  returns: Int,   // when it's expected to ask again
}

// What the other jobs are doing.
pub data Situation { now: Int, saves: List<Save>, waiters: List<Waiter> }

// A job's priority is its work at risk, in node-seconds.
fn priority(nodes: Nodes, unsaved: Int) -> Int { nodes * unsaved }

// When a job that's told to wait will ask again, which is at its first pause after that.
pub fn seconds_until_return(report: Report, wait: Int) -> Int {
  if report.next_pause == 0 { wait } else { wait.round_up(report.next_pause) }
}

pub fn write_seconds(megabytes: Megabytes, rate: Rate) -> Int {
  claim (result - 1) * rate < megabytes <= result * rate

  megabytes.ceil_div(rate)
}

// A permission lasts longer than its write, to allow for lost replies and a slow start.
fn with_slack(seconds: Int) -> Int { seconds + seconds / 4 + 10 }

// A save keeps its job from computing, so none is approved at under half of its full rate.
fn slowest_rate(full_rate: Rate) -> Rate { full_rate.ceil_div(2) }

fn Situation.free_rate(self, center: Center) -> Int {
  center.storage_mb_per_second - @saves.sum(save => save.rate)
}

// A waiter only holds up a job with less at risk, and only if that job's save could still be
// running when it returns. Shorter saves use the storage meanwhile.
fn Situation.is_ahead(self, center: Center, waiter: Waiter, report: Report) -> Bool {
  longest_write = write_seconds(report.megabytes, slowest_rate(center.full_rate(report.nodes)))
  priority(waiter.nodes, @now - waiter.saved_at) > priority(report.nodes, report.unsaved)
    and waiter.returns < @now + longest_write
}

fn Situation.rate_held_for(self, center: Center, waiter: Waiter, report: Report) -> Int {
  if @is_ahead(center, waiter, report) { center.full_rate(waiter.nodes) } else { 0 }
}

fn Situation.rate_held_ahead(self, center: Center, report: Report) -> Int {
  @waiters.sum(waiter => @rate_held_for(center, waiter, report))
}

// How long until enough of the saves under way should have finished to leave `rate` free.
fn Situation.seconds_until_free(self, center: Center, rate: Int) -> Int {
  if rate > center.storage_mb_per_second { return longest_wait }
  var free = @free_rate(center), seconds = 0
  for save in @saves.sorted_by(save => save.finishes) {
    if free >= rate { break }
    free += save.rate
    seconds = save.finishes - @now
  }

  seconds
}

// When it's worth asking again for a job that found no room: once enough saves have finished, and
// the waiters ahead of it either fit beside it or have begun to come back.
fn Situation.seconds_until_turn(self, center: Center, report: Report) -> Int {
  rate = slowest_rate(center.full_rate(report.nodes))
  var until_clear = @seconds_until_free(center, rate + @rate_held_ahead(center, report))
  for waiter in @waiters {
    if @is_ahead(center, waiter, report) {
      until_clear = min(until_clear, waiter.returns - @now + 1)
    }
  }

  max(max(@seconds_until_free(center, rate), until_clear), shortest_busy_wait)
}

// Zero or less if a save is due now.
fn seconds_until_due(center: Center, report: Report) -> Int {
  needed = write_seconds(report.megabytes, center.full_rate(report.nodes))
  center.save_interval(report.nodes, needed) - report.unsaved
}

spec fn Situation.has_more_at_risk(self, waiter: Waiter, report: Report) -> Bool {
  waiter.nodes * (@now - waiter.saved_at) > report.nodes * report.unsaved
}

pub fn decide(center: Center, situation: Situation, report: Report) -> Answer {
  claim if result is :save(rate, seconds) {
    rate + situation.saves.sum(save => save.rate) <= center.storage_mb_per_second
      and report.megabytes <= rate * seconds
  }

  // A save that's due is approved if there's room and nobody with more at risk is waiting.
  claim if seconds_until_due(center, report) <= 0
      and situation.saves.sum(save => save.rate) + center.full_rate(report.nodes)
        <= center.storage_mb_per_second
      and situation.waiters.all(waiter => not situation.has_more_at_risk(waiter, report)) {
    result is :save(rate, _) and rate == center.full_rate(report.nodes)
  }

  until_due = seconds_until_due(center, report)
  if until_due > 0 { return :wait(min(until_due, longest_wait), :early) }

  full_rate = center.full_rate(report.nodes)
  rate = min(full_rate, situation.free_rate(center) - situation.rate_held_ahead(center, report))
  if rate >= slowest_rate(full_rate) {
    return :save(rate, with_slack(write_seconds(report.megabytes, rate)))
  }

  :wait(min(situation.seconds_until_turn(center, report), longest_wait), :busy)
}

// **Priority.** If a job may save, then with more unsaved work it still may, and no slower.
pub proof fn more_unsaved_work_never_hurts(
  center: Center,
  situation: Situation,
  less: Report,
  more: Report,
) {
  require more == Report { ..less, unsaved: more.unsaved } and more.unsaved >= less.unsaved

  claim priority(more.nodes, more.unsaved) >= priority(less.nodes, less.unsaved)
  claim if decide(center, situation, less) returns with_less {
    if decide(center, situation, more) returns with_more {
      if with_less is :save(rate, _) { with_more is :save(new_rate, _) and new_rate >= rate }
    }
  }

  sum_le(
    situation.waiters,
    waiter => situation.rate_held_for(center, waiter, more),
    waiter => situation.rate_held_for(center, waiter, less),
  )
}
