// Decides whether a job should save now. Nothing here changes the state or reads a clock.
import ./center { Center }
import ./units { Megabytes, Rate, Report }

const longest_wait = 900
const shortest_busy_wait = 5

pub type Reason = early | busy

pub type Answer = save(rate: Rate, seconds: Int) | wait(seconds: Int, reason: Reason)

// An approved save. Its times are in seconds on the server's clock.
pub data Save {
  rate: Rate,
  finishes: Int,  // if it writes at its rate throughout
  expires: Int,   // the last second of its permission
}

// What the other jobs are doing.
pub data Situation { now: Int, saves: List<Save> }

pub fn write_seconds(megabytes: Megabytes, rate: Rate) -> Int {
  claim (result - 1) * rate < megabytes <= result * rate

  megabytes.ceil_div(rate)
}

// A permission lasts longer than its write, to allow for lost replies and a slow start.
fn with_slack(seconds: Int) -> Int { seconds + seconds / 4 + 10 }

// A save keeps its job from computing, so none is approved at under half of its full rate.
fn slowest_rate(full_rate: Rate) -> Rate { full_rate.ceil_div(2) }

fn Situation.free_rate(self, center: Center) -> Int {
  center.storage_mb_per_second - @saves.sum(save => save.rate)
}

// How long until enough of the saves under way should have finished to leave `rate` free.
fn Situation.seconds_until_free(self, center: Center, rate: Rate) -> Int {
  var free = @free_rate(center), seconds = 0
  for save in @saves.sorted_by(save => save.finishes) {
    if free >= rate { break }
    free += save.rate
    seconds = save.finishes - @now
  }

  seconds
}

// Zero or less if a save is due now.
fn seconds_until_due(center: Center, report: Report) -> Int {
  needed = write_seconds(report.megabytes, center.full_rate(report.nodes))
  center.save_interval(report.nodes, needed) - report.unsaved
}

pub fn decide(center: Center, situation: Situation, report: Report) -> Answer {
  claim if result is :save(rate, seconds) {
    rate + situation.saves.sum(save => save.rate) <= center.storage_mb_per_second
      and report.megabytes <= rate * seconds
  }

  until_due = seconds_until_due(center, report)
  if until_due > 0 { return :wait(min(until_due, longest_wait), :early) }

  full_rate = center.full_rate(report.nodes)
  rate = min(full_rate, situation.free_rate(center))
  if rate >= slowest_rate(full_rate) {
    return :save(rate, with_slack(write_seconds(report.megabytes, rate)))
  }

  until_free = situation.seconds_until_free(center, slowest_rate(full_rate))
  :wait(until_free.clamp(shortest_busy_wait, longest_wait), :busy)
}
