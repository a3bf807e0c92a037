// When there will be room for a job that finds none now.
part of policy

// Bandwidth that a job can't have for some seconds yet.
data Hold { rate: Rate, seconds: Int }

fn Situation.holds_of_saves(self) -> List<Hold> {
  claim every seconds: Int { held_after(result, seconds) == @rate_in_use_after(seconds) }

  @saves.map(save => Hold { rate: save.rate, seconds: save.finishes - @now })
}

fn Situation.holds_of_waiters(self, center: Center, report: Report, rate: Int) -> List<Hold> {
  require rate > 0
  claim every seconds: NotNegative {
    held_after(result, seconds) == @rate_awaited_after(center, report, rate, seconds)
  }

  bid = @bid(center, report, rate)
  @waiters
    .filter(waiter => @is_ahead(center, waiter, bid))
    .map(waiter => Hold { rate: center.full_rate(waiter.nodes), seconds: waiter.ready - @now + 1 })
}

// ## When to call it back

// When it's worth asking again for a job that found no room: once it would fit beside the saves
// that are still running, and the waiters ahead of it that haven't yet come back.
fn Situation.seconds_until_turn(self, center: Center, report: Report) -> Int {
  spec shortest = @shortest_wait(center, report)
  claim result >= shortest
  claim if not is_too_late(center, @time_left(report), report) {
    every seconds: Int {
      (result <= seconds) == (seconds >= shortest and @has_room_after(center, report, seconds))
    }
  }

  rate = @slowest_rate(center, report)
  holds = @holds_of_saves() + @holds_of_waiters(center, report, rate)
  until_room = seconds_until_within(holds, center.storage_mb_per_second - rate)
  max(until_room, @shortest_wait(center, report))
}

fn Situation.shortest_wait(self, center: Center, report: Report) -> Int {
  if @is_closing(center, report) { shortest_closing_wait } else { shortest_routine_wait }
}

// How long until the holds that remain add up to no more than `limit`.
fn seconds_until_within(take holds: List<Hold>, limit: Int) -> Int {
  claim result >= 0
  claim if limit >= 0 {
    every seconds: NotNegative {
      (result <= seconds) == (held_after(old holds, seconds) <= limit)
    }
  }

  holds.sort_by_int(hold => hold.seconds)
  prove every seconds: NotNegative { held_after(holds, seconds) == held_after(old holds, seconds) }
  var held = 0
  for at, hold in reverse holds {
    invariant held == holds[at..].sum(each => each.rate) and (limit < 0 or held <= limit)

    held += hold.rate
    if held > limit {
      prove every seconds: NotNegative {
        if seconds < hold.seconds {
          held_after(holds, seconds) >= held
        } else {
          held_after(holds, seconds) <= held - hold.rate
        }
      } by {
        later_holds_remain(holds, at, seconds)
      }

      return max(hold.seconds, 0)
    }
  }

  0
}

// ## When it could begin

// How long until the saves under way leave enough room for a job that's back after `earliest`.
// It's none if they don't in time for its deadline.
fn Situation.seconds_until_room(self, center: Center, report: Report, earliest: Int) -> Int? {
  claim @is_first_chance(center, report, earliest, result)

  var holds = @holds_of_saves()
  holds.sort_by_int(hold => hold.seconds)
  prove every time: Int { held_after(holds, time) == @rate_in_use_after(time) }
  var seconds = earliest, held = holds.sum(hold => hold.rate)
  for at, hold in holds {
    invariant held == holds[at..].sum(each => each.rate) and seconds >= earliest
    invariant every ended in holds[..at] { ended.seconds <= seconds }

    // Between the ends of two saves the room stays the same, so only the first moment is tried.
    invariant every time in earliest..seconds { not @could_begin_after(center, report, time) }

    if hold.seconds > seconds {
      prove every time in seconds..hold.seconds { @rate_in_use_after(time) == held } by {
        only_later_holds_remain(holds, at, time)
      }

      if @would_fit(center, report, held, seconds) { return seconds }
      seconds = hold.seconds
    }

    held -= hold.rate
  }

  if @would_fit(center, report, 0, seconds) { seconds } else { none }
}

// Whether a job could begin after `seconds` beside saves that take up `held`. The later it begins,
// the more room it needs to finish before its deadline.
fn Situation.would_fit(self, center: Center, report: Report, held: Int, seconds: Int) -> Bool {
  require held >= 0
  claim result == @fits_beside(center, report, held, seconds)

  full_rate = center.full_rate(report.nodes)
  rate = min(full_rate, center.storage_mb_per_second - held)
  if 2 * rate < full_rate { return false }
  left = @time_left(report) else return true
  write_seconds(report.megabytes, rate) <= left - seconds
}
