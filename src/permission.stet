// How long a save may go on, when its job asks for more time. Nothing here reads a clock.
import ./calendar { Calendar }
import ./center { Center }
import ./policy { Answer, longest_wait }
import ./units { Time, UnixTime }

// A job often notices that it's slow only as its time runs out, so it may ask this much later.
const grace_seconds = 30

// What's kept of a question that was told to save.
pub data Permission {
  asked_at: Time,    // on the server's clock
  asked_on: Moment,  // the same, as a date
  ends: UnixTime?,   // the question's time limit
  seconds: Int,      // the length that now holds
}

// What the server knows of the time.
pub data Clocks {
  now: Time,
  date: Moment,
  up_since: Moment,  // the date on which it last started
}

// The date of an earlier time on the server's clock, as far as that clock can tell.
pub fn Clocks.date_at(self, time: Time) -> Moment { @date - Duration.from_seconds(@now - time) }

// Its last second, on the server's clock.
pub fn Permission.expires(self) -> Int { @asked_at + @seconds }

// Whether its job may still ask for more time.
pub fn Permission.is_open(self, now: Time) -> Bool { now <= @expires() + grace_seconds }

// When its question came, by the date as that's now set. The server's clock can't be set, but it
// counts whole seconds, and may have missed any time from the question to a restart. So the date
// that was saved is used, unless that clock contradicts it.
pub fn Permission.began(self, clocks: Clocks) -> Moment {
  claim if @agrees_with(clocks) { result == @asked_on }

  // With no restart since, it's within a second of the server's clock, however the date was set.
  claim if clocks.up_since <= @asked_on and @asked_at <= clocks.now {
    result.micros() > clocks.date.micros() - (clocks.now - @asked_at + 1) * 1_000_000
  }

  drift = (clocks.date - @asked_on) - Duration.from_seconds(clocks.now - @asked_at)
  missed = max(clocks.up_since - @asked_on, 0s)
  if drift > -1s and drift - missed < 1s { @asked_on } else { clocks.date_at(@asked_at) }
}

// The warning for a job that wants this to last `seconds`, if that would run past its deadline.
pub fn Permission.overrun_warning(self, center: Center, clocks: Clocks, seconds: Int) -> Answer? {
  claim if seconds >= 0 { (result is none) == @ends_in_time(center, clocks, seconds) }
  claim if result is some(warning) { @is_warned_by(warning, Calendar(center, clocks.date)) }

  end = @began(clocks) + Duration.from_seconds(seconds)
  overruns = (@ends is some(ends) and Moment.from_seconds(ends) < end)
    or center.shutdowns.any(shutdown => clocks.date < shutdown.until and shutdown.from < end)
  if not overruns { return none }

  calendar = Calendar(center, clocks.date)
  if calendar.until_ends(@ends) is some(left) {
    return :warn_of_limit(longest_wait, :too_late, left)
  }

  :warn(longest_wait, :too_late, calendar.until_shutdown else panic("it overruns a shutdown"))
}

// Whether the date has moved as the server's clock has since the question, give or take its part of
// a second and the time up to a restart. It has unless the date was set.
pub spec fn Permission.agrees_with(self, clocks: Clocks) -> Bool {
  by_date = clocks.date.micros() - @asked_on.micros()
  by_clock = (clocks.now - @asked_at) * 1_000_000
  before_restart = max(clocks.up_since.micros() - @asked_on.micros(), 0)
  -1_000_000 < by_date - by_clock < 1_000_000 + before_restart
}

// Whether `seconds` from its question end by its limit, and by every shutdown that isn't over.
pub spec fn Permission.ends_in_time(self, center: Center, clocks: Clocks, seconds: Int) -> Bool {
  end = @began(clocks).micros() + seconds * 1_000_000
  (if @ends is some(ends) { end <= ends * 1_000_000 } else { true })
    and every shutdown in center.shutdowns {
      if clocks.date < shutdown.until { end <= shutdown.from.micros() }
    }
}

// Whether an answer is the `too_late` that gives the time until its deadline, and says which it is.
pub spec fn Permission.is_warned_by(self, answer: Answer, calendar: Calendar) -> Bool {
  if calendar.until_ends(@ends) is some(left) {
    answer is :warn_of_limit(900, :too_late, told) and told == left
  } else {
    answer is :warn(900, :too_late, told) and calendar.until_shutdown == told
  }
}
