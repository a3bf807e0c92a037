// How long a save may go on, when its job asks for more time. Nothing here reads a clock.
// `inherited` is always the permission that the job had when the server last started, if any.
import ./answer { Answer, too_late }
import ./calendar { Calendar }
import ./center { Center }
import ./units { Time, UnixTime }

// A job often notices that it's slow only as its time runs out, so it may ask this much later.
const grace_seconds = 30

// What's kept of a question that was told to save.
pub data Permission {
  asked_at: Time,    // on the server's clock
  asked_on: Moment,  // the same, as a date
  ends: UnixTime?,   // the question's time limit
  seconds: Int,      // the length that now holds
}

// What the server knows of the time.
pub data Clocks {
  now: Time,
  date: Moment,
  set_by: Duration = 0s,  // how far the date has been set since the server started
}

// The date of an earlier time on the server's clock, as far as that clock can tell.
pub fn Clocks.date_at(self, time: Time) -> Moment { @date - Duration.from_seconds(@now - time) }

// Its last second, on the server's clock.
pub fn Permission.expires(self) -> Int { @asked_at + @seconds }

// Whether its job may still ask for more time.
pub fn Permission.is_open(self, now: Time) -> Bool { now <= @expires() + grace_seconds }

// Whether it was given before the server last started. `asked_at` alone doesn't show that, since
// the server's clock starts again in the second of its last request.
pub fn Permission.is_inherited(self, inherited: Permission?) -> Bool {
  inherited is some(it) and it.asked_at == @asked_at and it.asked_on == @asked_on
}

// When its question came, by the date as that's now set. The server's clock can't be set, but it
// counts whole seconds, and may have missed any time from the question to a restart.
pub fn Permission.began(self, clocks: Clocks, inherited: Permission?) -> Moment {
  claim if @agrees_with(clocks, inherited) { result == @asked_on }

  // However the date was set, it's under 2 s out.
  claim every date: Moment {
    if @may_have_begun_on(clocks, inherited, date) {
      -2_000_000 < result.micros() - date.micros() < 2_000_000
    }
  }

  by_clock = clocks.date_at(@asked_at)
  estimate = if @is_inherited(inherited) {
    min(@asked_on + clocks.set_by, by_clock)
  } else {
    by_clock
  }

  // The date that was saved is exact, unless it has been set since.
  if -1s < estimate - @asked_on < 1s { @asked_on } else { estimate }
}

// The warning for a job that wants this to last `seconds`, if that would run past its deadline.
pub fn Permission.overrun_warning(
  self,
  center: Center,
  clocks: Clocks,
  inherited: Permission?,
  seconds: Int,
) -> Answer? {
  claim if seconds >= 0 {
    (result is none) == @ends_in_time(center, clocks, inherited, seconds)
  }

  claim if result is some(warning) { @is_warned_by(warning, Calendar(center, clocks.date)) }

  end = @began(clocks, inherited) + Duration.from_seconds(seconds)
  overruns = (@ends is some(ends) and Moment.from_seconds(ends) < end)
    or center.shutdowns.any(shutdown => clocks.date < shutdown.until and shutdown.from < end)
  if not overruns { return none }
  too_late(Calendar(center, clocks.date).deadline(@ends) else panic("it overruns a cutoff"))
}

// Whether the date has moved as the server's clock has since the question, give or take its part of
// a second and the time up to a restart. It has unless the date was set.
pub spec fn Permission.agrees_with(self, clocks: Clocks, inherited: Permission?) -> Bool {
  drift = clocks.date.micros() - @asked_on.micros() - (clocks.now - @asked_at) * 1_000_000
  step = if @is_inherited(inherited) { clocks.set_by.micros() } else { drift }
  drift > -1_000_000 and -1_000_000 < step < 1_000_000
}

// Whether its question could have come on this date, as that's now set. It leaves out a date that
// was set between the question and a restart.
spec fn Permission.may_have_begun_on(
  self,
  clocks: Clocks,
  inherited: Permission?,
  date: Moment,
) -> Bool {
  missed = clocks.date.micros() - date.micros() - (clocks.now - @asked_at) * 1_000_000
  if @is_inherited(inherited) {
    missed > -1_000_000 and date.micros() == @asked_on.micros() + clocks.set_by.micros()
  } else {
    -1_000_000 < missed < 1_000_000
  }
}

// Whether `seconds` from its question end by its limit, and by every shutdown that isn't over.
pub spec fn Permission.ends_in_time(
  self,
  center: Center,
  clocks: Clocks,
  inherited: Permission?,
  seconds: Int,
) -> Bool {
  end = @began(clocks, inherited).micros() + seconds * 1_000_000
  (if @ends is some(ends) { end <= ends * 1_000_000 } else { true })
    and every shutdown in center.shutdowns {
      if clocks.date < shutdown.until { end <= shutdown.from.micros() }
    }
}

// Whether an answer is the `too_late` that gives the time until its deadline, and says which it is.
pub spec fn Permission.is_warned_by(self, answer: Answer, calendar: Calendar) -> Bool {
  :warn(900, :too_late, told) = answer else return false
  if calendar.until_limit(@ends) is some(left) {
    told.cutoff is :limit and told.left == left
  } else {
    told.cutoff is :shutdown and calendar.until_shutdown == told.left
  }
}
