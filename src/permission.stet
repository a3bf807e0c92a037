// How long a save may go on, when its job asks for more time. Nothing here reads a clock.
import ./calendar { Calendar }
import ./center { Center }
import ./policy { Answer, longest_wait }
import ./units { Time, UnixTime }

// A job often notices that it's slow only as its time runs out, so it may ask this much later.
const grace_seconds = 30

// What's kept of a question that was told to save.
pub data Permission {
  asked_at: Time,    // on the server's clock
  asked_on: Moment,  // the same, as a date
  ends: UnixTime?,   // the question's time limit
  seconds: Int,      // the length that now holds
}

// What the server knows of the time.
pub data Clocks {
  now: Time,
  date: Moment,
  up_since: Moment,  // the date on which it last started
}

// The date of an earlier time on the server's clock, as far as that clock can tell.
pub fn Clocks.date_at(self, time: Time) -> Moment { @date - Duration.from_seconds(@now - time) }

// Its last second, on the server's clock.
pub fn Permission.expires(self) -> Int { @asked_at + @seconds }

// Whether its job may still ask for more time.
pub fn Permission.is_open(self, now: Time) -> Bool { now <= @expires() + grace_seconds }

// When its question came, by the date as that's now set. The server's clock can't be set, but it
// counts whole seconds, and may have missed any time from the question to a restart. So the date
// that was saved is used, unless that clock contradicts it.
fn Permission.began(self, clocks: Clocks) -> Moment {
  by_clock = clocks.date_at(@asked_at)
  missed = max(clocks.up_since - @asked_on, 0s)
  if by_clock - missed - 1s < @asked_on < by_clock + 1s { @asked_on } else { by_clock }
}

// The warning for a job that wants this to last `seconds`, if that would run past its deadline.
pub fn Permission.overrun_warning(self, center: Center, clocks: Clocks, seconds: Int) -> Answer? {
  end = @began(clocks) + Duration.from_seconds(seconds)
  overruns = (@ends is some(ends) and Moment.from_seconds(ends) < end)
    or center.shutdowns.any(shutdown => clocks.date < shutdown.until and shutdown.from < end)
  if not overruns { return none }

  calendar = Calendar(center, clocks.date)
  if calendar.until_ends(@ends) is some(left) {
    return :warn_of_limit(longest_wait, :too_late, left)
  }

  :warn(longest_wait, :too_late, calendar.until_shutdown else panic("it overruns a shutdown"))
}
