// How long a save may go on, when its job asks for more time. Nothing here reads a clock.
import ./calendar { Calendar }
import ./center { Center }
import ./policy { Answer, longest_wait }
import ./units { Time, UnixTime }

// A job often notices that it's slow only as its time runs out, so it may ask this much later.
const grace_seconds = 30

// What's kept of a question that was told to save.
pub data Permission {
  asked_at: Time,    // on the server's clock
  asked_on: Moment,  // the same, as a date
  ends: UnixTime?,   // the question's time limit
  seconds: Int,      // the length that now holds
}

// Its last second, on the server's clock.
pub fn Permission.expires(self) -> Int { @asked_at + @seconds }

// Whether its job may still ask for more time.
pub fn Permission.is_open(self, now: Time) -> Bool { now <= @expires() + grace_seconds }

// The warning for a job that wants this to last `seconds`, if that would run past its deadline.
pub fn Permission.overrun_warning(self, center: Center, date: Moment, seconds: Int) -> Answer? {
  end = @asked_on + Duration.from_seconds(seconds)
  overruns = (@ends is some(ends) and Moment.from_seconds(ends) < end)
    or center.shutdowns.any(shutdown => date < shutdown.until and shutdown.from < end)
  if not overruns { return none }

  calendar = Calendar(center, date)
  if calendar.until_ends(@ends) is some(left) {
    return :warn_of_limit(longest_wait, :too_late, left)
  }

  :warn(longest_wait, :too_late, calendar.until_shutdown else panic("it overruns a shutdown"))
}
