// How long a job has left, before the next shutdown or its own time limit.
import ./center { Center }
import ./units { Report, UnixTime }

// What can cut a job's work off: the next shutdown, or its own time limit.
pub type Cutoff = shutdown | limit

// The cutoff that a job's save has to finish before, and the whole seconds until it.
pub data Deadline { cutoff: Cutoff, left: Size }

// The date, and what the config has planned from then on. It's the same for every job.
pub data Calendar { date: Moment, until_shutdown: Size? }

pub fn Calendar.new(center: Center, date: Moment) -> Calendar {
  claim result.date == date and result.until_shutdown == center.seconds_until_shutdown(date)

  Calendar { date, until_shutdown: center.seconds_until_shutdown(date) }
}

// The whole seconds until a job's time limit, if that counts. It only does while it leaves fewer
// than the next shutdown.
pub fn Calendar.until_limit(self, limit: UnixTime?) -> Size? {
  claim if limit is some(ends) {
    left = max((ends * 1_000_000 - @date.micros()) / 1_000_000, 0)
    if @until_shutdown is some(sooner) and sooner <= left {
      result is none
    } else {
      result is some(seconds) and seconds == left
    }
  } else {
    result is none
  }

  left = max((Moment.from_seconds(try limit) - @date).seconds(), 0)
  if @until_shutdown is some(sooner) and sooner <= left { none } else { left }
}

pub fn Calendar.until(self, cutoff: Cutoff, limit: UnixTime?) -> Size? {
  match cutoff {
    :shutdown => @until_shutdown
    :limit => @until_limit(limit)
  }
}

// It's a limit that counts, or else the next shutdown.
pub fn Calendar.deadline(self, limit: UnixTime?) -> Deadline? {
  if @until_limit(limit) is some(left) { return Deadline { cutoff: :limit, left } }
  Deadline { cutoff: :shutdown, left: try @until_shutdown }
}

// The whole seconds in which a job's save has to finish.
pub fn Calendar.until_deadline(self, report: Report) -> Size? {
  // Neither the shutdown nor the limit is overlooked, whichever counts.
  claim if @until_shutdown is some(seconds) { result is some(left) and left <= seconds }
  claim if report.ends is some(ends) {
    result is some(left) and left * 1_000_000 <= max(ends * 1_000_000 - @date.micros(), 0)
  }

  claim result == @until_shutdown or result == @until_limit(report.ends)

  @deadline(report.ends)?.left
}
