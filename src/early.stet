// Finds the replies that need nothing saved, and so don't wait for the disk. Nothing here changes
// the state, or what's remembered of warnings.
import ./answer { Answer }
import ./calendar { Calendar }
import ./center { Center }
import ./policy
import ./protocol { Command, Request }
import ./startup { Startup }
import ./state { database }
import ./units { Serial }
import ./warned

// A warning that it's too late, or a `stale` that follows from one.
pub type EarlyReply = warning(Answer) | stale(latest: Serial)

pub fn reply_for(center: Center, startup: Startup, request: Request) -> EarlyReply? {
  claim if result is some(:warning(warning)) { warning.is_too_late() }

  Request { job, serial, command } = request
  if warning_for_question(center, Clock.now(), command) is some(warning) {
    return :warning(warning)
  }

  if warned.overtaken_by(request) is some(latest) { return :stale(latest) }

  // This goes by what's already on disk.
  :more(seconds) = command else return none
  (clocks, inherited) = (startup.read_clocks(), startup.inherited(job))
  :warning(try database.state().warning_for_more(center, clocks, inherited, job, serial, seconds))
}

fn warning_for_question(center: Center, date: Moment, command: Command) -> Answer? {
  spec calendar = Calendar(center, date)
  claim if command is :ask(report)
      and calendar.until_deadline(report) is some(left)
      and policy.is_too_late(center, left, report) {
    result is some(warning)
      and warning.is_too_late()
      and policy.names_deadline(calendar, report, warning)
  } else {
    result is none
  }

  // Whatever the shutdowns, a job is warned once its limit would cut its save off.
  claim if command is :ask(report) and report.ends is some(ends) {
    write = report.megabytes.ceil_div(center.full_rate(report.nodes))
    if date.micros() + write * 1_000_000 > ends * 1_000_000 { result is not none }
  }

  :ask(report) = command else return none
  policy.too_late_warning(center, Calendar(center, date), report)
}
