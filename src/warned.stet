// A question that's told `too_late` overtakes its job's last one at once, though the disk may not
// have it yet. So its serial is kept here, in memory, from just before the warning is sent until:
// - that question, a copy of it or a newer one is on disk, which usually takes one sync, or
// - the server stops, which forgets a question that couldn't be saved.
import ./protocol { Request }
import ./state { database }
import ./units { JobName, Serial }

// Call this before a request is told `too_late`. A `more` overtakes nothing, so it isn't kept.
pub fn remember(request: Request) {
  if request.command is :ask(_) { Warned.add(request.job, request.serial) }
}

// The serial of a newer question that was warned, while the disk still has an older one.
pub fn overtaken_by(request: Request) -> Serial? {
  warned = try Warned.latest(request.job)
  if request.command is :done or request.serial >= warned { return none }
  if database.state().has_older_question(request.job, warned) { warned } else { none }
}

// Call this after every request. A job that the disk doesn't know has nothing to overtake, so its
// warning is forgotten too.
pub fn forget_if_saved(request: Request) {
  if not database.state().has_older_question(request.job, request.serial) {
    Warned.forget_up_to(request.job, request.serial)
  }
}

pub shared port Warned = WarnedQuestions { latest, add, forget_up_to }
pub data WarnedQuestions { serials: Map<JobName, Serial> = Map() }

pub fn WarnedQuestions.latest(self, job: JobName) -> Serial? { @serials.get(job) }

pub fn WarnedQuestions.add(edit self, job: JobName, serial: Serial) {
  if @serials.get(job) is some(latest) and latest >= serial { return }
  @serials[job] = serial
}

pub fn WarnedQuestions.forget_up_to(edit self, job: JobName, serial: Serial) {
  if @serials.get(job) is some(latest) and latest <= serial { @serials.swap_remove(job) }
}
