// Questions that were told `too_late` before they were on disk. Such a question ends its job's
// permission, though the saved state may still have that.
import ./units { JobName, Serial }

pub shared port Warned = WarnedQuestions { latest, add, forget_up_to }
pub data WarnedQuestions { serials: Map<JobName, Serial> = Map() }

pub fn WarnedQuestions.latest(self, job: JobName) -> Serial? { @serials.get(job) }

pub fn WarnedQuestions.add(edit self, job: JobName, serial: Serial) {
  if @serials.get(job) is some(latest) and latest >= serial { return }
  @serials[job] = serial
}

pub fn WarnedQuestions.forget_up_to(edit self, job: JobName, serial: Serial) {
  if @serials.get(job) is some(latest) and latest <= serial { @serials.swap_remove(job) }
}
