// What a job is told about its save, and how that's saved.
import ./calendar { Deadline }
import ./units { Rate }

pub const longest_wait = 900

pub type Reason = early | busy | too_late

// A warning is a wait after which the job's save may not, or can't, finish before its deadline.
pub type Answer =
  | save(rate: Rate, seconds: Int)
  | wait(seconds: Int, reason: Reason)
  | warn(seconds: Int, reason: Reason, deadline: Deadline)

pub fn too_late(deadline: Deadline) -> Answer { :warn(longest_wait, :too_late, deadline) }

pub spec fn Answer.is_too_late(self) -> Bool { self is :warn(_, :too_late, _) }

pub spec fn Answer.is_early(self) -> Bool { self is :wait(_, :early) | :warn(_, :early, _) }

// An answer as it's kept on disk, where each cutoff has a warning of its own. Any change to this
// would stop an earlier server from opening the data again.
pub type SavedAnswer =
  | save(rate: Rate, seconds: Int)
  | wait(seconds: Int, reason: Reason)
  | warn(seconds: Int, reason: Reason, until_shutdown: Size)
  | warn_of_limit(seconds: Int, reason: Reason, until_limit: Size)

pub fn Answer.to_saved(self) -> SavedAnswer {
  claim result.restore() == self

  match self {
    :save(rate, seconds) => :save(rate, seconds)
    :wait(seconds, reason) => :wait(seconds, reason)
    :warn(seconds, reason, Deadline { cutoff, left }) => match cutoff {
      :shutdown => :warn(seconds, reason, left)
      :limit => :warn_of_limit(seconds, reason, left)
    }
  }
}

pub fn SavedAnswer.restore(self) -> Answer {
  match self {
    :save(rate, seconds) => :save(rate, seconds)
    :wait(seconds, reason) => :wait(seconds, reason)
    :warn(seconds, reason, left) => :warn(seconds, reason, Deadline { cutoff: :shutdown, left })
    :warn_of_limit(seconds, reason, left) =>
      :warn(seconds, reason, Deadline { cutoff: :limit, left })
  }
}
