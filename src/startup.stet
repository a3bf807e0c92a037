// What the server notes as it starts, to tell the time by and to know what it has inherited.
import ./permission { Clocks, Permission }
import ./state { State }
import ./units { JobName }

pub type Startup {
  saved_clock: Int,
  monotonic: MonotonicTime,
  date: Moment,
  permissions: Map<JobName, Permission>,
}

pub fn Startup.new(state: State) -> Startup {
  Startup {
    saved_clock: state.now,
    monotonic: Clock.monotonic(),
    date: Clock.now(),
    permissions: state.all_permissions(),
  }
}

// The server's clock carries on from where it stopped. Time that the server was down doesn't count,
// which can only hold bandwidth for longer than it was needed.
pub fn Startup.read_clocks(self) -> Clocks {
  (uptime, date) = (Clock.monotonic() - @monotonic, Clock.now())
  Clocks { now: @saved_clock + uptime.seconds(), date, set_by: date - @date - uptime }
}

// The permission that a job had on disk when the server started.
pub fn Startup.inherited(self, job: JobName) -> Permission? { @permissions.get(job) }
