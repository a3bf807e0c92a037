// Whole drains, whose jobs do as they're told.
import tasks
import server/scenarios { udp_connect_to, wait }
import ../jobs { Job }
import ../main { ConfigFile, Period, announce_shutdown_at, configure, limit_at, send, with_server }

with scenarios

type Deadline = shutdown | shared_limit

// Plays a job on a socket of its own until `end`, and returns whether it saved.
fn saves_in_time(take job: Job, epoch: Moment, end: Int) -> Bool {
  udp_connect_to(job.name, 8090)
  while job.acts_at <= Duration.from_seconds(end) {
    wait(max(epoch + 500ms + job.acts_at - Clock.now(), 0s))
    job.obey(send(job.request(), job.name))
  }

  job.saved_at is not none
}

// The deadline is at `end`, and nodes fail so seldom that only final saves are due.
fn expect_all_to_save(jobs: [Job], deadline: Deadline, end: Int, drain: Int) {
  with_server(() => {
    epoch = Clock.now()
    ends = if deadline is :shared_limit { some(limit_at(epoch, end)) } else { none }
    config = ConfigFile { failure_history: [Period { nodes: 100_000, days: 1000, failures: 9 }] }
    match deadline {
      :shutdown => announce_shutdown_at(epoch, end, ConfigFile { ..config, drain_seconds: drain })
      :shared_limit => configure(ConfigFile { ..config, limit_drain_seconds: drain })
    }

    have_saved = tasks.map(jobs, job => saves_in_time(Job { ..job, ends }, epoch, end))
    expect have_saved.count(it => it) == jobs.size
  })
}

test "thirty jobs that pause at about the same moments all get a final save" {
  set_time_limit(120s)
  (deadline, spread) = (each(Deadline.all), each(0s, 10s, 300s))
  jobs = List.filled_by(30, i => Job {
    name: "job-{i}",
    nodes: 10,
    unsaved: 5000s,
    megabytes: 20_000,
    next_pause: 300,
    acts_at: spread * i / 30,
  })

  expect_all_to_save(jobs, deadline, end: 1835, drain: 1800)
}

test "ten jobs that pause together all save in a drain of three pauses" {
  jobs = List.filled_by(10, i => Job {
    name: "job-{i}",
    nodes: 10,
    unsaved: 5000s,
    megabytes: 6000,
    next_pause: 60,
  })

  expect_all_to_save(jobs, each(Deadline.all), end: 197, drain: 180)
}

test "ten paused jobs that keep sending the same unsaved time all get a final save" {
  jobs = List.filled_by(10, i => Job {
    name: "job-{i}",
    nodes: 10,
    unsaved: 25s,
    megabytes: 6000,
    counted_percent: 0,
    acts_at: 2s + 100ms * i,
  })

  expect_all_to_save(jobs, each(Deadline.all), end: 199, drain: 180)
}

test "sixty jobs whose writes take a second all get a final save" {
  set_time_limit(120s)
  jobs = List.filled_by(60, i => Job {
    name: "job-{i}",
    nodes: 10,
    unsaved: 1000s + 10s * i,
    megabytes: 1000,
  })

  expect_all_to_save(jobs, each(Deadline.all), end: 191, drain: 180)
}
