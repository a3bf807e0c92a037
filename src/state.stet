// What the server remembers. It's on disk before a job is answered, so a restart forgets no save.
import server/saved_state
import server/store
import ./center { Center }
import ./policy { Answer, Save, Situation }
import ./units { JobName, Report }

pub type State { saves: store.Table<JobName, Save> = store.Table() }

pub State is store.Tables

pub State is saved_state.Stored {
  fn rules(_before: State, _after: State, edit _tx: saved_state.Tx) {}
}

pub const database = saved_state.Database<State>.new()

spec fn State.booked_rate(self) -> Int { @saves.entries().sum(row => row.1.rate) }

pub fn State.ask(edit self, center: Center, now: Int, job: JobName, report: Report) -> Answer {
  claim if result is :save(_, _) { @booked_rate() <= center.storage_mb_per_second }

  for name, save in @saves.all().to_map() {
    if save.expires < now { @saves.remove(name) }
  }

  @saves.remove(job)  // A job that asks is at a pause, so its last save is over.
  saves = @saves.all().values()
  prove saves == @saves.entries().map(row => row.1)
  prove saves.sum(save => save.rate) == @booked_rate()
  answer = policy.decide(center, Situation { now, saves }, report)
  if answer is :save(rate, seconds) {
    finishes = now + policy.write_seconds(report.megabytes, rate)
    @saves.insert(job, Save { rate, finishes, expires: now + seconds })
  }

  answer
}
