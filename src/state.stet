// What the server remembers. It's on disk before a job is answered, so a restart forgets no save.
part state_claims

import server/saved_state
import server/store
import ./answer { Answer, SavedAnswer }
import ./calendar { Calendar }
import ./center { Center }
import ./permission { Clocks, Permission }
import ./policy { Save, Situation, Waiter }
import ./units { JobName, Length, Rate, Report, Serial, Time }

// How late a waiter may be before it loses its place, so that a dead job can't idle the storage.
const waiter_grace = 30

// A job is forgotten once it has been silent for this long, has no save under way and can't ask
// for more time. No network delays a datagram for anything like a day.
const memory_seconds = 86_400
const max_jobs = 100_000

// Every request looks at the whole line. A job that doesn't fit in it still waits for those that
// do, and joins them once it has more at risk than the last.
const max_waiters = 1000

// A permission can grow to this many times its first length.
const max_growth = 3

// A job's latest question, which is kept so that a retransmission isn't decided again.
data Question { serial: Serial, answer: SavedAnswer, last_heard: Int }
data QuestionIndexes { last_heard: store.Index<Int> }

QuestionIndexes is store.Indexes<JobName, Question> {
  fn add_keys(edit self, _job: JobName, question: Question) { @last_heard.add(question.last_heard) }
}

data SaveIndexes { expires: store.Index<Int> }

SaveIndexes is store.Indexes<JobName, Save> {
  fn add_keys(edit self, _job: JobName, save: Save) { @expires.add(save.expires) }
}

data WaiterIndexes { returns: store.Index<Int> }

WaiterIndexes is store.Indexes<JobName, Waiter> {
  fn add_keys(edit self, _job: JobName, waiter: Waiter) { @returns.add(waiter.returns) }
}

pub type State {
  // The server's clock, which counts the seconds that it has run. It ignores the date, so that
  // setting the machine's clock forward can't free the bandwidth of a save that's under way.
  pub readonly now: Time = 0,
  // What the config allowed when a save was last approved, for the rules below.
  bandwidth: Size = 0,
  questions: store.Table<JobName, Question, store.InMemory, QuestionIndexes> = store.Table(),
  saves: store.Table<JobName, Save, store.InMemory, SaveIndexes> = store.Table(),
  waiters: store.Table<JobName, Waiter, store.InMemory, WaiterIndexes> = store.Table(),
  // One for each job whose latest question was told to save, until it says `done`. An older server
  // kept none.
  permissions: store.Table<JobName, Permission> = store.Table(),
}

pub type Reply = answer(Answer) | stale(latest: Serial) | ok | full | unavailable

pub State is store.Tables

pub State is saved_state.Stored {
  fn rules(before: State, after: State, edit tx: saved_state.Tx) {
    tx.guard_rule("the server's clock never goes back", after.now >= before.now)

    fits = after.saves.all_changes(before.saves, (_, _, save) => save is none)
      or after.saves.all().values().sum(save => save.rate) <= after.bandwidth
    kept_fits = tx.keeps_rule("a new save leaves them all within the bandwidth", fits)
    proved require kept_fits

    approved = after.saves.all_changes(
      before.saves,
      (job, _, save) => save is none
        or after.has_just_approved(before, job)
        or after.has_just_lengthened(before, job),
    )
    kept_approved = tx.keeps_rule("a save is booked only as it's approved or lengthened", approved)
    proved require kept_approved

    held = after.saves.all_changes(before.saves, (job, save, _) => after.may_end(job, save))
    kept_held = tx.keeps_rule("a save ends early only if its job is heard from", held)
    proved require kept_held

    remembered = after.questions.all_changes(
      before.questions,
      (_, earlier, later) => keeps_answer(earlier, later, after.now),
    )
    kept_remembered = tx.keeps_rule("an answer is kept for a day, or until the next", remembered)
    proved require kept_remembered

    if not tx.skips_proof {
      proved require if before.is_valid() { after.is_valid() }
    }
  }
}

pub const database = saved_state.Database<State>.new()

fn State.may_end(self, job: JobName, booking: Save?) -> Bool {
  save = booking else return true
  save.expires < @now or @questions.get(job)?.last_heard == @now
}

fn State.has_just_approved(self, before: State, job: JobName) -> Bool {
  save = @saves.get(job) else return false
  Question { serial, answer, .. } = @questions.get(job) else return false
  is_copy = before.questions.get(job) is some(earlier)
    and serial <= earlier.serial
    and @now - earlier.last_heard <= memory_seconds
  not is_copy
    and answer is :save(rate, seconds)
    and save.rate == rate
    and save.expires == @now + seconds
}

fn State.has_just_lengthened(self, before: State, job: JobName) -> Bool {
  save = @saves.get(job) else return false
  Question { serial, answer, .. } = before.questions.get(job) else return false
  earlier = before.permissions.get(job) else return false
  @questions.get(job)?.serial == serial
    and answer is :save(rate, first_seconds)
    and save.rate == rate
    and @now <= earlier.expires() + 30
    and earlier.expires() < save.expires <= earlier.asked_at + 3 * first_seconds
}

fn keeps_answer(earlier: Question?, later: Question?, now: Time) -> Bool {
  first = earlier else return true
  if now - first.last_heard > memory_seconds { return true }
  latest = later else return false
  latest.serial > first.serial or latest == Question { ..first, last_heard: now }
}

pub fn State.advance_to(edit self, now: Time) {
  // A save is dropped exactly when its permission has run out.
  claim @now == now
  claim every job: JobName {
    @saves.row(job)
      == if (old @saves).row(job) is some(save) and save.expires >= now { some(save) } else { none }
  }

  // Only a job that has been silent for a day is forgotten.
  claim every job: JobName {
    if (old @questions).row(job) is some(question) and now - question.last_heard <= 86_400 {
      @questions.row(job) == question
    }
  }

  // A permission is kept, and so is its question, until 30 s after its last second.
  claim every job: JobName {
    if (old @permissions).row(job) is some(permission)
        and now <= permission.asked_at + permission.seconds + 30 {
      @permissions.row(job) == permission and @questions.row(job) == (old @questions).row(job)
    }
  }

  // Neither is ever altered.
  claim every job: JobName {
    (@permissions.row(job) is none or @permissions.row(job) == (old @permissions).row(job))
      and (@questions.row(job) is none or @questions.row(job) == (old @questions).row(job))
  }

  // A waiter keeps its place until it's over 30 s late, or its job is forgotten.
  claim every job: JobName {
    is_forgotten = (old @questions).row(job) is not none and @questions.row(job) is none
    @waiters.row(job)
      == if (old @waiters).row(job) is some(waiter)
          and now - waiter.returns <= 30
          and not is_forgotten {
            some(waiter)
          } else {
            none
          }
  }

  claim if (old self).is_valid() { @is_valid() }

  @now = now
  expired = @saves.all_by(it => it.expires).before(now).keys()
  prove every job in expired { @saves.row(job) is some(save) and save.expires < now }
  prove every job: JobName {
    if @saves.row(job) is some(save) and save.expires < now { expired.has(job) }
  }

  for done, job in expired {
    invariant every other: JobName {
      @saves.row(other) == if expired[..done].has(other) { none } else { (old @saves).row(other) }
    }

    @saves.remove(job)
  }

  late = @waiters.all_by(it => it.returns).before(now - waiter_grace).keys()
  prove every job in late {
    @waiters.row(job) is some(waiter) and waiter.returns < now - 30
  }

  prove every job: JobName {
    if @waiters.row(job) is some(waiter) and waiter.returns < now - 30 { late.has(job) }
  }

  for done, job in late {
    invariant every other: JobName {
      @waiters.row(other) == if late[..done].has(other) { none } else { (old @waiters).row(other) }
    }

    @waiters.remove(job)
  }

  for job in @questions.all_by(it => it.last_heard).before(now - memory_seconds).keys() {
    may_ask_for_more = @permissions.get(job) is some(permission) and permission.is_open(now)
    if not @saves.has(job) and not may_ask_for_more {
      @questions.remove(job)
      @permissions.remove(job)
      @waiters.remove(job)
    }
  }
}

pub fn State.ask(
  edit self,
  center: Center,
  date: Moment,
  job: JobName,
  serial: Serial,
  report: Report,
) -> Reply {
  spec is_new = not (old self).has_answered(job, serial)
  spec today = Calendar(center, date)
  spec left = today.until_deadline(report)
  spec asked_in = (old self).situation_of(job, today)

  // **Bandwidth.** A request that adds a save leaves them all within the bandwidth.
  claim @has_no_new_save(old self) or @booked_rate() <= @bandwidth == center.storage_mb_per_second

  // No job is told to save without a booking at that rate, and none loses its booking to another.
  claim if (old self).is_valid() { @is_valid() }
  claim if result is :answer(:save(rate, _)) {
    @saves.row(job) is some(save) and (save.rate == rate or not (old self).is_valid())
  }

  claim @saves.differs_only_at(old @saves, job)

  // **New questions.** One is refused only if the server has no room for another job. Otherwise its
  // answer is remembered, and a save is booked exactly if that's a permission.
  claim (result is :full)
    == ((old @questions).row(job) is none and (old @questions).size() >= 100_000)
  claim if result is :full { identical(self, old self) }
  claim if is_new and result is not :full {
    result is :answer(answer)
      and @questions.row(job) == Question { serial, answer: answer.to_saved(), last_heard: @now }
      and if answer is :save(rate, seconds) {
        @saves.row(job) is some(save)
          and save.rate == rate
          and save.expires == @now + seconds
          and save.finishes == @now + report.megabytes.ceil_div(rate)
      } else {
        @saves.row(job) is none
      }
  }

  // A permission is kept with its question's time and limit, and takes the place of the last.
  claim if is_new and result is not :full {
    @permissions.row(job)
      == if result is :answer(:save(_, seconds)) {
        some(Permission { asked_at: @now, asked_on: date, ends: report.ends, seconds })
      } else {
        none
      }
  }

  claim @permissions.differs_only_at(old @permissions, job)
  claim @questions.differs_only_at(old @questions, job) and @now == old @now

  // **Retransmissions.** A copy of a question, however late, changes only when its job was heard.
  claim if (old @questions).row(job) is some(latest) and not is_new {
    @has_same_bookings(old self)
      and identical(@waiters, old @waiters)
      and @questions.row(job) == Question { ..latest, last_heard: @now }
  }

  // It gets its first answer, unless that no longer holds.
  claim if (old @questions).row(job) is some(latest) and not is_new {
    if serial < latest.serial or (latest.answer is :save(_, _) and @saves.row(job) is none) {
      result == :stale(latest.serial)
    } else if policy.is_too_late(center, left, report) {
      result is :answer(answer) and answer.is_too_late()
    } else if policy.is_out_of_date(center, today, report, latest.answer.restore()) {
      result == :stale(latest.serial)
    } else {
      result is :answer(answer) and policy.is_repeat_of(answer, latest.answer.restore())
    }
  }

  // **Turns.** Nobody jumps the line, and a job whose turn it is gets all the room that it can use.
  claim if result is :answer(:save(rate, _)) and is_new {
    @leaves_room_for_line(center, asked_in, report, rate)
  }

  claim if is_new and result is not :full and (old self).is_turn_of(center, today, job, report) {
    result is :answer(:save(rate, _)) and rate == (old self).room_for(center, job, report)
  }

  // **The line.** It's joined as the policy decides from the other jobs' saves and places.
  claim if result is :answer(answer) and is_new {
    @follows_policy(old self, center, today, job, report, answer)
  }

  claim @keeps_line(old self, job) and @waiters.size() <= max((old @waiters).size(), 1000)

  // A waiter's next place keeps what it has built up, unless it sends other nodes or less time.
  claim if (old @waiters).row(job) is some(place) and place.is_continued_by(report) {
    if @waiters.row(job) is some(next) { next.at_risk(@now) >= place.at_risk(@now) }
  }

  // **Deadlines.** A job is told that it's too late exactly when it is, even if it has asked
  // before.
  claim if result is :answer(answer) {
    answer.is_too_late() == policy.is_too_late(center, left, report)
  }

  // A warning gives the time until the deadline, and says if that's the job's own limit.
  claim if result is :answer(answer) { policy.names_deadline(today, report, answer) }

  // A wait leaves it time to save or else warns it, as things stand when it's sent.
  claim if result is :answer(answer) and (is_new or answer is not :save(_, _)) {
    policy.can_be_trusted(center, left, report, answer)
  }

  claim if result is :answer(:save(rate, _)) and left is some(seconds) {
    report.megabytes <= rate * seconds
  }

  // **Limits.** Whatever the shutdowns, no job is told to start a save that its limit would cut
  // off.
  claim if result is :answer(:save(rate, seconds)) and report.ends is some(ends) {
    micros_left = ends * 1_000_000 - date.micros()
    report.megabytes.ceil_div(rate) * 1_000_000 <= micros_left
      and (not is_new or seconds * 1_000_000 <= micros_left)
  }

  calendar = Calendar(center, date)
  if @questions.get(job) is some(latest) and serial <= latest.serial {
    @questions.put(job, Question { ..latest, last_heard: @now })

    // A permission that has ended isn't repeated, since its bandwidth may be another job's.
    has_ended = latest.answer is :save(_, _) and not @saves.has(job)
    if serial < latest.serial or has_ended { return :stale(latest.serial) }
    situation = @situation(calendar, own_place: none)
    first = latest.answer.restore()
    answer = policy.repeat(center, situation, report, first) else return :stale(latest.serial)
    return :answer(answer)
  }

  if @questions.size() >= max_jobs and not @questions.has(job) { return :full }
  answer = @decide(center, calendar, job, report)
  @questions.put(job, Question { serial, answer: answer.to_saved(), last_heard: @now })
  :answer(answer)
}

fn State.decide(
  edit self,
  center: Center,
  calendar: Calendar,
  job: JobName,
  report: Report,
) -> Answer {
  spec left = calendar.until_deadline(report)
  claim if result is :save(_, _) { @booked_rate() <= @bandwidth == center.storage_mb_per_second }
  claim result.is_too_late() == policy.is_too_late(center, left, report)
  claim policy.can_be_trusted(center, left, report, result)
  claim policy.names_deadline(calendar, report, result)
  claim if result is :save(rate, _) {
    @leaves_room_for_line(center, (old self).situation_of(job, calendar), report, rate)
  }

  claim if (old self).is_turn_of(center, calendar, job, report) {
    result is :save(rate, _) and rate == (old self).room_for(center, job, report)
  }

  claim @follows_policy(old self, center, calendar, job, report, result)
  claim @keeps_line(old self, job) and @waiters.size() <= max((old @waiters).size(), 1000)

  own_place = @waiters.get(job)
  @withdraw(job)  // A job with a new question is at a pause, so its last save is over.
  situation = @situation(calendar, own_place)
  prove situation == (old self).situation_of(job, calendar)
  prove situation.saves.sum(save => save.rate) == @booked_rate()
  prove @booked_rate() == (old self).booked_rate() - ((old @saves).row(job)?.rate else 0)
  answer = policy.decide(center, situation, report)
  prove if answer is :save(rate, _) {
    owed = @waiters.entries().sum(row => situation.rate_owed(center, row.1, report, rate))
    rate + @booked_rate() + owed <= center.storage_mb_per_second
  }

  prove if (old self).is_turn_of(center, calendar, job, report) {
    situation.waiters.all(waiter => not situation.goes_first(center, waiter, report))
  }

  if answer is :save(rate, seconds) {
    finishes = @now + policy.write_seconds(report.megabytes, rate)
    @bandwidth = center.storage_mb_per_second
    @book_save(job, Save { rate, finishes, expires: @now + seconds })
    permission = Permission { asked_at: @now, asked_on: calendar.date, ends: report.ends, seconds }
    @permissions.insert(job, permission)
  }

  if policy.place_in_line(center, situation, report, answer) is some(waiter) {
    @join_line(job, waiter)
  }

  answer
}

fn State.book_save(edit self, job: JobName, save: Save) {
  proved require @saves.row(job) is none
  claim @booked_rate() == (old self).booked_rate() + save.rate

  @saves.insert(job, save)
}

fn State.join_line(edit self, job: JobName, waiter: Waiter) {
  proved require @waiters.row(job) is none
  claim @waiters.row(job) == if (old self).has_place_for(waiter) { some(waiter) } else { none }
  claim @keeps_line(old self, job)
  claim @waiters.size() <= max((old @waiters).size(), 1000)

  if @waiters.size() >= max_waiters {
    var last_job = job, lowest = waiter.priority_at(@now)
    for row in @waiters.all() {
      invariant if last_job == job {
        lowest == waiter.at_risk(@now)
      } else {
        @waiters.row(last_job) is some(last) and last.at_risk(@now) == lowest < waiter.at_risk(@now)
      }

      invariant every other: JobName {
        if @waiters.row(other) is some(seen) and seen.at_risk(@now) < lowest {
          _rest.rows_left().has(other)
        }
      }

      priority = row.value().priority_at(@now)
      if priority < lowest { (last_job, lowest) = (row.key(), priority) }
    }

    if last_job == job { return }
    @waiters.remove(last_job)
  }

  @waiters.insert(job, waiter)
}

// Whether a job is known, and its latest question has a lower serial than this.
pub fn State.has_older_question(self, job: JobName, serial: Serial) -> Bool {
  @questions.get(job) is some(latest) and latest.serial < serial
}

pub fn State.all_permissions(self) -> Map<JobName, Permission> {
  Map.of_pairs(@permissions.all().map(row => (row.key(), row.value())))
}

// A request for more time that isn't stale, and the length that it counts as.
data Extension { permission: Permission, rate: Rate, wanted: Int }

fn State.extension(
  self,
  clocks: Clocks,
  job: JobName,
  serial: Serial,
  seconds: Length,
) -> Extension? {
  latest = try @questions.get(job)
  :save(rate, first_seconds) = latest.answer else return none
  permission = try (@permissions.get(job) else @older_permission(clocks, job, first_seconds))
  wanted = min(seconds, max_growth * first_seconds)
  has_run_out = permission.asked_at + max(wanted, permission.seconds) < clocks.now
  if serial != latest.serial or not permission.is_open(clocks.now) or has_run_out { return none }
  Extension { permission, rate, wanted }
}

// What's known of a permission that an older server gave, for as long as it's booked.
fn State.older_permission(self, clocks: Clocks, job: JobName, seconds: Int) -> Permission? {
  save = try @saves.get(job)
  if save.expires < clocks.now { return none }
  asked_at = save.expires - seconds
  Permission { asked_at, asked_on: clocks.date_at(asked_at), ends: none, seconds }
}

// The warning that `lengthen` would give, if any, with no need to change anything first.
pub fn State.warning_for_more(
  self,
  center: Center,
  clocks: Clocks,
  inherited: Permission?,
  job: JobName,
  serial: Serial,
  seconds: Length,
) -> Answer? {
  claim if result is some(warning) { warning.is_too_late() }

  Extension { permission, wanted, .. } = try @extension(clocks, job, serial, seconds)
  permission.overrun_warning(center, clocks, inherited, wanted)
}

// Gives a job's permission the length that it asks for, if that's longer and there's room.
pub fn State.lengthen(
  edit self,
  center: Center,
  clocks: Clocks,
  inherited: Permission?,
  job: JobName,
  serial: Serial,
  seconds: Length,
) -> Reply {
  require clocks.now == @now
  spec counted = (old self).counted_length(job, serial, seconds)

  // **Bandwidth.** A save that's lengthened leaves them all within the bandwidth.
  claim @has_same_bookings(old self) or @booked_rate() <= @bandwidth == center.storage_mb_per_second

  // Nothing of another job's changes, and nor does the answer that a copy of the question gets.
  claim @saves.differs_only_at(old @saves, job)
    and @permissions.differs_only_at(old @permissions, job)
  claim identical(@waiters, old @waiters) and @now == old @now
  claim @questions.differs_only_at(old @questions, job)
  claim @questions.row(job)
    == if (old @questions).row(job) is some(latest) {
      some(Question { ..latest, last_heard: @now })
    } else {
      none
    }

  // **No harm.** A booking is never shortened, and keeps its rate.
  claim if (old self).is_valid() { @is_valid() }
  claim if (old self).is_valid() and (old @saves).row(job) is some(earlier) {
    @saves.row(job) is some(save) and save.rate == earlier.rate and save.expires >= earlier.expires
  }

  // A job is told the rate that it first was and the length that it now has, and has a booking.
  claim if result is :answer(:save(rate, length)) {
    @saves.row(job) is not none
      and @questions.row(job) is some(latest)
      and latest.serial == serial
      and latest.answer is :save(first_rate, first_length)
      and rate == first_rate
      and length == (@permissions.row(job)?.seconds else first_length)
  }

  // **More time.** It's given exactly if it's wanted in time, ends by the deadline and has room.
  claim if counted is some(length)
      and (old @permissions).row(job) is some(permission)
      and length > permission.seconds
      and permission.ends_in_time(center, clocks, inherited, length)
      and (old self).fits_again(center, job) {
    result is :answer(:save(_, _))
      and @permissions.row(job) == Permission { ..permission, seconds: length }
      and @saves.row(job) is some(save)
      and save.finishes == save.expires == permission.asked_at + length
  } else {
    @has_same_bookings(old self)
  }

  // Unless the date has been set, it ends by the question's limit and before any shutdown.
  claim if not @has_same_bookings(old self) {
    @permissions.row(job) is some(permission)
      and if permission.agrees_with(clocks, inherited) {
        end = permission.asked_on.micros() + permission.seconds * 1_000_000
        (if permission.ends is some(ends) { end <= ends * 1_000_000 } else { true })
          and center.shutdowns.all(it => it.until <= clocks.date or end <= it.from.micros())
      } else {
        true
      }
  }

  // **Refusals,** of all but a save that an older server booked.
  claim if counted is some(length) and (old @permissions).row(job) is some(permission) {
    if not permission.ends_in_time(center, clocks, inherited, length) {
      result is :answer(answer) and permission.is_warned_by(answer, Calendar(center, clocks.date))
    } else if @saves.row(job) is none {
      result == :stale(serial)
    } else {
      result is :answer(:save(_, _))
    }
  } else if (old @permissions).row(job) is not none or (old @saves).row(job) is none {
    result == :stale((old @questions).row(job)?.serial else serial)
  }

  latest = @questions.get(job) else return :stale(serial)
  @questions.put(job, Question { ..latest, last_heard: @now })
  Extension { permission, rate, wanted } =
    @extension(clocks, job, serial, seconds) else return :stale(latest.serial)
  if permission.overrun_warning(center, clocks, inherited, wanted) is some(warning) {
    return :answer(warning)
  }

  // An older server didn't keep the question's limit, so any more time might run past it.
  is_limit_known = @permissions.has(job)
  if wanted <= permission.seconds or not is_limit_known or not @has_room(center, job, rate) {
    // A permission that has ended isn't repeated, since its bandwidth may be another job's.
    return if @saves.has(job) { :answer(:save(rate, permission.seconds)) } else { :stale(serial) }
  }

  longer = Permission { ..permission, seconds: wanted }
  @bandwidth = center.storage_mb_per_second
  @permissions.put(job, longer)
  @saves.put(job, Save { rate, finishes: longer.expires(), expires: longer.expires() })
  :answer(:save(rate, wanted))
}

// Whether a job's save at `rate` fits beside those of the other jobs.
fn State.has_room(self, center: Center, job: JobName, rate: Rate) -> Bool {
  others = @saves.all().values().sum(save => save.rate) - (@saves.get(job)?.rate else 0)
  others + rate <= center.storage_mb_per_second
}

// Frees a save's bandwidth early, or gives up a place in line. A late copy of this request can't
// end the job's next save.
pub fn State.finish(edit self, job: JobName, serial: Serial) {
  claim @questions.differs_only_at(old @questions, job) and @now == old @now
  claim @questions.row(job)
    == if (old @questions).row(job) is some(latest) {
      some(Question { ..latest, last_heard: @now })
    } else {
      none
    }

  claim @has_no_new_save(old self) and @saves.differs_only_at(old @saves, job)
  claim @waiters.differs_only_at(old @waiters, job)
  claim @waiters.row(job)
    == if @questions.row(job)?.serial == serial { none } else { (old @waiters).row(job) }
  claim @saves.row(job)
    == if @questions.row(job)?.serial == serial { none } else { (old @saves).row(job) }
  claim @permissions.differs_only_at(old @permissions, job)
  claim @permissions.row(job)
    == if @questions.row(job)?.serial == serial { none } else { (old @permissions).row(job) }

  latest = @questions.get(job) else return
  @questions.put(job, Question { ..latest, last_heard: @now })
  if latest.serial == serial { @withdraw(job) }
}

fn State.withdraw(edit self, job: JobName) {
  @saves.remove(job)
  @permissions.remove(job)
  @waiters.remove(job)
}

fn State.situation(self, calendar: Calendar, own_place: Waiter?) -> Situation {
  claim result.now == @now and result.calendar == calendar
  claim result.own_place == own_place
  claim result.saves == @saves.entries().map(row => row.1)
  claim result.waiters == @waiters.entries().map(row => row.1)

  Situation {
    now: @now,
    calendar,
    saves: @saves.all().values(),
    waiters: @waiters.all().values(),
    own_place,
  }
}
