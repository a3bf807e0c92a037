// The terms that the claims in state.stet use, and the claims that compare two requests.
// None of this runs in the server.
part of state

spec fn State.booked_rate(self) -> Int { @saves.entries().sum(row => row.1.rate) }

spec fn State.has_answered(self, job: JobName, serial: Serial) -> Bool {
  @questions.row(job) is some(latest) and serial <= latest.serial
}

spec fn State.has_no_new_save(self, before: State) -> Bool {
  every job: JobName {
    @saves.row(job) is none or @saves.row(job) == before.saves.row(job)
  }
}

// Each booking is for its job's latest question, at the rate and for the time that the job was
// told.
spec fn State.is_valid(self) -> Bool {
  every job: JobName {
    if @saves.row(job) is some(save) {
      @questions.row(job) is some(latest)
        and latest.answer is :save(rate, _)
        and rate == save.rate
        and if @permissions.row(job) is some(permission) {
          save.expires == permission.asked_at + permission.seconds
        } else {
          true
        }
    }
  }
}

pub proof fn new_state_is_valid() { claim State {}.is_valid() }

// The length that a request for more time counts as, or none if the request is stale.
spec fn State.counted_length(self, job: JobName, serial: Serial, seconds: Length) -> Int? {
  latest = try @questions.row(job)
  permission = try @permissions.row(job)
  :save(_, first) = latest.answer else return none
  counted = min(seconds, 3 * first)
  age = @now - permission.asked_at
  is_in_time = age <= permission.seconds or age <= min(permission.seconds + 30, counted)
  if serial == latest.serial and is_in_time { counted } else { none }
}

// Whether the rate that a job was told fits beside the other jobs' saves.
spec fn State.fits_again(self, center: Center, job: JobName) -> Bool {
  @questions.row(job) is some(latest)
    and latest.answer is :save(rate, _)
    and @booked_rate() - (@saves.row(job)?.rate else 0) + rate <= center.storage_mb_per_second
}

spec fn State.has_same_bookings(self, before: State) -> Bool {
  identical(@saves, before.saves) and identical(@permissions, before.permissions)
}

spec fn State.all_risk_at_least(self, at_risk: Int) -> Bool {
  every job: JobName {
    if @waiters.row(job) is some(waiter) { waiter.at_risk(@now) >= at_risk }
  }
}

spec fn State.has_place_for(self, waiter: Waiter) -> Bool {
  @waiters.size() < 1000 or not @all_risk_at_least(waiter.at_risk(@now))
}

// Whether the only waiters to have lost their places were the last in a full line.
spec fn State.keeps_line(self, before: State, job: JobName) -> Bool {
  every other: JobName {
    if other != job and @waiters.row(other) != before.waiters.row(other) {
      @waiters.row(other) is none
        and @waiters.size() >= 1000
        and before.waiters.row(other) is some(dropped)
        and @waiters.row(job) is some(joined)
        and dropped.at_risk(@now) < joined.at_risk(@now)
        and @all_risk_at_least(dropped.at_risk(@now))
    }
  }
}

fn State.without(self, job: JobName) -> State {
  var others = copy self
  others.withdraw(job)
  others
}

// What a job's new question is judged in.
fn State.situation_of(self, job: JobName, calendar: Calendar) -> Situation {
  @without(job).situation(calendar, own_place: @waiters.get(job))
}

// Whether the booked saves leave room for every waiter that a new one at `rate` would hold up.
spec fn State.leaves_room_for_line(
  self,
  center: Center,
  situation: Situation,
  report: Report,
  rate: Rate,
) -> Bool {
  owed = @waiters.entries().sum(row => situation.rate_owed(center, row.1, report, rate))
  @booked_rate() + owed <= center.storage_mb_per_second
}

// A job's own earlier save isn't in its way.
spec fn State.room_for(self, center: Center, job: JobName, report: Report) -> Int {
  policy.room_for(center, @booked_rate() - (@saves.row(job)?.rate else 0), report)
}

// Rule 5: the save is due, there's room and time for it, and no waiter goes first.
spec fn State.is_turn_of(
  self,
  center: Center,
  calendar: Calendar,
  job: JobName,
  report: Report,
) -> Bool {
  situation = @situation_of(job, calendar)
  policy.is_due(center, calendar, report, situation.keeps_priority(report))
    and policy.is_fast_enough(
      center,
      calendar.until_deadline(report),
      report,
      @room_for(center, job, report),
    )
    and every other: JobName {
      if other != job and @waiters.row(other) is some(waiter) {
        not situation.goes_first(center, waiter, report)
      }
    }
}

// Whether a job got the answer and the place that the policy gives it, as things stood `before`.
spec fn State.follows_policy(
  self,
  before: State,
  center: Center,
  calendar: Calendar,
  job: JobName,
  report: Report,
  answer: Answer,
) -> Bool {
  situation = before.situation_of(job, calendar)
  place = policy.place_in_line(center, situation, report, answer)
  answer == policy.decide(center, situation, report)
    and @waiters.row(job)
      == if place is some(waiter) and before.without(job).has_place_for(waiter) {
        place
      } else {
        none
      }
}

// **Priority.** Whatever is stored, a job that asks with more unsaved work does no worse.
// If it could save it still can, and no slower. If it had a place in line, it saves or has one too.
pub fn more_unsaved_work_never_hurts(
  state: State,
  center: Center,
  date: Moment,
  job: JobName,
  serial: Serial,
  less: Report,
  more: Report,
) -> ProofOnly<Bool> {
  require more == Report { ..less, unsaved: more.unsaved } and more.unsaved >= less.unsaved
  claim result

  var with_less = copy state, with_more = copy state

  // allow(lost-edit): this only compares the two
  reply_to_less = with_less.ask(center, date, job, serial, less)

  // allow(lost-edit): this only compares the two
  reply_to_more = with_more.ask(center, date, job, serial, more)
  spec calendar = Calendar(center, date)
  spec others = state.without(job)
  spec is_no_worse = if reply_to_less is :answer(:save(rate, _)) {
    reply_to_more is :answer(:save(new_rate, _)) and new_rate >= rate
  } else if with_less.waiters.row(job) is some(place) {
    reply_to_more is :answer(:save(_, _))
      or (with_more.waiters.row(job) is some(new) and new.is_as_good_as(place))
  } else {
    true
  }

  prove if not state.has_answered(job, serial) and reply_to_less is not :full { is_no_worse } by {
    situation = state.situation_of(job, calendar)
    prove reply_to_less == :answer(policy.decide(center, situation, less))
    prove reply_to_more == :answer(policy.decide(center, situation, more))
    policy.more_unsaved_work_never_hurts(center, situation, less, more)
    policy.more_unsaved_work_keeps_its_place(center, situation, less, more)
    if reply_to_less is :answer(first) and reply_to_more is :answer(second) {
      prove if first is :save(rate, _) { second is :save(new_rate, _) and new_rate >= rate }
      if with_less.waiters.row(job) is some(place) and second is not :save(_, _) {
        prove policy.place_in_line(center, situation, less, first) == place
          and others.has_place_for(place)
        prove policy.place_in_line(center, situation, more, second) is some(new)
          and new.is_as_good_as(place)
      }
    }
  }

  proof_only(is_no_worse)
}
