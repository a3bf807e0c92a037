// Which waiters go before the job that's asking.
part of policy

// ## Priority

// A job's priority is its work at risk, in node-seconds.
fn priority(nodes: Nodes, unsaved: Int) -> Int { nodes * unsaved }

pub fn Waiter.priority_at(self, now: Time) -> Int { priority(@nodes, now - @saved_at) }

// The asking job's place, if it keeps its priority. It does unless it sends less time or other
// nodes.
fn Situation.continued_place(self, report: Report) -> Waiter? {
  place = try @own_place
  earlier = try place.report
  if report.nodes == place.nodes and report.unsaved >= earlier.unsaved { place } else { none }
}

// The unsaved time that the asking job's priority goes by. A job that stays paused may not count
// that time, so the line goes on counting for it.
fn Situation.counted_unsaved(self, report: Report) -> Int {
  claim report.nodes * result == @at_risk(report)

  place = @continued_place(report) else return report.unsaved
  max(report.unsaved, @now - place.saved_at)
}

// ## Closing jobs

// Whether a job is in the drain before a cutoff, or at its last safe pause.
fn Situation.is_near(self, center: Center, cutoff: Cutoff, report: Report) -> Bool {
  left = @calendar.until(cutoff, report.ends) else return false
  spare = left - with_slack(shortest_write(center, report))
  spare <= max(drain_before(center, cutoff), report.next_pause)
}

fn Situation.is_closing(self, center: Center, report: Report) -> Bool {
  claim result == is_closing(center, @calendar, report)

  Cutoff.all.any(cutoff => @is_near(center, cutoff, report))
}

fn Situation.is_place_closing(self, center: Center, place: Waiter) -> Bool {
  place.report is some(report) and @is_closing(center, report)
}

// A job that keeps moving its limit can be closing whenever others ask, and never when it does, so
// that nobody saves. On idle storage it can only back out once, and after that it takes its turn.
fn Situation.ranks_as_closing(self, center: Center, report: Report) -> Bool {
  @is_closing(center, report)
    or (@own_place is some(place)
      and place.has_backed_out
      and @saves.is_empty()
      and @is_place_closing(center, place))
}

fn Situation.has_backed_out(self, center: Center, report: Report) -> Bool {
  place = @own_place else return false
  place.has_backed_out or (@is_place_closing(center, place) and not @is_closing(center, report))
}

// ## The waiters that are ahead of the asking job

// What each waiter is compared with: the asking job's rank, and when its save would be written.
data Bid { is_closing: Bool, priority: Int, finishes: Int }

fn Situation.bid(self, center: Center, report: Report, rate: Int) -> Bid {
  Bid {
    is_closing: @ranks_as_closing(center, report),
    priority: priority(report.nodes, @counted_unsaved(report)),
    finishes: @now + report.megabytes.ceil_div(rate),
  }
}

// Work that isn't saved before a deadline is sure to be lost, so a closing job goes before any that
// isn't. Otherwise the one with more at risk does.
fn Situation.outranks(self, center: Center, waiter: Waiter, bid: Bid) -> Bool {
  if waiter.priority_at(@now) > bid.priority {
    not bid.is_closing or @is_place_closing(center, waiter)
  } else {
    not bid.is_closing and @is_place_closing(center, waiter)
  }
}

// Whether a waiter could finish before its own deadline, if it began when it's expected back, or
// now if it's overdue. One that's only back after the next shutdown can't be in the way of a save
// before that.
fn Situation.is_back_in_time(self, center: Center, waiter: Waiter) -> Bool {
  claim result == not @is_too_late_once_back(center, waiter)

  report = waiter.report else return true
  left = @time_left(report) else return true
  max(waiter.returns, @now) <= @now + left - shortest_write(center, report)
}

// A waiter that's in time holds up a job that it outranks, but only if that job's save would still
// be running when the waiter is ready. Shorter saves use the storage meanwhile.
fn Situation.is_ahead(self, center: Center, waiter: Waiter, bid: Bid) -> Bool {
  waiter.ready < bid.finishes
    and @outranks(center, waiter, bid)
    and @is_back_in_time(center, waiter)
}

fn Situation.rate_held_for(self, center: Center, waiter: Waiter, bid: Bid) -> Int {
  if @is_ahead(center, waiter, bid) { center.full_rate(waiter.nodes) } else { 0 }
}

fn Situation.rate_held_ahead(self, center: Center, report: Report, rate: Int) -> Int {
  require rate > 0
  claim result == @waiters.sum(waiter => @rate_owed(center, waiter, report, rate))

  bid = @bid(center, report, rate)
  @waiters.sum(waiter => @rate_held_for(center, waiter, bid))
}
