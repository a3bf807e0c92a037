// Checks a server against the rules in README.md and NOTES.md, from nothing but the lines that jobs
// send and receive. It shares no code with the server.

pub table Sender | nodes: Int | megabytes: Int {
  small          | 2          | 20_000
  medium         | 6          | 30_000
  wide           | 40         | 12_000
  large          | 10         | 90_000
}

// `ends` is a date, in the witness's seconds.
pub data Question { sender: Sender, serial: Int, unsaved: Int, next_pause: Int, ends: Int? }

// `unix_offset` is what turns one of the witness's dates into a Unix time.
pub fn Question.line(self, unix_offset: Int) -> Text {
  limit = if @ends is some(date) { " {unix_offset + date}" } else { "" }
  "ask {@sender.name} {@serial} {@sender.nodes} {@unsaved} {@sender.megabytes} {@next_pause}{limit}"
}

// `ends` is a date, and the other times are on the server's clock.
data Permission { rate: Int, ends: Int, finishes: Int, expires: Int }

// A permission, for as long as its question is its job's latest and isn't done.
data Grant { question: Question, rate: Int, first: Int, length: Int, date: Int, clock: Int }
data Place { question: Question, saved_at: Int, returns: Int, ready: Int, back_outs: Int }

// What a new question is judged by, given the place that its job had.
data Standing { keeps_priority: Bool, counted: Int, back_outs: Int, is_closing: Bool }
data Answered { serial: Int, reply: Text }

pub const shutdown_seconds = 200

// In the center that it expects, a node fails every 864,000 s.
pub type Witness {
  pub bandwidth: Int = 1000,
  pub node_rate: Int = 100,
  pub shutdown: Int? = none,
  pub drain: Int = 1800,
  pub limit_drain: Int = 1800,
  pub readonly date: Int = 0,
  clock: Int = 0,
  saved_clock: Int = 0,
  answers: Map<Sender, Answered> = Map(),
  permissions: Map<Sender, Permission> = Map(),
  grants: Map<Sender, Grant> = Map(),
  line: Map<Sender, Place> = Map(),
}

pub fn Witness.new() -> Witness { Witness {} }

pub fn Witness.pass(edit self, seconds: Int) {
  @date += seconds
  @clock += seconds
}

// The server's clock goes back to its last request.
pub fn Witness.restart(edit self) { @clock = @saved_clock }

fn Witness.hear_request(edit self) {
  now = @clock
  @saved_clock = now
  @permissions.retain((_, permission) => permission.expires >= now)
  @line.retain((_, place) => now <= place.returns + 30)
}

fn Witness.withdraw(edit self, sender: Sender) {
  @permissions.swap_remove(sender)
  @grants.swap_remove(sender)
  @line.swap_remove(sender)
}

fn Witness.full_rate(self, sender: Sender) -> Int { min(sender.nodes * @node_rate, @bandwidth) }

fn Witness.until_shutdown(self) -> Int? {
  from = try @shutdown
  if @date >= from + shutdown_seconds { none } else { max(from - @date, 0) }
}

// It's none unless the limit counts.
fn Witness.until_limit(self, question: Question) -> Int? {
  left = max(try question.ends - @date, 0)
  if @until_shutdown() is some(seconds) and left >= seconds { none } else { left }
}

fn Witness.left(self, question: Question) -> Int? { @until_limit(question) else @until_shutdown() }

// The last words of a warning.
fn Witness.deadline_words(self, question: Question) -> Text {
  left = @left(question) else panic("there's a deadline")
  if @until_limit(question) is none { "{left}" } else { "{left} limit" }
}

fn Witness.can_finish(self, question: Question, rate: Int, delay: Int = 0) -> Bool {
  left = @left(question) else return true
  question.sender.megabytes <= rate * (left - delay)
}

fn Witness.has_time(self, question: Question, delay: Int = 0) -> Bool {
  @can_finish(question, @full_rate(question.sender), delay)
}

fn Witness.would_do(self, question: Question, rate: Int, delay: Int = 0) -> Bool {
  2 * rate >= @full_rate(question.sender) and @can_finish(question, rate, delay)
}

fn Witness.write_time(self, sender: Sender) -> Int { sender.megabytes.ceil_div(@full_rate(sender)) }

// The spare time and the drain, for the next shutdown and for a limit that counts.
fn Witness.endings(self, question: Question) -> List<(Int, Int)> {
  write = @write_time(question.sender)
  [(@until_shutdown(), @drain), (@until_limit(question), @limit_drain)].filter_map(
    ((left, drain)) => (try left - write - write / 4 - 10, drain)
  )
}

fn Witness.is_closing(self, question: Question) -> Bool {
  @endings(question).any(((spare, drain)) => spare <= drain or spare <= question.next_pause)
}

fn Witness.is_due(self, question: Question, keeps_priority: Bool) -> Bool {
  Question { sender, unsaved, next_pause, .. } = question
  is_final = @endings(question).any(
    ((spare, drain)) => spare <= next_pause
      or (spare <= drain and (keeps_priority or spare + unsaved > drain))
  )
  @is_worth_it(sender, unsaved) or (is_final and unsaved >= @write_time(sender))
}

fn Witness.is_worth_it(self, sender: Sender, unsaved: Int) -> Bool {
  unsaved * unsaved * sender.nodes >= 2 * @write_time(sender) * 864_000
}

fn Witness.free_at(self, time: Int) -> Int {
  @bandwidth - @permissions.values().sum(it => if it.finishes > time { it.rate } else { 0 })
}

fn Witness.too_late_line(self, question: Question) -> Text {
  "warn {question.sender.name} {question.serial} 900 too_late {@deadline_words(question)}"
}

fn number(word: Str) -> Int { word.to_int() else panic("not a number") }

pub fn Witness.check_done(edit self, question: Question, reply: Str) {
  @hear_request()
  expect reply == "ok {question.sender.name} {question.serial}"
  if @answers.get(question.sender)?.serial == question.serial { @withdraw(question.sender) }
}

pub fn Witness.check_more(edit self, question: Question, seconds: Int, reply: Str) {
  @hear_request()
  Question { sender, serial, .. } = question
  stale = "stale {sender.name} {serial} {@answers.get(sender)?.serial else serial}"
  grant = @grants.get(sender) else {
    expect reply == stale
    return
  }

  counted = min(seconds, 3 * grant.first)
  length = max(counted, grant.length)
  age = @clock - grant.clock
  others = @permissions.entry_list().sum(it => if it.key == sender { 0 } else { it.value.rate })
  permitted = "save {sender.name} {serial} {grant.rate}"
  if serial != grant.question.serial or age > grant.length + 30 or age > length {
    expect reply == stale
  } else if @is_past_deadline(grant.question, grant.date + counted) {
    expect reply == @too_late_line(grant.question)
  } else if length > grant.length and others + grant.rate <= @bandwidth {
    expect reply == "{permitted} {length}"
    last = grant.clock + length
    @permissions[sender] = Permission {
      rate: grant.rate,
      ends: grant.date + length,
      finishes: last,
      expires: last,
    }

    @grants[sender] = Grant { ..grant, length }
  } else {
    expect reply == if age <= grant.length { "{permitted} {grant.length}" } else { stale }
  }
}

fn Witness.is_past_deadline(self, question: Question, date: Int) -> Bool {
  (question.ends is some(limit) and date > limit)
    or (@until_shutdown() is not none and @shutdown is some(from) and date > from)
}

pub fn Witness.check_ask(edit self, question: Question, reply: Str) {
  @hear_request()
  if @answers.get(question.sender) is some(latest) and question.serial <= latest.serial {
    @check_copy(question, latest, reply)
    return
  }

  standing = @standing(question)
  @withdraw(question.sender)
  @answers[question.sender] = Answered { serial: question.serial, reply }
  if @has_time(question) {
    @check_answer(question, standing, reply)
  } else {
    expect reply == @too_late_line(question)
  }
}

fn Witness.counted_unsaved(self, question: Question) -> Int {
  place = @line.get(question.sender) else return question.unsaved
  if question.unsaved < place.question.unsaved { return question.unsaved }
  max(question.unsaved, @clock - place.saved_at)
}

fn Witness.standing(self, question: Question) -> Standing {
  place = @line.get(question.sender)
  backs_out = place is some(it) and @is_closing(it.question) and not @is_closing(question)
  back_outs = (place?.back_outs else 0) + (if backs_out { 1 } else { 0 })
  Standing {
    keeps_priority: place is some(it) and question.unsaved >= it.question.unsaved,
    counted: @counted_unsaved(question),
    back_outs,
    is_closing: @is_closing(question) or (backs_out and back_outs > 1 and @permissions.size == 0),
  }
}

fn Witness.check_copy(self, question: Question, latest: Answered, reply: Str) {
  Question { sender, serial, .. } = question
  permission = @permissions.get(sender)
  stale = "stale {sender.name} {serial} {latest.serial}"
  if not @has_time(question) {
    expect reply == @too_late_line(question)
  } else if serial < latest.serial or (latest.reply.starts_with("save") and permission is none) {
    expect reply == stale
  } else if permission is some(held) {
    expect reply == if @can_finish(question, held.rate) { latest.reply } else { stale }
  } else if latest.reply.contains("too_late") {
    expect reply == stale
  } else if reply == stale {
    // Its save has become due.
    expect latest.reply.contains("early")
    expect @is_due(question, keeps_priority: false)
  } else {
    @check_repeated_wait(question, latest.reply, reply)
  }
}

// It's only cut short for a deadline, or to end just when the save is now due.
fn Witness.check_repeated_wait(self, question: Question, first_reply: Str, reply: Str) {
  Question { sender, unsaved, .. } = question
  first = first_reply.words().list()
  words = reply.words().list()
  _ = @check_wait(question, reply)
  expect words[1..3] == first[1..3] and words[4] == first[4]

  seconds = number(words[3])
  expect seconds <= number(first[3])
  is_early = words[4] == "early"
  if is_early { expect not @is_worth_it(sender, unsaved + seconds - 1) }
  if seconds < number(first[3]) and @left(question) is none {
    expect is_early and @is_worth_it(sender, unsaved + seconds)
  }
}

// Checks the answer to a new question that isn't too late.
fn Witness.check_answer(edit self, question: Question, standing: Standing, reply: Str) {
  Question { sender, serial, .. } = question
  words = reply.words().list()
  expect words[1] == sender.name and number(words[2]) == serial

  full_rate = @full_rate(sender)
  is_early = words[4] == "early"
  expect is_early != @is_due(question, standing.keeps_priority)

  free = @bandwidth - @permissions.values().sum(permission => permission.rate)
  rank = (standing.is_closing, sender.nodes * standing.counted)
  ahead = @line.entry_list()
    .filter(
      it => (@is_closing(it.value.question), it.key.nodes * (@clock - it.value.saved_at)) > rank
    )
    .filter(it => @has_time(it.value.question, delay: max(it.value.returns - @clock, 0)))
  if not is_early and ahead.is_empty() and @would_do(question, free) {
    expect words[0] == "save" and number(words[3]) == min(free, full_rate)
  }

  if words[0] == "save" {
    rate = number(words[3])
    finishes = @clock + sender.megabytes.ceil_div(rate)
    expect rate + ahead.sum(it => if it.value.ready < finishes { @full_rate(it.key) } else { 0 })
      <= free
    @check_permission(question, rate, number(words[4]))
    return
  }

  until_return = @check_wait(question, reply)
  if not is_early { @join_line(question, standing, until_return) }
}

// Checks a wait or a warning, and returns how long the job will be away.
fn Witness.check_wait(self, question: Question, reply: Str) -> Int {
  next_pause = question.next_pause
  words = reply.words().list()
  seconds = number(words[3])
  expect 1 <= seconds <= 900 and (words[4] == "early" or words[4] == "busy")
  if words[0] == "warn" {
    expect words[5..].join(" ") == @deadline_words(question)
    return seconds
  }

  until_return = if next_pause > 0 { seconds.round_up(next_pause) } else { seconds }
  expect words[0] == "wait" and @has_time(question, delay: until_return)
  if words[4] == "busy" and @is_closing(question) { expect until_return == seconds }
  until_return
}

fn Witness.check_permission(edit self, question: Question, rate: Int, seconds: Int) {
  sender = question.sender
  expect rate <= @full_rate(sender) and @would_do(question, rate)
  write = sender.megabytes.ceil_div(rate)
  usual = write + write / 4 + 10
  expect seconds == min(usual, @left(question) else usual)
  @grants[sender] = Grant {
    question,
    rate,
    first: seconds,
    length: seconds,
    date: @date,
    clock: @clock,
  }

  @permissions[sender] = Permission {
    rate,
    ends: @date + seconds,
    finishes: @clock + write,
    expires: @clock + seconds,
  }

  expect @permissions.values().sum(it => if it.ends >= @date { it.rate } else { 0 }) <= @bandwidth
}

fn Witness.join_line(edit self, question: Question, standing: Standing, until_return: Int) {
  sender = question.sender
  var until_room = until_return
  loop {
    if not @has_time(question, delay: until_room) { return }
    room = min(@free_at(@clock + until_room), @full_rate(sender))
    if @would_do(question, room, delay: until_room) { break }
    until_room += 1
  }

  @line[sender] = Place {
    question,
    saved_at: @clock - standing.counted,
    returns: @clock + until_return,
    ready: @clock + until_room,
    back_outs: standing.back_outs,
  }
}
