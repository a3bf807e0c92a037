// A job that does as README.md tells it, from nothing but the lines that it sends and receives.

// Its times are counted from the start of the test.
pub data Job {
  name: Text,
  nodes: Int,
  unsaved: Duration,  // when it next acts
  megabytes: Int,
  next_pause: Int = 0,
  ends: Int? = none,  // a Unix time

  // How much of the time that it's told `busy` it adds to its unsaved time.
  counted_percent: Int = 100,

  // Whether its limit leaves that time out, and so is later in each question.
  moves_limit: Bool = false,

  // Whether it stays paused after a warning of `early`, as README.md advises. One that has just
  // saved has little to lose, and may compute on instead.
  heeds_early_warnings: Bool = true,

  acts_at: Duration = 0s,
  serial: Int = 1,
  is_writing: Bool = false,
  saved_at: Duration? = none,  // when it last completed a write
}

// What it sends when it next acts.
pub fn Job.request(self) -> Text {
  if @is_writing { return "done {@name} {@serial}" }
  limit = if @ends is some(ends) { " {ends}" } else { "" }
  "ask {@name} {@serial} {@nodes} {@unsaved.seconds()} {@megabytes} {@next_pause}{limit}"
}

fn number(word: Str) -> Int { word.to_int() else panic("not a number") }

// Acts on the reply to that request, which took `delay` to come.
pub fn Job.obey(edit self, reply: Str, delay: Duration = 0s) {
  words = reply.words().list()
  expect words[1] == @name and number(words[2]) == @serial
  @is_writing = words[0] == "save"
  if @is_writing {
    @acts_at += delay + Duration.from_ms((1000 * @megabytes).ceil_div(number(words[3])))
    return
  }

  pause = max(@next_pause, 1)
  seconds = match words[..] {
    ["ok", _, _] => {
      (@saved_at, @unsaved) = (@acts_at, 0s)
      pause
    }
    ["wait", _, _, told, _] => number(told).round_up(pause)
    ["warn", _, _, told, "early", ..] if not @heeds_early_warnings => number(told).round_up(pause)
    ["warn", _, _, told, ..] => number(told)
    else => panic("it can't act on `{reply}`")
  }

  away = delay + Duration.from_seconds(seconds)
  is_busy = words.has("busy")
  @unsaved += if is_busy { away * @counted_percent / 100 } else { away }
  if is_busy and @moves_limit { @ends = @ends.map(ends => ends + seconds) }
  @acts_at += away
  @serial += 1
}
