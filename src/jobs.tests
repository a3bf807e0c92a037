// A job that does as README.md tells it, from nothing but the lines that it sends and receives.

// Its times are counted from the start of the test.
pub data Job {
  name: Text,
  nodes: Int,
  unsaved: Duration,  // when it next acts
  megabytes: Int,
  next_pause: Int = 0,
  ends: Int? = none,                // a Unix time
  counts_paused_time: Bool = true,  // If not, it sends the same figure while it's told `busy`.
  acts_at: Duration = 0s,
  serial: Int = 1,
  is_writing: Bool = false,
  saved_at: Duration? = none,  // when it last completed a write
}

// What it sends when it next acts.
pub fn Job.request(self) -> Text {
  if @is_writing { return "done {@name} {@serial}" }
  limit = if @ends is some(ends) { " {ends}" } else { "" }
  "ask {@name} {@serial} {@nodes} {@unsaved.seconds()} {@megabytes} {@next_pause}{limit}"
}

fn number(word: Str) -> Int { word.to_int() else panic("not a number") }

// Acts on the reply to that request, which took `delay` to come.
pub fn Job.obey(edit self, reply: Str, delay: Duration) {
  words = reply.words().list()
  expect words[1] == @name and number(words[2]) == @serial
  @is_writing = words[0] == "save"
  if @is_writing {
    @acts_at += delay + Duration.from_ms((1000 * @megabytes).ceil_div(number(words[3])))
    return
  }

  pause = max(@next_pause, 1)
  seconds = match words[..] {
    ["ok", _, _] => {
      (@saved_at, @unsaved) = (@acts_at, 0s)
      pause
    }
    ["wait", _, _, told, _] => number(told).round_up(pause)
    ["warn", _, _, told, ..] => number(told)
    else => panic("it can't act on `{reply}`")
  }

  away = delay + Duration.from_seconds(seconds)
  if @counts_paused_time or not words.has("busy") { @unsaved += away }
  @acts_at += away
  @serial += 1
}
