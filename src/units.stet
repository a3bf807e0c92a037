// The quantities that jobs and the operator send. Each limit is far beyond any real center's.

const name_characters =
  ascii_set_where(c => c is 'a'..='z' | 'A'..='Z' | '0'..='9' | '.' | '_' | '-')

pub type JobName = Text where 1 <= it.size <= 64 and it.bytes.all(c => name_characters.has(c))

// A job gives each new question a higher number than its last.
pub type Serial = Int where it >= 0

pub type Nodes = Int where 1 <= it <= 10_000_000
pub type Megabytes = Int where 1 <= it <= 1_000_000_000_000
pub type Seconds = Int where 0 <= it <= 1_000_000_000

// How long a job wants its permission to last, in seconds from its question.
pub type Length = Int where 1 <= it <= 1_000_000_000

// In megabytes a second.
pub type Rate = Int where 1 <= it <= 1_000_000_000

// Seconds on the server's clock. A job's work may have begun before that started.
pub type Time = Int where -100_000_000_000 <= it <= 100_000_000_000

// A date in whole seconds. A duration, or a date in milliseconds, is out of range.
pub type UnixTime = Int where 1_000_000_000 <= it <= 10_000_000_000

// What a job says about itself at a pause.
pub data Report {
  nodes: Nodes,
  unsaved: Seconds,  // since its last complete save, or since it started
  megabytes: Megabytes,
  next_pause: Seconds = 0,  // until it can next ask, or 0 if it can ask whenever it's told to
  ends: UnixTime? = none,   // its time limit
}
