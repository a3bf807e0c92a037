const ends = 1_800_000_000
const limited = Report { nodes: 1, unsaved: 0, megabytes: 1, ends }

fn calendar_at(before_limit: Duration, until_shutdown: Size? = none) -> Calendar {
  Calendar { date: Moment.from_seconds(ends) - before_limit, until_shutdown }
}

test "the seconds until a limit are rounded down, and are 0 once it has passed" {
  (before_limit, left) = each((20s, 20), (20s - 1us, 19), (0s, 0), (-1us, 0), (-5h, 0))
  expect calendar_at(before_limit).until_limit(ends) == left
}

test "a limit counts only while it leaves fewer whole seconds than the next shutdown" {
  expect calendar_at(20.5s, until_shutdown: 21).until_limit(ends) == 20
  expect calendar_at(20.5s, until_shutdown: 20).until_limit(ends) is none
  expect calendar_at(20.5s, until_shutdown: 19).until_deadline(limited) == 19
  expect calendar_at(-5h, until_shutdown: 0).until_limit(ends) is none
}
