import ./calendar { Deadline }

test "a request's fields are read in order" {
  expect parse("ask lattice.7 12 64 3600 5000 20\n") == Request {
    job: "lattice.7",
    serial: 12,
    command: :ask(Report { nodes: 64, unsaved: 3600, megabytes: 5000, next_pause: 20 }),
  }
}

test "any request reads back as it was written" (serial: Serial, report: Report) {
  job = each("a", "Job_1.b-2", "x".repeat(64))
  Report { nodes, unsaved, megabytes, next_pause, ends } = report
  line = "ask {job} {serial} {nodes} {unsaved} {megabytes}"
  if ends is some(time) {
    expect parse("{line} {next_pause} {time}").command == :ask(report)
  }

  unlimited = Report { ..report, ends: none }
  expect parse("{line} {next_pause}") == Request { job, serial, command: :ask(unlimited) }
  expect parse(line).command == :ask(Report { ..unlimited, next_pause: 0 })
  expect parse("done {job} {serial}\r\n") == Request { job, serial, command: :done }
}

test "a request for more time reads back as it was written" (serial: Serial, seconds: Length) {
  expect parse("more a {serial} {seconds}") == Request { job: "a", serial, command: :more(seconds) }
}

test "each reply is written as README.md says" {
  for (reply, line) in [
    (Reply.answer(:save(500, 135)), "save a 7 500 135\n"),
    (:answer(:wait(80, :early)), "wait a 7 80 early\n"),
    (:answer(:warn(5, :busy, Deadline { cutoff: :shutdown, left: 110 })), "warn a 7 5 busy 110\n"),
    (
      :answer(:warn(900, :too_late, Deadline { cutoff: :shutdown, left: 0 })),
      "warn a 7 900 too_late 0\n",
    ),
    (:answer(:warn(5, :busy, Deadline { cutoff: :limit, left: 49 })), "warn a 7 5 busy 49 limit\n"),
    (:stale(9), "stale a 7 9\n"),
    (:ok, "ok a 7\n"),
    (:full, "error a 7 full\n"),
    (:unavailable, "error a 7 unavailable\n"),
  ] {
    expect reply_line(Request { job: "a", serial: 7, command: :done }, reply) == line
  }
}

test "each field is checked" {
  for (line, field) in [
    ("ask", Field.fields),
    ("ask a 1 1 1", :fields),
    ("ask a 1 1 1 1 1 1 1", :fields),
    ("ask a 1 1 1 1 1 1800000000 1", :fields),
    ("ask a 1 1 1 1 0 0", :ends),
    ("ask a 1 1 1 1 0 43200", :ends),
    ("ask a 1 1 1 1 0 1800000000000", :ends),
    ("ask a 1 1 1 1 0 noon", :ends),
    ("ask a 1 1 1 1 soon", :next_pause),
    ("ask a 1 1 1 1 1000000001", :next_pause),
    ("more a 1", :fields),
    ("more a 1 80 1", :fields),
    ("more a 1 0", :seconds),
    ("more a 1 1000000001", :seconds),
    ("more a 1 -5", :seconds),
    ("more a x 80", :serial),
    ("more a/b 1 80", :job),
    ("done a", :fields),
    ("done a x", :serial),
    ("ask a/b 1 1 1 1", :job),
    ("ask é 1 1 1 1", :job),
    ("ask a -1 1 1 1", :serial),
    ("ask a 9223372036854775808 1 1 1", :serial),
    ("ask a 1 0 1 1", :nodes),
    ("ask a 1 10000001 1 1", :nodes),
    ("ask a 1 1 1.5 1", :unsaved),
    ("ask a 1 1 1000000001 1", :unsaved),
    ("ask a 1 1 1 0", :megabytes),
    ("ask a 1 1 1 1000000000001", :megabytes),
  ] {
    expect parse(line) fails :invalid(found) and found == field
  }

  expect parse("ask {"a".repeat(65)} 1 1 1 1") fails :invalid(:job)
  expect parse("") fails :not_a_request
}
