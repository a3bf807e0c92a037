test "a request's fields are read in order" {
  expect parse("ask lattice.7 12 64 3600 5000 20\n") == Request {
    job: "lattice.7",
    serial: 12,
    command: :ask(Report { nodes: 64, unsaved: 3600, megabytes: 5000, next_pause: 20 }),
  }
}

test "each field is checked" {
  for (line, field) in [
    ("ask", Field.fields),
    ("ask a 1 1 1", :fields),
    ("ask a 1 1 1 1 1 1 1", :fields),
    ("ask a 1 1 1 1 soon", :next_pause),
    ("done a", :fields),
    ("done a x", :serial),
    ("ask a/b 1 1 1 1", :job),
    ("ask é 1 1 1 1", :job),
    ("ask a -1 1 1 1", :serial),
    ("ask a 9223372036854775808 1 1 1", :serial),
    ("ask a 1 0 1 1", :nodes),
    ("ask a 1 10000001 1 1", :nodes),
    ("ask a 1 1 1.5 1", :unsaved),
    ("ask a 1 1 1000000001 1", :unsaved),
    ("ask a 1 1 1 0", :megabytes),
    ("ask a 1 1 1 1000000000001", :megabytes),
  ] {
    expect parse(line) fails :invalid(found) and found == field
  }

  expect parse("ask {"a".repeat(65)} 1 1 1 1") fails :invalid(:job)
  expect parse("") fails :not_a_request
}
