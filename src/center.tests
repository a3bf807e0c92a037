fn center_with(history: History) -> Center {
  Center { storage_mb_per_second: 1000, node_mb_per_second: 100, failure_history: history }
}

test "periods are pooled, and a job on twice the nodes fails twice as often" {
  center = center_with([
    Period { nodes: 100, days: 4, failures: 70 },
    Period { nodes: 300, days: 2, failures: 29 },
  ])
  expect center.seconds_between_failures(10) == 86_400.0
  expect center.seconds_between_failures(20) == 43_200.0
}

test "a history with no failures still has some risk" {
  expect center_with([Period { nodes: 10, days: 1, failures: 0 }]).save_interval(10, 48) == 2880
}

test "no other interval wastes less time" (nodes: Nodes, period: Period, write_seconds: u16) {
  center = center_with([period])
  cost = Int(write_seconds) + 1
  interval = center.save_interval(nodes, cost)

  // Saving takes one write in each interval, and a failure loses half an interval on average.
  between_failures = center.seconds_between_failures(nodes)
  waste = [interval / 2, interval, interval * 2].map(
    seconds => F64(cost) / F64(seconds) + F64(seconds) / 2.0 / between_failures
  )
  expect interval >= 1 and waste[1] <= waste[2]
  if interval > 10 { expect waste[1] <= waste[0] }
}

test "the extremes have an interval" {
  safest = center_with(List.filled(1000, Period { nodes: 10_000_000, days: 100_000, failures: 0 }))
  expect safest.save_interval(1, 1_000_000_000_000) > 1_000_000_000
  worst = center_with([Period { nodes: 1, days: 1, failures: 1_000_000_000 }])
  expect worst.save_interval(10_000_000, 1) == 1
}

test "a config needs a history" {
  text = `{"storage_mb_per_second": 1, "node_mb_per_second": 1, "failure_history": []}`
  expect json.decode<Center>(text) fails json.Error { path: "failure_history", .. }
}

test "a limit's drain is from 0 to 10^9 s, and 1800 by default" {
  text = `{"storage_mb_per_second": 1, "node_mb_per_second": 1, "failure_history": [{"nodes": 1, "days": 1, "failures": 0}]`
  expect json.decode<Center>(text + "}").limit_drain_seconds == 1800
  for seconds in [0, 1_000_000_000] {
    center = json.decode<Center>("{text}, \"limit_drain_seconds\": {seconds}}")
    expect center.limit_drain_seconds == seconds
  }

  for seconds in [-1, 1_000_000_001] {
    expect json.decode<Center>("{text}, \"limit_drain_seconds\": {seconds}}") fails json.Error {
      path: "limit_drain_seconds",
      ..,
    }
  }
}

test "the next shutdown is found among past, unsorted and overlapping ones" {
  start = Moment.epoch()
  center = Center {
    ..center_with([Period { nodes: 1, days: 1, failures: 0 }]),
    shutdowns: [
      Shutdown { from: start + 900s, until: start + 950s },
      Shutdown { from: start + 100s, until: start + 200s },
      Shutdown { from: start + 150s, until: start + 300s },
    ],
  }

  expect center.seconds_until_shutdown(start + 1ms) == 99
  expect center.seconds_until_shutdown(start + 250s) == 0
  expect center.seconds_until_shutdown(start + 300s) == 600
  expect center.seconds_until_shutdown(start + 950s) is none
}
