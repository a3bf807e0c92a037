{
  "storage_mb_per_second": 100000,
  "node_mb_per_second": 500,
  "failure_history": [
    {"nodes": 2000, "days": 365, "failures": 310},
    {"nodes": 4000, "days": 90, "failures": 121}
  ],
  "shutdowns": [
    {"from": "2030-04-01T06:00:00Z", "until": "2030-04-01T18:00:00Z"}
  ],
  "drain_seconds": 1800,
  "limit_drain_seconds": 1800
}
