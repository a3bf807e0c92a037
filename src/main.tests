// These tests run the real main on a simulated network, disk and clock.
import server/scenarios {
  checkpoint, power_loss, send_sigterm, start, udp_connect_to, wait, write_bytes,
}

with scenarios

// Ten nodes can fill the storage.
const center_json = `{"storage_mb_per_second": 1000, "node_mb_per_second": 100}`

fn with_server(scenario: fn()) {
  scenarios.run(
    main,
    settings: ["--listen", "127.0.0.1:8090", "--config", "center.json"],
    files: [("center.json", center_json)],
    () => {
      udp_connect_to("client", 8090)
      scenario()
    },
  )
}

// Returns the reply, which is empty if there wasn't one.
fn send(request: Str, client: Str = "client") -> Text {
  write_bytes(client, request, 2s).bytes().utf8_lossy().trim_end()
}

test "saves share the bandwidth, and a job that doesn't fit is told when it should" {
  with_server(() => {
    expect send("ask a 1 6 90000 60000") == "save a 1 600 135"
    expect send("ask b 1 6 90000 80000") == "save b 1 400 260"
    expect send("ask c 1 6 90000 60000") == "wait c 1 100 busy"
    wait(137s)
    expect send("ask c 2 6 90000 60000") == "save c 2 600 135"
  })
}

test "an approved save is remembered after a power failure" {
  with_server(() => {
    expect send("ask a 1 10 90000 2000000") == "save a 1 1000 2510"
    power_loss()
    start([])
    expect send("ask b 1 10 90000 60000") == "wait b 1 900 busy"
  })
}

test "a bad request is told which field is wrong, and anything else gets no reply" {
  with_server(() => {
    expect send("ask a 1 0 90000 60000") == "invalid nodes"
    expect send("invalid nodes") == ""
    expect send("save a 1 600 135") == ""
  })
}

test "SIGTERM stops the server at once" {
  with_server(() => {
    expect send("ask a 1 6 90000 60000") == "save a 1 600 135"
    since = checkpoint()
    send_sigterm()
    expect since.exit_codes() == [0] and checkpoint().at - since.at < 1000
  })
}
