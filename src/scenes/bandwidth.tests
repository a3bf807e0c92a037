// Sharing the bandwidth.
import server/scenarios { checkpoint, wait }
import ../main { ConfigFile, configure, send, send_together, with_server }

with scenarios

test "saves share the bandwidth, and a job that doesn't fit is told when it should" {
  with_server(() => {
    expect send("ask a 1 6 90000 60000") == "save a 1 600 135"
    expect send("ask b 1 6 90000 80000") == "save b 1 400 260"
    expect send("ask c 1 6 90000 60000") == "wait c 1 100 busy"
    wait(137s)
    expect send("ask c 2 6 90000 60000") == "save c 2 600 135"
  })
}

test "of three jobs that ask at once for half of the bandwidth, two get it" {
  with_server(() => {
    replies = simulate(only: [], () => send_together([
      "ask a 1 5 90000 50000",
      "ask b 1 5 90000 50000",
      "ask c 1 5 90000 50000",
    ]))
    expect replies.count(reply => reply.ends_with(" 1 500 135")) == 2
    expect replies.count(reply => reply.ends_with(" busy")) == 1
  })
}

test "a job's next question ends its save, and a late `done` doesn't end the next one" {
  with_server(() => {
    expect send("ask a 1 10 90000 2000000") == "save a 1 1000 2510"
    expect send("ask a 2 10 90000 2000000") == "save a 2 1000 2510"
    expect send("done a 1") == "ok a 1"
    expect send("ask b 1 10 90000 100000") == "wait b 1 900 busy"
    expect send("done a 2") == "ok a 2"
    expect send("ask a 2 10 90000 2000000") == "stale a 2 2"
  })
}

test "the log says who holds the bandwidth, so that the operator can end a dead job's save" {
  with_server(() => {
    since = checkpoint()
    expect send("ask dead 41 10 90000 2000000") == "save dead 41 1000 2510"
    expect since.was_logged(`approved dead 41: 1000 MB/s for 2510 s`)
    expect send("done dead 41") == "ok dead 41"
    expect send("ask b 1 10 90000 100000") == "save b 1 1000 135"
  })
}

test "when the bandwidth is cut, nothing more is approved until the saves fit in it" {
  with_server(() => {
    expect send("ask a 1 6 90000 60000") == "save a 1 600 135"
    configure(ConfigFile { storage_mb_per_second: 500 })
    expect send("ask b 1 1 90000 10000") == "wait b 1 100 busy"
    expect send("done a 1") == "ok a 1"
    expect send("ask c 1 10 90000 50000") == "save c 1 500 135"
  })
}

test "when the bandwidth is cut, no save is lengthened until they all fit in it" {
  with_server(() => {
    expect send("ask a 1 5 90000 50000") == "save a 1 500 135"
    expect send("ask b 1 5 90000 50000") == "save b 1 500 135"
    configure(ConfigFile { storage_mb_per_second: 500 })
    expect send("more a 1 200") == "save a 1 500 135"
    expect send("done b 1") == "ok b 1"
    expect send("more a 1 200") == "save a 1 500 200"
  })
}
