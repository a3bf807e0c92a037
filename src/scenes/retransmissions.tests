// Requests that are sent again, or arrive late.
import server/scenarios { wait }
import ../main { expect_replies, send, send_together, with_server }

with scenarios

test "a retransmission gets the same answer, and books nothing more" {
  with_server(() => {
    for _ in 0..3 { expect send("ask a 7 5 90000 50000") == "save a 7 500 135" }
    expect send("ask b 1 5 90000 50000") == "save b 1 500 135"
    expect send("ask a 6 5 90000 50000") == "stale a 6 7"
    wait(137s)
    expect send("ask a 7 5 90000 50000") == "stale a 7 7"
    expect send("ask c 1 10 90000 100000") == "save c 1 1000 135"
  })
}

test "a late copy of a question that was refused can't book a save that nobody hears of" {
  with_server(() => {
    expect send("ask a 1 10 90000 2000000") == "save a 1 1000 2510"
    expect send("ask b 1 10 90000 100000") == "wait b 1 900 busy"
    expect send("done a 1") == "ok a 1"
    expect send("ask b 1 10 90000 100000") == "wait b 1 900 busy"
    expect send("ask b 2 10 90000 100000") == "save b 2 1000 135"
  })
}

test "a question that races with its own copy books one save" {
  with_server(() => {
    replies = simulate(only: [], () => send_together([
      "ask a 1 5 90000 50000",
      "ask a 1 5 90000 50000",
      "ask b 1 5 90000 50000",
    ]))
    expect replies == ["save a 1 500 135", "save a 1 500 135", "save b 1 500 135"]
  })
}

test "a copy is known by its serial alone, and ends nothing even if it's too late" {
  with_server(() => expect_replies(Clock.now(), [
    (0, "ask a 1 10 90000 20000", "save a 1 1000 35"),
    (0, "ask a 1 1 0 1", "save a 1 1000 35"),
    (0, "ask a 1 10 90000 20000 0 @19", "warn a 1 900 too_late 19 limit"),
    (0, "ask b 1 10 90000 20000", "wait b 1 20 busy"),
    (0, "more a 1 60", "save a 1 1000 60"),
  ]))
}
