// A disk that is full, fails or hangs: what has to wait for it, and what doesn't.
import server/scenarios { power_loss, set_disk_fault, start, udp_connect_to, wait, write_bytes }
import ../main {
  announce_shutdown, begin_save, expect_replies, restart, send, send_together, with_server,
}

with scenarios

// Sends questions from this many jobs, and doesn't wait for their replies.
fn send_crowd(size: Int) {
  udp_connect_to("crowd", 8090)
  for i in 0..size { _ = write_bytes("crowd", "ask job-{i} 1 1 0 1000", 1ms) }
}

// ## Nothing is approved until it's on disk

test "neither a question nor its copy is approved before the booking is on disk" {
  with_server(() => {
    set_disk_fault(:slow(10s))
    for _ in 0..2 { expect send("ask a 1 10 90000 100000") == "" }
    power_loss()
    set_disk_fault(:ok)
    start([])
    expect send("ask b 1 10 90000 100000") == "save b 1 1000 135"
  })
}

test "no more time is given before it's on disk" {
  (fault, reply) = each((scenarios.DiskFault.full, "error a 1 unavailable"), (:slow(10s), ""))
  with_server(() => {
    begin_save(Clock.now())
    set_disk_fault(fault)
    for _ in 0..2 { expect send("more a 1 80") == reply }
  })
}

test "with a full disk, no save is approved, but a job that's too late is still warned" {
  with_server(() => {
    announce_shutdown(300.9s)
    set_disk_fault(:full)
    expect send("ask large 1 10 90000 400000") == "warn large 1 900 too_late 300"
    expect send("ask a 1 10 90000 100000") == "error a 1 unavailable"
    set_disk_fault(:ok)
    expect send("ask a 1 10 90000 100000") == "save a 1 1000 135"
  })
}

// This runs many times, with a crash, a power loss or a disk fault at each write in turn.
test "whatever fails, only one of two jobs gets the whole bandwidth, and it keeps it" {
  with_server(() => {
    requests = ["ask a 1 10 90000 2000000", "ask b 1 10 90000 2000000"]
    first_replies = simulate(() => send_together(requests))

    // In the other order, so that a booking that was lost would go to the other job.
    replies = [send(requests[1]), send(requests[0])].reversed()
    expect replies.count(reply => reply.starts_with("save")) == 1
    expect replies.count(reply => reply.ends_with("900 busy")) == 1
    for i, reply in first_replies {
      if reply.starts_with("save") { expect replies[i] == reply }
    }
  })
}

test "whatever fails, more time that was given is kept, and nobody else gets its bandwidth" {
  with_server(() => {
    expect send("ask a 1 10 90000 2000000") == "save a 1 1000 2510"
    wait(2515s)
    requests = ["more a 1 7000", "ask b 1 10 90000 2000000"]
    first_replies = simulate(() => send_together(requests))
    replies = [send("more a 1 1"), send("ask b 2 10 90000 2000000")]
    expect replies.count(reply => reply.starts_with("save")) == 1
    if first_replies[0] == "save a 1 1000 7000" { expect replies[0] == first_replies[0] }
    if first_replies[1].starts_with("save") { expect replies[0] == "stale a 1 1" }
  })
}

// ## A warning that it's too late doesn't wait

test "a job that's too late is warned at once, whatever the disk does and however many wait for it" {
  set_time_limit(120s)
  fault = each(scenarios.DiskFault.ok, :full, :error, :slow(5s), :slow(10m))
  crowd = each(1, 1500)
  with_server(() => {
    expect send("ask large 1 10 0 400000") == "wait large 1 900 early"
    announce_shutdown(300.9s)
    shutdown = Clock.now() + 300.9s
    set_disk_fault(fault, optional: true)
    send_crowd(crowd)

    // A copy of its old question, a new question, and a copy of that.
    for serial in [1, 2, 2] {
      left = (shutdown - Clock.now()).seconds()
      expect send("ask large {serial} 10 0 400000") == "warn large {serial} 900 too_late {left}"
    }
  })
}

test "a job that's too late for its limit is warned at once, whatever the disk does" {
  fault = each(scenarios.DiskFault.full, :error, :slow(10m))
  with_server(() => {
    set_disk_fault(fault, optional: true)
    expect_replies(Clock.now(), [
      (0, "ask a 1 10 100 20000 0 @19", "warn a 1 900 too_late 19 limit"),
    ])
  })
}

test "a job that wants time past its deadline is warned at once, whatever the disk does" {
  fault = each(scenarios.DiskFault.full, :error, :slow(10m))
  with_server(() => {
    epoch = Clock.now()
    begin_save(epoch, "0 @60")
    set_disk_fault(fault, optional: true)
    expect_replies(epoch, [
      (30, "more a 1 61", "warn a 1 900 too_late 30 limit"),
      (50, "more a 1 61", "warn a 1 900 too_late 10 limit"),
    ])
  })
}

// ## A question that was warned has overtaken the one before

test "a request for more time is stale as soon as a newer question has been warned" {
  with_server(() => {
    epoch = Clock.now()
    begin_save(epoch, "0 @60")
    set_disk_fault(:slow(1s))
    expect_replies(epoch, [
      (0, "ask a 2 10 90000 2000000 0 @60", "warn a 2 900 too_late 60 limit"),
      (0, "more a 1 100", "stale a 1 2"),
    ])
  })
}

test "once a question has been warned, no reply goes by the one before, whatever the disk does" {
  set_time_limit(120s)
  (fault, crowd) = each<(scenarios.DiskFault, Int)>(
    (:ok, 0),
    (:full, 0),
    (:slow(1s), 0),
    (:slow(10m), 0),
    (:slow(10m), 1100),  // The question finds no room in the queue for the disk.
  )
  recovers = each(false, true)
  with_server(() => {
    epoch = Clock.now()
    expect_replies(epoch, [
      (0, "ask a 1 5 90000 500000 0 @2000", "save a 1 500 1260"),
      (0, "ask b 1 5 90000 500000 0 @2000", "save b 1 500 1260"),
    ])
    set_disk_fault(fault, optional: true)
    send_crowd(crowd)
    expect_replies(epoch, [
      (30, "ask a 3 5 90000 2000000 0 @2000", "warn a 3 900 too_late 1970 limit"),
      (30, "ask a 2 5 90000 2000000 0 @2000", "warn a 2 900 too_late 1970 limit"),
    ])
    if recovers { set_disk_fault(:ok) }
    expect_replies(epoch, [
      (40, "more a 1 3000", "stale a 1 3"),
      (40, "more a 1 1500", "stale a 1 3"),
      (40, "ask a 1 5 90000 500000 0 @2000", "stale a 1 3"),
      (50, "more b 1 3000", "warn b 1 900 too_late 1950 limit"),
    ])
  })
}

test "a job that was warned while the disk was full goes on as usual with its next question" {
  with_server(() => {
    epoch = Clock.now()
    begin_save(epoch, "0 @60")
    set_disk_fault(:full)
    expect_replies(epoch, [(1, "ask a 2 10 90000 2000000 0 @60", "warn a 2 900 too_late 59 limit")])
    set_disk_fault(:ok)
    expect_replies(epoch, [(2, "ask a 3 10 90000 20000 0 @60", "save a 3 1000 35")])

    // A late copy of the question that was warned overtakes nothing.
    set_disk_fault(:slow(10m))
    expect_replies(epoch, [
      (3, "ask a 2 10 90000 2000000 0 @60", "warn a 2 900 too_late 57 limit"),
      (4, "more a 3 100", "warn a 3 900 too_late 56 limit"),
    ])
  })
}

test "a warned question that wasn't saved frees no bandwidth, and a restart forgets it" {
  restarts = each(false, true)
  with_server(() => {
    epoch = Clock.now()
    begin_save(epoch, "0 @60")
    set_disk_fault(:full)
    expect_replies(epoch, [(1, "ask a 2 10 90000 2000000 0 @60", "warn a 2 900 too_late 59 limit")])
    set_disk_fault(:ok)
    expect_replies(epoch, [
      (2, "more a 1 50", "stale a 1 2"),
      (2, "ask b 1 10 90000 20000", "wait b 1 18 busy"),
    ])
    if restarts {
      restart()
      expect_replies(epoch, [(3, "more a 1 50", "save a 1 1000 50")])
    } else {
      expect_replies(epoch, [
        (3, "done a 1", "ok a 1"),
        (3, "ask b 2 10 90000 20000", "save b 2 1000 35"),
      ])
    }
  })
}
