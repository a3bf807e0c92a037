// Checks every reply against the witness, through lost and repeated datagrams, restarts and
// changes of the config.
import random
import server/scenarios { wait }
import ../draws { draw }
import ../main { ConfigFile, Shutdown, Stop, configure, limit_at, restart, send, with_server }
import ../witness { Question, Sender, Witness, shutdown_seconds }

with scenarios

type Event =
  | ask(Sender, unsaved: Int, next_pause: Int, until_limit: Int?, is_lost: Bool)
  | resend(age: Int)
  | more(age: Int, seconds: Int)
  | done(age: Int)
  | pass(seconds: Int)
  | restart(Stop, downtime: Int)
  | set_rates(bandwidth: Int, node_rate: Int)
  | plan_shutdown(after: Int?)
  | set_drains(shutdown: Int, limit: Int)

// Generated lists of events are mostly too short to fill the storage, so these come from a seed.
fn draw_event(edit rng: random.Rng) -> Event {
  match rng.below(28) {
    0..=8 => :ask(
      draw(edit rng, Sender.all),
      unsaved: draw(edit rng, [300, 2000, 6000, 10_000, 30_000, 60_000]),
      next_pause: draw(edit rng, [0, 0, 25, 120]),
      until_limit: if rng.below(2) == 0 { none } else { some(rng.below(400) - 10) },
      is_lost: rng.below(8) == 0,
    )
    9..=12 => :resend(rng.below(5))
    13 => :done(rng.below(5))
    14..=15 => :pass(rng.below(70))
    16..=17 => :restart(draw(edit rng, Stop.all), downtime: draw(edit rng, [0, 40]))
    18 => :set_rates(draw(edit rng, [500, 1000, 1500]), draw(edit rng, [60, 100]))
    19 => :set_drains(draw(edit rng, [0, 100, 1800]), draw(edit rng, [0, 100, 1800]))
    21..=27 => :more(rng.below(6), seconds: 1 + rng.below(400))
    else => :plan_shutdown(if rng.below(4) == 0 { none } else { some(rng.below(300)) })
  }
}

// The config that the witness expects. `epoch` is the date that it counts from.
fn config_of(witness: Witness, epoch: Moment) -> ConfigFile {
  var shutdowns = List<Shutdown>()
  if witness.shutdown is some(second) {
    // It begins just after that second's request would come, so that the seconds left are whole.
    from = epoch + Duration.from_seconds(second) + 900ms
    until = epoch + Duration.from_seconds(second + shutdown_seconds)
    shutdowns.push(Shutdown { from, until })
  }

  ConfigFile {
    storage_mb_per_second: witness.bandwidth,
    node_mb_per_second: witness.node_rate,
    shutdowns,
    drain_seconds: witness.drain,
    limit_drain_seconds: witness.limit_drain,
  }
}

fn play(events: [Event]) {
  // The server starts on a whole second, and requests come halfway between two, so that the
  // witness knows what the server's clock reads.
  epoch = Clock.now()
  unix_offset = limit_at(epoch, 0)
  var witness = Witness(), sent = List<Question>()
  for event in events {
    witness.pass(1)
    is_request = event is :ask(_, _, _, _, _) | :resend(_) | :more(_, _) | :done(_)
    wait(
      epoch
        + Duration.from_seconds(witness.date)
        + (if is_request { 500ms } else { 0s })
        - Clock.now()
    )
    match event {
      :ask(sender, unsaved, next_pause, until_limit, is_lost) => {
        ends = until_limit.map(seconds => witness.date + seconds)
        question = Question { sender, serial: sent.size, unsaved, next_pause, ends }
        sent.push(question)
        if not is_lost {
          witness.check_ask(question, send(question.line(unix_offset)))
        }
      }
      :resend(age) => if sent.get(sent.size - 1 - age) is some(question) {
        witness.check_ask(question, send(question.line(unix_offset)))
      }
      :more(age, seconds) => if sent.get(sent.size - 1 - age) is some(question) {
        reply = send("more {question.sender.name} {question.serial} {seconds}")
        witness.check_more(question, seconds, reply)
      }
      :done(age) => if sent.get(sent.size - 1 - age) is some(question) {
        witness.check_done(question, send("done {question.sender.name} {question.serial}"))
      }
      :pass(seconds) => witness.pass(seconds)
      :restart(stop, downtime) => {
        restart(stop, Duration.from_seconds(downtime))
        witness.pass(downtime)
        witness.restart()
      }
      :set_rates(bandwidth, node_rate) => {
        (witness.bandwidth, witness.node_rate) = (bandwidth, node_rate)
        configure(config_of(witness, epoch))
      }
      :set_drains(shutdown, limit) => {
        (witness.drain, witness.limit_drain) = (shutdown, limit)
        configure(config_of(witness, epoch))
      }
      :plan_shutdown(after) => {
        witness.shutdown = after.map(seconds => witness.date + seconds)
        configure(config_of(witness, epoch))
      }
    }
  }
}

test "every reply keeps the rules, across restarts and changes of the config" (seed: u32) {
  set_time_limit(120s)
  var rng = random.new(seed)
  events = List.filled_by(80, _ => draw_event(edit rng))
  with_server(() => play(events))
}
