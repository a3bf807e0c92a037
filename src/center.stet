// What the operator says about the computing center, in the config file.
import json { Json }
import ./units { Nodes, Rate, Seconds }

type Days = Int where 1 <= it <= 100_000
type Failures = Int where 0 <= it <= 1_000_000_000

// How many node failures a machine of this size had, in this many days of service.
pub data Period { nodes: Nodes, days: Days, failures: Failures }
type History = List<Period> where not it.is_empty(), "needs at least one period"

pub data Shutdown { from: Moment, until: Moment } where from < until

pub data Center is Json {
  storage_mb_per_second: Rate,  // what all saves together may write
  node_mb_per_second: Rate,     // what one node can write
  failure_history: History,
  shutdowns: List<Shutdown> = [],       // in any order, and they may overlap
  drain_seconds: Seconds = 1800,        // how long before a shutdown the final saves begin
  limit_drain_seconds: Seconds = 1800,  // the same, before a job's own time limit
}

// The latest good version of the config file.
pub shared port Config = LoadedConfig { center, replace }
pub data LoadedConfig { latest: Frozen<Center> }

pub fn LoadedConfig.center(self) -> Frozen<Center> { @latest }

pub fn LoadedConfig.replace(edit self, take center: Center) { @latest = Frozen.of(center) }

// The fastest that a job could write, if it had the storage to itself.
pub fn Center.full_rate(self, nodes: Nodes) -> Rate {
  claim result <= @storage_mb_per_second and result <= nodes * @node_mb_per_second
  claim result == @storage_mb_per_second or result == nodes * @node_mb_per_second

  min(nodes * @node_mb_per_second, @storage_mb_per_second)
}

// The mean time until one of a job's nodes fails. It counts one more failure than the history has,
// so that a short, lucky history doesn't make the machine look perfect.
pub fn Center.seconds_between_failures(self, nodes: Nodes) -> F64 {
  node_days = @failure_history.sum(period => period.nodes * period.days)
  failures = @failure_history.sum(period => period.failures) + 1
  F64(node_days) * 86_400.0 / F64(failures) / F64(nodes)
}

// How much unsaved work is worth a save that takes `write_seconds`. This is Young's formula, which
// gives the least total of time spent saving and work expected to be lost.
pub fn Center.save_interval(self, nodes: Nodes, write_seconds: Int) -> Int {
  seconds = (2.0 * F64(write_seconds) * @seconds_between_failures(nodes)).sqrt().ceil()
  seconds.to_int() else panic("the root of a product of two bounded times fits in an Int")
}

// The whole seconds until the next shutdown, which is 0 during one.
pub fn Center.seconds_until_shutdown(self, date: Moment) -> Size? {
  // No shutdown is overlooked, and none is made up.
  claim every shutdown in @shutdowns {
    if date < shutdown.until {
      result is some(left) and left * 1_000_000 <= max(shutdown.from.micros() - date.micros(), 0)
    }
  }

  claim if result is some(left) {
    any shutdown in @shutdowns {
      date < shutdown.until and shutdown.from.micros() - date.micros() < (left + 1) * 1_000_000
    }
  }

  next = try @shutdowns.filter(shutdown => date < shutdown.until).min_by(shutdown => shutdown.from)
  max((next.from - date).seconds(), 0)
}
