// What the operator says about the computing center, in the config file.
import json { Json }
import ./units { Nodes, Rate }

pub data Center is Json {
  storage_mb_per_second: Rate,  // what all saves together may write
  node_mb_per_second: Rate,     // what one node can write
}

// The fastest that a job could write, if it had the storage to itself.
pub fn Center.full_rate(self, nodes: Nodes) -> Rate {
  claim result <= @storage_mb_per_second and result <= nodes * @node_mb_per_second
  claim result == @storage_mb_per_second or result == nodes * @node_mb_per_second

  min(nodes * @node_mb_per_second, @storage_mb_per_second)
}
