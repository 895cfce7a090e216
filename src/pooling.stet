// All of a table's pools.
import ./measurements { Test }
import ./pool { Pool, Steps, gather }

pub type Pooling { pub readonly pools: Map<Text, Pool> }

pub fn Pooling.new(rows: [Test], steps: Steps) -> Pooling { Pooling { pools: gather(rows, steps) } }
