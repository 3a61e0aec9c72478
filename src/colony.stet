// The truth about a dish: every cell that has lived in it so far.
import random
import server/store
import ./cell { Cell }
import ./stage { Minute }

const founder_count = 6

pub type Colony { pub readonly minute: Minute = 0, pub readonly cells: List<Cell> }
pub Colony is store.Row

pub fn Colony.new(seed: u64) -> Colony {
  var rng = random.new(seed)
  Colony { cells: List.filled_by(founder_count, _ => cell.founder(edit rng)) }
}
