// The truth about a dish: every cell that has lived in it so far.
import random
import server/store
import ./cell { Cell }
import ./stage { last_minute, Minute }

const founder_count = 6

// The cells are in order of birth, and stay in the list after they divide.
pub type Colony { pub readonly minute: Minute = 0, pub readonly cells: List<Cell> }
  // The cells form family trees: nobody is their own ancestor.
  claim every id, cell in @cells {
    if cell.mother is some(mother) { mother < id }
  }

pub Colony is store.Row

pub fn Colony.new(seed: u64) -> Colony {
  var rng = random.new(seed), cells = List<Cell>()
  for _ in 0..founder_count { cells.push(cell.founder(edit rng)) }
  Colony { cells }
}

// Lets time pass in the dark.
pub fn Colony.grow_until(edit self, minute: Minute) {
  require minute >= @minute
  claim @minute == minute

  while @minute < minute { @pass_minute() }
}

fn Colony.pass_minute(edit self) {
  require @minute < last_minute
  claim @minute == old @minute + 1

  @minute += 1
  for id in 0..@cells.size {
    if not @cells[id].is_present() { continue }
    @cells[id].live(@minute)
    if @cells[id].is_ready_to_divide() {
      (first, second) = @cells[id].divide(id, @minute)
      @cells.push(first)
      @cells.push(second)
    }
  }
}
