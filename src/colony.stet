// The truth about a dish: every cell that has lived in it so far.
import random
import server/store
import ./cell { Cell }
import ../share/stage { Area, last_minute, Minute }
import ../share/wire { Brightness }

const founder_count = 6

// The cells are in order of birth, and stay in the list after they divide.
pub type Colony { pub readonly minute: Minute = 0, pub readonly cells: List<Cell> }
  // The cells form family trees: nobody is their own ancestor.
  claim every id, cell in @cells {
    if cell.mother is some(mother) { mother < id }
  }

pub Colony is store.Row

pub fn Colony.new(seed: u64) -> Colony {
  var rng = random.new(seed), cells = List<Cell>()
  for _ in 0..founder_count { cells.push(cell.founder(edit rng)) }
  Colony { cells }
}

// Whether this can be the same colony later on, with none of its past or its light taken back.
pub fn Colony.can_follow(self, earlier: Colony) -> Bool {
  @minute >= earlier.minute
    and @cells.size >= earlier.cells.size
    and (every id, was in earlier.cells { @cells[id].can_follow(was) })
    and every id in earlier.cells.size..@cells.size {
      @cells[id].born_at > earlier.minute and is_daughter(@cells[id], @cells)
    }
}

// Whether a cell came from its mother's division, with no more dye than she had.
fn is_daughter(child: Cell, cells: [Cell]) -> Bool {
  mother = cells.get(child.mother else return false) else return false
  mother.divided_at == child.born_at and child.dye <= mother.dye
}

// Lights an area for a moment.
pub fn Colony.light(edit self, area: Area, brightness: Brightness) {
  claim is_lit(old self, self, area, brightness)
  claim @can_follow(old self)

  for edit target in @cells {
    if target.is_present() and area.has(target.position) { target.expose(brightness) }
  }
}

// Each cell that was in the area has lost 0.2% of its dye for each unit of brightness, and taken
// the dose that slows it. Nothing else is different.
pub spec fn is_lit(before: Colony, after: Colony, area: Area, brightness: Int) -> Bool {
  after.minute == before.minute
    and after.cells.size == before.cells.size
    and every id, was in before.cells {
      now = after.cells[id]
      if was.divided_at is none and area.has(was.position) {
        (now.dye < was.dye or now.dye == 0)
          and now.dye == was.dye * (1_000 - 2 * brightness) / 1_000
          and now.dose == was.dose + brightness
          and now == Cell { ..was, dye: now.dye, dose: now.dose }
      } else {
        now == was
      }
    }
}

// No cell has been lost, faded or slowed, and any new ones are at full pace.
pub spec fn is_unharmed(before: [Cell], after: [Cell]) -> Bool {
  before.size <= after.size
    and (every id, was in before { after[id].dye == was.dye and after[id].dose == was.dose })
    and (every id in before.size..after.size { after[id].dose == 0 })
}

// Lets time pass in the dark.
pub fn Colony.grow_until(edit self, minute: Minute) {
  require minute >= @minute
  claim @minute == minute
  claim is_unharmed(old @cells, @cells)
  claim @can_follow(old self)

  while @minute < minute { @pass_minute() }
}

pub fn Colony.grown_until(take self, minute: Minute) -> Colony {
  require minute >= @minute

  @grow_until(minute)
  self
}

fn Colony.pass_minute(edit self) {
  require @minute < last_minute
  claim @minute == old @minute + 1
  claim is_unharmed(old @cells, @cells)
  claim @can_follow(old self)

  // Only a cell that has been lit grows slowly, and never by less than 60% of the usual amount.
  claim every id, was in old @cells {
    gain = @cells[id].growth - was.growth
    if was.divided_at is none {
      if was.dose == 0 { gain == 1_000 } else { 600 <= gain < 1_000 }
    }
  }

  @minute += 1
  for id in 0..@cells.size {
    if not @cells[id].is_present() { continue }
    @cells[id].live(@minute)
    if @cells[id].is_ready_to_divide() {
      (first, second) = @cells[id].divide(id, @minute)
      @cells.push(first)
      @cells.push(second)
    }
  }
}
