// One cell, from its birth until it divides.
import random
import ../share/dye { Dye, faded, fresh_dye }
import ../share/stage { Coordinate, dish_side, Minute, Point }
import ../share/wire { Brightness }

// A cell's place in its colony's list. Students are never sent one.
pub type CellId = Size

// Growth is counted in small units, and a healthy cell gains this many a minute.
const full_pace = 1_000
const shortest_cycle = 16 * 60 * full_pace
const longest_cycle = 24 * 60 * full_pace

// These are in micrometers, along each axis.
const longest_step = 2
const longest_parting = 8

// Light can take only this much of a cell's pace. If it could stop cells from dividing, a student
// could scorch the dish after the first easy divisions, and have nothing left to miss.
const most_slowing = full_pace * 2 / 5

// This dose does half of that.
const half_slowing_dose = 500

pub type Cycle = Int where shortest_cycle <= it <= longest_cycle

pub data Cell {
  // All that a cell does by chance comes from its own seed, so what happens to one cell can't
  // change another's luck.
  seed: u64,
  position: Point,
  cycle: Cycle,  // It divides when it has grown this much.
  growth: Size = 0,
  dye: Dye = fresh_dye,
  dose: Size = 0,  // The total brightness of the pictures that it has been in.
  mother: CellId? = none,
  born_at: Minute = 0,
  divided_at: Minute? = none,
}

// One of the cells that a dish starts with. It's away from the walls, and has some hours to go
// before it divides.
pub fn founder(edit rng: random.Rng) -> Cell {
  (low, high) = (dish_side / 5, dish_side * 4 / 5)
  Cell {
    seed: rng.next(),
    position: Point { x: rng.between(low, high), y: rng.between(low, high) },
    cycle: rng.between(shortest_cycle, longest_cycle),
    growth: rng.below(shortest_cycle * 3 / 4),
  }
}

// A cell that has divided lives on only as its daughters.
pub fn Cell.is_present(self) -> Bool { @divided_at is none }

pub fn Cell.is_ready_to_divide(self) -> Bool { @growth >= @cycle }

// Whether this can be the same cell later on. Nothing changes one that has divided.
pub fn Cell.can_follow(self, earlier: Cell) -> Bool {
  if not earlier.is_present() { return self == earlier }
  @seed == earlier.seed
    and @cycle == earlier.cycle
    and @mother == earlier.mother
    and @born_at == earlier.born_at
    and @growth >= earlier.growth
    and @dye <= earlier.dye
    and @dose >= earlier.dose
}

pub fn Cell.expose(edit self, brightness: Brightness) {
  claim self == Cell { ..old self, dye: @dye, dose: @dose }

  @dye = faded(@dye, brightness)
  @dose += brightness
}

// How fast a cell grows and wanders, out of `full_pace`.
fn pace(dose: Size) -> Int {
  claim (result == full_pace) == (dose == 0)
  claim 60 * full_pace <= 100 * result <= 100 * full_pace  // It slows by 40% at most.

  full_pace - (most_slowing * dose).ceil_div(half_slowing_dose + dose)
}

pub proof fn light_never_speeds_a_cell_up(less: Size, more: Size) {
  require less <= more
  claim pace(more) <= pace(less)
}

// Wanders and grows through the minute that ends at `minute`.
pub fn Cell.live(edit self, minute: Minute) {
  claim @growth == old @growth + pace(@dose)

  var rng = random.stream(@seed, minute)
  (right, down) = offset(edit rng, longest_step)
  if rng.below(full_pace) < pace(@dose) { @position = @position.moved(right, down) }
  @growth += pace(@dose)
}

// No minute has this number.
const division_stream = -1

// Returns the two daughters, who start on opposite sides of where this cell was.
pub fn Cell.divide(edit self, own_id: CellId, minute: Minute) -> (Cell, Cell) {
  @divided_at = minute
  var rng = random.stream(@seed, division_stream)
  (right, down) = offset(edit rng, longest_parting)
  first = @daughter(own_id, minute, @position.moved(right, down), edit rng)
  second = @daughter(own_id, minute, @position.moved(-right, -down), edit rng)
  (first, second)
}

fn Cell.daughter(
  self,
  own_id: CellId,
  minute: Minute,
  position: Point,
  edit rng: random.Rng,
) -> Cell {
  Cell {
    seed: rng.next(),
    position,
    cycle: rng.between(shortest_cycle, longest_cycle),
    dye: @dye,
    mother: own_id,
    born_at: minute,
  }
}

fn offset(edit rng: random.Rng, reach: Coordinate) -> (Int, Int) {
  (rng.between(-reach, reach), rng.between(-reach, reach))
}
