// One cell, from its birth until it divides.
import random
import ./stage { dish_side, Point }

// All that a cell does by chance comes from its own seed, so what happens to one cell can't change
// another's luck.
pub data Cell { seed: u64, position: Point }

// One of the cells that a dish starts with.
pub fn founder(edit rng: random.Rng) -> Cell {
  (low, high) = (dish_side / 5, dish_side * 4 / 5)
  Cell {
    seed: rng.next(),
    position: Point { x: rng.between(low, high), y: rng.between(low, high) },
  }
}
