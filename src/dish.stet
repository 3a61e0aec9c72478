// One round of the game, which a student plays on a colony of their own.
import server/store
import ./colony { Colony }
import ./stage { Minute }

pub type Dish { colony: Colony }
pub Dish is store.Row

pub fn Dish.new(seed: u64) -> Dish { Dish { colony: Colony(seed) } }

pub fn Dish.minute(self) -> Minute { @colony.minute }
