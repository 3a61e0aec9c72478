// Places and times in a dish.

// A dish is a square this many micrometers across, with (0, 0) at its top left corner.
pub const dish_side = 1_000

// A dish grows for three days, by its own clock.
pub const last_minute = 3 * 24 * 60

pub type Minute = Int where 0 <= it <= last_minute
pub type Coordinate = Int where 0 <= it < dish_side

pub data Point { x: Coordinate, y: Coordinate }

// The dish's walls stop whatever would leave it.
pub fn Point.moved(self, right: Int, down: Int) -> Point {
  Point { x: (@x + right).clamp(0, dish_side - 1), y: (@y + down).clamp(0, dish_side - 1) }
}
