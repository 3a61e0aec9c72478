// Places and times in a dish.

// A dish is a square this many micrometers across, with (0, 0) at its top left corner.
pub const dish_side = 1_000

// A dish grows for three days, by its own clock.
pub const last_minute = 3 * 24 * 60

pub type Minute = Int where 0 <= it <= last_minute
pub type Coordinate = Int where 0 <= it < dish_side

pub data Point { x: Coordinate, y: Coordinate }

// The dish's walls stop whatever would leave it.
pub fn Point.moved(self, right: Int, down: Int) -> Point {
  Point { x: (@x + right).clamp(0, dish_side - 1), y: (@y + down).clamp(0, dish_side - 1) }
}

pub type Length = Int where 1 <= it <= dish_side

// A rectangle in the dish. It includes its left and top edges but not the other two, so areas that
// are side by side share no point.
pub data Area { x: Coordinate, y: Coordinate, width: Length, height: Length }
  where x + width <= dish_side and y + height <= dish_side, "must be inside the dish"

pub const whole_dish = Area { x: 0, y: 0, width: dish_side, height: dish_side }

pub fn Area.has(self, point: Point) -> Bool {
  claim result == (0 <= point.x - @x < @width and 0 <= point.y - @y < @height)

  @x <= point.x < @x + @width and @y <= point.y < @y + @height
}
