// What a student is looking at in a dish's pictures.
import /share/label { Label }
import /share/stage { Area, dish_side, whole_dish }
import /share/wire { PictureView, SpotView }

pub type Side = left | right

// The numbers of the two pictures that were set, while the dish had `count`.
data Pair { left: Int, right: Int, count: Size }

pub data Look {
  pair: Pair? = none,
  region: Area = whole_dish,  // the square that both pictures show
  chosen: Label? = none,
  pressed: Label? = none,  // the spot that the pointer last pressed
}

// The left and right pictures' numbers. New pictures bring back the latest two.
pub fn Look.numbers(self, count: Size) -> (Int, Int) {
  if @pair is some(pair) and pair.count == count { return (pair.left, pair.right) }
  (max(count - 1, 1), count)
}

pub fn Look.show(edit self, side: Side, number: Int, count: Size) {
  (left, right) = @numbers(count)
  @pair = match side {
    :left => Pair { left: number, right, count }
    :right => Pair { left, right: number, count }
  }
}

pub fn Look.can_step(self, by: Int, count: Size) -> Bool {
  (left, right) = @numbers(count)
  1 <= left + by <= count and 1 <= right + by <= count
}

pub fn Look.step(edit self, by: Int, count: Size) {
  if not @can_step(by, count) { return }
  (left, right) = @numbers(count)
  @pair = Pair { left: left + by, right: right + by, count }
}

// `pictures` is all of a dish's, in order.
pub fn find_spot(pictures: [PictureView], label: Label) -> SpotView? {
  (try pictures.get(label.picture - 1)).spots.get(label.spot - 1)
}

// This is about twice the largest spot.
const closest_side = 62

// The square that's nearest to being centered there, within the dish.
fn square_around(x: Int, y: Int, side: Int) -> Area {
  Area {
    x: (x - side / 2).clamp(0, dish_side - side),
    y: (y - side / 2).clamp(0, dish_side - side),
    width: side,
    height: side,
  }
}

fn Look.center(self) -> (Int, Int) {
  (@region.x + @region.width / 2, @region.y + @region.width / 2)
}

fn Look.has_in_view(self, spot: SpotView) -> Bool {
  0 <= spot.x - @region.x < @region.width and 0 <= spot.y - @region.y < @region.height
}

pub fn Look.can_zoom_in(self) -> Bool { @region.width > closest_side }

// Closes in on the chosen spot, unless the student has moved away from it.
pub fn Look.zoom_in(edit self, chosen: SpotView?) {
  if not @can_zoom_in() { return }
  (x, y) = if chosen is some(spot) and @has_in_view(spot) { (spot.x, spot.y) } else { @center() }
  @region = square_around(x, y, @region.width / 2)
}

pub fn Look.zoom_out(edit self) {
  var side = dish_side
  while side / 2 > @region.width { side /= 2 }
  (x, y) = @center()
  @region = square_around(x, y, side)
}

// Moves by half of the region at a time.
pub fn Look.pan(edit self, right: Int, down: Int) {
  ((x, y), side) = (@center(), @region.width)
  @region = square_around(x + right * (side / 2), y + down * (side / 2), side)
}

// A spot that's out of view is brought into it.
pub fn Look.choose(edit self, spot: SpotView) {
  @chosen = spot.label
  @pressed = none
  if not @has_in_view(spot) { @region = square_around(spot.x, spot.y, @region.width) }
}

fn overlap(one: SpotView, other: SpotView) -> Bool {
  4 * ((one.x - other.x).pow(2) + (one.y - other.y).pow(2)) <= (one.size + other.size).pow(2)
}

// Chooses one of a picture's spots. Pressing it again goes on through those that it overlaps, which
// it may hide.
pub fn Look.press(edit self, spot: SpotView, spots: [SpotView]) {
  pile = spots.filter(other => overlap(spot, other)).map(other => other.label)
  if @pressed == spot.label and @chosen is some(label) and pile.find(label) is some(at) {
    @chosen = pile[(at + 1) % pile.size]
  } else {
    @chosen = spot.label
  }

  @pressed = spot.label
}

// The place in the dish that's under the pointer. A drag that leaves the picture stops at its edge.
pub fn Look.place_of(self, pointer: PointerEvent) -> (Int, Int) {
  Area { x, y, width, height } = @region
  (
    x + (pointer.x / pointer.width * F64(width)).round().to_int_clamped(0, width),
    y + (pointer.y / pointer.height * F64(height)).round().to_int_clamped(0, height),
  )
}

// The area that's dragged between two places. It's none for the few pixels of an unsteady click.
pub fn Look.area_between(self, from: (Int, Int), to: (Int, Int)) -> Area? {
  (width, height) = ((to.0 - from.0).abs(), (to.1 - from.1).abs())
  if min(width, height) == 0 or max(width, height) <= @region.width / 50 { return none }
  Area { x: min(from.0, to.0), y: min(from.1, to.1), width, height }
}

// How opaque a spot is drawn. Intensities run from 50 to 530, and most are near the bottom, so the
// scale is logarithmic. It starts well above nothing, so that the faintest can be seen.
pub fn glow(intensity: Int) -> F64 {
  0.35 + 0.65 * (F64(intensity) / 50.0).ln() / (530.0 / 50.0).ln()
}
