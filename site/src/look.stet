// What a student is looking at in a dish's pictures.
import /share/label { Label }
import /share/wire { PictureView, SpotView }

pub type Side = left | right

// The numbers of the two pictures that were set, while the dish had `count`.
data Pair { left: Int, right: Int, count: Size }

pub data Look { pair: Pair? = none, chosen: Label? = none }

// The left and right pictures' numbers. New pictures bring back the latest two.
pub fn Look.numbers(self, count: Size) -> (Int, Int) {
  if @pair is some(pair) and pair.count == count { return (pair.left, pair.right) }
  (max(count - 1, 1), count)
}

pub fn Look.show(edit self, side: Side, number: Int, count: Size) {
  (left, right) = @numbers(count)
  @pair = match side {
    :left => Pair { left: number, right, count }
    :right => Pair { left, right: number, count }
  }
}

pub fn Look.can_step(self, by: Int, count: Size) -> Bool {
  (left, right) = @numbers(count)
  1 <= left + by <= count and 1 <= right + by <= count
}

pub fn Look.step(edit self, by: Int, count: Size) {
  if not @can_step(by, count) { return }
  (left, right) = @numbers(count)
  @pair = Pair { left: left + by, right: right + by, count }
}

// `pictures` is all of a dish's, in order.
pub fn find_spot(pictures: [PictureView], label: Label) -> SpotView? {
  (try pictures.get(label.picture - 1)).spots.get(label.spot - 1)
}

// How opaque a spot is drawn. Intensities run from 50 to 530, and most are near the bottom, so the
// scale is logarithmic. It starts well above nothing, so that the faintest can be seen.
pub fn glow(intensity: Int) -> F64 {
  0.35 + 0.65 * (F64(intensity) / 50.0).ln() / (530.0 / 50.0).ln()
}

test "a brighter spot is drawn brighter, and even the faintest shows" {
  for intensity in 50..530 { expect 0.35 <= glow(intensity) < glow(intensity + 1) <= 1.0 }
}
