// One round of the game, which a student plays on a colony of their own.
import random
import server/store
import ./camera { Picture, Shot }
import ./colony { Colony }
import ./stage { Minute }

pub const max_pictures = 1_000

pub type Dish { colony: Colony, pub readonly picture_count: Size = 0 }
pub Dish is store.Row

pub type Refusal = in_the_past | too_many_pictures

pub fn Dish.new(seed: u64) -> Dish { Dish { colony: Colony(seed) } }

pub fn Dish.minute(self) -> Minute { @colony.minute }

// Waits for the shot's minute and takes it. The picture shows the dye as it was before its own
// light faded it.
pub fn Dish.take_picture(edit self, shot: Shot, noise_seed: u64) -> Picture {
  claim fails == (shot.minute < old @colony.minute or old @picture_count >= max_pictures)
  claim if fails { identical(self, old self) }
  claim if succeeds {
    @colony.minute == shot.minute and @picture_count == old @picture_count + 1
  }

  // The light falls once, on the colony as it has grown by then.
  claim if succeeds {
    colony.is_lit((old @colony).grown_until(shot.minute), @colony, shot.area, shot.brightness)
  }

  if shot.minute < @colony.minute { fail Refusal.in_the_past }
  if @picture_count >= max_pictures { fail Refusal.too_many_pictures }

  var rng = random.new(noise_seed)
  @colony = @colony.grown_until(shot.minute)
  picture = camera.photograph(@colony.cells, shot, edit rng)
  @colony.light(shot.area, shot.brightness)
  @picture_count += 1
  picture
}
