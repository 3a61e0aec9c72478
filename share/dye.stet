// How dye glows and fades.
import ./wire { Brightness }

pub const fresh_dye = 1_000_000

pub type Dye = Int where 0 <= it <= fresh_dye

// A cell with fresh dye has an intensity of 5 for each percent of brightness.
pub const dye_per_intensity = 200_000

// Each percent of brightness fades this fraction of the dye, so full brightness takes a fifth.
pub const fading_divisor = 500

// What's left after one shot.
pub fn faded(dye: Dye, brightness: Brightness) -> Dye {
  claim result == dye * (1_000 - 2 * brightness) / 1_000

  dye - (dye * brightness).ceil_div(fading_divisor)
}
