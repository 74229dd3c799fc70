import math { pi }
import ./geometry { Length, max_length }

// A tray or a clump may be any size that the arithmetic on counts has room for.
pub const max_count = 1_000_000_000

pub type Spread = Int where 1 <= it <= max_length
pub type Count = Int where 1 <= it <= max_count

// A kind of plant, at its full-grown size in millimeters.
pub data Species {
  name: Text,
  spread: Spread,
  height: Length,
  tray_size: Count,
  clump_size: Count,  // The usual number of plants in a clump.
}

// The ground under one plant, in square millimeters.
pub fn Species.area(self) -> F64 { pi / 4.0 * F64(@spread * @spread) }

// Plants whose heights are within a quarter of each other don't hide each other, and may mingle.
pub fn Species.is_clearly_taller(self, other: Species) -> Bool { 4 * @height > 5 * other.height }

pub fn Species.towers_over(self, other: Species) -> Bool { @height > 2 * other.height }

// Small plants need a larger group to be seen as one, and a big shrub can stand alone.
pub table usual_clump_size(spread: Spread) -> Count {
  1..=299    => 15
  300..=449  => 9
  450..=749  => 6
  750..=1499 => 3
  else       => 1
}
