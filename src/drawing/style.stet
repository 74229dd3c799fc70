// How things look, where the map and its key have to match.
import ../geometry { Length }
import ../site { Site }

// These are in pixels.
pub const head_radius = 4.0
pub const peg_radius = 6.0

pub const ink = "#2b2b2b"
pub const soil = "#f3ecdf"
pub const paving = "#c9c9c9"
pub const water = "#1273c4"
pub const warning = "#c62828"
pub const lawn = "#2e7d32"
pub const paint = "#6a1b9a"
pub const pale_rim = "#d6d6d6"

// The lightness of another section's plants.
pub const pale = 94

// Steps by the golden angle, so that any number of species get hues that are well apart.
pub fn color(species: Size, lightness: Int) -> Text {
  "hsl({(205 + 137 * species) % 360}, 60%, {lightness}%)"
}

pub fn number(value: F64) -> Text { value.to_fixed(2).without_trailing_zeros() }

// The sight lines' limits, each once, from the lowest.
pub fn height_limits(site: Site) -> List<Length> {
  Set.of(site.sight_lines.map(sight_line => sight_line.height_limit)).keys().sorted()
}

// Each limit's line has one more dot between its dashes than the last, which shows without color.
pub fn dashes(rank: Size, pixel: F64) -> Text {
  gap = number(3.0 * pixel)
  "{number(9.0 * pixel)} {gap}" + " {number(2.0 * pixel)} {gap}".repeat(rank)
}
