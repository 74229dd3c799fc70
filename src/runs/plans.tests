// The pieces that the tests' plans are made of. Each is whole lines of a plan, so they're joined
// with +.
import ../lines { meters }

// This is four lines, and one more for a `clump` or a `substitute`. With `clump: 1` each plant
// stands alone, which makes a small bed's count certain.
pub fn plant(
  name: Str,
  spread: Str,
  height: Str,
  tray: Int = 6,
  clump: Int? = none,
  substitute: Str? = none,
) -> Text {
  var text = "plant {name}\nspread {spread}\nheight {height}\ntray {tray}\n"
  if clump is some(size) { text.add("clump {size}\n") }
  if substitute is some(other) { text.add("substitute {other}\n") }
  text
}

pub fn alyssum(clump: Int? = none, substitute: Str? = none) -> Text {
  plant("Alyssum", "20cm", "10cm", tray: 24, clump: clump, substitute: substitute)
}

// A 26 cm square with room for one alyssum, which keeps the simulations quick. Its lower left
// corner is at (x, y), in millimeters. Unless it's given others, it has one `view` line along its
// front, and one pair of pegs 1 m before that. So after `alyssum()`, its features start on line 9.
pub fn tub(
  name: Str,
  x: Int = 0,
  y: Int = 0,
  views: [Str] = [],
  pairs: [Str] = [],
  features: Str = "",
  mix: Str = "100% Alyssum",
) -> Text {
  (left, right, front, back) = (meters(x), meters(x + 260), meters(y), meters(y + 260))
  usual_view = "view {left},{front} {right},{front}\n"
  usual_pegs = "pegs {meters(x - 1000)},{meters(y - 1000)} {meters(x + 1000)},{meters(y - 1000)}\n"
  var text = "bed {name}\noutline {left},{front} {right},{front} {right},{back} {left},{back}\n"
  text.add(if views.is_empty() { usual_view } else { lines_of("view", views) })
  text.add(if pairs.is_empty() { usual_pegs } else { lines_of("pegs", pairs) })
  if not features.is_empty() { text.add("{features}\n") }
  text + "mix {mix}\n"
}

fn lines_of(keyword: Str, values: [Str]) -> Text {
  values.map(value => "{keyword} {value}\n").join("")
}

pub const one_tub = alyssum() + tub("Tub")
pub const two_tubs = one_tub + tub("Urn")

// Two squares with room for one alyssum each, 20 m apart, and a thread of ground between them.
pub fn verge(pairs: [Str]) -> Text {
  """
    bed Verge
    outline 0,0 20.26,0 20.26,0.26 20,0.26 20,0.02 0.26,0.02 0.26,0.26 0,0.26
    view 0,0 20.26,0
    {lines_of("pegs", pairs)}mix 100% Alyssum

    """
}

pub const verge_is_bare = "warning: Verge: the plants cover less than a third of the bed\n"
pub const verge_is_beyond = "warning: Verge: part of the bed is beyond the tape\n"

// A square that's seen from all around, with its two plants. Any substitute is for the canna.
pub fn island(substitute: Str? = none) -> Text {
  bed = """
    bed Island
    outline 0,0 6,0 6,6 0,6
    view 0,0 6,0 6,6 0,6 0,0
    pegs 0,-2 6,-2
    mix 80% Gazania
    mix 20% Canna

    """
  plant("Gazania", "40cm", "20cm") + plant("Canna", "60cm", "1.5m", substitute: substitute) + bed
}
