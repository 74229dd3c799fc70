// What a bed is set out with: its pairs of pegs, and the tapes. Each pair makes a section, which is
// known here by its index.
import ./geometry { Bounds, Diameter, Point, Polygon, is_inside, is_off_edges, max_length }
import ./pegs { Pegs, apart_squared, peg_clearance, suits_tape }

// There's one for each letter.
pub const max_pegs = 26

// A circle that's 10 cm across holds the middle of any square this small that its center is in.
const unreached_side = 50

// The tapes' length, in millimeters.
pub type Tape = Int where 0 < it <= max_length and it % 10 == 0

pub data Pair { pegs: Pegs, line_number: Int }

pub type Survey {
  pub readonly tape: Tape?,
  pub readonly pairs: List<Pair>,
  pub readonly pegs: List<Point>,  // In the order of their letters.
}
  claim @pairs.size > 0 and @pegs.size <= max_pegs
  claim every pair in @pairs { @pegs.has(pair.pegs.a) and @pegs.has(pair.pegs.b) }

pub fn Survey.new(tape: Tape?, first: Pair) -> Survey {
  Survey { tape, pairs: [first], pegs: [first.pegs.a, first.pegs.b] }
}

// Adds a section, and returns true, unless there are no letters left for its pegs.
pub fn Survey.add(edit self, pair: Pair) -> Bool {
  claim @pairs == if result { old @pairs + [pair] } else { old @pairs }

  var pegs = copy @pegs
  pegs.push_unique(pair.pegs.a)
  pegs.push_unique(pair.pegs.b)
  if pegs.size > max_pegs { return false }
  @pegs = pegs
  @pairs.push(pair)
  true
}

// A bed with one pair is set out as a whole, and its sheets don't speak of sections.
pub fn Survey.has_sections(self) -> Bool { @pairs.size > 1 }

pub fn Survey.letter(self, peg: Point) -> Char {
  require @pegs.has(peg)

  // A letter never stands for two pegs.
  claim 0 <= Int(result) - 65 < @pegs.size and @pegs[Int(result) - 65] == peg

  Char(u8('A') + u8(@pegs.find(peg) else panic("it's one of the pegs")))
}

pub fn Survey.letters(self, section: Size) -> (Char, Char) {
  pegs = @pairs[section].pegs
  (@letter(pegs.a), @letter(pegs.b))
}

spec fn to_farther(pegs: Pegs, spot: Point) -> Int {
  max(apart_squared(pegs.a, spot), apart_squared(pegs.b, spot))
}

// Neither peg is farther away than the tape is long.
pub spec fn is_in_reach(tape: Tape?, pegs: Pegs, spot: Point) -> Bool {
  if tape is some(length) { to_farther(pegs, spot) <= length * length } else { true }
}

// The square of the distance to the farther peg.
fn farther(pegs: Pegs, spot: Point) -> Int {
  claim result == to_farther(pegs, spot)

  max(pegs.a.distance_squared(spot), pegs.b.distance_squared(spot))
}

pub fn Survey.reaches(self, section: Size, spot: Point) -> Bool {
  require section < @pairs.size
  claim result == is_in_reach(@tape, @pairs[section].pegs, spot)

  length = @tape else return true
  farther(@pairs[section].pegs, spot) <= length * length
}

// One pair needs no offset where the other does. Failing that, its farther peg is nearer.
spec fn is_better(one: Pegs, other: Pegs, spot: Point) -> Bool {
  if one.needs_offset(spot) != other.needs_offset(spot) {
    other.needs_offset(spot)
  } else {
    to_farther(one, spot) < to_farther(other, spot)
  }
}

// Of the pairs that reach the spot, none is better than this one, and it's better than any earlier.
spec fn is_best_of(tape: Tape?, pairs: [Pair], section: Int, spot: Point) -> Bool {
  0 <= section < pairs.size
    and is_in_reach(tape, pairs[section].pegs, spot)
    and every i, other in pairs {
      if is_in_reach(tape, other.pegs, spot) {
        not is_better(other.pegs, pairs[section].pegs, spot)
          and (i >= section or is_better(pairs[section].pegs, other.pegs, spot))
      }
    }
}

pub spec fn is_best(survey: Survey, section: Int, spot: Point) -> Bool {
  is_best_of(survey.tape, survey.pairs, section, spot)
}

// Returns the section of the spot's best pair, or none if no pair reaches it.
pub fn Survey.best_at(self, spot: Point) -> Size? {
  claim if result is some(section) {
    is_best(self, section, spot)
  } else {
    every pair in @pairs { not is_in_reach(@tape, pair.pegs, spot) }
  }

  // The search asks this of every spot that it tries, and one pair needs no ranking.
  if not @has_sections() {
    return if @reaches(0, spot) { 0 } else { none }
  }

  var best: Size? = none, best_rank = (true, 0)
  for section, pair in @pairs {
    invariant if best is some(chosen) {
      chosen < section
        and is_best_of(@tape, @pairs[..section], chosen, spot)
        and best_rank
          == (@pairs[chosen].pegs.needs_offset(spot), farther(@pairs[chosen].pegs, spot))
    } else {
      every earlier in @pairs[..section] { not is_in_reach(@tape, earlier.pegs, spot) }
    }

    if not @reaches(section, spot) { continue }
    rank = (pair.pegs.needs_offset(spot), farther(pair.pegs, spot))
    if best is none or rank < best_rank {
      best = section
      best_rank = rank
    }
  }

  best
}

// The section's pair reaches the spot and leads to it, and no peg of the bed is within 10 cm.
pub spec fn suits_section(survey: Survey, section: Int, spot: Point) -> Bool {
  0 <= section < survey.pairs.size
    and is_in_reach(survey.tape, survey.pairs[section].pegs, spot)
    and suits_tape(survey.pairs[section].pegs, spot)
    and every peg in survey.pegs { apart_squared(peg, spot) >= 100 * 100 }
}

fn Survey.is_clear_of_pegs(self, spot: Point) -> Bool {
  @pegs.all(peg => peg.distance_squared(spot) >= peg_clearance * peg_clearance)
}

// Whether a stem of this section may go here.
pub fn Survey.is_markable(self, section: Size, spot: Point) -> Bool {
  require section < @pairs.size
  claim result == suits_section(self, section, spot)

  @reaches(section, spot) and @is_clear_of_pegs(spot) and @pairs[section].pegs.is_markable(spot)
}

// Returns a spot close by where a stem of this section may go.
pub fn Survey.markable_near(self, section: Size, point: Point) -> Point? {
  require section < @pairs.size
  claim if result is some(spot) { suits_section(self, section, spot) }

  spot = try @pairs[section].pegs.markable_near(point)
  if @reaches(section, spot) and @is_clear_of_pegs(spot) { spot } else { none }
}

// Returns a spot close by that's markable by its own best pair, so that a clump may start there.
pub fn Survey.start_near(self, point: Point) -> Point? {
  section = try @best_at(point)
  spot = try @markable_near(section, point)
  if @best_at(spot) == section { spot } else { none }
}

// This is false only if no pair reaches any of the ground that's within the radius.
pub fn Survey.may_reach_near(self, center: Point, radius: Diameter) -> Bool {
  length = @tape else return true
  @pairs.any(pair => farther(pair.pegs, center) <= (length + radius) * (length + radius))
}

// Returns a point of the bed that no pair reaches. It finds one whenever the area holds the center
// of a circle of such ground that's 10 cm across.
pub fn Survey.find_unreached(self, outline: Polygon, area: Bounds) -> Point? {
  claim if result is some(point) {
    (is_inside(outline, point) or not is_off_edges(outline, point))
      and every pair in @pairs { not is_in_reach(@tape, pair.pegs, point) }
  }

  // A pair that reaches the corners reaches all that's between them.
  for section in 0..@pairs.size {
    if area.corners().all(corner => @reaches(section, corner)) { return none }
  }

  (middle, across) = area.circle_around()
  if outline.misses_circle(middle, across) { return none }
  if outline.encloses(middle) and @best_at(middle) is none { return middle }
  if area.longer_side() <= unreached_side { return none }
  (first, second) = area.halves(1)
  @find_unreached(outline, first) else @find_unreached(outline, second)
}
