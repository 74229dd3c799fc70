// The syntax of a plan: lines of a keyword and its values, grouped under headings.
import ./geometry { Coordinate, Length, Point }

// A mistake in the plan. `line` is none if no one line is to blame.
pub data Mistake { line: Int?, message: Text }

pub data Line { number: Int, keyword: Text, value: Text }

// A `plant` or `bed` line, and the lines below it. Those before the first have no heading.
pub data Block { heading: Line?, lines: List<Line> }

pub fn Line.mistake(self, message: Str) -> Mistake { Mistake { line: @number, message } }

pub fn blocks(text: Str) -> List<Block> {
  var found = List<Block>(), current = Block { heading: none, lines: [] }
  for index, raw in text.trim_prefix("\u{feff}").lines() {
    if raw.trim().chars.any(looks_like_line_break) {
      fail Mistake {
        line: index + 1,
        message: "this line has an odd kind of line break in it; retype it",
      }
    }

    [keyword, ..] = words_before_comment(raw) else continue
    value = words_before_comment(raw)[1..].join(" ")
    line = Line { number: index + 1, keyword: keyword.lower_ascii(), value }
    if keyword.chars.any(is_unprintable) or value.chars.any(is_unprintable) {
      fail line.mistake("this line has a character that can't be printed")
    }

    if line.keyword is "plant" | "bed" {
      found.push(replace(edit current, Block { heading: line, lines: [] }))
    } else {
      current.lines.push(line)
    }
  }

  found + [current]
}

// A # inside a line only starts a comment if it stands alone, so a bed may be called "Gate #2".
fn words_before_comment(line: Str) -> List<Text> {
  var words = List<Text>()
  for word in line.words() {
    if word == "#" or (words.is_empty() and word.starts_with("#")) { break }
    words.push(word)
  }

  words
}

// An editor may start a new line at one of these. What follows would look like a line of its own,
// such as a sight line, while it was read as part of a comment or a name.
fn looks_like_line_break(c: Char) -> Bool {
  c is '\r' | '\u{b}' | '\u{c}' | '\u{85}' | '\u{2028}' | '\u{2029}'
}

// An SVG file can't hold the last two.
fn is_unprintable(c: Char) -> Bool { c.is_unsafe_to_print() or c is '\u{fffe}' | '\u{ffff}' }

pub fn Block.mistake(self, message: Str) -> Mistake { Mistake { line: @heading?.number, message } }

// A misspelled line has to be refused, since it may be a path or a sight line.
pub fn Block.allow_only(self, keywords: [Str]) {
  stray = @lines.first_where(line => not keywords.has(line.keyword)) else return
  place = if @heading is some(heading) { "in a {heading.keyword}" } else { "at the top" }
  fail stray.mistake(
    "'{stray.keyword}' doesn't belong {place}; expected one of: {keywords.join(", ")}"
  )
}

pub fn Block.all(self, keyword: Str) -> List<Line> {
  @lines.filter(line => line.keyword == keyword)
}

pub fn Block.at_most_one(self, keyword: Str) -> Line? {
  found = @all(keyword)
  if found.get(1) is some(second) { fail second.mistake("'{keyword}' is given twice") }
  found.first()
}

pub fn Block.at_least_one(self, keyword: Str) -> List<Line> {
  found = @all(keyword)
  if found.is_empty() { fail @missing(keyword) }
  found
}

pub fn Block.one(self, keyword: Str) -> Line { @at_most_one(keyword) else fail @missing(keyword) }

fn Block.missing(self, keyword: Str) -> Mistake { @mistake("the '{keyword}' line is missing") }

// Splits off the first word, as in "30%" and "Agapanthus".
pub fn Line.split(self) -> (Line, Line) {
  (first, rest) = @value.cut(' ')
  (Line { ..self, value: first }, Line { ..self, value: rest else "" })
}

pub fn Line.expected(self, what: Str) -> Mistake {
  @mistake(if @value.is_empty() { "expected {what}" } else { "expected {what}, not '{@value}'" })
}

pub fn Line.name(self) -> Text {
  if @value.is_empty() { fail @expected("a name") }
  @value
}

pub fn Line.whole_number(self, low: Int, high: Int) -> Int {
  claim if succeeds { low <= result <= high }

  if @value.parse_digits(10) is some(number) and low <= number <= high { return number }
  fail @expected("a whole number from {low} to {high.with_commas()}")
}

pub fn Line.percent(self, low: Int, high: Int) -> Int {
  claim if succeeds { low <= result <= high }

  if @value.strip_suffix("%")?.parse_digits(10) is some(number) and low <= number <= high {
    return number
  }

  fail @expected("a whole percentage from {low}% to {high}%")
}

type Meters = Decimal(3)
type Centimeters = Decimal(1)

// Writes a length the way that a plan would, without its unit.
pub fn meters(length: Int) -> Text { Meters.units(length).text().without_trailing_zeros() }

pub fn millimeters(text: Str) -> Int? {
  if text.strip_suffix("cm") is some(number) { return Centimeters.read(number)?.units }
  Meters.read(try text.strip_suffix("m"))?.units
}

// The unit is required: a height limit of 60 that was read as meters would let any tree in.
pub fn Line.length(self) -> Length {
  if millimeters(@value) is some(number) and Length.of(number) is some(length) { return length }
  fail @expected("a length such as 60cm or 1.25m, in whole millimeters up to 100 km")
}

fn coordinate(text: Str) -> Coordinate? { Coordinate.of((try Meters.read(text)).units) }

fn point(text: Str) -> Point? {
  (x, y) = text.cut(',')
  Point { x: try coordinate(x), y: try coordinate(try y) }
}

pub fn Line.points(self, at_least: Int) -> List<Point> {
  claim if succeeds { result.size >= at_least }

  var points = List<Point>()
  for word in @value.words() {
    next = point(word) else fail Line { ..self, value: word }.expected(
      "a point in meters such as 3.5,-1.25, in whole millimeters up to 100 km"
    )
    points.push(next)
  }

  if points.size < at_least {
    fail @mistake("'{@keyword}' needs at least {at_least.with_noun("point", "points")}")
  }

  points
}
