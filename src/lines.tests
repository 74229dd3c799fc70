import ./helpers { at }

fn line_of(value: Str) -> Line { Line { number: 7, keyword: "path", value } }

test "lines are grouped under their headings, without comments or blank lines" {
  text = "\u{feff}spares 5% # a few\r\n\n#old\nBed  Gate #2\n\tview 0,0   1,0\n"
  expect blocks(text) == [
    Block { heading: none, lines: [Line { number: 1, keyword: "spares", value: "5%" }] },
    Block {
      heading: Line { number: 4, keyword: "bed", value: "Gate #2" },
      lines: [Line { number: 5, keyword: "view", value: "0,0 1,0" }],
    },
  ]
}

test "a character that would spoil a sheet is refused" {
  expect blocks(each("\nbed a\u{1b}[2J", "\nbed \u{ffff}", "\n\u{0}")) fails Mistake { line: 2, .. }
}

test "a line can't hide behind a comment or a name, after an odd kind of line break" {
  before = each("# the driveway", "view 0,0 1,0 # the front", "bed Gate")
  odd_break = each("\r", "\u{b}", "\u{c}", "\u{85}", "\u{2028}", "\u{2029}")
  expect blocks("\n{before}{odd_break}sightline 60cm 0,0 3,0 0,2\n") fails Mistake { line: 2, .. }
}

test "a stray carriage return at the end of a line hides nothing" {
  expect blocks("spares 5% # a few\r\r\n") == blocks("spares 5%")
}

test "a length has a unit" {
  expect line_of(each("60.5cm", "0.605m", ".605m")).length() == 605
  expect line_of("100000m").length() == 100_000_000
  wrong = each("", "60", "60 cm", "60mm", "-1m", "0.0001m", "100000.001m", "1e99m", "m")
  expect line_of(wrong).length() fails Mistake { line: 7, .. }
}

test "points are in meters" {
  expect line_of("0,0 3.5,-1.25").points(2) == [at(0, 0), at(3500, -1250)]
  wrong = each("0,0", "0,0 1", "0,0 1, 2", "0,0 1,2,3", "0,0 1,x", "0,0 100001,0")
  expect line_of(wrong).points(2) fails Mistake { line: 7, .. }
}

test "numbers and percentages are whole, and in range" {
  expect line_of("50%").percent(0, 50) == 50
  expect line_of(each("51%", "5", "2.5%", "-1%")).percent(0, 50) fails Mistake { .. }
  expect line_of("6").whole_number(1, 9) == 6
  expect line_of(each("0", "10", "6.0", "")).whole_number(1, 9) fails Mistake { .. }
}
