import ./helpers { at, rectangle }

fn open_bed() -> Site { Site { outline: rectangle(at(0, 0), at(10_000, 4000)) } }

test "a plant's spread may touch the bed's edge, but not cross it" {
  expect open_bed().allows(at(300, 300), 600, 500)
  expect not open_bed().allows(each(at(299, 300), at(5000, 3701), at(-2000, 2000)), 600, 500)
}

test "a plant's spread may touch a path, but not cross it" {
  path = Walkway(1000, [at(5000, 0), at(5000, 2000)], line_number: 1)
  site = Site { ..open_bed(), paths: [path] }
  expect site.allows(each(at(4200, 1000), at(5800, 1000), at(5000, 2800)), 600, 500)
  expect not site.allows(each(at(4201, 1000), at(5799, 1000), at(5000, 2799)), 600, 500)
  expect not site.allows(at(5000, 1000), 100, 100)
}

test "a plant's spread stays off a path's outer corner, but may come within 5 mm of it" {
  path = Walkway(2000, [at(0, 3000), at(4000, 3000), at(4000, 8000)], line_number: 1)
  site = Site { ..open_bed(), paths: [path] }
  expect not site.allows(each(at(5099, 2100), at(4900, 1901), at(5059, 1920)), 200, 100)
  expect not site.allows(at(4950, 2050), 20, 100)
  expect site.allows(each(at(5105, 2100), at(4900, 1895), at(5063, 1916)), 200, 100)
}

test "a plant's spread stays out of a sprinkler's clearance" {
  site = Site {
    ..open_bed(),
    sprinklers: [Sprinkler { at: at(2000, 2000), clearance: 200, line_number: 1, place: 1 }],
  }

  expect site.allows(at(2300, 2400), 600, 500)
  expect not site.allows(at(2300, 2399), 600, 500)
}

test "only a plant above the limit is kept out of a sight line, leaves and all" {
  sight_line = SightLine {
    area: rectangle(at(-1000, -1000), at(3000, 3000)),
    height_limit: 600,
    line_number: 1,
  }

  site = Site { ..open_bed(), sight_lines: [sight_line] }
  expect site.allows(at(1500, 1500), 600, 600)
  expect not site.allows(each(at(1500, 1500), at(3299, 1500)), 600, 601)
  expect site.allows(at(3300, 1500), 600, 601)
}

test "a big plant can't swallow a small sight line" {
  sight_line = SightLine {
    area: rectangle(at(5200, 2200), at(5300, 2300)),
    height_limit: 600,
    line_number: 1,
  }

  expect not Site { ..open_bed(), sight_lines: [sight_line] }.allows(at(5000, 2000), 3000, 2000)
}

test "where sight lines overlap, the lower limit holds" {
  area = rectangle(at(0, 0), at(3000, 3000))
  limits: List<Length> = each([900, 600], [600, 900])
  site = Site {
    ..open_bed(),
    sight_lines: limits.map(height_limit => SightLine { area, height_limit, line_number: 1 }),
  }

  expect not site.allows(at(1500, 1500), 600, 700)
}

test "a way between two stems is cut by a narrow place, wherever it is, but not by a sight line" {
  x = each(1400, 3333, 5000, 8600)
  heads =
    [1600, 2400].map(y => Sprinkler { at: at(x, y), clearance: 100, line_number: 1, place: 1 })
  area = rectangle(at(2000, 0), at(3000, 4000))
  site = Site {
    ..open_bed(),
    sprinklers: heads,
    sight_lines: [SightLine { area, height_limit: 0, line_number: 1 }],
  }

  expect site.has_passage(at(1000, 2000), at(9000, 2000), 600)
  expect not site.has_passage(at(1000, 2000), at(9000, 2000), 630)
}
