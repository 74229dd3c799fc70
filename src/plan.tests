import ./helpers { at, pair, rectangle }

const valid = """
  overlap 10%
  bed Gate
    outline 0,0 4,0
    outline 4,3 0,3
    view 0,0 4,0
    pegs 0,-1 4,-1
    path 90cm 2,0 2,1 3,3
    sprinkler 0.2m 1,2 3,1
    sightline 60cm 0,0 1,0 1,1 0,1
    mix 70% aloe VERA
    mix 30% Sage
  plant Aloe vera
    spread 50cm
    height 0.6m
    tray 6
  plant Sage
    spread 40cm
    height 30cm
    tray 12
    clump 4
  """

test "every part of a plan is read" {
  aloe = Species { name: "Aloe vera", spread: 500, height: 600, tray_size: 6, clump_size: 6 }
  sage = Species { name: "Sage", spread: 400, height: 300, tray_size: 12, clump_size: 4 }
  site = Site {
    outline: rectangle(at(0, 0), at(4000, 3000)),
    paths: [Walkway(900, [at(2000, 0), at(2000, 1000), at(3000, 3000)], 7)],
    sprinklers: [
      Sprinkler { at: at(1000, 2000), clearance: 200, line_number: 8, place: 1 },
      Sprinkler { at: at(3000, 1000), clearance: 200, line_number: 8, place: 2 },
    ],
    sight_lines: [
      SightLine { area: rectangle(at(0, 0), at(1000, 1000)), height_limit: 600, line_number: 9 },
    ],
  }

  bed = Bed {
    name: "Gate",
    site,
    viewing_edges: [
      ViewingEdge { segment: Segment { from: at(0, 0), to: at(4000, 0) }, line_number: 5 },
    ],
    survey: Survey(none, Pair { pegs: pair(0, -1, 4, -1), line_number: 6 }),
    mix: [Ingredient { species: aloe, share: 70 }, Ingredient { species: sage, share: 30 }],
    seed: 1,
  }

  expect parse(valid) == Plan { overlap: 10, spares: 0, beds: [bed] }
}

// Returns what's wrong with the valid plan after one change.
fn mistake_after(before: Str, after: Str) -> Text {
  _ = parse(valid.replace(before, after)) catch e { return "{e.line else 0}: {e.message}" }
  "no mistake"
}

test "a mistake is refused, with its line" {
  expect mistake_after("sightline", "sight").starts_with("9: 'sight' doesn't belong in a bed;")
  expect mistake_after("overlap 10%", "path 1m 0,0 1,1")
    .starts_with("1: 'path' doesn't belong at the top;")
  expect mistake_after("clump 4", "sightline 60cm 0,0 1,0 1,1")
    .starts_with("20: 'sightline' doesn't belong in a plant;")
  expect mistake_after("sightline 60cm", "sightline 60").starts_with("9: expected a length")
  expect mistake_after("10%", "51%") == "1: expected a whole percentage from 0% to 50%, not '51%'"
  expect mistake_after("4,3 0,3", "0,3 4,3")
    == "3: the outline has to enclose some ground without crossing or touching itself"
  expect mistake_after("1,0 1,1 0,1", "1,1 2,2").starts_with("9: the sightline has to enclose")
  expect mistake_after("view 0,0 4,0", "") == "2: the 'view' line is missing"
  expect mistake_after("view 0,0 4,0", "view 0,0") == "5: 'view' needs at least 2 points"
  expect mistake_after("0,-1 4,-1", "0,-1 0,-1") == "6: the two pegs are in the same place"
  expect mistake_after("0,-1 4,-1", "0,-1 4,-1 5,5") == "6: 'pegs' needs exactly 2 points"
  expect mistake_after("30% Sage", "20% Sage") == "2: this bed's shares add up to 90%, not 100%"
  expect mistake_after("30% Sage", "30% Sedge") == "11: there's no plant called 'Sedge'"
  expect mistake_after("30% Sage", "30% Aloe vera") == "11: 'Aloe vera' is already in this mix"
  expect mistake_after("plant Sage", "plant ALOE vera")
    == "16: there's already a plant called 'ALOE vera'"
  expect mistake_after("bed Gate", "bed") == "2: expected a name"
  expect mistake_after("spread 40cm", "spread 0m") == "17: a spread can't be 0"
  expect mistake_after("clump 4", "tray 4") == "20: 'tray' is given twice"
  expect parse("") fails Mistake { line: none, message: "the plan has no bed" }
}

test "a tape is whole centimeters, above 0, and is given once at the top" {
  (written, length) = each(("30m", 30_000), ("1cm", 10), ("2.55m", 2550))
  expect parse("tape {written}\n{valid}").beds[0].survey.tape == length
  expect mistake_after("overlap 10%", "tape {each("0m", "-5m", "30.005m", "0.5cm", "30", "")}")
    .starts_with("1: expected a length such as 30m, in whole centimeters from 1 cm to 100 km")
  expect mistake_after("overlap 10%", "tape 5m\ntape 5m") == "2: 'tape' is given twice"
  expect mistake_after("view", "tape 5m\nview").starts_with("5: 'tape' doesn't belong in a bed;")
}

test "a plant may name one other as its substitute, in any case" {
  plan = parse(valid.replace("tray 6", "tray 6\nsubstitute SAGE"))
  (aloe, sage) = (plan.beds[0].mix[0].species, plan.beds[0].mix[1].species)
  expect plan.substitutions == [Substitution { original: aloe, substitute: sage, line_number: 16 }]
  expect mistake_after("clump 4", "substitute") == "20: expected a name"
  expect mistake_after("clump 4", "substitute Aloe vera\nsubstitute Aloe vera")
    == "21: 'substitute' is given twice"
  expect mistake_after("view", "substitute Sage\nview")
    .starts_with("5: 'substitute' doesn't belong in a bed;")
}

test "a substitute is checked even if its original is in no mix" {
  fig = "plant Fig\nspread 1m\nheight 1m\ntray 1\nsubstitute"
  expect mistake_after("clump 4", "{fig} Sedge") == "24: there's no plant called 'Sedge'"
  expect mistake_after("clump 4", "substitute aloe vera\n{fig} sage")
    == "25: 'Sage' can't be a substitute, since it has a 'substitute' line"
}

test "a damaged plan is read or refused, and never panics" (position: u16, new_byte: u8?) {
  var bytes = copy valid.bytes
  index = Int(position) % bytes.size
  if new_byte is some(byte) { bytes[index] = byte } else { bytes.truncate(index) }
  _ = parse(bytes.utf8_lossy()) catch mistake {
    expect not mistake.message.is_empty()
    return
  }
}
