import ../geometry { Bounds }
import ../helpers { at, pair, plain_bed, planting_of, small_planting, survey_of }
import ../plan { Bed }
import ./frame { Frame }
import ./letters { tag_reach }

test "26 pegs that crowd one corner all have their letters in the frame, and apart" {
  survey = survey_of(none, List.filled_by(25, i => pair(i, -1, i + 1, -1)))
  planting = planting_of(Bed { ..plain_bed(900_000, 3000, small_planting().bed.mix), survey }, [])
  frame = Frame.around(Bounds.around([at(0, -1000), at(900_000, 3000)]))
  subject = Subject { title: "", frame, pairs: survey.pairs.map(line => line.pegs), clumps: [] }
  var tags = List<Mark>()
  for shape in pegs(planting, subject).xml().split('<').filter(shape => shape.starts_with("rect")) {
    [_, x, _, y, ..] = shape.split('"').list() else panic("a box starts with its corner")
    reach = tag_reach * frame.pixel
    [left, top] =
      [x, y].map(text => text.to_float() else panic("it's a number")) else panic("there are two")
    tag = Mark { x: left + reach, y: top + reach, reach: reach - 0.01 }
    expect frame.inset(tag) >= tag.reach and not tags.any(other => other.collides_with(tag))
    tags.push(tag)
  }

  expect tags.size == 26
}
