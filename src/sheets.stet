// Everything that's written for one plan.
import codec
import sha256
import ./drawing
import ./fill { fill }
import ./order
import ./plan { Plan }
import ./planting { Planting, is_layout_of }
import ./planting_list

// One file: a drawing, a planting list or the order.
pub data Sheet { name: Text, text: Text }

pub const order_name = "nursery-order.txt"
const drawing_suffix = "-drawing.svg"
const list_suffix = "-planting.txt"
const section_infix = "-section-"

// Whether a run of this program could have written a file of this name.
pub fn is_sheet_name(name: Str) -> Bool {
  if name == order_name { return true }
  rest = name.strip_prefix("bed-") else return false
  if rest.strip_suffix(list_suffix) is some(bed) { return is_number(bed) }
  numbers = rest.strip_suffix(drawing_suffix) else return false
  (bed, section) = numbers.cut_text(section_infix)
  is_number(bed) and if section is some(number) { is_number(number) } else { true }
}

fn is_number(text: Str) -> Bool {
  text.parse_digits(10) is not none and not text.starts_with("0")
}

pub fn plantings_for(plan: Plan) -> List<Planting> {
  // Each bed is held to its own features, pegs and plants, and to the plan's overlap.
  claim result.size == plan.beds.size
  claim every i, planting in result {
    planting.bed == plan.beds[i]
      and is_layout_of(planting.layout, plan.beds[i])
      and planting.layout.overlap == plan.overlap
  }

  plan.beds.map(bed => Planting(bed, fill(bed, plan.overlap)))
}

// Printed on every sheet, so that paper from two versions of a plan can be told apart. It covers
// the plants too, since another version of this program may lay out the same plan differently.
pub fn stamp_of(plan_text: Str, plantings: [Planting]) -> Text {
  var content: Text = plan_text
  for entry in plantings.flat_map(planting => planting.entries) {
    stem = entry.plant.stem
    content.add("\n{entry.label()} {entry.plant.species} {stem.x},{stem.y}")
  }

  "Plan code {codec.hex(sha256.sha256(content)[..3])}. Use only with sheets that have the same code."
}

// The sheets of one bed.
fn sheets_of(number: Int, planting: Planting, stamp: Str) -> List<Sheet> {
  // It has a drawing and a list under its own number, both of the same planting.
  claim result.size >= 2
  claim result[0].name == "bed-{number}-drawing.svg"
    and result[0].text == drawing.svg(planting, stamp)
  claim result[1].name == "bed-{number}-planting.txt"
    and result[1].text == planting_list.text(planting, stamp)

  // If it has sections, there's a drawing for each that has plants.
  claim result.size
    == 2 + if planting.bed.survey.has_sections() { planting.planted_sections().size } else { 0 }
  claim every i, sheet in result[2..] {
    section = planting.planted_sections()[i]
    sheet.name == "bed-{number}-section-{section + 1}-drawing.svg"
      and sheet.text == drawing.section_svg(planting, section, stamp)
  }

  whole: List<Sheet> = [
    Sheet { name: "bed-{number}{drawing_suffix}", text: drawing.svg(planting, stamp) },
    Sheet { name: "bed-{number}{list_suffix}", text: planting_list.text(planting, stamp) },
  ]
  if not planting.bed.survey.has_sections() { return whole }
  whole + planting.planted_sections().map(section => Sheet {
    name: "bed-{number}{section_infix}{section + 1}{drawing_suffix}",
    text: drawing.section_svg(planting, section, stamp),
  })
}

pub fn sheets_for(plan: Plan, plantings: [Planting], stamp: Str) -> List<Sheet> {
  // Each bed's sheets come in turn, under its own number.
  claim result.size > 0
  claim result[..result.size - 1]
    == range_list(0, plantings.size).flat_map(i => sheets_of(i + 1, plantings[i], stamp))

  // The order comes last. It counts those very plantings, with the plan's spares.
  claim result[result.size - 1].name == "nursery-order.txt"
  claim result[result.size - 1].text
    == order.text(order.items_for(plantings, plan.spares), plan.spares, stamp)

  var sheets = List<Sheet>()
  for i, planting in plantings { sheets.append(sheets_of(i + 1, planting, stamp)) }

  items = order.items_for(plantings, plan.spares)
  sheets + [Sheet { name: order_name, text: order.text(items, plan.spares, stamp) }]
}
