// Everything that's written for one plan.
import codec
import sha256
import ./drawing
import ./fill { fill }
import ./order
import ./plan { Plan }
import ./planting_list
import ./sheet { Sheet, is_layout_of }

pub data Document { name: Text, text: Text }

pub const order_name = "nursery-order.txt"
const drawing_suffix = "-drawing.svg"
const list_suffix = "-planting.txt"
const section_infix = "-section-"

// Whether a run of this program could have written a file of this name.
pub fn is_document_name(name: Str) -> Bool {
  if name == order_name { return true }
  rest = name.strip_prefix("bed-") else return false
  if rest.strip_suffix(list_suffix) is some(bed) { return is_number(bed) }
  numbers = rest.strip_suffix(drawing_suffix) else return false
  (bed, section) = numbers.cut_text(section_infix)
  is_number(bed) and if section is some(number) { is_number(number) } else { true }
}

fn is_number(text: Str) -> Bool {
  text.parse_digits(10) is not none and not text.starts_with("0")
}

pub fn sheets_for(plan: Plan) -> List<Sheet> {
  // Each bed is held to its own features, pegs and plants, and to the plan's overlap.
  claim result.size == plan.beds.size
  claim every i, sheet in result {
    sheet.bed == plan.beds[i]
      and is_layout_of(sheet.layout, plan.beds[i])
      and sheet.layout.overlap == plan.overlap
  }

  plan.beds.map(bed => Sheet(bed, fill(bed, plan.overlap)))
}

// Printed on every sheet, so that paper from two versions of a plan can be told apart. It covers
// the plants too, since another version of this program may lay out the same plan differently.
pub fn stamp_of(plan_text: Str, sheets: [Sheet]) -> Text {
  var content: Text = plan_text
  for entry in sheets.flat_map(sheet => sheet.entries) {
    stem = entry.plant.stem
    content.add("\n{entry.label()} {entry.plant.species} {stem.x},{stem.y}")
  }

  "Plan code {codec.hex(sha256.sha256(content)[..3])}. Use only with sheets that have the same code."
}

// The sheets of one bed.
fn documents_of(number: Int, sheet: Sheet, stamp: Str) -> List<Document> {
  // It has a drawing and a list under its own number, both of the same sheet.
  claim result.size >= 2
  claim result[0].name == "bed-{number}-drawing.svg" and result[0].text == drawing.svg(sheet, stamp)
  claim result[1].name == "bed-{number}-planting.txt"
    and result[1].text == planting_list.text(sheet, stamp)

  // If it has sections, there's a drawing for each that has plants.
  claim result.size
    == 2 + if sheet.bed.survey.has_sections() { sheet.planted_sections().size } else { 0 }
  claim every i, document in result[2..] {
    section = sheet.planted_sections()[i]
    document.name == "bed-{number}-section-{section + 1}-drawing.svg"
      and document.text == drawing.section_svg(sheet, section, stamp)
  }

  whole: List<Document> = [
    Document { name: "bed-{number}{drawing_suffix}", text: drawing.svg(sheet, stamp) },
    Document { name: "bed-{number}{list_suffix}", text: planting_list.text(sheet, stamp) },
  ]
  if not sheet.bed.survey.has_sections() { return whole }
  whole + sheet.planted_sections().map(section => Document {
    name: "bed-{number}{section_infix}{section + 1}{drawing_suffix}",
    text: drawing.section_svg(sheet, section, stamp),
  })
}

pub fn documents_for(plan: Plan, sheets: [Sheet], stamp: Str) -> List<Document> {
  // Each bed's sheets come in turn, under its own number.
  claim result.size > 0
  claim result[..result.size - 1]
    == range_list(0, sheets.size).flat_map(i => documents_of(i + 1, sheets[i], stamp))

  // The order comes last. It counts those very sheets, with the plan's spares.
  claim result[result.size - 1].name == "nursery-order.txt"
  claim result[result.size - 1].text
    == order.text(order.items_for(sheets, plan.spares), plan.spares, stamp)

  var documents = List<Document>()
  for i, sheet in sheets { documents.append(documents_of(i + 1, sheet, stamp)) }

  items = order.items_for(sheets, plan.spares)
  documents + [Document { name: order_name, text: order.text(items, plan.spares, stamp) }]
}
