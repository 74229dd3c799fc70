// Everything that's written for one plan.
import codec
import sha256
import ./drawing
import ./fill { fill }
import ./order
import ./plan { Plan }
import ./planting_list
import ./sheet { Sheet, is_layout_of }

pub data Document { name: Text, text: Text }

pub const order_name = "nursery-order.txt"
const drawing_suffix = "-drawing.svg"
const list_suffix = "-planting.txt"

// Whether a run of this program could have written a file of this name.
pub fn is_document_name(name: Str) -> Bool {
  if name == order_name { return true }
  rest = name.strip_prefix("bed-") else return false
  number = rest.strip_suffix(drawing_suffix) else rest.strip_suffix(list_suffix) else return false
  number.parse_digits(10) is not none and not number.starts_with("0")
}

pub fn sheets_for(plan: Plan) -> List<Sheet> {
  // Each bed is held to its own features, pegs and plants, and to the plan's overlap.
  claim result.size == plan.beds.size
  claim every i, sheet in result {
    sheet.bed == plan.beds[i]
      and is_layout_of(sheet.layout, plan.beds[i])
      and sheet.layout.overlap == plan.overlap
  }

  plan.beds.map(bed => Sheet(bed, fill(bed, plan.overlap)))
}

// Printed on every sheet, so that paper from two versions of a plan can be told apart. It covers
// the plants too, since another version of this program may lay out the same plan differently.
pub fn stamp_of(plan_text: Str, sheets: [Sheet]) -> Text {
  var content: Text = plan_text
  for entry in sheets.flat_map(sheet => sheet.entries) {
    stem = entry.plant.stem
    content.add("\n{entry.label()} {entry.plant.species} {stem.x},{stem.y}")
  }

  "Plan code {codec.hex(sha256.sha256(content)[..3])}. Use only with sheets that have the same code."
}

pub fn documents_for(plan: Plan, sheets: [Sheet], stamp: Str) -> List<Document> {
  // Each bed has a drawing and a list under its own number, both of the same sheet.
  claim result.size == 2 * sheets.size + 1
  claim every i, sheet in sheets {
    result[2 * i].name == "bed-{i + 1}-drawing.svg"
      and result[2 * i].text == drawing.svg(sheet, stamp)
      and result[2 * i + 1].name == "bed-{i + 1}-planting.txt"
      and result[2 * i + 1].text == planting_list.text(sheet, stamp)
  }

  // The order comes last. It counts those very sheets, with the plan's spares.
  claim result[2 * sheets.size].name == "nursery-order.txt"
  claim result[2 * sheets.size].text
    == order.text(order.items_for(sheets, plan.spares), plan.spares, stamp)

  var documents = List<Document>()
  for i, sheet in sheets {
    invariant documents.size == 2 * i
    invariant every k, done in sheets[..i] {
      documents[2 * k].name == "bed-{k + 1}-drawing.svg"
        and documents[2 * k].text == drawing.svg(done, stamp)
        and documents[2 * k + 1].name == "bed-{k + 1}-planting.txt"
        and documents[2 * k + 1].text == planting_list.text(done, stamp)
    }

    documents.push(Document {
      name: "bed-{i + 1}{drawing_suffix}",
      text: drawing.svg(sheet, stamp),
    })

    documents.push(Document {
      name: "bed-{i + 1}{list_suffix}",
      text: planting_list.text(sheet, stamp),
    })
  }

  items = order.items_for(sheets, plan.spares)
  documents + [Document { name: order_name, text: order.text(items, plan.spares, stamp) }]
}
