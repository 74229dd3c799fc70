// Everything that's written for one plan.
import codec
import sha256
import ./drawing
import ./fill { fill }
import ./order
import ./plan { Plan }
import ./planting_list
import ./sheet { Sheet }

pub data Document { name: Text, text: Text }

pub const order_name = "nursery-order.txt"
const drawing_suffix = "-drawing.svg"
const list_suffix = "-planting.txt"

// Whether a run of this program could have written a file of this name.
pub fn is_document_name(name: Str) -> Bool {
  if name == order_name { return true }
  rest = name.strip_prefix("bed-") else return false
  number = rest.strip_suffix(drawing_suffix) else rest.strip_suffix(list_suffix) else return false
  number.parse_digits(10) is not none and not number.starts_with("0")
}

pub fn sheets_for(plan: Plan) -> List<Sheet> {
  // Each bed is held to its own features, pegs and plants, and to the plan's overlap.
  claim result.size == plan.beds.size
  claim every i, sheet in result {
    sheet.bed == plan.beds[i]
      and sheet.layout.site == plan.beds[i].site
      and sheet.layout.pegs == plan.beds[i].pegs
      and sheet.layout.overlap == plan.overlap
      and sheet.layout.species == plan.beds[i].mix.map(ingredient => ingredient.species)
  }

  plan.beds.map(bed => Sheet(bed, fill(bed, plan.overlap)))
}

// Printed on every sheet, so that paper from two versions of a plan can be told apart.
pub fn stamp_of(plan_text: Str) -> Text {
  "Plan code {codec.hex(sha256.sha256(plan_text)[..3])}. Use only with sheets that have the same code."
}

// The order comes last.
pub fn documents_for(plan: Plan, sheets: [Sheet], stamp: Str) -> List<Document> {
  var documents = List<Document>()
  for i, sheet in sheets {
    documents.push(Document {
      name: "bed-{i + 1}{drawing_suffix}",
      text: drawing.svg(sheet, stamp),
    })

    documents.push(Document {
      name: "bed-{i + 1}{list_suffix}",
      text: planting_list.text(sheet, stamp),
    })
  }

  items = order.items_for(sheets.map(sheet => sheet.layout), plan.spares)
  documents + [Document { name: order_name, text: order.text(items, plan.spares, stamp) }]
}
