// The key under the map, in pixels. The plants are on the left, and the symbols on the right.
import markup
import ../geometry { Length }
import ../lines { meters }
import ../planting { Planting, count_among }
import ./style {
  color, dashes, head_radius, height_limits, ink, lawn, number, paint, pale, pale_rim, paving,
  peg_radius, warning, water,
}
import ./subject { Subject }

pub const row_height = 26
const symbols_left = 640

// The rows on the right, from the top. The sight lines have one for each height limit.
type Row = first_plant | viewing_edge | path | sprinkler | peg | scale_bar | sight_lines

// A row's text stands on this line.
fn Row.baseline(self) -> Int { row_height * Int(self) }

// The height at which a symbol is level with the text beside it.
fn middle(baseline: Int) -> Int { baseline - 5 }

pub fn rows(planting: Planting, subject: Subject) -> Html {
  "{plants(planting, subject)}{symbols(height_limits(planting.bed.site))}{scale_bar(subject.frame.pixel)}"
}

// This leaves two blank rows under the plants, and one under the symbols.
pub fn height(planting: Planting, subject: Subject) -> Int {
  plant_rows = planting.layout.species.size + min(subject.neighbors.size, 1)
  symbol_rows = Int(Row.sight_lines) + max(height_limits(planting.bed.site).size, 1)
  row_height * max(plant_rows + 2, symbol_rows + 1)
}

fn plants(planting: Planting, subject: Subject) -> List<Html> {
  var parts = List<Html>()
  for i, species in planting.layout.species {
    text = "{count_among(subject.clumps, i)} x {species.name}, {meters(species.height)} m tall"
    parts.push(swatch(parts.size, color(i, 76), ink, text))
  }

  if subject.neighbors.first() is some(plant) {
    text = "Pale plants are in other sections"
    parts.push(swatch(parts.size, color(plant.species, pale), pale_rim, text))
  }

  parts
}

fn swatch(row: Size, fill: Str, rim: Str, text: Str) -> Html {
  y = row_height * row
  """
    <circle cx="10" cy="{middle(y)}" r="10" fill="{fill}" stroke="{rim}"/>
    <text x="28" y="{y}">{text}</text>

    """
}

fn symbols(limits: [Length]) -> Html {
  (first, edge) = (Row.first_plant.baseline(), Row.viewing_edge.baseline())
  (path, head, peg) = (Row.path.baseline(), Row.sprinkler.baseline(), Row.peg.baseline())

  // The first row's text has no y, so that row has to stay at the top.
  """
    <g transform="translate({symbols_left} 0)">
    <circle cx="12" cy="{middle(first)}" r="10"/><text x="12" y="{first}" text-anchor="middle" fill="white" font-weight="bold">4</text>
    <text x="34">Plant 4.1. The rest of clump 4 are 2, 3 and so on</text>
    <path d="M0 {middle(edge)}h24" stroke="{lawn}" stroke-width="7"/><text x="34" y="{edge}">Viewing edge</text>
    <path d="M0 {middle(path)}h24" stroke="{paving}" stroke-width="14"/><text x="34" y="{path}">Path</text>
    <circle cx="12" cy="{middle(head)}" r="9" fill="white" stroke="{water}"/><circle cx="12" cy="{middle(head)}" r="{head_radius}" fill="{water}"/>
    <text x="34" y="{head}">Sprinkler</text>
    <circle cx="12" cy="{middle(peg)}" r="{peg_radius}" fill="none" stroke="{paint}" stroke-width="2.5"/>
    <text x="34" y="{peg}">Peg, where its letter has had to move aside</text>
    {sight_lines(limits)}
    </g>
    """
}

fn sight_lines(limits: [Length]) -> List<Html> {
  first = Row.sight_lines.baseline()
  if limits.is_empty() { return ["<text x='34' y='{first}'>No sight line</text>"] }
  var parts = List<Html>()
  for rank, limit in limits {
    y = first + row_height * rank
    parts.push("""
      <path d="M0 {middle(y)}h90" stroke="{warning}" stroke-width="2.5" stroke-dasharray="{dashes(rank, 1.0)}"/>
      <text x="100" y="{y}">Sight line: nothing over {meters(limit)} m</text>
      """)
  }

  parts
}

// The bar is the longest power of ten that fits in 300 pixels. It hangs a little below its row's
// baseline, and its text hangs with it.
fn scale_bar(pixel: F64) -> Html {
  var length = 1
  while F64(10 * length) / pixel <= 300.0 { length *= 10 }
  (width, y) = (F64(length) / pixel, Row.scale_bar.baseline())
  """
    <path d="M{symbols_left} {y - 3}v8h{number(width)}v-8" fill="none" stroke="{ink}" stroke-width="1.5"/>
    <text x="{number(F64(symbols_left + 10) + width)}" y="{y + 6}">{meters(length)} m</text>
    """
}
