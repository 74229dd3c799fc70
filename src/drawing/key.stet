// The key under the map, in pixels. The plants are on the left, and the symbols on the right.
import markup
import ../geometry { Length }
import ../lines { meters }
import ../planting { Planting, count_among }
import ./style {
  color, dashes, height_limits, ink, lawn, paint, pale, pale_rim, paving, peg_radius, warning,
  water, number,
}
import ./subject { Subject }

pub const row_height = 26

pub fn key(planting: Planting, subject: Subject) -> List<Html> {
  var rows = List<Html>()
  for i, species in planting.layout.species {
    y = row_height * i
    rows.push("""
      <circle cx="10" cy="{y - 5}" r="10" fill="{color(i, 76)}" stroke="{ink}"/>
      <text x="28" y="{y}">{count_among(subject.clumps, i)} x {species.name}, {meters(species.height)} m tall</text>

      """)
  }

  if not subject.neighbors.is_empty() {
    y = row_height * planting.layout.species.size
    rows.push("""
      <circle cx="10" cy="{y - 5}" r="10" fill="{color(subject.neighbors[0].species, pale)}" stroke="{pale_rim}"/>
      <text x="28" y="{y}">Pale plants are in other sections</text>

      """)
  }

  rows.push("""
    <g transform="translate(640 0)">
    <circle cx="12" cy="-5" r="10"/><text x="12" y="0" text-anchor="middle" fill="white" font-weight="bold">4</text>
    <text x="34">Plant 4.1. The rest of clump 4 are 2, 3 and so on</text>
    <path d="M0 21h24" stroke="{lawn}" stroke-width="7"/><text x="34" y="26">Viewing edge</text>
    <path d="M0 47h24" stroke="{paving}" stroke-width="14"/><text x="34" y="52">Path</text>
    <circle cx="12" cy="73" r="9" fill="white" stroke="{water}"/><circle cx="12" cy="73" r="4" fill="{water}"/>
    <text x="34" y="78">Sprinkler</text>
    <circle cx="12" cy="99" r="{peg_radius}" fill="none" stroke="{paint}" stroke-width="2.5"/>
    <text x="34" y="104">Peg, where its letter has had to move aside</text>
    {sight_line_key(height_limits(planting.bed.site))}
    </g>
    """)
  rows
}

fn sight_line_key(limits: [Length]) -> List<Html> {
  if limits.is_empty() { return ["<text x='34' y='156'>No sight line</text>"] }
  var rows = List<Html>()
  for rank, limit in limits {
    y = 156 + row_height * rank
    rows.push("""
      <path d="M0 {y - 5}h90" stroke="{warning}" stroke-width="2.5" stroke-dasharray="{dashes(rank, 1.0)}"/>
      <text x="100" y="{y}">Sight line: nothing over {meters(limit)} m</text>
      """)
  }

  rows
}

pub fn scale_bar(pixel: F64) -> Html {
  var length = 1
  while F64(10 * length) / pixel <= 300.0 { length *= 10 }
  width = F64(length) / pixel
  """
    <path d="M640 127v8h{number(width)}v-8" fill="none" stroke="{ink}" stroke-width="1.5"/>
    <text x="{number(650.0 + width)}" y="136">{meters(length)} m</text>
    """
}
