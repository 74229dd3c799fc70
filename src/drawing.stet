// The drawing of a bed or a section, as a page of SVG: a heading, the map and its key.
import markup
import ./drawing/frame { margin, page_width }
import ./drawing/key { key, row_height, scale_bar }
import ./drawing/map
import ./drawing/style { height_limits, ink }
import ./drawing/subject { Subject }
import ./planting { Planting }

const heading_height = 70  // In pixels.

pub fn svg(planting: Planting, stamp: Str) -> Text {
  draw(planting, Subject.of_bed(planting), stamp)
}

pub fn section_svg(planting: Planting, section: Size, stamp: Str) -> Text {
  draw(planting, Subject.of_section(planting, section), stamp)
}

fn draw(planting: Planting, subject: Subject, stamp: Str) -> Text {
  (bed, frame, pixel) = (planting.bed, subject.frame, subject.frame.pixel)
  plant_rows = bed.mix.size + min(subject.neighbors.size, 1)
  key_top = heading_height + frame.height + row_height
  height = key_top + row_height * (max(plant_rows, 5 + max(height_limits(bed.site).size, 1)) + 2)
  page: Html = """
    <svg xmlns="http://www.w3.org/2000/svg" width="{page_width}" height="{height}" viewBox="0 0 {page_width} {height}" font-family="sans-serif" font-size="14" fill="{ink}">
    <rect width="100%" height="100%" fill="white"/>
    <text x="{margin}" y="42" font-size="24" font-weight="bold">{subject.title}</text>
    <text x="{margin}" y="62">{stamp}</text>
    <svg y="{heading_height}" width="{page_width}" height="{frame.height}" viewBox="{frame.view_box()}" text-anchor="middle">
    {map.layers(planting, subject)}
    </svg>
    <g transform="translate({margin} {key_top})">{key(planting, subject)}{scale_bar(pixel)}</g>
    </svg>

    """
  page.xml()
}
