// The drawing of a bed or a section, as a page of SVG: a heading, the map and its key.
import markup
import ./drawing/frame { margin, page_width }
import ./drawing/key
import ./drawing/map
import ./drawing/style { ink }
import ./drawing/subject { Subject }
import ./planting { Planting }

const heading_height = 70  // In pixels.

pub fn svg(planting: Planting, stamp: Str) -> Text {
  draw(planting, Subject.of_bed(planting), stamp)
}

pub fn section_svg(planting: Planting, section: Size, stamp: Str) -> Text {
  draw(planting, Subject.of_section(planting, section), stamp)
}

fn draw(planting: Planting, subject: Subject, stamp: Str) -> Text {
  frame = subject.frame
  key_top = heading_height + frame.height + key.row_height
  height = key_top + key.height(planting, subject)
  page: Html = """
    <svg xmlns="http://www.w3.org/2000/svg" width="{page_width}" height="{height}" viewBox="0 0 {page_width} {height}" font-family="sans-serif" font-size="14" fill="{ink}">
    <rect width="100%" height="100%" fill="white"/>
    <text x="{margin}" y="42" font-size="24" font-weight="bold">{subject.title}</text>
    <text x="{margin}" y="62">{stamp}</text>
    <svg y="{heading_height}" width="{page_width}" height="{frame.height}" viewBox="{frame.view_box()}" text-anchor="middle">
    {map.layers(planting, subject)}
    </svg>
    <g transform="translate({margin} {key_top})">{key.rows(planting, subject)}</g>
    </svg>

    """
  page.xml()
}
