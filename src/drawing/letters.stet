// Finds room on the map for the pegs' letters. Each is in a box, which is called its tag.
import ../geometry { Point }
import ./frame { Frame, Mark, page_width }

// These are in pixels.
pub const tag_reach = 10.0  // Half the side of a tag.
const tag_step = 24         // Tags that are this far apart have a small gap between them.

// A peg's letter goes on the peg, unless it would hide something. Then it moves square to the pegs'
// line until it's clear, which it will be in the margin, if not before.
pub fn place_tag(own: Point, other: Point, taken: [Mark], pixel: F64) -> Mark {
  start = Mark(own, tag_reach * pixel)
  apart = own.distance(other)
  var tag = start, moved = 0.0
  while taken.any(mark => mark.collides_with(tag)) {
    // It tries both sides at each distance.
    moved = if moved > 0.0 { -moved } else { max(5.0 * pixel - moved, 25.0 * pixel) }
    tag.x = start.x + moved * F64(own.y - other.y) / apart
    tag.y = start.y + moved * F64(own.x - other.x) / apart
  }

  tag
}

// Many pegs' letters may crowd each other out of the margin. This finds room anywhere in the frame.
pub fn nearest_clear(frame: Frame, start: Mark, taken: [Mark]) -> Mark? {
  var places = List<Mark>()
  for x in tag_step / 2..=page_width - tag_step / 2 by tag_step {
    for y in tag_step / 2..=frame.height - tag_step / 2 by tag_step {
      places.push(Mark {
        ..start,
        x: frame.left + F64(x) * frame.pixel,
        y: frame.top + F64(y) * frame.pixel,
      })
    }
  }

  places.sort_by(place => (place.x - start.x).powi(2) + (place.y - start.y).powi(2))
  places.first_where(place => not taken.any(mark => mark.collides_with(place)))
}
