// Finds room on the map for the pegs' letters. Each is in a box, which is called its tag.
import ../geometry { Point }
import ./frame { Frame, Mark, page_width }
import ./style { peg_radius }
import ./subject { Subject }

// These are in pixels.
pub const tag_reach = 10.0  // Half the side of a tag.
const tag_step = 24         // Tags that are this far apart have a small gap between them.

// Returns each peg's tag, clear of the marks, the other pegs and their tags.
//
// A tag moves square to its pegs' line, which may take it out of the frame. In a bed with sections,
// whose many tags can fill the margin, it then looks anywhere else. A bed with one pair seldom
// needs that, and goes without so that its drawing stays the same as those that are already
// printed.
pub fn place_tags(subject: Subject, marks: [Mark], has_sections: Bool) -> Map<Point, Mark> {
  frame = subject.frame
  var partners = Map<Point, Point>()
  for pair in subject.pairs {
    for (own, other) in [(pair.a, pair.b), (pair.b, pair.a)] {
      if not partners.has(own) { partners[own] = other }
    }
  }

  var tags = Map<Point, Mark>()
  for own, other in partners {
    rings = partners.keys().filter(at => at != own).map(at => Mark(at, peg_radius * frame.pixel))
    taken = rings + marks + tags.values()
    var tag = square_to_line(own, other, taken, frame.pixel)
    if has_sections and frame.inset(tag) < tag.reach {
      tag = anywhere_in_frame(frame, Mark(own, tag.reach), taken) else tag
    }

    tags[own] = tag
  }

  tags
}

// A tag goes on its peg, unless it would hide something. Then it moves square to the pegs' line
// until it's clear.
fn square_to_line(own: Point, other: Point, taken: [Mark], pixel: F64) -> Mark {
  start = Mark(own, tag_reach * pixel)
  apart = own.distance(other)
  var tag = start, moved = 0.0
  while taken.any(mark => mark.collides_with(tag)) {
    // It tries both sides at each distance.
    moved = if moved > 0.0 { -moved } else { max(5.0 * pixel - moved, 25.0 * pixel) }
    tag.x = start.x + moved * F64(own.y - other.y) / apart
    tag.y = start.y + moved * F64(own.x - other.x) / apart
  }

  tag
}

// Returns the clear place that's nearest to the start.
fn anywhere_in_frame(frame: Frame, start: Mark, taken: [Mark]) -> Mark? {
  var places = List<Mark>()
  for x in tag_step / 2..=page_width - tag_step / 2 by tag_step {
    for y in tag_step / 2..=frame.height - tag_step / 2 by tag_step {
      places.push(Mark {
        ..start,
        x: frame.left + F64(x) * frame.pixel,
        y: frame.top + F64(y) * frame.pixel,
      })
    }
  }

  places.sort_by(place => (place.x - start.x).powi(2) + (place.y - start.y).powi(2))
  places.first_where(place => not taken.any(mark => mark.collides_with(place)))
}
