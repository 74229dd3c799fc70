// Why counting the edges along one ray tells inside from outside.
part of geometry

proof fn dedup_keeps_ends(points: [Point]) {
  require points.size > 0
  claim points.deduped().first() == points.first() and points.deduped().last() == points.last()
}

// The ray up from the point and the ray to its right fence off this quarter of the plane.
spec fn is_between_rays(corner: Point, point: Point) -> Bool {
  corner.x > point.x and corner.y > point.y
}

// An edge that goes into that quarter, or out of it, crosses just one of the rays. Any other edge
// crosses both or neither.
proof fn edge_crosses_rays(edge: Segment, point: Point) {
  require not lies_on(edge, point)
  claim (passes_above(edge, point) != edge.passes_right_of(point))
    == (is_between_rays(edge.from, point) != is_between_rays(edge.to, point))
}

proof fn chain_crosses_rays(edges: [Segment], point: Point) {
  require edges.size > 0, is_unbroken(edges), every edge in edges { not lies_on(edge, point) }
  claim (edges.count(edge => passes_above(edge, point)) % 2
      != edges.count(edge => edge.passes_right_of(point)) % 2)
    == (is_between_rays(edges[0].from, point) != is_between_rays(edges[edges.size - 1].to, point))

  edge_crosses_rays(edges[edges.size - 1], point)
  if edges.size > 1 { chain_crosses_rays(edges[..edges.size - 1], point) }
}

// An outline ends where it began, so it leaves the quarter as often as it goes in.
proof fn both_rays_agree(polygon: Polygon, point: Point) {
  claim if is_off_edges(polygon, point) {
    is_inside(polygon, point) == (polygon.edges.count(edge => edge.passes_right_of(point)) % 2 == 1)
  }

  if is_off_edges(polygon, point) { chain_crosses_rays(polygon.edges, point) }
}

proof fn center_is_off_segment(segment: Segment, center: Point, diameter: Int) {
  require diameter > 0
  claim not (stays_outside(segment, center, diameter) and lies_on(segment, center))

  nearest_point_decides(segment, center, diameter)
}

proof fn center_is_off_edges(polygon: Polygon, center: Point, diameter: Int) {
  require diameter > 0
  claim if edges_stay_outside(polygon, center, diameter) { is_off_edges(polygon, center) }

  prove every edge in polygon.edges {
    not (stays_outside(edge, center, diameter) and lies_on(edge, center))
  } by {
    center_is_off_segment(edge, center, diameter)
  }
}
