// Finds where a ring of corners crosses itself.
import ./earth { Place }
import ./grids

// The corners are numbered from 1, as a person would count them.
pub data Edge { from_number: Int, to_number: Int, from: Place, to: Place }

pub Edge is Shown {
  fn text(self) -> LogLine { "the edge from corner {@from_number} to {@to_number}" }
}

// Returns the first edge that crosses another, and the first that it crosses.
pub fn first_crossing(corners: [Place]) -> (Edge, Edge)? {
  edges = List.filled_by(corners.size, at => {
    next = (at + 1) % corners.size
    Edge { from_number: at + 1, to_number: next + 1, from: corners[at], to: corners[next] }
  })

  crossing_among(edges, edges)
}

// A boundary that was driven has too many edges to try each pair. So this halves the stretch, and
// keeps only the edges that come into the box around it.
fn crossing_among(stretch: [Edge], others: [Edge]) -> (Edge, Edge)? {
  if stretch is [edge] {
    return (edge, try others.first_where(it => edge.crosses(it)))
  }

  box = grids.box_around([(try stretch.first()).from] + stretch.map(edge => edge.to))
  near = others.filter(edge => box.meets(grids.box_around([edge.from, edge.to])))
  half = stretch.size / 2
  crossing_among(stretch[..half], near) else crossing_among(stretch[half..], near)
}

// Edges that touch, or run along each other, don't cross.
fn Edge.crosses(self, other: Edge) -> Bool {
  @side_of(other.from) * @side_of(other.to) < 0 and other.side_of(@from) * other.side_of(@to) < 0
}

// Returns 1 for the left of the edge's line, -1 for the right and 0 for a place that's on it.
// Rounding to whole units can put that a unit off the line, each way.
fn Edge.side_of(self, place: Place) -> Int {
  (north, east) = (i128(@to.north - @from.north), i128(@to.east - @from.east))
  turn = east * (place.north - @from.north) - north * (place.east - @from.east)
  slack = north.abs() + east.abs()
  if turn > slack { 1 } else if turn < -slack { -1 } else { 0 }
}
