// Which cells of a grid a shape covers.
//
// A shape covers a cell if the cell's center is inside it, that is, if an odd number of its edges
// pass to the left of the center. The arithmetic is exact, and a center that's right on an edge
// belongs to one side only, so shapes that share an edge neither overlap nor leave a crack.

pub const units_per_cell = 1000
pub const max_coordinate = 1_000_000_000

// x runs east and y runs south, from the grid's corner.
pub type Coordinate = Int where -max_coordinate <= it <= max_coordinate
pub data Point { x: Coordinate, y: Coordinate }

pub const max_index = 100_000

// A column or a row of a grid.
pub type Index = Int where 0 <= it <= max_index

// The columns or rows in `from..to`.
pub data Span { from: Int, to: Int }

pub data Quad { a: Point, b: Point, c: Point, d: Point }

// Whether the edge from a to b crosses this row, at or to the left of this cell's center.
pub spec fn is_left_of_cell(a: Point, b: Point, column: Int, row: Int) -> Bool {
  x = column * 1000 + 500
  y = row * 1000 + 500
  (a.y <= y < b.y and (y - a.y) * (b.x - a.x) <= (x - a.x) * (b.y - a.y))
    or (b.y <= y < a.y and (y - b.y) * (a.x - b.x) <= (x - b.x) * (a.y - b.y))
}

pub spec fn Quad.covers(self, column: Int, row: Int) -> Bool {
  (is_left_of_cell(@a, @b, column, row) != is_left_of_cell(@b, @c, column, row))
    != (is_left_of_cell(@c, @d, column, row) != is_left_of_cell(@d, @a, column, row))
}

pub spec fn Span.has(self, index: Int) -> Bool { @from <= index < @to }

fn center(index: Index) -> Int { index * units_per_cell + units_per_cell / 2 }

// The first column or row whose center is at or after `coordinate`.
fn first_index(coordinate: Int) -> Int {
  (coordinate - units_per_cell / 2).ceil_div(units_per_cell)
}

// The first column that has this edge on its left, or none if the edge doesn't cross the row.
fn crossing(a: Point, b: Point, row: Index) -> Int? {
  claim every column: Int {
    is_left_of_cell(a, b, column, row) == (result is some(first) and first <= column)
  }

  y = center(row)
  if a.y <= y < b.y { return first_column_after(a, b, y) }
  if b.y <= y < a.y { return first_column_after(b, a, y) }
  none
}

fn first_column_after(top: Point, bottom: Point, y: Int) -> Int {
  require top.y <= y < bottom.y
  claim every column: Int {
    (result <= column)
      == ((y - top.y) * (bottom.x - top.x) <= (column * 1000 + 500 - top.x) * (bottom.y - top.y))
  } by {
    rounding_up((y - top.y) * (bottom.x - top.x), bottom.y - top.y, column * 1000 + 500 - top.x)
  }

  first_index(top.x + ((y - top.y) * (bottom.x - top.x)).ceil_div(bottom.y - top.y))
}

proof fn rounding_up(n: Int, divisor: Int, bound: Int) {
  require divisor > 0

  claim (n.ceil_div(divisor) <= bound) == (n <= bound * divisor)
}

// An edge is to the left of a center that's beyond both its ends, and not of one that's before
// them.
proof fn edge_stays_between_its_ends(a: Point, b: Point, column: Int, row: Int) {
  claim if column * 1000 + 500 < min(a.x, b.x) { not is_left_of_cell(a, b, column, row) }
  claim if column * 1000 + 500 >= max(a.x, b.x) {
    is_left_of_cell(a, b, column, row) == (min(a.y, b.y) <= row * 1000 + 500 < max(a.y, b.y))
  }
}

// The columns that the quad covers in a row. If it's concave or twisted, there may be two spans.
pub fn Quad.spans(self, row: Index) -> (Span, Span) {
  claim result.0.to <= result.1.from
  claim every column in 0..=max_index {
    @covers(column, row) == (result.0.has(column) or result.1.has(column))
  }

  // An edge that misses the row is as good as one that's to the right of every column.
  beyond = max_index + 1
  (low1, high1) = in_order(crossing(@a, @b, row) else beyond, crossing(@b, @c, row) else beyond)
  (low2, high2) = in_order(crossing(@c, @d, row) else beyond, crossing(@d, @a, row) else beyond)
  (second, third) = in_order(max(low1, low2), min(high1, high2))
  (Span { from: min(low1, low2), to: second }, Span { from: third, to: max(high1, high2) })
}

fn in_order(a: Int, b: Int) -> (Int, Int) { (min(a, b), max(a, b)) }

pub fn Quad.columns(self) -> Span {
  claim every column: Int, row: Int {
    if @covers(column, row) { result.has(column) }
  } by {
    edge_stays_between_its_ends(@a, @b, column, row)
    edge_stays_between_its_ends(@b, @c, column, row)
    edge_stays_between_its_ends(@c, @d, column, row)
    edge_stays_between_its_ends(@d, @a, column, row)
  }

  span_of(@a.x, @b.x, @c.x, @d.x)
}

pub fn Quad.rows(self) -> Span {
  claim every column: Int, row: Int {
    if @covers(column, row) { result.has(row) }
  }

  span_of(@a.y, @b.y, @c.y, @d.y)
}

fn span_of(a: Coordinate, b: Coordinate, c: Coordinate, d: Coordinate) -> Span {
  Span { from: first_index(min(min(a, b), min(c, d))), to: first_index(max(max(a, b), max(c, d))) }
}

// The part of the span that's in `from..to`.
pub fn Span.within(self, from: Int, to: Int) -> Span {
  Span { from: max(@from, from), to: min(@to, to) }
}

// The columns of a row that are inside a polygon.
pub fn polygon_spans(corners: [Point], row: Index) -> List<Span> {
  var crossings = List<Int>()
  for at, corner in corners {
    if crossing(corner, corners[(at + 1) % corners.size], row) is some(column) {
      crossings.push(column)
    }
  }

  crossings.sort()
  crossings.chunks(2).map(pair => Span { from: pair[0], to: pair[1] })
}
