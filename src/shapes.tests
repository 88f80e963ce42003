// Corners are on a lattice of half cells, so that they often land on centers and on each other.
type HalfCells = Int where -2 <= it <= 12
type Corner = (HalfCells, HalfCells)

fn point(corner: Corner) -> Point { Point { x: corner.0 * 500, y: corner.1 * 500 } }

fn quad(a: Corner, b: Corner, c: Corner, d: Corner) -> Quad {
  Quad { a: point(a), b: point(b), c: point(c), d: point(d) }
}

fn has(spans: [Span], column: Int) -> Bool { spans.any(span => span.from <= column < span.to) }

fn count_at(shape: Quad, column: Index, row: Index) -> Int {
  (first, second) = shape.spans(row)
  Int(has([first], column)) + Int(has([second], column))
}

fn picture(shape: Quad) -> Text {
  List
    .filled_by(4, row => List.filled_by(4, column => "{count_at(shape, column, row)}").join(""))
    .join(" ")
}

test "a quad covers the cells whose centers are inside it" {
  expect picture(quad((2, 0), (6, 0), (6, 4), (2, 4))) == "0110 0110 0000 0000"
  expect picture(quad((4, -1), (9, 4), (4, 9), (-1, 4))) == "0110 1111 1111 0110"
}

test "a center on an edge belongs to the shape that's east or south of it" {
  expect picture(quad((1, 1), (5, 1), (5, 5), (1, 5))) == "1100 1100 0000 0000"
}

test "a twisted quad covers both of its halves" {
  expect picture(quad((0, 0), (8, 8), (8, 0), (0, 8))) == "0001 1011 1011 0001"
}

test "a quad agrees with the polygon of its corners, and stays within its bounds" (
  a: Corner,
  b: Corner,
  c: Corner,
  d: Corner,
) {
  shape = quad(a, b, c, d)
  for row in 0..7 {
    expected = polygon_spans([shape.d, shape.c, shape.b, shape.a], row)
    for column in 0..7 {
      expect count_at(shape, column, row) == Int(has(expected, column))
      if has(expected, column) {
        expect has([shape.columns()], column) and has([shape.rows()], row)
      }
    }
  }
}

test "a square that's cut in two has each cell in just one part" (
  left: HalfCells,
  right: HalfCells,
) {
  upper = quad((-2, -2), (12, -2), (12, right), (-2, left))
  lower = quad((-2, left), (12, right), (12, 12), (-2, 12))
  for row in 0..6 {
    for column in 0..6 {
      expect count_at(upper, column, row) + count_at(lower, column, row) == 1
    }
  }
}
