// A field's grid: square cells in rows, from the northwest corner of the box around the field.
import ./earth { Offset, Place, Scale }
import ./shapes { Coordinate, Point, Quad, units_per_cell }

// The cells along a side. Saving the largest field takes about 2 GB of memory.
pub type Extent = Int where 1 <= it <= 20_000

pub data Grid {
  northwest: Place,
  southeast: Place,
  scale: Scale,
  cell_meters: F64,
  columns: Extent,
  rows: Extent,
}

pub type Box { northwest: Place, southeast: Place }

pub fn Box.meets(self, other: Box) -> Bool {
  @northwest.east <= other.southeast.east
    and other.northwest.east <= @southeast.east
    and @southeast.north <= other.northwest.north
    and other.southeast.north <= @northwest.north
}

pub fn box_around(places: [Place]) -> Box {
  require not places.is_empty()

  var northwest = places[0], southeast = places[0]
  for place in places {
    northwest = Place {
      north: max(northwest.north, place.north),
      east: min(northwest.east, place.east),
    }

    southeast = Place {
      north: min(southeast.north, place.north),
      east: max(southeast.east, place.east),
    }
  }

  Box { northwest, southeast }
}

// Returns none if the boundary has no extent, or too much for cells of this size.
pub fn Grid.around(boundary: [Place], cell_meters: F64) -> Grid? {
  Box { northwest, southeast } = box_around(boundary)
  scale = Place { ..northwest, north: (northwest.north + southeast.north) / 2 }.scale()
  size = scale.offset(northwest, southeast)
  Grid {
    northwest,
    southeast,
    scale,
    cell_meters,
    columns: try Extent.of(try (size.east / cell_meters).ceil().to_int()),
    rows: try Extent.of(try (-size.north / cell_meters).ceil().to_int()),
  }
}

// The place has to be in the field's box, or be the corner of a strip that reaches it.
pub fn Grid.point(self, place: Place) -> Point {
  offset = @scale.offset(@northwest, place)
  Point { x: @coordinate(offset.east), y: @coordinate(-offset.north) }
}

fn Grid.coordinate(self, meters: F64) -> Coordinate {
  units = (meters / @cell_meters * F64(units_per_cell)).round()
  units.to_int(-shapes.max_coordinate, shapes.max_coordinate)
    else panic("the settings keep a strip to 50 km, which is half of a coordinate's range")
}

// A strip's shape on this grid, or none if it's nowhere near.
pub fn Grid.quad(self, corners: [Place; 4]) -> Quad? {
  if not box_around(corners).meets(Box { northwest: @northwest, southeast: @southeast }) {
    return none
  }

  [a, b, c, d] = corners
  Quad { a: @point(a), b: @point(b), c: @point(c), d: @point(d) }
}

// The place that's this many cells east and south of the grid's corner.
pub fn Grid.place(self, columns: F64, rows: F64) -> Place {
  @scale.moved(@northwest, Offset { north: -rows * @cell_meters, east: columns * @cell_meters })
}
