// The settings in farm.json: the fields, and the limits that the maps are made with.
import error
import json { Json }
import unicode
import ./earth { Latitude, Longitude, Place }
import ./grids { Grid }
import ./rings
import ./shapes { Point }
import ./strips { Limits }

pub data Farm {
  limits: Limits,
  missed_strip_meters: F64,
  utc_offset: Duration,  // How far local time is ahead of UTC.
  fields: List<Field>,
}

// The obstacles are ponds, woods and the like, which lie inside the boundary and aren't sown.
pub data Field { name: Text, grid: Grid, boundary: List<Point>, obstacles: List<List<Point>> }

// A value for each cell of a row: `inside(column)` if it's within the boundary and in no obstacle.
pub fn Field.cells_in_row<T: Plain>(
  self,
  row: shapes.Index,
  outside: T,
  inside: fn(Int) -> T,
) -> List<T> {
  var cells = List.filled(@grid.columns, outside)
  for span in shapes.polygon_spans(@boundary, row) {
    for column in span.from..span.to { cells[column] = inside(column) }
  }

  for obstacle in @obstacles {
    for span in shapes.polygon_spans(obstacle, row) {
      for column in span.from..span.to { cells[column] = outside }
    }
  }

  cells
}

data Settings is Json {
  cell_meters: CellMeters = 0.5,
  max_gap_seconds: GapSeconds = 10.0,
  max_speed_kmh: SpeedKmh = 100.0,
  missed_strip_meters: StripMeters = 5.0,
  utc_offset: UtcOffset = "+00:00",
  fields: FieldList,
}

data FieldSettings is Json { name: Name, boundary: Ring, obstacles: List<Ring> = [] }
data Corner is Json { lat: Latitude, lon: Longitude }

// Together, these three ranges keep every strip within the range of a grid's coordinates.
type CellMeters = F64 where 0.1 <= it <= 100.0, "must be from 0.1 to 100"
type GapSeconds = F64 where 0.001 <= it <= 600.0, "must be from 0.001 to 600"
type SpeedKmh = F64 where 1.0 <= it <= 300.0, "must be from 1 to 300"

type StripMeters = F64 where it >= 0.0, "can't be negative"
type FieldList = List<FieldSettings> where not it.is_empty(), "needs at least one field"
type Ring = List<Corner> where it.size >= 3, "needs at least three corners"
type Name = Text where is_file_name(it), "must be usable as a file's name"

type UtcOffset = Text
  where offset_minutes(it) is not none, "must be written as +02:00, from -14:00 to +14:00"

fn offset_minutes(text: Str) -> Int? {
  [sign, _, _, ':', _, _] = text.bytes else return none
  hours = try text.bytes[1..3].parse_digits(10)
  minutes = try text.bytes[4..].parse_digits(10)
  if sign is not '+' | '-' or minutes >= 60 or (hours, minutes) > (14, 0) { return none }
  (Int(hours) * 60 + Int(minutes)) * if sign == '-' { -1 } else { 1 }
}

// The name also heads the field's picture, and SVG can't hold U+FFFE or U+FFFF.
fn is_file_name(name: Str) -> Bool {
  1 <= name.size <= 200
    and not name.starts_with(".")
    and not name.char_list()
      .any(c => c is '/' | '\\' | '\u{fffe}' | '\u{ffff}' or c.is_unsafe_to_print())
}

pub fn parse(text: [u8]) -> Farm {
  settings = json.decode_strict<Settings>(text)

  // On some disks, names that differ only in case would share their maps' files.
  var names = Set<Text>()
  for field in settings.fields {
    if not names.add(unicode.name_key(field.name)) {
      fail error.other("two fields are named {field.name}")
    }
  }

  limits = Limits {
    max_gap_ms: (settings.max_gap_seconds * 1000.0).round().to_int() else panic("it's in range"),
    max_speed: settings.max_speed_kmh / 3.6,
  }

  fields = settings.fields.map(field => lay_out(field, settings.cell_meters))
  utc_offset = 1m * (offset_minutes(settings.utc_offset) else panic("its type has checked it"))
  Farm { limits, missed_strip_meters: settings.missed_strip_meters, utc_offset, fields }
}

fn places(ring: [Corner]) -> List<Place> { ring.map(corner => Place.at(corner.lat, corner.lon)) }

fn check_uncrossed(ring: [Corner], label: LogLine) {
  (a, b) = rings.first_crossing(places(ring)) else return
  fail error.other("{label} crosses itself: {a} crosses {b}")
}

fn lay_out(field: FieldSettings, cell_meters: F64) -> Field {
  // An obstacle may stick out over the boundary.
  grid = Grid.around(places(field.boundary + field.obstacles.flatten()), cell_meters)
    else fail error.other("{field.name} must be 1 to 20,000 cells across, each way")
  check_uncrossed(field.boundary, "the boundary of {field.name}")
  for at, ring in field.obstacles { check_uncrossed(ring, "obstacle {at + 1} of {field.name}") }

  Field {
    name: field.name,
    grid,
    boundary: places(field.boundary).map(place => grid.point(place)),
    obstacles: field.obstacles.map(ring => places(ring).map(place => grid.point(place))),
  }
}
