// Places and positions for the tests, in meters from a point in the Netherlands.
import io
import json { Json }
import random
import ./earth { Offset, Place }
import ./farm { Farm }
import ./folders { Folder }
import ./positions { Position, Report, Sections }
import ./strips { Limits, Strip, Sweeper }

pub const origin = Place { north: 52_000_000_000, east: 5_000_000_000 }
pub const limits = Limits { max_gap_ms: 10_000, max_speed: 30.0 }

pub fn place(east: F64, north: F64) -> Place {
  origin.scale().moved(origin, Offset { north, east })
}

// A position of an implement that's 4 m wide.
pub fn position(second: Int, east: F64, north: F64, sections: Sections = "1") -> Position {
  Position { time_ms: second * 1000, place: place(east, north), width_mm: 4000, sections }
}

pub fn as_corrections(reports: [Report]) -> List<Report> {
  reports.map(it => Report { ..it, position: Position { ..it.position, is_ordinary: false } })
}

pub fn with_sections(reports: [Report], sections: Sections) -> List<Report> {
  reports.map(it => Report { ..it, position: Position { ..it.position, sections } })
}

pub fn with_width(reports: [Report], meters: i32) -> List<Report> {
  reports.map(it => Report { ..it, position: Position { ..it.position, width_mm: meters * 1000 } })
}

// What's sent if stretches of these reports first go out wrong, or not at all, and are corrected.
// Some lines are sent twice, and they're all shuffled.
pub fn with_mistakes_corrected(edit rng: random.Rng, right: [Report]) -> List<Report> {
  var sent = List<Report>()
  for stretch in right.chunks(rng.between(1, 12)) {
    if rng.chance(0.5) {
      sent.extend(stretch)
      continue
    }

    (north, east) = (shift(edit rng), shift(edit rng))
    for report in stretch {
      var wrong = copy report
      wrong.position.place.north += north
      wrong.position.place.east += east
      if rng.chance(0.3) { wrong.position.width_mm = i32([2000, 6000][rng.below(2)]) }
      if rng.chance(0.3) { wrong.position.sections = ["0", "1", "0110"][rng.below(3)] }
      sent.grow_by(rng.below(3), wrong)
    }

    for it in as_corrections(stretch) { sent.grow_by(1 + rng.below(2), it) }
  }

  rng.shuffle(edit sent)
  sent
}

// Nothing, or about 10 cm, 3 m or 500 m either way, in the units of a Place.
fn shift(edit rng: random.Rng) -> Int {
  [0, 900, 27_000, 4_500_000][rng.below(4)] * [-1, 1][rng.below(2)]
}

// The strips of a whole track, swept in one go.
pub fn strips_of(track: [Position], rules: Limits = limits) -> List<Strip> {
  var sweeper = Sweeper.new()
  sweeper.along(track, rules)
}

// What a test puts in farm.json. A setting that's none is left out, and so has its default.
pub data FarmFile is Json {
  cell_meters: F64? = none,
  max_gap_seconds: F64? = none,
  max_speed_kmh: F64? = none,
  missed_strip_meters: F64? = none,
  utc_offset: Text? = none,
  fields: List<FieldEntry>,
}

pub data FieldEntry is Json { name: Text, boundary: Corners, obstacles: List<Corners>? = none }
pub data LatLon is Json { lat: F64, lon: F64 }
pub type Corners = List<LatLon>

pub fn FarmFile.text(self) -> Text { json.encode(self) }
pub fn FarmFile.parsed(self) -> Farm { farm.parse(@text()) }

pub fn ring(corners: [(F64, F64)]) -> Corners {
  corners.map(((east, north)) => {
    corner = place(east, north)
    LatLon { lat: corner.lat(), lon: corner.lon() }
  })
}

pub fn rectangle(west: F64, south: F64, east: F64, north: F64) -> Corners {
  ring([(west, south), (west, north), (east, north), (east, south)])
}

// The settings for one field, "home".
pub fn one_field(boundary: Corners, obstacles: [Corners] = [], cell_meters: F64 = 1.0) -> FarmFile {
  FarmFile { cell_meters, fields: [FieldEntry { name: "home", boundary, obstacles }] }
}

// A field that starts at the origin, and is a hair under this size so that it has no extra cells.
pub fn plot(east: F64, north: F64) -> Farm {
  one_field(rectangle(0.0, 0.0, east - 0.01, north - 0.01)).parsed()
}

// A straight drive in equal steps, with a position each second.
pub fn drive(
  machine: Str,
  start: Int,
  from: (F64, F64),
  to: (F64, F64),
  steps: Size,
) -> List<Report> {
  List.filled_by(steps + 1, step => {
    part = F64(step) / F64(steps)
    east = from.0 + (to.0 - from.0) * part
    north = from.1 + (to.1 - from.1) * part
    Report { machine, position: position(start + step, east, north) }
  })
}

// A track whose places are anywhere between two corners. The seconds before each position, and its
// sections, are picked from these lists.
pub fn wandering(
  edit rng: random.Rng,
  count: Size,
  from: (F64, F64),
  to: (F64, F64),
  pauses: [Int],
  sections: [Str],
  start: Int = 0,
) -> List<Position> {
  var second = start
  List.filled_by(count, _ => {
    second += pauses[rng.below(pauses.size)]
    lowered = sections[rng.below(sections.size)]
    east = from.0 + (to.0 - from.0) * rng.float()
    north = from.1 + (to.1 - from.1) * rng.float()
    position(second, east, north, lowered)
  })
}

// A straight pass in equal steps, between two places that are given as (latitude, longitude).
pub fn pass_in_degrees(
  machine: Str,
  width_meters: i32,
  from: (F64, F64),
  to: (F64, F64),
  steps: Size,
  step_seconds: Int = 4,
) -> List<Report> {
  List.filled_by(steps + 1, step => {
    part = F64(step) / F64(steps)
    position = Position {
      time_ms: step * step_seconds * 1000,
      place: Place.at(from.0 + (to.0 - from.0) * part, from.1 + (to.1 - from.1) * part),
      width_mm: width_meters * 1000,
      sections: "1",
    }

    Report { machine, position }
  })
}

// The reports as a machine would upload them.
pub fn upload_text(reports: [Report]) -> Text {
  reports
    .map(report => {
      position = report.position
      line = json.object()
        .put("machine", report.machine)
        .put("time", Moment.from_ms(position.time_ms))
        .put("lat", position.place.lat())
        .put("lon", position.place.lon())
        .put("width", F64(position.width_mm) / 1000.0)
        .put("sections", position.sections)
      (if position.is_ordinary { line } else { line.put("correction", true) }).finish() + "\n"
    })
    .join("")
}

// Makes the folder "farm" on the test's disk, with accepted/ and inbox/ in it.
pub fn make_folder() -> Folder {
  for name in ["accepted", "inbox"] { io.make_folders("farm/{name}") }
  Folder.at("farm")
}
