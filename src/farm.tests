import random
import ./samples { FarmFile, FieldEntry, LatLon, one_field, place }

const triangle = FieldEntry {
  name: "Top field",
  boundary: [
    LatLon { lat: 52.0, lon: 5.0 },
    LatLon { lat: 52.001, lon: 5.0 },
    LatLon { lat: 52.0, lon: 5.001 },
  ],
}

const defaults = FarmFile { fields: [triangle] }

// The text of farm.json with any setting at all, even one that a FarmFile can't hold.
fn with_setting(name: Str, value: Str) -> Text {
  "\{\"{name}\":{value},\"fields\":{json.encode(defaults.fields)}}"
}

fn refusal(text: Str) -> Text? {
  _ = parse(text) catch e { return "{e}" }
  none
}

test "a field gets a grid that just holds it" {
  farm = defaults.parsed()
  expect farm.limits.max_gap_ms == 10_000

  // A thousandth of a degree is 68.68 m east and 111.27 m north here.
  field = farm.fields[0]
  expect (field.grid.columns, field.grid.rows) == (138, 223)
  expect field.boundary.map(corner => (corner.x / 200, corner.y / 200))
    == [(0, 1112), (0, 0), (686, 1112)]
}

test "mistakes in the settings are named" {
  expect refusal(with_setting("max_gap_seconds", "0"))
    == `"max_gap_seconds": must be from 0.001 to 600`
  expect refusal(with_setting("max_gap", "5")) is some(why) and why.contains("max_gap")
}

test "mistakes in the fields are named" {
  var misplaced = copy triangle
  misplaced.boundary[1].lat = each(25.001, 52.0)
  mistakes: List<(List<FieldEntry>, Text)> = [
    ([], `"fields": needs at least one field`),
    (
      [FieldEntry { ..triangle, boundary: triangle.boundary[1..] }],
      `"fields[0].boundary": needs at least three corners`,
    ),
    (
      [FieldEntry { ..triangle, name: each("", "..", "a/b") }],
      `"fields[0].name": must be usable as a file's name`,
    ),
    ([triangle, FieldEntry { ..triangle, name: "top field" }], `two fields are named "top field"`),
    ([misplaced], `"Top field" must be 1 to 20,000 cells across, each way`),
  ]

  for (fields, why) in mistakes { expect refusal(FarmFile { fields }.text()) == why }
}

fn offset_of(value: Str) -> Duration? {
  settings = parse(with_setting("utc_offset", value)) catch _ { return none }
  settings.utc_offset
}

test "local time is UTC, unless it's set in just one form and within 14 hours" {
  expect defaults.parsed().utc_offset == 0s
  for (text, minutes) in [("+02:00", 120), ("-05:30", -330), ("-00:01", -1), ("-00:00", 0)] {
    expect offset_of("\"{text}\"") == 1m * minutes
  }

  expect offset_of(`"+14:00"`) == 14h and offset_of(`"-14:00"`) == 14h * -1
  for text in ["+14:01", "-14:01", "+15:00", "+02:60", "02:00", " 02:00", "+2:00", "+0200", "Z"] {
    expect offset_of("\"{text}\"") is none
  }

  for value in [`""`, `"+02:00 "`, `"+02:00:00"`, `"+-2:00"`, `"+02:+1"`, `"+é:00"`, "2", "null"] {
    expect offset_of(value) is none
  }

  expect refusal(with_setting("utc_offset", `"+02"`))
    == `"utc_offset": must be written as +02:00, from -14:00 to +14:00`
}

// The characters of XML 1.0, from section 2.2 of its standard.
fn is_xml(code: Int) -> Bool {
  code is 0x9 | 0xA | 0xD | 0x20..=0xD7FF | 0xE000..=0xFFFD | 0x10000..=0x10FFFF
}

test "a name may have any character that a picture, a path and a terminal can all hold" {
  var misjudged = List<Text>()
  for code in 0..=0x10FFFF {
    c = Char.of(u32(code)) else continue
    is_usable = is_xml(code) and c is not '/' | '\\' and not c.is_unsafe_to_print()
    if (Name.of("a{c}") is not none) != is_usable { misjudged.push(code.hex(4)) }
  }

  expect misjudged == []
}

test "a strip is put on a grid only if it comes near" {
  grid = defaults.parsed().fields[0].grid
  (east, north, is_near) = each(
    (-1.0, -1.0, true),
    (68.0, 111.0, true),
    (-3.0, 0.0, false),
    (69.0, 0.0, false),
    (0.0, -3.0, false),
    (0.0, 112.0, false),
  )

  corners = [
    place(east, north),
    place(east + 2.0, north),
    place(east, north + 2.0),
    place(east, north),
  ]
  expect (grid.quad(corners) is not none) == is_near
}

// A plain model: it solves for where two lines meet, and asks if that's between the ends of both.
fn meet_inside(a: (Int, Int), b: (Int, Int), c: (Int, Int), d: (Int, Int)) -> Bool {
  divisor = F64((b.0 - a.0) * (d.1 - c.1) - (b.1 - a.1) * (d.0 - c.0))
  along_first = F64((c.0 - a.0) * (d.1 - c.1) - (c.1 - a.1) * (d.0 - c.0)) / divisor
  along_second = F64((c.0 - a.0) * (b.1 - a.1) - (c.1 - a.1) * (b.0 - a.0)) / divisor
  0.0 < along_first < 1.0 and 0.0 < along_second < 1.0
}

fn crossed_edges(corners: [(Int, Int)]) -> Text? {
  for a in 0..corners.size {
    for c in a + 1..corners.size {
      (b, d) = (a + 1, (c + 1) % corners.size)
      if meet_inside(corners[a], corners[b], corners[c], corners[d]) {
        return "the edge from corner {a + 1} to {b + 1} crosses the edge from corner {c + 1} to {d + 1}"
      }
    }
  }

  none
}

// The corners are on a small lattice, so rings often touch themselves, double back or repeat one.
// The lattice may lie aslant, where a corner that's on an edge is rounded to either side of it.
test "a ring is refused just if two of its edges cross, and the first two are named" (seed: u64) {
  var rng = random.new(seed), corners: List<(Int, Int)> = [(1, 1), (2, 1), (1, 2)]
  for _ in 0..rng.below(40) {
    at = rng.between(0, corners.size)
    corners.insert(at, (rng.below(4), rng.below(4)))
    if crossed_edges(corners) is not none and rng.chance(0.9) { _ = corners.remove(at) }
  }

  angle = each(0.0, rng.float() * 6.0)
  (x, y) = (angle.cos() * 10.0, angle.sin() * 10.0)
  ring = samples.ring(corners.map(((i, j)) => (F64(i) * x - F64(j) * y, F64(i) * y + F64(j) * x)))
  other = samples.rectangle(5.0, 5.0, 25.0, 25.0)
  (which, settings) = each(
    ("the boundary", one_field(ring, [other])),
    ("obstacle 2", one_field(other, [other, ring])),
  )

  expect refusal(settings.text())
    == crossed_edges(corners).map(it => "{which} of home crosses itself: {it}")
}

test "a corner that's a millimeter over an edge crosses it, even in the largest field" {
  size = each(40.0, 1_900_000.0)
  over = each(-0.001, 0.0, 0.001)
  ring = samples.ring([(0.0, 0.0), (size, 0.0), (size, size), (size / 2.0, -over), (0.0, size)])
  settings = one_field(ring, cell_meters: 100.0)
  expect (refusal(settings.text()) is none) == (over <= 0.0)
}
