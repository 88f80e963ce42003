import ./samples { place }

const triangle = `{"name":"Top field","boundary":[{"lat":52,"lon":5},{"lat":52.001,"lon":5},{"lat":52,"lon":5.001}]}`

fn farm_json(settings: Str, fields: Str) -> Text { `{` + settings + `"fields":[` + fields + `]}` }

fn problem(settings: Str, fields: Str) -> Text {
  _ = parse(farm_json(settings, fields)) catch e { return "{e}" }
  "none"
}

test "a field gets a grid that just holds it" {
  farm = parse(farm_json("", triangle))
  expect farm.limits.max_gap_ms == 10_000

  // A thousandth of a degree is 68.68 m east and 111.27 m north here.
  field = farm.fields[0]
  expect (field.grid.columns, field.grid.rows) == (138, 223)
  expect field.boundary.map(corner => (corner.x / 200, corner.y / 200))
    == [(0, 1112), (0, 0), (686, 1112)]
}

test "mistakes in the settings are named" {
  expect problem(`"max_gap_seconds":0,`, triangle) == `"max_gap_seconds": must be from 0.001 to 600`
  expect problem(`"max_gap":5,`, triangle).contains("max_gap")
  expect problem("", "") == `"fields": needs at least one field`
  expect problem("", triangle.replace(`{"lat":52,"lon":5},`, "")).ends_with("three corners")
  expect problem("", triangle.replace("Top field", each("", "..", "a/b")))
    .ends_with("a file's name")
  expect problem("", "{triangle},{triangle.replace("Top", "top")}")
    == `two fields are named "top field"`
  expect problem("", triangle.replace("52.001", each("25.001", "52")))
    == `"Top field" must be 1 to 20,000 cells across, each way`
}

fn offset_of(value: Str) -> Duration? {
  settings = parse(farm_json("\"utc_offset\":{value},", triangle)) catch _ { return none }
  settings.utc_offset
}

test "local time is UTC, unless it's set in just one form and within 14 hours" {
  expect parse(farm_json("", triangle)).utc_offset == 0s
  for (text, minutes) in [("+02:00", 120), ("-05:30", -330), ("-00:01", -1), ("-00:00", 0)] {
    expect offset_of("\"{text}\"") == 1m * minutes
  }

  expect offset_of(`"+14:00"`) == 14h and offset_of(`"-14:00"`) == 14h * -1
  for text in ["+14:01", "-14:01", "+15:00", "+02:60", "02:00", " 02:00", "+2:00", "+0200", "Z"] {
    expect offset_of("\"{text}\"") is none
  }

  for value in [`""`, `"+02:00 "`, `"+02:00:00"`, `"+-2:00"`, `"+02:+1"`, `"+é:00"`, "2", "null"] {
    expect offset_of(value) is none
  }

  expect problem(`"utc_offset":"+02",`, triangle)
    == `"utc_offset": must be written as +02:00, from -14:00 to +14:00`
}

// The characters of XML 1.0, from section 2.2 of its standard.
fn is_xml(code: Int) -> Bool {
  code is 0x9 | 0xA | 0xD | 0x20..=0xD7FF | 0xE000..=0xFFFD | 0x10000..=0x10FFFF
}

test "a name may have any character that a picture, a path and a terminal can all hold" {
  var misjudged = List<Text>()
  for code in 0..=0x10FFFF {
    c = Char.of(u32(code)) else continue
    is_usable = is_xml(code) and c is not '/' | '\\' and not c.is_unsafe_to_print()
    if (Name.of("a{c}") is not none) != is_usable { misjudged.push(code.hex(4)) }
  }

  expect misjudged == []
}

test "a strip is put on a grid only if it comes near" {
  grid = parse(farm_json("", triangle)).fields[0].grid
  (east, north, is_near) = each(
    (-1.0, -1.0, true),
    (68.0, 111.0, true),
    (-3.0, 0.0, false),
    (69.0, 0.0, false),
    (0.0, -3.0, false),
    (0.0, 112.0, false),
  )

  corners = [
    place(east, north),
    place(east + 2.0, north),
    place(east, north + 2.0),
    place(east, north),
  ]
  expect (grid.quad(corners) is not none) == is_near
}
