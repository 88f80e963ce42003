const line = `{"machine":"ann","time":"1970-01-01T00:00:01.5Z","lat":52.1,"lon":-1.25,"width":4.5,"sections":"110"}`

fn problem(from: Str, to: Str) -> Text {
  _ = parse(line.replace(from, to)) catch e { return "{e}" }
  "none"
}

test "a line is read in exact units" {
  place = Place { north: 52_100_000_000, east: -1_250_000_000 }
  position = Position { time_ms: 1500, place, width_mm: 4500, sections: "110" }
  expect parse(line) == Report { machine: "ann", position }
}

test "a position is the same however it's spelled" {
  expect parse(line.replace("00:00:01.5Z", "02:00:01.500+02:00")) == parse(line)
  expect parse(line.replace("52.1", `5.21e1,"satellites":9`)) == parse(line)
}

test "a value that's out of range is refused" {
  expect problem("52.1", "85.1") == `"lat": must be from -85 to 85`
  expect problem("-1.25", "-181") == `"lon": must be from -180 to 180`
  expect problem("4.5", each("0", "1200")) == `"width": must be from 0.01 to 200 meters`
  expect problem("110", each("", "1x")) == `"sections": must be a 0 or a 1 for each section`
  expect problem("ann", "") == `"machine": can't be empty`
}

fn with_correction(value: Str) -> Text {
  line.replace(`"width"`, `"correction":` + value + `,"width"`)
}

test "only true makes a line a correction, and false and null are the same as none" {
  expect parse(with_correction("true")).position
    == Position { ..parse(line).position, is_ordinary: false }
  expect parse(with_correction(each("false", "null"))) == parse(line)
}

test "a line with any other value for correction isn't a position" {
  value = each(`"yes"`, `"true"`, `"false"`, `""`, "1", "0", "[]", "[true]", `{}`)
  expect parse(with_correction(value)) fails json.Error { path: "correction", .. }
}

test "a line that was cut short is never taken for a position" {
  expect parse(line[..each(0..line.size)]) fails json.Error { .. }
}

test "a damaged line doesn't panic" (at: u8, byte: u8) {
  var damaged = copy line.bytes
  damaged[Int(at) % line.size] = byte
  _ = parse(damaged) catch _ {}
}
