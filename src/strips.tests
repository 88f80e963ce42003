import ./samples { limits, origin, position }

// A strip's corners in whole meters, as "east,north".
fn outline(strip: Strip) -> Text {
  strip.corners
    .map(corner => {
      offset = origin.scale().offset(origin, corner)
      "{offset.east.round() + 0.0},{offset.north.round() + 0.0}"
    })
    .join(" ")
}

fn outlines(track: [Position]) -> List<Text> { along(track, limits).map(outline) }

test "a strip is as wide as the implement" {
  expect outlines([position(0, 0.0, 0.0), position(1, 0.0, 3.0)]) == ["-2,0 2,0 2,3 -2,3"]
  expect outlines([position(0, 0.0, 0.0)]).is_empty() and outlines([]).is_empty()
}

test "only lowered sections sweep, counted from the driver's left" {
  expect outlines([position(0, 0.0, 0.0, "1101"), position(1, 3.0, 0.0, "0000")])
    == ["0,2 0,0 3,0 3,2", "0,-1 0,-2 3,-2 3,-1"]
  expect outlines([position(0, 0.0, 0.0, "0000"), position(1, 3.0, 0.0, "1111")]).is_empty()
}

test "a gap of just the limit is drawn, and one that's a millisecond longer isn't" {
  first = position(0, 0.0, 0.0)
  second = position(10, 0.0, 30.0)
  expect outlines([first, second]) == ["-2,0 2,0 2,30 -2,30"]
  expect outlines([first, Position { ..second, time_ms: 10_001 }]).is_empty()
}

test "a limit that's longer than the time for a heading still joins sparse positions" {
  track = [position(0, 0.0, 0.0), position(60, 0.0, 100.0)]
  expect along(track, Limits { ..limits, max_gap_ms: 60_000 }).size == 1
}

test "no strip leads to a position where the receiver lost its fix" {
  var track = List.filled_by(5, second => position(second, 0.0, F64(second) * 3.0))
  track[2].place = Place { north: 0, east: 0 }
  expect outlines(track) == ["-2,0 2,0 2,3 -2,3", "-2,9 2,9 2,12 -2,12"]
}

test "in a bend, each strip starts where the last one ended" {
  track = List.filled_by(20, second => {
    angle = F64(second) * 0.2
    position(second, 15.0 * angle.cos(), 15.0 * angle.sin())
  })

  found = along(track, limits)
  expect found.size == 19
  for at in 1..found.size {
    expect found[at].corners[0] == found[at - 1].corners[3]
    expect found[at].corners[1] == found[at - 1].corners[2]
  }
}

test "after a sharp turn, a strip has its full width from the start" {
  expect outlines([position(0, 0.0, 0.0), position(5, 0.0, 10.0), position(10, 10.0, 10.0)])
    == ["-2,0 2,0 2,10 -2,10", "0,12 0,8 10,8 10,12"]
}

test "short steps are drawn from the first one on" {
  found = outlines(List.filled_by(9, second => position(second, 0.0, F64(second) * 0.6)))
  expect found.size == 8 and found[0] == "-2,0 2,0 2,1 -2,1"
}

test "noise doesn't make a standing machine sweep" {
  track = List.filled_by(100, at => position(at, 0.1 * F64(at).sin(), 0.1 * F64(at * 7).cos()))
  expect outlines(track).is_empty()
}

type Pause = half_limit | limit | just_over | hour

table pause_ms(pause: Pause) -> Int {
  :half_limit => 5000
  :limit      => 10_000
  :just_over  => 10_001
  :hour       => 3_600_000
}

test "a moving machine has a strip for each gap within the limit, and no other" (
  pauses: List<Pause>,
) {
  var track: List<Position> = [position(0, 0.0, 0.0)], expected = List<(Int, Int)>()
  for at, pause in pauses {
    from = track[at].time_ms
    track.push(Position { ..position(0, F64(at + 1) * 5.0, 0.0), time_ms: from + pause_ms(pause) })
    if pause is :half_limit | :limit { expected.push((from, from + pause_ms(pause))) }
  }

  expect along(track, limits).map(strip => (strip.from_ms, strip.to_ms)) == expected
}
