import ./samples { limits, origin, position, strips_of }

// A strip's corners in whole meters, as "east,north".
fn outline(strip: Strip) -> Text {
  strip.corners
    .map(corner => {
      offset = origin.scale().offset(origin, corner)
      "{offset.east.round() + 0.0},{offset.north.round() + 0.0}"
    })
    .join(" ")
}

fn outlines(track: [Position]) -> List<Text> { strips_of(track).map(outline) }

test "a strip is as wide as the implement" {
  expect outlines([position(0, 0.0, 0.0), position(1, 0.0, 3.0)]) == ["-2,0 2,0 2,3 -2,3"]
  expect outlines([position(0, 0.0, 0.0)]).is_empty() and outlines([]).is_empty()
}

test "only lowered sections sweep, counted from the driver's left" {
  expect outlines([position(0, 0.0, 0.0, "1101"), position(1, 3.0, 0.0, "0000")])
    == ["0,2 0,0 3,0 3,2", "0,-1 0,-2 3,-2 3,-1"]
  expect outlines([position(0, 0.0, 0.0, "0000"), position(1, 3.0, 0.0, "1111")]).is_empty()
}

test "a position's width holds until the next one" {
  track = [
    position(0, 0.0, 0.0),
    Position { ..position(1, 0.0, 3.0), width_mm: 8000 },
    position(2, 0.0, 6.0),
  ]
  expect outlines(track) == ["-2,0 2,0 2,3 -2,3", "-4,3 4,3 4,6 -4,6"]
}

test "a gap of just the limit is drawn, and one that's a millisecond longer isn't" {
  first = position(0, 0.0, 0.0)
  second = position(10, 0.0, 30.0)
  expect outlines([first, second]) == ["-2,0 2,0 2,30 -2,30"]
  expect outlines([first, Position { ..second, time_ms: 10_001 }]).is_empty()
}

test "a limit that's longer than the time for a heading still joins sparse positions" {
  track = [position(0, 0.0, 0.0), position(60, 0.0, 100.0)]
  expect strips_of(track, Limits { ..limits, max_gap_ms: 60_000 }).size == 1
}

test "no strip leads to a position where the receiver lost its fix" {
  var track = List.filled_by(5, second => position(second, 0.0, F64(second) * 3.0))
  track[2].place = Place { north: 0, east: 0 }
  expect outlines(track) == ["-2,0 2,0 2,3 -2,3", "-2,9 2,9 2,12 -2,12"]
}

test "in a bend, each strip starts where the last one ended" {
  track = List.filled_by(20, second => {
    angle = F64(second) * 0.2
    position(second, 15.0 * angle.cos(), 15.0 * angle.sin())
  })

  found = strips_of(track)
  expect found.size == 19
  for at in 1..found.size {
    expect found[at].corners[0] == found[at - 1].corners[3]
    expect found[at].corners[1] == found[at - 1].corners[2]
  }
}

test "after a sharp turn, a strip has its full width from the start" {
  expect outlines([position(0, 0.0, 0.0), position(5, 0.0, 10.0), position(10, 10.0, 10.0)])
    == ["-2,0 2,0 2,10 -2,10", "0,12 0,8 10,8 10,12"]
}

test "after a gap, a pass in a new direction starts square to itself" {
  track = [
    position(0, 0.0, 0.0),
    position(5, 0.0, 10.0),
    position(60, 0.0, 10.0),
    position(61, 1.0, 10.0),
    position(62, 3.0, 10.0),
  ]
  expect outlines(track)[1] == "0,12 0,8 1,8 1,12"
}

test "short steps are drawn from the first one on" {
  found = outlines(List.filled_by(9, second => position(second, 0.0, F64(second) * 0.6)))
  expect found.size == 8 and found[0] == "-2,0 2,0 2,1 -2,1"
}

test "noise doesn't make a standing machine sweep" {
  track = List.filled_by(100, at => position(at, 0.1 * F64(at).sin(), 0.1 * F64(at * 7).cos()))
  expect outlines(track).is_empty()
}

fn northward(meters: [F64]) -> List<Position> {
  List.filled_by(meters.size, second => position(second, 0.0, meters[second]))
}

test "going back less than 30 cm is wobble, and going back more is travel" {
  expect strips_of(northward([0.0, 3.0, 2.71, 3.0, 6.0])).map(it => it.to_ms) == [1000, 4000]
  expect strips_of(northward([0.0, 3.0, 2.69, 3.0, 6.0])).size == 4
}

test "backing up counts even before the machine has a heading" {
  expect strips_of(northward([0.0, 1.5, 0.5, 1.5, 3.0])).size == 4
}

test "a machine that never gets a heading keeps only so many steps" {
  var sweeper = Sweeper.new()
  expect sweeper.along(northward(List.filled_by(1000, at => F64(at % 2))), limits).is_empty()
  expect sweeper.waiting.size == bars.max_trail
}

test "wobble after backing up and lowering the sections isn't swept both ways" {
  var track = northward([10.0, 5.0, 0.0, -0.1, 3.0])
  for edit it in track[..2] { it.sections = "0" }
  found = strips_of(track)
  expect found.size == 2 and found[0].corners[0] == found[1].corners[1]
}

test "a crawl of a millimeter a second is drawn, and follows a bend" {
  track = List.filled_by(20_000, second => {
    angle = F64(second) * 0.001 / 20.0
    position(second, 20.0 - 20.0 * angle.cos(), 20.0 * angle.sin())
  })

  found = strips_of(track)
  expect outline(found[0]) == "-2,0 2,0 2,0 -2,0"
  expect outline(found[found.size - 1]) == "8,18 10,15 10,15 8,18"
  for at in 1..found.size { expect found[at].corners[0] == found[at - 1].corners[3] }
}

type Pause = half_limit | limit | just_over | hour

table pause_ms(pause: Pause) -> Int {
  :half_limit => 5000
  :limit      => 10_000
  :just_over  => 10_001
  :hour       => 3_600_000
}

test "a moving machine has a strip for each gap within the limit, and no other" (
  pauses: List<Pause>,
) {
  var track: List<Position> = [position(0, 0.0, 0.0)], expected = List<(Int, Int)>()
  for at, pause in pauses {
    from = track[at].time_ms
    track.push(Position { ..position(0, F64(at + 1) * 5.0, 0.0), time_ms: from + pause_ms(pause) })
    if pause is :half_limit | :limit { expected.push((from, from + pause_ms(pause))) }
  }

  expect strips_of(track).map(strip => (strip.from_ms, strip.to_ms)) == expected
}
