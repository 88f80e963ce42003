import random
import ./samples { as_corrections, limits, position, strips_of }

fn north_at(second: Int) -> Report {
  Report { machine: "ann", position: position(second, 0.0, F64(second) * 3.0) }
}

fn summary(changes: [Change]) -> Text {
  changes.map(it => "{it.action.name} {it.strip.from_ms / 1000}-{it.strip.to_ms / 1000}").join(", ")
}

test "a late position replaces the strip that was drawn past it" {
  var tracks = Tracks.new(limits)
  expect summary(tracks.add([north_at(0), north_at(4)])) == "draw 0-4"
  expect summary(tracks.add([north_at(1)])) == "erase 0-4, draw 0-1, draw 1-4"
}

test "a late position closes a gap that was too long" {
  var tracks = Tracks.new(limits)
  expect tracks.add([north_at(0), north_at(20)]).is_empty()
  expect summary(tracks.add([north_at(10)])) == "draw 0-10, draw 10-20"
}

test "resent positions change nothing" {
  var tracks = Tracks.new(limits)
  expect summary(tracks.add([north_at(0), north_at(1), north_at(0), north_at(1)])) == "draw 0-1"
  expect tracks.add([north_at(1), north_at(0)]).is_empty()
}

test "a batch that's partly resent draws only what's new" {
  var tracks = Tracks.new(limits)
  expect summary(tracks.add([north_at(0), north_at(1)])) == "draw 0-1"
  expect summary(tracks.add([north_at(1), north_at(2), north_at(0)])) == "draw 1-2"
}

test "of two positions for one time, the southernmost is kept, then the westernmost, and so on" {
  kept = position(0, 0.0, 0.0, "10")
  other = each(
    Position { ..position(0, -0.1, 0.1, "01"), width_mm: 3000 },
    Position { ..position(0, 0.1, 0.0, "01"), width_mm: 3000 },
    Position { ..kept, width_mm: 5000, sections: "01" },
    Position { ..kept, sections: "11" },
  )

  var tracks = Tracks.new(limits)
  for it in each([kept, other], [other, kept]) {
    _ = tracks.add([Report { machine: "ann", position: it }])
  }

  expect tracks.by_machine["ann"].by_time.values() == [kept]
}

// Ann's track after these have come, in one batch and also one at a time.
fn kept_of(sent: [Position]) -> List<Position> {
  var tracks = Tracks.new(limits)
  for batch in sent.chunks(each(1, sent.size)) {
    _ = tracks.add(batch.map(it => Report { machine: "ann", position: it }))
  }

  tracks.by_machine["ann"].by_time.values()
}

test "a correction is kept over an ordinary line, even one that's later or sent again" {
  wrong = position(0, 0.0, 0.0, "10")
  values = each(
    position(0, 0.0, each(-0.1, 0.1), "10"),
    position(0, each(-0.1, 0.1), 0.0, "10"),
    Position { ..wrong, width_mm: each(3000, 6000), sections: each("0", "111") },
  )

  right = Position { ..values, is_ordinary: false }
  expect kept_of(each([wrong, right], [right, wrong], [wrong, right, wrong])) == [right]
}

test "a correction that only confirms a position draws nothing, but holds it against a later line" {
  var tracks = Tracks.new(limits)
  expect summary(tracks.add([north_at(0), north_at(1)])) == "draw 0-1"
  expect tracks.add(as_corrections([north_at(0), north_at(1)])).is_empty()
  expect tracks.add([Report { machine: "ann", position: position(0, 0.0, -1.0) }]).is_empty()
}

test "of two corrections for one time, the one that sorts first is kept, whichever came last" {
  narrow = Position { ..position(0, 0.0, 0.0), is_ordinary: false }
  wide = Position { ..narrow, width_mm: 6000 }
  expect kept_of(each([narrow, wide], [wide, narrow], [narrow, wide, narrow])) == [narrow]
}

test "a correction leaves another machine's position for that time alone" {
  var tracks = Tracks.new(limits)
  expect summary(tracks.add([north_at(0), north_at(1)])) == "draw 0-1"
  other = Report { machine: "bo", position: position(0, 5.0, 0.0) }
  expect tracks.add(as_corrections([other])).is_empty()
}

test "two machines' positions are never joined" {
  var tracks = Tracks.new(limits)
  expect tracks.add([north_at(0), Report { ..north_at(1), machine: "bo" }]).is_empty()
}

// Makes the changes, none of which may draw a strip twice or erase one that isn't there.
fn apply(edit standing: Set<Strip>, changes: [Change]) {
  for change in changes {
    match change.action {
      :draw => expect standing.add(change.strip)
      :erase => expect standing.swap_remove(change.strip)
    }
  }
}

// A drive that winds, crawls, stands and falls silent.
fn winding(edit rng: random.Rng, gap_seconds: Int) -> List<Position> {
  var drive = List<Position>(), second = 0, east = 0.0, north = 0.0, angle = 0.0, step = 0.0
  for _ in 0..80 {
    if rng.below(8) == 0 { step = [0.0, 0.15, 0.7, 1.2, 3.0, 100.0][rng.below(6)] }
    second += [1, 1, 2, 5, gap_seconds, gap_seconds, gap_seconds + 1][rng.below(7)]
    angle += (rng.float() - 0.5) * 0.8
    east += step * angle.sin()
    north += step * angle.cos()
    drive.push(position(second, east, north, ["11", "11", "01", "00"][rng.below(4)]))
  }

  drive
}

// A drive with wobble, whose stops and crawls last for many periods, and which sometimes backs up.
fn halting(edit rng: random.Rng, gap_seconds: Int) -> List<Position> {
  var drive = List<Position>(), second = 0, north = 0.0, step = 0.0
  for _ in 0..300 {
    if rng.below(40) == 0 { step = [0.0, 0.0, 0.005, 0.05, 0.3, -0.2][rng.below(6)] }
    second += if rng.below(100) == 0 { gap_seconds + 1 } else { 1 }
    north += step
    sections = ["11", "11", "01", "00"][rng.below(4)]
    drive.push(position(second, 0.1 * rng.float(), north + 0.1 * rng.float(), sections))
  }

  drive
}

test "any order of uploads, with resends and conflicts, leaves the whole track's strips" (
  seed: u64,
) {
  var rng = random.new(seed)
  gap_seconds = [2, 10, 15, 40][rng.below(4)]
  rules = Limits { ..limits, max_gap_ms: gap_seconds * 1000 }
  drive = if each(false, true) {
    halting(edit rng, gap_seconds)
  } else {
    winding(edit rng, gap_seconds)
  }

  var sent = copy drive
  for original in drive {
    if rng.below(4) == 0 { sent.push(original) }
    if rng.below(4) == 0 {
      var farther_north = copy original
      farther_north.place.north += 9000
      sent.push(farther_north)
    }
  }

  rng.shuffle(edit sent)
  var tracks = Tracks.new(rules), standing = Set<Strip>()
  for upload in sent.chunks(1 + rng.below(6)) {
    apply(edit standing, tracks.add(upload.map(it => Report { machine: "ann", position: it })))
  }

  expect standing == Set.of(strips_of(drive, rules))
}

test "a drive that's been corrected has the strips and undrawn steps of the right one" (seed: u64) {
  var rng = random.new(seed)
  right = if each(false, true) { halting(edit rng, 10) } else { winding(edit rng, 10) }
  reports = right.map(it => Report { machine: "ann", position: it })
  sent = samples.with_mistakes_corrected(edit rng, reports)

  var tracks = Tracks.new(limits), standing = Set<Strip>(), plain = Tracks.new(limits)
  for upload in sent.chunks(1 + rng.below(20)) { apply(edit standing, tracks.add(upload)) }
  _ = plain.add(reports)
  expect standing == Set.of(strips_of(right)) and tracks.sweep("ann") == strips_of(right)
  expect tracks.warnings() == plain.warnings()
}
