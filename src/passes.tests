// Compares the counts with what a drill really sowed, on generated drives along a line that's
// straight or bends. What's right comes from the true drive alone, and not from any strips.
import math { tau }
import random
import ./coverage { Coverage }
import ./earth { Offset }
import ./positions { Position, Report }
import ./samples { limits, one_field, origin, place, rectangle }

// Where the drill really is, in meters along the line.
data Truth { time_ms: Int, meters: F64, is_down: Bool }

// Ground that was sown in one go, however the speed changed.
data Stretch { from: F64, to: F64 }

// With a radius, the line bends right for this far from the origin, or left if the radius is
// negative. It's straight before and after.
const bend_meters = 8.0

type Drive { width: F64, facing: Offset, radius: F64? = none, every_ms: Int, truths: List<Truth> }

// How the positions err. None is more than 5 cm from the truth.
type Wobble = scattered | at_the_limit | to_and_fro | drifting

fn between(edit rng: random.Rng, low: F64, high: F64) -> F64 { low + (high - low) * rng.float() }
fn pointing(angle: F64) -> Offset { Offset { north: angle.cos(), east: angle.sin() } }

fn Drive.new(edit rng: random.Rng) -> Drive {
  turns = if rng.chance(0.3) { F64(rng.below(4)) / 4.0 } else { rng.float() }
  Drive {
    width: [12.0, 12.0, 6.0, 3.0][rng.below(4)],
    facing: pointing(turns * tau),
    every_ms: [100, 100, 200, 500, 1000][rng.below(5)],
    truths: [Truth { time_ms: 0, meters: between(edit rng, -9.0, -8.0), is_down: true }],
  }
}

// The point that's this far along the line, and the line's direction there.
fn Drive.course_at(self, meters: F64) -> (Offset, Offset) {
  radius = @radius else return (@facing.times(meters), @facing)
  bent = meters.clamp(0.0, bend_meters)
  (sin, cos) = ((bent / radius).sin(), (bent / radius).cos())
  right = @facing.turned_right()
  point = @facing.times(radius * sin).plus(right.times(radius - radius * cos))
  facing = @facing.times(cos).plus(right.times(sin))
  (point.plus(facing.times(meters - bent)), facing)
}

// How far along the line a point is, and how far from it.
fn Drive.locate(self, point: Offset) -> (F64, F64) {
  (ahead, right) = (point.dot(@facing), point.dot(@facing.turned_right()))
  radius = @radius else return (ahead, right.abs())
  if ahead <= 0.0 { return (ahead, right.abs()) }

  (exit, facing) = @course_at(bend_meters)
  beyond = point.plus(exit.times(-1.0))
  if beyond.dot(facing) >= 0.0 {
    return (bend_meters + beyond.dot(facing), beyond.dot(facing.turned_right()).abs())
  }

  outward = (radius - right) * radius / radius.abs()
  (ahead.atan2(outward) * radius.abs(), (ahead.hypot(outward) - radius.abs()).abs())
}

// A heading is that of the last 2 m, or up to 7 m with long steps. So in a bend it lags by half of
// that, and lifting the sections there leaves an end that's askew by up to this much.
fn Drive.skew(self, aside: F64) -> F64 {
  radius = @radius else return 0.0
  3.5 * aside / (radius.abs() - aside)
}

fn Drive.go(edit self, meters: F64, steps: Int, is_down: Bool) {
  @truths[@truths.size - 1].is_down = is_down
  start = @truths[@truths.size - 1]
  for step in 1..=steps {
    time_ms = start.time_ms + step * @every_ms
    @truths.push(Truth { time_ms, meters: start.meters + meters * F64(step) / F64(steps), is_down })
  }
}

// Covers the distance at some speed from `speeds`, and may stand before and after.
fn Drive.leg(edit self, edit rng: random.Rng, meters: F64, speeds: [F64], is_down: Bool) {
  step = speeds[rng.below(speeds.size)] * F64(@every_ms) / 1000.0
  if rng.chance(0.4) { @go(0.0, rng.between(1, 250), rng.chance(0.8)) }
  @go(meters, (meters.abs() / step).ceil().to_int() else panic("it moves"), is_down)
  if rng.chance(0.4) { @go(0.0, rng.between(1, 250), rng.chance(0.8)) }
}

// Goes on with the drill down, but sends nothing for longer than the limit.
fn Drive.fall_silent(edit self, meters: F64) {
  @go(meters, 1, true)
  @truths[@truths.size - 1].time_ms += limits.max_gap_ms
}

// No position can tell wobble from a few centimeters of real travel. So a pause at a stop, with the
// sections lifted or the machine silent, may or may not end a stretch, and this gives it either
// way.
fn Drive.stretches(self, does_pause_end: Bool) -> List<Stretch> {
  var found = List<Stretch>(), is_ended = false
  for at in 1..@truths.size {
    (from, to) = (@truths[at - 1].meters, @truths[at].meters)
    if @is_silent_before(at) or not @truths[at - 1].is_down {
      is_ended = is_ended or does_pause_end or from != to
    } else if not is_ended
        and found.last() is some(last)
        and (from - last.from) * (to - from) >= 0.0 {
      found[found.size - 1].to = to
    } else {
      found.push(Stretch { from, to })
      is_ended = false
    }
  }

  found
}

// The drive, with the drill lifted wherever it got less than this far between two silences.
fn Drive.without_runs_under(self, meters: F64) -> Drive {
  var drive = copy self, start = 0
  for end in 1..=@truths.size {
    if end < @truths.size and not @is_silent_before(end) { continue }

    if @truths[start..end].all(it => (it.meters - @truths[start].meters).abs() < meters) {
      for edit truth in drive.truths[start..end] { truth.is_down = false }
    }

    start = end
  }

  drive
}

fn Drive.is_silent_before(self, at: Int) -> Bool {
  @truths[at].time_ms - @truths[at - 1].time_ms > limits.max_gap_ms
}

// How far inside the stretch a point is. Outside, it's negative.
fn Stretch.depth(self, meters: F64) -> F64 {
  min(meters - min(@from, @to), max(@from, @to) - meters)
}

fn Drive.reports(self, edit rng: random.Rng, wobble: Wobble?) -> List<Report> {
  phase = rng.float() * tau
  width_mm = (@width * 1000.0).to_int() else panic("it's at most 12 m")
  List.filled_by(@truths.size, at => {
    error = match wobble {
      none => pointing(0.0).times(0.0)
      some(:scattered) => pointing(rng.float() * tau).times(0.05 * rng.float())
      some(:at_the_limit) => pointing(rng.float() * tau).times(0.05)
      some(:to_and_fro) => pointing(phase).times(if at % 2 == 0 { 0.05 } else { -0.05 })
      some(:drifting) => pointing(phase + F64(at) * 0.2).times(0.05)
    }

    truth = @truths[at]
    (real, _) = @course_at(truth.meters)
    position = Position {
      time_ms: truth.time_ms,
      place: place(real.east + error.east, real.north + error.north),
      width_mm: i32(width_mm),
      sections: if truth.is_down { "1" } else { "0" },
    }

    Report { machine: "ann", position }
  })
}

// Sends the drive in shuffled uploads, some twice. Only a cell that's within these distances of a
// stretch's sides or ends may go either way, and even there the stretch counts at most once,
// unless it may overlap.
fn Drive.expect_counts(
  self,
  edit rng: random.Rng,
  wobble: Wobble?,
  at_sides: F64,
  at_ends: F64,
  may_overlap: Bool = false,
) {
  reports = @reports(edit rng, wobble)
  var uploads = reports.chunks(rng.between(1, 3) + reports.size / 8).map(upload => copy upload)
  uploads.append(rng.sample(uploads, 2))
  rng.shuffle(edit uploads)

  // It's a hair under 28 m each way, so that the grid has no cells outside the field.
  field = one_field(rectangle(-14.0, -13.99, 13.99, 14.0), cell_meters: 0.25)
  var all = Coverage.new(field.parsed())
  for upload in uploads { all.add(upload) }

  // A run of under 2 m has no heading, and isn't drawn. Wobble at its two ends blurs that limit.
  blur = if wobble is none { 0.002 } else { 0.102 }
  broken = @without_runs_under(2.0 + blur).stretches(does_pause_end: true)
  joined = @without_runs_under(2.0 - blur).stretches(does_pause_end: false)
  grid = all.maps[0].field.grid
  scale = origin.scale()
  for row in 0..grid.rows {
    for column, count in all.maps[0].row(row) {
      cell = scale.offset(origin, grid.place(F64(column) + 0.5, F64(row) + 0.5))
      (meters, aside) = @locate(cell)
      depth = @width / 2.0 - aside
      least = broken.count(it => depth > at_sides and it.depth(meters) > at_ends + @skew(aside))
      most = joined.count(it => depth > -at_sides and it.depth(meters) > -at_ends)
      expect least <= count and (count <= most or (may_overlap and most > 0))
    }
  }
}

const any_speed = [0.02, 0.05, 0.12, 0.3, 1.0, 2.5, 5.0]

test "a straight pass counts once, however it drives, creeps, stands and wobbles" (
  seed: u64,
  wobble: Wobble?,
) {
  var rng = random.new(seed), drive = Drive.new(edit rng)
  for _ in 0..5 {
    drive.leg(edit rng, between(edit rng, 0.5, 3.0), any_speed, rng.chance(0.9))
  }

  drive.expect_counts(edit rng, wobble, at_sides: 0.07, at_ends: 0.4)
}

test "ground that's gone over again after backing up counts each time" (
  seed: u64,
  wobble: Wobble?,
) {
  var rng = random.new(seed), drive = Drive.new(edit rng)
  drive.leg(edit rng, 8.0, any_speed[2..], true)
  for _ in 0..2 {
    drive.leg(edit rng, -between(edit rng, 0.5, 4.0), any_speed[1..], rng.chance(0.5))
    drive.leg(edit rng, between(edit rng, 1.0, 4.0), any_speed[1..], true)
  }

  drive.expect_counts(edit rng, wobble, at_sides: 0.07, at_ends: 0.4)
}

test "without wobble, a pass starts and ends just where the sections are lowered and lifted" (
  seed: u64,
) {
  var rng = random.new(seed), drive = Drive.new(edit rng)
  for _ in 0..5 {
    drive.leg(edit rng, between(edit rng, 0.5, 3.0), any_speed[3..], rng.chance(0.6))
  }

  drive.expect_counts(edit rng, none, at_sides: 0.002, at_ends: 0.002)
}

test "a silence adds no pass, and nothing is drawn across it" (seed: u64, wobble: Wobble?) {
  var rng = random.new(seed), drive = Drive.new(edit rng)
  for _ in 0..4 {
    drive.leg(edit rng, between(edit rng, 2.2, 3.0), any_speed[3..], true)
    for _ in 0..rng.between(1, 2) {
      drive.fall_silent([0.0, 0.0, 0.0, 0.1, 0.25, 1.0][rng.below(6)])
    }
  }

  (at_sides, at_ends) = if wobble is none { (0.002, 0.002) } else { (0.07, 0.4) }
  drive.expect_counts(edit rng, wobble, at_sides, at_ends)
}

test "a run of under 2 m between silences isn't drawn, and a longer one is" (
  seed: u64,
  wobble: Wobble?,
) {
  var rng = random.new(seed), drive = Drive.new(edit rng)
  for _ in 0..5 {
    meters = [0.1, 0.25, 1.0, 1.85, 1.99, 2.01, 2.15, 2.5][rng.below(8)]
    drive.leg(edit rng, meters / 2.0, any_speed, rng.chance(0.8))
    drive.leg(edit rng, meters / 2.0, any_speed, rng.chance(0.8))
    drive.fall_silent([0.0, 0.0, 0.1, 0.25, 1.0][rng.below(5)])
  }

  drive.expect_counts(edit rng, wobble, at_sides: 0.07, at_ends: 0.4)
}

// Drives, creeps and stands on the way into a bend, round it and out.
fn Drive.round_a_bend(edit rng: random.Rng, radii: [F64]) -> Drive {
  var drive = Drive.new(edit rng)
  drive.radius = radii[rng.below(radii.size)] * if rng.chance(0.5) { 1.0 } else { -1.0 }
  drive.leg(edit rng, 7.0, any_speed[4..], true)
  for _ in 0..5 {
    drive.leg(edit rng, between(edit rng, 1.5, 3.0), any_speed, true)
  }

  drive.leg(edit rng, 10.0, any_speed[4..], true)
  drive
}

test "a bend of 25 m radius or more counts once, however it wobbles" (seed: u64, wobble: Wobble?) {
  var rng = random.new(seed)
  drive = Drive.round_a_bend(edit rng, [25.0, 25.0, 40.0, 100.0])
  drive.expect_counts(edit rng, wobble, at_sides: 0.2, at_ends: 0.4)
}

test "at a steady speed and without wobble, a bend of 15 m radius or more counts once" (seed: u64) {
  var rng = random.new(seed), drive = Drive.new(edit rng)
  drive.radius = [15.0, -15.0, 18.0, -22.0][rng.below(4)]
  drive.leg(edit rng, 28.0, any_speed[1..], true)
  drive.expect_counts(edit rng, none, at_sides: 0.4, at_ends: 0.4)
}

// Once the heading has changed by 11.5 degrees in 2 m, the bar follows it at once. Wobble, a change
// of speed or catching up after a crawl can then swing an end of it back.
test "a tighter bend may add passes, but leaves no crack and stays on the pass" (
  seed: u64,
  wobble: Wobble?,
) {
  var rng = random.new(seed)
  drive = Drive.round_a_bend(edit rng, [10.0, 10.0, 12.0, 18.0])
  drive.expect_counts(edit rng, wobble, at_sides: 0.4, at_ends: 0.4, may_overlap: true)
}
