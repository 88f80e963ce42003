// Compares the counts with what a drill really sowed, on generated drives along a straight line.
// What's right comes from the true drive alone, and not from any strips.
import math { tau }
import random
import ./coverage { Coverage }
import ./earth { Offset }
import ./farm
import ./positions { Position, Report }
import ./samples { limits, origin, place, rectangle }

// Where the drill really is, in meters along the line.
data Truth { time_ms: Int, meters: F64, is_down: Bool }

// Ground that was sown in one go, however the speed changed.
data Stretch { from: F64, to: F64 }

type Drive { width: F64, facing: Offset, every_ms: Int, truths: List<Truth> }

// How the positions err. None is more than 5 cm from the truth.
type Wobble = scattered | at_the_limit | to_and_fro | drifting

fn between(edit rng: random.Rng, low: F64, high: F64) -> F64 { low + (high - low) * rng.float() }
fn pointing(angle: F64) -> Offset { Offset { north: angle.cos(), east: angle.sin() } }

fn Drive.new(edit rng: random.Rng) -> Drive {
  turns = if rng.chance(0.3) { F64(rng.below(4)) / 4.0 } else { rng.float() }
  Drive {
    width: [12.0, 12.0, 6.0, 3.0][rng.below(4)],
    facing: pointing(turns * tau),
    every_ms: [100, 100, 200, 500, 1000][rng.below(5)],
    truths: [Truth { time_ms: 0, meters: between(edit rng, -9.0, -8.0), is_down: true }],
  }
}

fn Drive.go(edit self, meters: F64, steps: Int, is_down: Bool) {
  @truths[@truths.size - 1].is_down = is_down
  start = @truths[@truths.size - 1]
  for step in 1..=steps {
    time_ms = start.time_ms + step * @every_ms
    @truths.push(Truth { time_ms, meters: start.meters + meters * F64(step) / F64(steps), is_down })
  }
}

// Covers the distance at some speed from `speeds`, and may stand before and after.
fn Drive.leg(edit self, edit rng: random.Rng, meters: F64, speeds: [F64], is_down: Bool) {
  step = speeds[rng.below(speeds.size)] * F64(@every_ms) / 1000.0
  if rng.chance(0.4) { @go(0.0, rng.between(1, 250), rng.chance(0.8)) }
  @go(meters, (meters.abs() / step).ceil().to_int() else panic("it moves"), is_down)
  if rng.chance(0.4) { @go(0.0, rng.between(1, 250), rng.chance(0.8)) }
}

// Goes on with the drill down, but sends nothing for longer than the limit.
fn Drive.fall_silent(edit self, meters: F64) {
  @go(meters, 1, true)
  @truths[@truths.size - 1].time_ms += limits.max_gap_ms
}

// No position can tell wobble from a few centimeters of real travel. So a pause at a stop, with the
// sections lifted or the machine silent, may or may not end a stretch, and this gives it either
// way.
fn Drive.stretches(self, does_pause_end: Bool) -> List<Stretch> {
  var found = List<Stretch>(), is_ended = false
  for at in 1..@truths.size {
    (from, to) = (@truths[at - 1].meters, @truths[at].meters)
    if @is_silent_before(at) or not @truths[at - 1].is_down {
      is_ended = is_ended or does_pause_end or from != to
    } else if not is_ended
        and found.last() is some(last)
        and (from - last.from) * (to - from) >= 0.0 {
      found[found.size - 1].to = to
    } else {
      found.push(Stretch { from, to })
      is_ended = false
    }
  }

  found
}

// The drive, with the drill lifted wherever it got less than this far between two silences.
fn Drive.without_runs_under(self, meters: F64) -> Drive {
  var drive = copy self, start = 0
  for end in 1..=@truths.size {
    if end < @truths.size and not @is_silent_before(end) { continue }

    if @truths[start..end].all(it => (it.meters - @truths[start].meters).abs() < meters) {
      for edit truth in drive.truths[start..end] { truth.is_down = false }
    }

    start = end
  }

  drive
}

fn Drive.is_silent_before(self, at: Int) -> Bool {
  @truths[at].time_ms - @truths[at - 1].time_ms > limits.max_gap_ms
}

// How far inside the stretch a point is. Outside, it's negative.
fn Stretch.depth(self, meters: F64) -> F64 {
  min(meters - min(@from, @to), max(@from, @to) - meters)
}

fn Drive.reports(self, edit rng: random.Rng, wobble: Wobble?) -> List<Report> {
  phase = rng.float() * tau
  width_mm = (@width * 1000.0).to_int() else panic("it's at most 12 m")
  List.filled_by(@truths.size, at => {
    error = match wobble {
      none => pointing(0.0).times(0.0)
      some(:scattered) => pointing(rng.float() * tau).times(0.05 * rng.float())
      some(:at_the_limit) => pointing(rng.float() * tau).times(0.05)
      some(:to_and_fro) => pointing(phase).times(if at % 2 == 0 { 0.05 } else { -0.05 })
      some(:drifting) => pointing(phase + F64(at) * 0.2).times(0.05)
    }

    truth = @truths[at]
    real = @facing.times(truth.meters)
    position = Position {
      time_ms: truth.time_ms,
      place: place(real.east + error.east, real.north + error.north),
      width_mm,
      sections: if truth.is_down { "1" } else { "0" },
    }

    Report { machine: "ann", position }
  })
}

// Sends the drive in shuffled uploads, some twice. Only a cell that's within these distances of a
// stretch's sides or ends may go either way, and even there the stretch counts at most once.
fn Drive.expect_counts(self, edit rng: random.Rng, wobble: Wobble?, at_sides: F64, at_ends: F64) {
  reports = @reports(edit rng, wobble)
  var uploads = reports.chunks(rng.between(1, 3) + reports.size / 8).map(upload => copy upload)
  uploads.append(rng.sample(uploads, 2))
  rng.shuffle(edit uploads)

  field = "\{\"name\":\"home\",\"boundary\":{rectangle(-14.0, -14.0, 14.0, 14.0)}}"
  var all = Coverage.new(farm.parse("\{\"cell_meters\":0.25,\"fields\":[{field}]}"))
  for upload in uploads { all.add(upload) }

  // A run of under 2 m has no heading, and isn't drawn. Wobble at its two ends blurs that limit.
  blur = if wobble is none { 0.002 } else { 0.102 }
  broken = @without_runs_under(2.0 + blur).stretches(does_pause_end: true)
  joined = @without_runs_under(2.0 - blur).stretches(does_pause_end: false)
  grid = all.maps[0].field.grid
  scale = origin.scale()
  for row in 0..grid.rows {
    for column, count in all.maps[0].row(row) {
      cell = scale.offset(origin, grid.place(F64(column) + 0.5, F64(row) + 0.5))
      meters = cell.dot(@facing)
      depth = @width / 2.0 - cell.dot(@facing.turned_right()).abs()
      least = broken.count(it => depth > at_sides and it.depth(meters) > at_ends)
      most = joined.count(it => depth > -at_sides and it.depth(meters) > -at_ends)
      expect least <= count <= most
    }
  }
}

const any_speed = [0.02, 0.05, 0.12, 0.3, 1.0, 2.5, 5.0]

test "a straight pass counts once, however it drives, creeps, stands and wobbles" (
  seed: u64,
  wobble: Wobble?,
) {
  var rng = random.new(seed), drive = Drive.new(edit rng)
  for _ in 0..5 {
    drive.leg(edit rng, between(edit rng, 0.5, 3.0), any_speed, rng.chance(0.9))
  }

  drive.expect_counts(edit rng, wobble, at_sides: 0.07, at_ends: 0.4)
}

test "ground that's gone over again after backing up counts each time" (
  seed: u64,
  wobble: Wobble?,
) {
  var rng = random.new(seed), drive = Drive.new(edit rng)
  drive.leg(edit rng, 8.0, any_speed[2..], true)
  for _ in 0..2 {
    drive.leg(edit rng, -between(edit rng, 0.5, 4.0), any_speed[1..], rng.chance(0.5))
    drive.leg(edit rng, between(edit rng, 1.0, 4.0), any_speed[1..], true)
  }

  drive.expect_counts(edit rng, wobble, at_sides: 0.07, at_ends: 0.4)
}

test "without wobble, a pass starts and ends just where the sections are lowered and lifted" (
  seed: u64,
) {
  var rng = random.new(seed), drive = Drive.new(edit rng)
  for _ in 0..5 {
    drive.leg(edit rng, between(edit rng, 0.5, 3.0), any_speed[3..], rng.chance(0.6))
  }

  drive.expect_counts(edit rng, none, at_sides: 0.002, at_ends: 0.002)
}

test "a silence adds no pass, and nothing is drawn across it" (seed: u64, wobble: Wobble?) {
  var rng = random.new(seed), drive = Drive.new(edit rng)
  for _ in 0..4 {
    drive.leg(edit rng, between(edit rng, 2.2, 3.0), any_speed[3..], true)
    for _ in 0..rng.between(1, 2) {
      drive.fall_silent([0.0, 0.0, 0.0, 0.1, 0.25, 1.0][rng.below(6)])
    }
  }

  (at_sides, at_ends) = if wobble is none { (0.002, 0.002) } else { (0.07, 0.4) }
  drive.expect_counts(edit rng, wobble, at_sides, at_ends)
}

test "a run of under 2 m between silences isn't drawn, and a longer one is" (
  seed: u64,
  wobble: Wobble?,
) {
  var rng = random.new(seed), drive = Drive.new(edit rng)
  for _ in 0..5 {
    meters = [0.1, 0.25, 1.0, 1.85, 1.99, 2.01, 2.15, 2.5][rng.below(8)]
    drive.leg(edit rng, meters / 2.0, any_speed, rng.chance(0.8))
    drive.leg(edit rng, meters / 2.0, any_speed, rng.chance(0.8))
    drive.fall_silent([0.0, 0.0, 0.1, 0.25, 1.0][rng.below(5)])
  }

  drive.expect_counts(edit rng, wobble, at_sides: 0.07, at_ends: 0.4)
}
