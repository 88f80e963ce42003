// Bare ground at any angle to the grid, with any cells and limit. A scene is laid out in meters
// across a strip and along it, from the strip's middle, and is then turned.
import random
import ./coverage { Coverage }
import ./positions { Position, Report }
import ./samples { Corners, FarmFile, one_field, place, rectangle, ring }
import ./surveys { Ground, Survey }

data Scene { cell: F64, limit: F64, angle: F64 }

// A rectangle, before it's turned.
data Area { left: F64, right: F64, back: F64, front: F64 }

// A cell of the field, and where its center was before the scene was turned.
data Cell { ground: Ground, across: F64, along: F64 }

// With a limit of fewer cells, a sharp tip and a short strip can be the very same cells.
const cells_to_see_a_tip = 4.0

// Every eighth of a right angle comes up often, since those are the hardest for a grid.
fn any_scene(edit rng: random.Rng, least_cells: F64 = 2.0) -> Scene {
  cell = [0.2, 0.5, 1.0][rng.below(3)]
  degrees = if rng.chance(0.3) { F64(rng.below(32)) * 11.25 } else { rng.float() * 360.0 }
  Scene { cell, limit: cell * (least_cells + 12.0 * rng.float()), angle: degrees.to_radians() }
}

// A strip that's nearer to the limit than this may go either way.
fn Scene.margin(self) -> F64 { @cell + @limit / 10.0 + 0.002 }

fn Scene.well_within(self, edit rng: random.Rng) -> F64 {
  (@limit - @margin()) * if rng.chance(0.5) { 1.0 } else { 0.2 + 0.8 * rng.float() }
}

fn Scene.well_over(self, edit rng: random.Rng) -> F64 {
  (@limit + @margin()) * if rng.chance(0.5) { 1.0 } else { 1.0 + rng.float() }
}

// Returns meters east and north.
fn Scene.turned(self, across: F64, along: F64) -> (F64, F64) {
  (across * @angle.cos() + along * @angle.sin(), along * @angle.cos() - across * @angle.sin())
}

fn Scene.ring(self, corners: [(F64, F64)]) -> Corners {
  ring(corners.map(((across, along)) => @turned(across, along)))
}

fn Scene.outline(self, it: Area) -> Corners {
  @ring([(it.left, it.back), (it.left, it.front), (it.right, it.front), (it.right, it.back)])
}

// Surveys a field in which each of these areas has been sown in one pass.
fn Scene.survey(self, boundary: Corners, sown: [Area]) -> List<Cell> {
  field = one_field(boundary, cell_meters: @cell)
  settings = FarmFile { ..field, missed_strip_meters: @limit, max_gap_seconds: 60.0 }.parsed()
  var all = Coverage.new(settings)
  for at, area in sown {
    all.add([(0, area.back), (60_000, area.front)].map(((time_ms, along)) => {
      (east, north) = @turned((area.left + area.right) / 2.0, along)
      width_mm = ((area.right - area.left) * 1000.0).round().to_int() else panic("it's small")
      position = Position {
        time_ms,
        place: place(east, north),
        width_mm: i32(width_mm),
        sections: "1",
      }

      Report { machine: "{at}", position }
    }))
  }

  grid = settings.fields[0].grid
  corner = grid.scale.offset(samples.origin, grid.northwest)
  back = Scene { ..self, angle: -@angle }
  var cells = List<Cell>()
  for run in Survey.of(all.maps[0], settings.missed_strip_meters).rows.flatten() {
    if run.ground is not :missed | :unsown { continue }
    north = corner.north - (F64(run.row) + 0.5) * @cell
    for column in run.from..run.to {
      (across, along) = back.turned(corner.east + (F64(column) + 0.5) * @cell, north)
      cells.push(Cell { ground: run.ground, across, along })
    }
  }

  cells
}

// What a strip ends at. A slanted boundary meets it at 25 to 90 degrees.
type End = boundary | slanted_boundary | sown_ground

// The bare cells of a field that's all sown, but for one strip.
fn Scene.one_strip(self, width: F64, length: F64, end: End, edit rng: random.Rng) -> List<Cell> {
  (half, edge, last) = (width / 2.0, width / 2.0 + 3.0 * @cell, length / 2.0)
  far = last + 6.0 * edge + 5.0
  var sown: List<Area> = [
    Area { left: -edge - 1.0, right: -half, back: -far, front: far },
    Area { left: half, right: edge + 1.0, back: -far, front: far },
  ]

  match end {
    :boundary =>
      @survey(@outline(Area { left: -edge, right: edge, back: -last, front: last }), sown)
    :slanted_boundary => {
      [a, b] = List.filled_by(2, _ => edge * (rng.float() * 130.0 - 65.0).to_radians().tan())
        else panic("it has two")
      corners = [
        (-edge, -last - a.abs() - a),
        (-edge, last + b.abs() + b),
        (edge, last + b.abs() - b),
        (edge, -last - a.abs() + a),
      ]

      @survey(@ring(corners), sown)
    }
    :sown_ground => {
      sown.push(Area { left: -edge, right: edge, back: -far, front: -last })
      sown.push(Area { left: -edge, right: edge, back: last, front: far })
      beyond = last + 3.0 * @cell
      @survey(@outline(Area { left: -edge, right: edge, back: -beyond, front: beyond }), sown)
    }
  }
}

test "all of a strip that's well within the limit is missed, whichever way it runs" (
  seed: u64,
  end: End,
) {
  var rng = random.new(seed)
  scene = any_scene(edit rng)
  (width, length) = (scene.well_within(edit rng), scene.limit * (2.0 + 4.0 * rng.float()))
  bare = scene.one_strip(width, length, end, edit rng)
  expect bare.count(cell => cell.ground is :unsown) == 0
  expect width < 1.5 * scene.cell or not bare.is_empty()
}

test "none of a strip that's well over the limit is missed, whichever way it runs" (
  seed: u64,
  end: End,
) {
  var rng = random.new(seed)
  scene = any_scene(edit rng, if end is :slanted_boundary { cells_to_see_a_tip } else { 2.0 })
  (width, length) = (scene.well_over(edit rng), scene.limit * (2.0 + 4.0 * rng.float()))
  bare = scene.one_strip(width, length, end, edit rng)
  expect not bare.is_empty()
  for cell in bare {
    // Where a sharp tip is thinner than a cell, a speck can be cut off from the rest.
    if end is :slanted_boundary and cell.across.abs() > width / 2.0 - scene.cell { continue }
    expect cell.ground is :unsown
  }
}

// The strip lies between two passes or along the boundary, and its sides may end apart.
test "a strip that opens onto wide ground is missed, and that ground isn't" (
  seed: u64,
  is_at_the_edge: Bool,
) {
  var rng = random.new(seed)
  scene = any_scene(edit rng)
  (half, limit) = (scene.well_within(edit rng) / 2.0, scene.limit)
  (edge, last) = (half + 2.0 * limit, max(3.0 * limit, 20.0 * scene.cell))
  field = Area {
    left: if is_at_the_edge { -half } else { -edge },
    right: edge,
    back: -last,
    front: 2.0 * last,
  }

  bare = scene.survey(
    scene.outline(field),
    [
      Area { left: -edge - 1.0, right: -half, back: -last - 2.0, front: limit * rng.float() },
      Area { left: half, right: edge + 1.0, back: -last - 2.0, front: 0.0 },
    ].filter(area => area.right > field.left),
  )

  end_meters = limit + 4.0 * scene.cell
  for cell in bare {
    if -last + end_meters < cell.along < -end_meters { expect cell.ground is :missed }
    if cell.along > limit or cell.across.abs() > limit { expect cell.ground is :unsown }
  }
}

// Ground that widens from a point, between the boundary and a pass.
test "a tip of wide ground is a strip if it's slender, and a corner if it's blunt" (
  seed: u64,
  is_slender: Bool,
) {
  var rng = random.new(seed)
  scene = any_scene(edit rng, cells_to_see_a_tip)
  degrees = if is_slender { 4.0 + 3.0 * rng.float() } else { 25.0 + 55.0 * rng.float() }
  (width, slope) = (2.0 * scene.limit + 4.0 * scene.cell, degrees.to_radians().tan())
  (length, edge) = (width / slope, 3.0 * scene.cell)
  field = scene.ring([(-edge, 0.0), (-edge, length), (width, length), (0.0, 0.0)])
  pass = Area { left: -edge - 1.0, right: 0.0, back: -2.0, front: length + 2.0 }
  for cell in scene.survey(field, [pass]) {
    across = cell.along * slope
    if across < scene.cell { continue }  // The cells there may be specks on their own.
    if is_slender and across < scene.limit - scene.margin() { expect cell.ground is :missed }

    if not is_slender or across > scene.limit * 1.1 + scene.margin() {
      expect cell.ground is :unsown
    }
  }
}

// Bare ground is missed if it's narrow along its row or its column, and has sown ground at an end.
// But a patch that fits in a square of the limit and touches unsown ground is only a corner.
fn square_model(ground: Map<(Int, Int), Ground>, limit: Int) -> Set<(Int, Int)> {
  var narrow = Set<(Int, Int)>()
  for (x, y), it in ground {
    if it is not :unsown { continue }
    for (east, north) in [(1, 0), (0, 1)] {
      var back = 0, on = 0
      while ground.get((x + back * east, y + back * north)) == :unsown { back -= 1 }
      while ground.get((x + on * east, y + on * north)) == :unsown { on += 1 }
      is_by_sown = [back, on].any(n => ground.has((x + n * east, y + n * north)))
      if on - back - 1 <= limit and is_by_sown { narrow.add((x, y)) }
    }
  }

  var missed = Set<(Int, Int)>(), seen = Set<(Int, Int)>()
  for first in narrow {
    if not seen.add(first) { continue }
    var patch: List<(Int, Int)> = [first], next = 0, is_open = false
    while next < patch.size {
      for n in 0..9 {
        near = (patch[next].0 + n % 3 - 1, patch[next].1 + n / 3 - 1)
        if not narrow.has(near) and ground.get(near) == :unsown { is_open = true }
        if narrow.has(near) and seen.add(near) { patch.push(near) }
      }

      next += 1
    }

    is_long = [patch.map(it => it.0).sorted(), patch.map(it => it.1).sorted()].any(
      it => it[it.size - 1] - it[0] >= limit
    )
    if is_long or not is_open { missed.extend(patch) }
  }

  missed
}

// The passes leave strips that cross, bend, change their width and open onto wide ground.
test "ground that lies square to the grid is measured along its rows and columns alone" (
  seed: u64,
) {
  var rng = random.new(seed), sown = List<Area>()
  limit = rng.between(3, 16)
  scene = Scene { cell: 1.0, limit: F64(limit), angle: 0.0 }
  for _ in 0..rng.between(1, 12) {
    (left, back) = (F64(6 * rng.between(-1, 6)), F64(6 * rng.between(-1, 6)))
    (width, length) = (F64(6 * rng.between(1, 3)), F64(6 * rng.between(1, 4)))
    sown.push(Area { left, right: left + width, back, front: back + length })
  }

  var ground = Map<(Int, Int), Ground>()
  for n in 0..42 * 42 {
    (x, y) = (F64(n % 42) + 0.5, F64(n / 42) + 0.5)
    is_sown = sown.any(it => it.left < x < it.right and it.back < y < it.front)
    ground[(n % 42, n / 42)] = if is_sown { :sown_once } else { :unsown }
  }

  missed = square_model(ground, limit)
  for cell in scene.survey(rectangle(0.0, 0.0, 41.99, 41.99), sown) {
    at = (cell.across.floor().to_int() else -1, cell.along.floor().to_int() else -1)
    expect (cell.ground is :missed) == missed.has(at)
  }
}
