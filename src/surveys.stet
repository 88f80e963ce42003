// What a field's counts mean: the ground that's sown, sown twice, missed or still to do.
part bands

import ./coverage { FieldMap }
import ./grids { Extent }
import ./shapes

// Bare ground is `missed` if it's a narrow strip beside sown ground, and otherwise `unsown`.
pub type Ground = outside | unsown | missed | sown_once | overlap

// The cells in `from..to` of a row, which are all of one kind.
pub data Run { ground: Ground, row: Int, from: Int, to: Int }

// Each row's runs, from west to east, leaving out what's outside the field.
pub type Survey { pub readonly rows: List<List<Run>> }

// Cells of one kind that touch each other, even if only at a corner.
pub type Patch { runs: List<Run> }

pub fn Survey.of(map: FieldMap, missed_strip_meters: F64) -> Survey {
  grid = map.field.grid
  var cells = List<Ground>()
  for row in 0..grid.rows { cells.append(ground_in_row(map, row)) }

  // As floats, 2.4 / 0.2 is a hair under 12, and a strip of just the limit has to count.
  narrow = missed_strip_meters / grid.cell_meters + 1e-9
  plain = Survey.of_cells(cells, grid.columns)
  var tapers = List<Band>()
  for direction in Direction.all {
    for band in plain.bands(Lines { direction, columns: grid.columns, rows: grid.rows }, narrow) {
      if band.has_parallel_sides() { band.mark(edit cells) } else { tapers.push(band) }
    }
  }

  parallel = Survey.of_cells(cells, grid.columns)
  for band in tapers { band.mark(edit cells) }

  // Wide ground is narrow in its corners, and those aren't strips.
  draft = Survey.of_cells(cells, grid.columns)
  for patch in draft.patches(:missed) {
    if not draft.is_corner(patch, parallel, narrow) { continue }
    for run in patch.runs {
      for column in run.from..run.to { cells[run.row * grid.columns + column] = :unsown }
    }
  }

  Survey.of_cells(cells, grid.columns)
}

fn Survey.of_cells(cells: [Ground], columns: Extent) -> Survey {
  Survey {
    rows: List.filled_by(
      cells.size / columns,
      row => runs_in(cells[row * columns..][..columns], row),
    ),
  }
}

// Only the part that has parallel sides counts toward a patch's size. Or else a long corner would
// pass for a strip, and so would two that run together across the end of wide ground.
fn Survey.is_corner(self, patch: Patch, parallel: Survey, narrow: F64) -> Bool {
  if patch.runs.all(run => @touching(run, :unsown).is_empty()) { return false }

  runs = patch.runs.flat_map(run => parallel.touching(run, :missed)).sorted_by(run => run.row)
  (columns, rows) = if runs.is_empty() { (0, 0) } else { Patch { runs }.extent() }
  F64(max(columns, rows)) <= narrow
}

table ground_after(passes: u32) -> Ground {
  0    => :unsown
  1    => :sown_once
  else => :overlap
}

fn ground_in_row(map: FieldMap, row: shapes.Index) -> List<Ground> {
  counts = map.row(row)
  map.field.cells_in_row(row, Ground.outside, column => ground_after(counts[column]))
}

fn runs_in(cells: [Ground], row: Int) -> List<Run> {
  var runs = List<Run>(), from = 0
  for to in 1..=cells.size {
    if to < cells.size and cells[to] == cells[from] { continue }
    if cells[from] is not :outside { runs.push(Run { ground: cells[from], row, from, to }) }
    from = to
  }

  runs
}

pub fn Survey.cells(self, ground: Ground) -> Int {
  @rows.sum(runs => runs.sum(run => if run.ground == ground { run.to - run.from } else { 0 }))
}

// The patches of one kind of ground, largest first. It goes down the rows once, since following
// each patch from row to row is slow in a large field.
pub fn Survey.patches(self, ground: Ground) -> List<Patch> {
  runs = @rows.flat_map(row => row.filter(run => run.ground == ground))
  var links = List.filled_by(runs.size, at => at), above = 0
  for at, run in runs {
    while (runs[above].row, runs[above].to) < (run.row - 1, run.from) { above += 1 }
    for other in above..at {
      if runs[other].row == run.row or runs[other].from > run.to { break }
      (a, b) = (first_linked(edit links, other), first_linked(edit links, at))
      links[max(a, b)] = min(a, b)
    }
  }

  var by_first = Map<Int, Patch>()
  for at, run in runs {
    by_first.get_or_insert(first_linked(edit links, at), Patch { runs: [] }).runs.push(run)
  }

  by_first.values().sorted_by(patch => -patch.cells())
}

// Each run is linked to an earlier one of its patch, and the first to itself.
fn first_linked(edit links: [Int], start: Int) -> Int {
  var at = start
  while links[at] != at {
    links[at] = links[links[at]]  // This shortens the way for next time.
    at = links[at]
  }

  at
}

fn Survey.touching(self, run: Run, ground: Ground) -> List<Run> {
  var found = List<Run>()
  for row in run.row - 1..=run.row + 1 {
    others = @rows.get(row) else continue
    for other in others[others.partition_point(it => it.to < run.from)..] {
      if other.from > run.to { break }
      if other.ground == ground { found.push(other) }
    }
  }

  found
}

pub fn Patch.cells(self) -> Int { @runs.sum(run => run.to - run.from) }

// The size of the box around the patch, in columns and rows.
pub fn Patch.extent(self) -> (Int, Int) {
  var west = @runs[0].from, east = @runs[0].to, south = @runs[0].row
  for run in @runs {
    west = min(west, run.from)
    east = max(east, run.to)
    south = max(south, run.row)
  }

  (east - west, south + 1 - @runs[0].row)
}

// A point to drive to, in columns and rows. Unlike a centroid, it's in the patch even if that
// bends.
pub fn Patch.middle(self) -> (F64, F64) {
  run = @runs.sorted_by(it => (it.row, it.from))[@runs.size / 2]
  (F64(run.from + run.to) / 2.0, F64(run.row) + 0.5)
}
