// Measures bare ground along the grid's rows, its columns and its two diagonals. One of those is
// within 22.5° of straight across any strip, and so makes it at most 8% wider than it is.
//
// A stretch of bare cells on one line is narrow if it's within the limit, and has sown ground at
// one end or both. Narrow stretches that lie side by side make a band.
part of surveys

// The step from one cell of a line to the next, in columns and rows.
table Direction | columns: Int | rows: Int {
  east          | 1            | 0
  south         | 0            | 1
  southeast     | 1            | 1
  southwest     | -1           | 1
}

fn Direction.is_diagonal(self) -> Bool { @columns != 0 and @rows != 0 }

// A band's runs are its narrow stretches, with the line for `row`.
data Band { lines: Lines, patch: Patch }

// The lines of a grid in one direction, which are numbered from the north or the west. A place on a
// line is the cell's row, or on a row, its column.
data Lines { direction: Direction, columns: Int, rows: Int }

fn Lines.through(self, column: Int, row: Int) -> Int { column - @direction.columns * row + @rows }

// Returns a column and a row.
fn Lines.cell(self, line: Int, at: Int) -> (Int, Int) {
  if @direction is :east { (at, line) } else { (line + @direction.columns * at - @rows, at) }
}

// The columns at which a row's bare stretches begin and end.
fn bare_edges(runs: [Run]) -> List<Int> {
  runs.filter(run => run.ground is :unsown).flat_map(run => [run.from, run.to])
}

// The places on each line at which its bare stretches begin and end. Lines only do that where a row
// differs from the one before, so this takes no time for the cells in between.
fn Survey.edges_on(self, lines: Lines) -> List<List<Int>> {
  if lines.direction is :east { return @rows.map(runs => bare_edges(runs)) }

  var edges = List.filled(lines.columns + 2 * lines.rows, List<Int>()), above = List<Int>()
  for row in 0..=lines.rows {
    columns = if row < lines.rows { bare_edges(@rows[row]) } else { [] }
    here = columns.map(column => lines.through(column, row))
    for differing in (above + here).sorted().chunks(2) {
      for line in differing[0]..differing[1] { edges[line].push(row) }
    }

    above = here
  }

  edges
}

fn Survey.is_sown(self, cell: (Int, Int)) -> Bool {
  (column, row) = cell
  runs = @rows.get(row) else return false
  run = runs.get(runs.partition_point(it => it.to <= column)) else return false
  run.from <= column and run.ground is :sown_once | :overlap
}

// The narrow stretches, as a survey whose rows are the lines.
fn Survey.narrows(self, lines: Lines, narrow: F64) -> Survey {
  // A diagonal's steps are long, and without the quarter cell a limit of under three cells would
  // lose strips that are well within it.
  most = if lines.direction.is_diagonal() { (narrow + 0.25) / 2.0.sqrt() } else { narrow }
  edges = @edges_on(lines)
  Survey {
    rows: List.filled_by(edges.size, line => edges[line].chunks(2).filter_map(ends => {
      (from, to) = (ends[0], ends[1])
      if F64(to - from) > most { return none }
      if not @is_sown(lines.cell(line, from - 1)) and not @is_sown(lines.cell(line, to)) {
        return none
      }

      Run { ground: :missed, row: line, from, to }
    })),
  }
}

// The survey has to be one in which all bare ground is still unsown.
fn Survey.bands(self, lines: Lines, narrow: F64) -> List<Band> {
  narrows = @narrows(lines, narrow)
  narrows.patches(:missed).filter_map(patch => {
    // The rows and columns have measured what's square to the grid, and diagonals would only cut
    // across its corners and its open ends.
    is_needed = not lines.direction.is_diagonal()
      or patch.runs.any(run => narrows.is_aslant(run, lines.direction))
    if is_needed { Band { lines, patch } } else { none }
  })
}

// Whether both sides of the band run aslant to the grid, before this diagonal stretch and after it.
// Over three lines, a side that runs along a row or a column shifts the stretch's end by 0 or 3.
fn Survey.is_aslant(self, run: Run, direction: Direction) -> Bool {
  [-1, 1].all(way => {
    others = @rows.get(run.row + 3 * way) else return false
    nearby = others[others.partition_point(it => it.from < run.from - 2)..].first_items(3)
    sign = -direction.columns * way
    nearby.any(other => {
      (other.from - run.from) * sign is 1 | 2 and (other.to - run.to) * sign is 1 | 2
    })
  })
}

// A strip keeps its width for a while, where a corner of wide ground widens all the way. A cell in
// every six lines is about 10°. Diagonals lie closer together, so it takes more of them.
fn Band.has_parallel_sides(self) -> Bool {
  var lines_by_width = Map<Int, Int>()
  for run in @patch.runs { lines_by_width.increment(run.to - run.from) }
  enough = if @lines.direction.is_diagonal() { 9 } else { 6 }
  lines_by_width.any((_, count) => count >= enough or (count > 1 and count == @patch.runs.size))
}

fn Band.mark(self, edit cells: [Ground]) {
  for run in @patch.runs {
    for at in run.from..run.to {
      (column, row) = @lines.cell(run.row, at)
      cells[row * @lines.columns + column] = :missed
    }
  }
}
