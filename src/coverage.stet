// Each field's map of passes. Strips are routed to the tiles that they may touch, and the tiles are
// then marked on all cores, each by one handler.
import ./farm { Farm, Field }
import ./positions { Report }
import ./shapes { Quad, Span }
import ./tiles { Mark, Tile, side }
import ./tracks { Change, Tracks }

pub type Coverage { tracks: Tracks, pub readonly maps: List<FieldMap> }

// A copy shares its tiles until they're marked, so it's cheap to hand one over for saving.
pub type FieldMap {
  pub readonly field: Field,
  pub readonly revision: Int = 0,  // It goes up whenever the counts may have changed.
  tiles_across: Int,
  tiles_down: Int,
  handlers: List<Handler>,  // They go row by row.
}

type Handler { tile: Frozen<Tile>, inbox: List<Mark> = [] }

pub fn Coverage.new(settings: Farm) -> Coverage {
  Coverage { tracks: Tracks.new(settings.limits), maps: settings.fields.map(FieldMap.new) }
}

pub fn Coverage.add(edit self, reports: [Report]) {
  changes = @tracks.add(reports)
  @maps.parallel_each((_, edit map) => map.apply(changes))
}

pub fn Coverage.snapshot(self) -> List<FieldMap> { @maps }

fn FieldMap.new(field: Field) -> FieldMap {
  tiles_across = field.grid.columns.ceil_div(side)
  tiles_down = field.grid.rows.ceil_div(side)
  blank = Handler { tile: Frozen.of(Tile.blank()) }
  FieldMap {
    field,
    tiles_across,
    tiles_down,
    handlers: List.filled(tiles_across * tiles_down, blank),
  }
}

fn FieldMap.apply(edit self, changes: [Change]) {
  var is_touched = false
  for change in changes {
    quad = @field.grid.quad(change.strip.corners) else continue
    @route(Mark { action: change.action, quad })
    is_touched = true
  }

  if not is_touched { return }
  tiles_across = @tiles_across
  @handlers.parallel_each((at, edit handler) => handler.run(at % tiles_across, at / tiles_across))
  @revision += 1
}

fn FieldMap.route(edit self, mark: Mark) {
  (columns, rows) = tiles_under(mark.quad, @tiles_across, @tiles_down)
  for down in rows.from..rows.to {
    for across in columns.from..columns.to {
      @handlers[down * @tiles_across + across].inbox.push(mark)
    }
  }
}

// The columns and rows of the tiles in which a quad may cover a cell.
fn tiles_under(quad: Quad, tiles_across: Int, tiles_down: Int) -> (Span, Span) {
  claim every column in 0..tiles_across * side, row in 0..tiles_down * side {
    if quad.covers(column, row) { result.0.has(column / side) and result.1.has(row / side) }
  }

  columns = quad.columns()
  rows = quad.rows()
  prove every column in 0..tiles_across * side, row in 0..tiles_down * side {
    if quad.covers(column, row) { columns.has(column) and rows.has(row) }
  }

  (tiles_holding(columns, tiles_across), tiles_holding(rows, tiles_down))
}

fn tiles_holding(cells: Span, tile_count: Int) -> Span {
  claim every cell in 0..tile_count * side {
    if cells.has(cell) { result.has(cell / side) }
  }

  Span { from: cells.from.floor_div(side), to: cells.to.ceil_div(side) }.within(0, tile_count)
}

fn Handler.run(edit self, across: Int, down: Int) {
  if @inbox.is_empty() { return }
  marks = replace(edit @inbox, [])
  @tile.edit_value(tile => {
    for mark in marks { tile.mark(across, down, mark) }
  })
}

// The number of passes over each cell of a row, whether or not it's inside the boundary.
pub fn FieldMap.row(self, row: Size) -> List<u32> {
  require row < @field.grid.rows

  var counts = List<u32>()
  start = row % side * side
  for across in 0..@tiles_across {
    counts.extend(@handlers[row / side * @tiles_across + across].tile.counts[start..start + side])
  }

  counts.truncate(@field.grid.columns)
  counts
}
