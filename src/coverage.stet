// Each field's map of passes. Strips are routed to the tiles that they may touch, and the tiles are
// then marked on all cores, each by one handler.
import ./changes { Change, leads, times_drawn }
import ./farm { Farm, Field }
import ./grids { Grid }
import ./positions { Report }
import ./shapes { Quad, Span }
import ./strips { Strip }
import ./tiles { Mark, Tile, side }
import ./tracks { Tracks }
import ./warnings { Warnings }

pub type Coverage { tracks: Tracks, pub readonly maps: List<FieldMap> }
  claim every map in @maps { map.shows(@tracks.strips()) }

// Whether each cell has one pass for each of these strips that covers it, and no others.
spec fn FieldMap.shows(self, strips: [Strip]) -> Bool {
  every column in 0..@field.grid.columns, row in 0..@field.grid.rows {
    @passes_at(column, row) == strips.count(strip => covers(strip, @field.grid, column, row))
  }
}

// The counts depend only on the settings, and on which positions were received. So the order of
// uploads makes no difference, nor how they're cut up, nor how often a position is sent. Nor does a
// position that a correction replaces.
pub proof fn same_positions_give_the_same_counts(a: Coverage, b: Coverage, settings: Farm) {
  require a.is_for(settings), b.is_for(settings), a.tracks.got_the_same_as(b.tracks)
  claim every at, field in settings.fields {
    every column in 0..field.grid.columns, row in 0..field.grid.rows {
      a.maps[at].passes_at(column, row) == b.maps[at].passes_at(column, row)
    }
  }

  tracks.same_positions_give_the_same_strips(a.tracks, b.tracks)
}

pub spec fn Coverage.received(self) -> [Report] { @tracks.received }

spec fn Coverage.is_for(self, settings: Farm) -> Bool {
  identical(@tracks.limits, settings.limits)
    and @maps.size == settings.fields.size
    and every at, map in @maps { identical(map.field, settings.fields[at]) }
}

// A copy shares its tiles until they're marked, so it's cheap to hand one over for saving.
pub type FieldMap {
  pub readonly field: Field,
  pub readonly revision: Int = 0,  // It goes up whenever the counts may have changed.
  tiles_across: Int,
  tiles_down: Int,
  handlers: List<Handler>,  // They go row by row.
}
  claim @tiles_across > 0 and @handlers.size == @tiles_across * @tiles_down
  claim @field.grid.columns <= @tiles_across * side and @field.grid.rows <= @tiles_down * side
  claim every handler in @handlers { handler.inbox.is_empty() }

type Handler { tile: Frozen<Tile>, inbox: List<Mark> = [] }

// The number of passes that the map has for a cell.
pub spec fn FieldMap.passes_at(self, column: Int, row: Int) -> Int {
  handler = @handlers.get(row / side * @tiles_across + column / side) else return 0
  handler.passes_at(column, row)
}

spec fn Handler.passes_at(self, column: Int, row: Int) -> Int {
  @tile.counts.get(row % side * side + column % side) else 0
}

// Whether the cell's center is in the strip.
pub spec fn covers(strip: Strip, grid: Grid, column: Int, row: Int) -> Bool {
  grid.quad(strip.corners) returns _
    and grid.quad(strip.corners) is some(quad)
    and quad.covers(column, row)
}

// The passes that the changes add to a cell, less those that they take back.
spec fn passes_added(changes: [Change], grid: Grid, column: Int, row: Int) -> Int {
  changes.sum(change => {
    if not covers(change.strip, grid, column, row) {
      0
    } else if change.action is :draw {
      1
    } else {
      -1
    }
  })
}

// What a handler's marks will add to a cell.
spec fn Handler.pending(self, column: Int, row: Int) -> Int {
  @inbox.sum(mark => mark.change_at(column, row))
}

pub fn Coverage.new(settings: Farm) -> Coverage {
  claim result.is_for(settings) and result.tracks.received.is_empty()

  Coverage { tracks: Tracks.new(settings.limits), maps: settings.fields.map(FieldMap.new) }
}

pub fn Coverage.add(edit self, reports: [Report]) {
  claim @tracks.received == old @tracks.received + reports
  claim every settings: Farm {
    if (old self).is_for(settings) { @is_for(settings) }
  }

  draw(edit @tracks, edit @maps, reports, () => {})
}

// Like `add`, but it often calls `go_on`, which can give the work up by failing.
pub fn Coverage.after_adding<E>(take self, reports: [Report], go_on: fn() fails E) -> Coverage {
  claim if succeeds { result.tracks.received == old @tracks.received + reports }
  claim every settings: Farm {
    if succeeds and (old self).is_for(settings) { result.is_for(settings) }
  }

  var all_tracks = take @tracks, maps = take @maps
  draw(edit all_tracks, edit maps, reports, go_on)
  Coverage { tracks: all_tracks, maps }
}

// Each tile under a strip gets its own copy of the mark, so this keeps the memory down too.
const changes_at_a_time = 500

fn draw<E>(edit all_tracks: Tracks, edit maps: [FieldMap], reports: [Report], go_on: fn() fails E) {
  proved require every map in maps { map.shows(all_tracks.strips()) }
  claim if succeeds {
    every map in maps { map.shows(all_tracks.strips()) }
  }

  claim every at in 0..maps.size { identical(maps[at].field, (old maps)[at].field) }
  claim all_tracks.received == old all_tracks.received + reports
  claim identical(all_tracks.limits, old all_tracks.limits)

  changes = all_tracks.add(reports)
  prove every grid: Grid, column: Int, row: Int {
    passes_added(changes, grid, column, row)
      == all_tracks.strips().count(strip => covers(strip, grid, column, row))
        - (old all_tracks).strips().count(strip => covers(strip, grid, column, row))
  } by {
    passes_follow_strips(changes, (old all_tracks).strips(), all_tracks.strips(), grid, column, row)
  }

  var done = 0
  while done < changes.size {
    invariant 0 <= done <= changes.size
    invariant every at in 0..maps.size { maps[at].is_after((old maps)[at], changes[..done]) }

    go_on()
    end = min(done + changes_at_a_time, changes.size)
    maps.parallel_each((_, edit map) => map.apply(changes[done..end]))
    done = end
  }
}

spec fn FieldMap.is_after(self, was: FieldMap, changes: [Change]) -> Bool {
  identical(@field, was.field)
    and every column in 0..@field.grid.columns, row in 0..@field.grid.rows {
      @passes_at(column, row)
        == was.passes_at(column, row) + passes_added(changes, @field.grid, column, row)
    }
}

// Becomes a copy that has been drawn on elsewhere. Both have counted revisions since they parted,
// so the copy's numbers can't be kept.
pub fn Coverage.adopt(edit self, take draft: Coverage) {
  require draft.maps.size == @maps.size
  claim identical(@tracks, old draft.tracks)
  claim every at in 0..@maps.size {
    @maps[at].revision > (old @maps)[at].revision or @maps[at].handlers == (old @maps)[at].handlers
  }

  for at, edit map in draft.maps {
    map.revision = @maps[at].revision + if map.handlers == @maps[at].handlers { 0 } else { 1 }
  }

  self = draft
}

pub fn Coverage.snapshot(self) -> List<FieldMap> {
  claim identical(result, @maps)

  @maps
}

pub fn Coverage.warnings(self) -> Map<Text, Warnings> { @tracks.warnings() }

proof fn passes_follow_strips(
  changes: [Change],
  from: [Strip],
  to: [Strip],
  grid: Grid,
  column: Int,
  row: Int,
) {
  require leads(changes, from, to)
  claim from.count(strip => covers(strip, grid, column, row))
      + passes_added(changes, grid, column, row)
    == to.count(strip => covers(strip, grid, column, row))

  drawn = changes.filter(it => it.action is :draw).map(it => it.strip)
  erased = changes.filter(it => it.action is :erase).map(it => it.strip)
  prove every strip: Strip {
    times_drawn(changes, strip) == drawn.count_of(strip) - erased.count_of(strip)
  }

  prove is_permutation(from + drawn, to + erased)
}

fn FieldMap.new(field: Field) -> FieldMap {
  claim identical(result.field, field)
  claim every column in 0..field.grid.columns, row in 0..field.grid.rows {
    result.passes_at(column, row) == 0
  }

  tiles_across = field.grid.columns.ceil_div(side)
  tiles_down = field.grid.rows.ceil_div(side)
  blank = Handler { tile: Frozen.of(Tile.blank()) }
  FieldMap {
    field,
    tiles_across,
    tiles_down,
    handlers: List.filled(tiles_across * tiles_down, blank),
  }
}

fn FieldMap.apply(edit self, changes: [Change]) {
  claim identical(@field, old @field)

  // Each cell gets the change of every strip that covers it, once, whichever tile it's in.
  claim every column in 0..@field.grid.columns, row in 0..@field.grid.rows {
    @passes_at(column, row)
      == (old self).passes_at(column, row) + passes_added(changes, @field.grid, column, row)
  }

  // A map whose counts have changed is never taken for the one that was saved.
  claim @revision > old @revision or identical(self, old self)

  var is_touched = false
  for done, change in changes {
    invariant is_touched or identical(@handlers, old @handlers)
    invariant @handlers.size == @tiles_across * @tiles_down
    invariant every at in 0..@handlers.size {
      identical(@handlers[at].tile, (old @handlers)[at].tile)
    }

    invariant every at in 0..@handlers.size, column: Int, row: Int {
      if is_in_tile(column, row, at, @tiles_across) {
        @handlers[at].pending(column, row)
          == passes_added(changes[..done], @field.grid, column, row)
      }
    }

    quad = @field.grid.quad(change.strip.corners) else continue
    route(edit @handlers, @tiles_across, @tiles_down, Mark { action: change.action, quad })
    is_touched = true
  }

  proof every_cell_has_a_tile(@tiles_across, @tiles_down)
  if not is_touched { return }
  run_handlers(edit @handlers, @tiles_across)
  @revision += 1
}

// Whether the cell belongs to the handler at this index.
spec fn is_in_tile(column: Int, row: Int, at: Int, tiles_across: Int) -> Bool {
  tiles_across > 0
    and column >= 0
    and row >= 0
    and column / side == at % tiles_across
    and row / side == at / tiles_across
}

proof fn every_cell_has_a_tile(tiles_across: Int, tiles_down: Int) {
  claim every column in 0..tiles_across * side, row in 0..tiles_down * side {
    at = row / side * tiles_across + column / side
    0 <= at < tiles_across * tiles_down and is_in_tile(column, row, at, tiles_across)
  }
}

fn run_handlers(edit handlers: [Handler], tiles_across: Int) {
  claim every handler in handlers { handler.inbox.is_empty() }
  claim every at in 0..handlers.size, column: Int, row: Int {
    if is_in_tile(column, row, at, tiles_across) {
      handlers[at].passes_at(column, row)
        == (old handlers)[at].passes_at(column, row) + (old handlers)[at].pending(column, row)
    }
  }

  handlers.parallel_each((at, edit handler) => handler.run(at % tiles_across, at / tiles_across))
}

// Hands a mark to every tile in which it covers a cell, once.
fn route(edit handlers: [Handler], tiles_across: Int, tiles_down: Int, mark: Mark) {
  proved require tiles_across > 0 and handlers.size == tiles_across * tiles_down
  claim every at in 0..handlers.size { identical(handlers[at].tile, (old handlers)[at].tile) }
  claim every at in 0..handlers.size, column: Int, row: Int {
    if is_in_tile(column, row, at, tiles_across) {
      handlers[at].pending(column, row)
        == (old handlers)[at].pending(column, row) + mark.change_at(column, row)
    }
  }

  (columns, rows) = tiles_under(mark.quad, tiles_across, tiles_down)
  for down in rows.from..rows.to {
    invariant every at in 0..handlers.size {
      handlers[at].is_after(
        (old handlers)[at],
        mark,
        columns.has(at % tiles_across) and rows.from <= at / tiles_across < down,
      )
    }

    for across in columns.from..columns.to {
      handlers[down * tiles_across + across].inbox.push(mark)
    }
  }
}

spec fn Handler.is_after(self, was: Handler, mark: Mark, is_handed: Bool) -> Bool {
  identical(@tile, was.tile) and @inbox == if is_handed { was.inbox + [mark] } else { was.inbox }
}

// The columns and rows of the tiles in which a quad may cover a cell.
fn tiles_under(quad: Quad, tiles_across: Int, tiles_down: Int) -> (Span, Span) {
  claim every column in 0..tiles_across * side, row in 0..tiles_down * side {
    if quad.covers(column, row) { result.0.has(column / side) and result.1.has(row / side) }
  }

  columns = quad.columns()
  rows = quad.rows()
  prove every column in 0..tiles_across * side, row in 0..tiles_down * side {
    if quad.covers(column, row) { columns.has(column) and rows.has(row) }
  }

  (tiles_holding(columns, tiles_across), tiles_holding(rows, tiles_down))
}

fn tiles_holding(cells: Span, tile_count: Int) -> Span {
  claim every cell in 0..tile_count * side {
    if cells.has(cell) { result.has(cell / side) }
  }

  Span { from: cells.from.floor_div(side), to: cells.to.ceil_div(side) }.within(0, tile_count)
}

fn Handler.run(edit self, across: Int, down: Int) {
  claim @inbox.is_empty()
  claim every column in across * side..(across + 1) * side, row in down * side..(down + 1) * side {
    @passes_at(column, row) == (old self).passes_at(column, row) + (old self).pending(column, row)
  }

  if @inbox.is_empty() { return }
  spec counts_before = @tile.counts
  marks = replace(edit @inbox, [])
  @tile.edit_value(tile => {
    for done, mark in marks {
      invariant every at in 0..side * side {
        tile.counts[at]
          == counts_before[at] + marks[..done].sum(
            it => it.change_at(across * side + at % side, down * side + at / side)
          )
      }

      tile.mark(across, down, mark)
    }
  })
}

// The number of passes over each cell of a row, whether or not it's inside the boundary.
pub fn FieldMap.row(self, row: Size) -> List<u32> {
  require row < @field.grid.rows
  claim result.size == @field.grid.columns
  claim every column in 0..result.size { result[column] == @passes_at(column, row) }

  var counts = List<u32>()
  start = row % side * side
  for across in 0..@tiles_across {
    counts.extend(@handlers[row / side * @tiles_across + across].tile.counts[start..start + side])
  }

  counts.truncate(@field.grid.columns)
  counts
}
