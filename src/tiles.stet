// A square of cells, each with the number of passes that have been made over it.
import ./shapes { Index, Quad, Span }

// The cells along each side of a tile.
pub const side = 128

// A column or a row of tiles.
pub type TileIndex = Int where 0 <= it < shapes.max_index / side

// A late position can change the strips around it, so a strip may have to be taken back.
pub table Action | change: Int {
  draw           | 1
  erase          | -1
}

pub data Mark { action: Action, quad: Quad }

pub spec fn Mark.change_at(self, column: Int, row: Int) -> Int {
  if not @quad.covers(column, row) { 0 } else if @action is :draw { 1 } else { -1 }
}

// The counts go row by row.
pub type Tile { pub readonly counts: List<u32> } where counts.size == side * side

pub fn Tile.blank() -> Tile { Tile { counts: List.filled(side * side, u32(0)) } }

// Marks the cells of this tile, which is `across` tiles east and `down` tiles south of the corner.
pub fn Tile.mark(edit self, across: TileIndex, down: TileIndex, mark: Mark) {
  // Whether a cell is marked depends on its place in the field, and not on where the tiles are cut.
  claim every at in 0..side * side {
    @counts[at]
      == old @counts[at] + mark.change_at(across * side + at % side, down * side + at / side)
  }

  top = down * side
  rows = mark.quad.rows().within(top, top + side)
  for row in rows.from..rows.to {
    invariant every at in 0..side * side {
      @counts[at]
        == old @counts[at]
          + if top + at / side < row {
            mark.change_at(across * side + at % side, top + at / side)
          } else {
            0
          }
    }

    start = (row - top) * side
    mark_row(edit @counts[start..start + side], across, row, mark)
  }
}

fn mark_row(edit counts: [u32], across: TileIndex, row: Index, mark: Mark) {
  require counts.size == side
  claim every at in 0..side {
    counts[at] == old counts[at] + mark.change_at(across * side + at, row)
  }

  left = across * side
  (first, second) = mark.quad.spans(row)
  add_to_span(edit counts, left, first.within(left, left + side), mark.action.change)
  add_to_span(edit counts, left, second.within(left, left + side), mark.action.change)
}

// `left` is the column of the first count.
fn add_to_span(edit counts: [u32], left: Index, columns: Span, change: Int) {
  claim every at in 0..counts.size {
    counts[at] == old counts[at] + if columns.has(left + at) { change } else { 0 }
  }

  for column in columns.from..columns.to {
    counts[column - left] = u32(Int(counts[column - left]) + change)
  }
}
