// A square of cells, each with the number of passes that have been made over it.
import ./shapes { Quad, Span }

// The cells along each side of a tile.
pub const side = 128

// A column or a row of tiles.
pub type TileIndex = Int where 0 <= it < shapes.max_index / side

// A late position can change the strips around it, so a strip may have to be taken back.
pub table Action | change: Int {
  draw           | 1
  erase          | -1
}

pub data Mark { action: Action, quad: Quad }

// The counts go row by row.
pub type Tile { pub readonly counts: List<u32> } where counts.size == side * side

pub fn Tile.blank() -> Tile { Tile { counts: List.filled(side * side, u32(0)) } }

// Marks the cells of this tile, which is `across` tiles east and `down` tiles south of the corner.
pub fn Tile.mark(edit self, across: TileIndex, down: TileIndex, mark: Mark) {
  left = across * side
  top = down * side
  rows = mark.quad.rows().within(top, top + side)
  for row in rows.from..rows.to {
    (first, second) = mark.quad.spans(row)
    for span in [first, second] {
      columns = span.within(left, left + side)
      for column in columns.from..columns.to {
        edit count = @counts[(row - top) * side + column - left]
        count = u32(Int(count) + mark.action.change)
      }
    }
  }
}
