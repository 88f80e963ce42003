import ./shapes { Point }

fn rectangle(left: Int, top: Int, right: Int, bottom: Int) -> Quad {
  Quad {
    a: Point { x: left * 1000, y: top * 1000 },
    b: Point { x: right * 1000, y: top * 1000 },
    c: Point { x: right * 1000, y: bottom * 1000 },
    d: Point { x: left * 1000, y: bottom * 1000 },
  }
}

test "four tiles each mark their own part of a quad on their corner" {
  mark = Mark { action: :draw, quad: rectangle(side - 1, side - 3, side + 2, side + 5) }
  (across, down, cells) = each((0, 0, 3), (1, 0, 6), (0, 1, 5), (1, 1, 10), (2, 1, 0))
  var tile = Tile.blank()
  tile.mark(across, down, mark)
  expect tile.counts.count(count => count == 1) == cells
}

test "passes add up, and erasing one leaves the other" {
  var tile = Tile.blank()
  tile.mark(0, 0, Mark { action: :draw, quad: rectangle(0, 0, 2, 1) })
  tile.mark(0, 0, Mark { action: :draw, quad: rectangle(1, 0, 3, 1) })
  expect tile.counts[..4] == [1, 2, 1, 0]

  tile.mark(0, 0, Mark { action: :erase, quad: rectangle(0, 0, 2, 1) })
  expect tile.counts[..4] == [0, 1, 1, 0]
}
