import ./samples { origin }

fn strip(second: Int, corner: Int = 0) -> Strip {
  var corners = [origin; 4]
  corners[0].east += corner
  Strip { from_ms: second * 1000, to_ms: second * 1000 + 1000, first_section: 0, corners }
}

test "only the strips that differ are erased and drawn" {
  before = [strip(0), strip(1), strip(2), strip(4), strip(6)]
  after = [strip(1), strip(2, corner: 9), strip(3), strip(4), strip(5)]
  expect difference(before, after)
      .map(it => "{it.action.name} {it.strip.from_ms / 1000}")
      .join(", ")
    == "erase 0, erase 2, erase 6, draw 2, draw 3, draw 5"
  expect difference(before, before).is_empty()
}
