// What each pass is owed, cell by cell, and the proof that sowing the passes in turn gives that.
part of credits

pub type Kind = sown | over_own | over_others

pub spec fn Credit.of(self, kind: Kind) -> Int {
  match kind {
    :sown => @sown
    :over_own => @over_own
    :over_others => @over_others
  }
}

// What a cell holds after these passes. The first that covers it takes it, if it was bare.
spec fn holder(start: Int, passes: [Pass], column: Int, row: Int) -> Int {
  first = passes.find_where(pass => pass.quad.covers(column, row)) else return start
  if start == bare { passes[first].machine } else { start }
}

// How a machine's pass counts, over a cell that holds this.
spec fn counts_as(held: Int, machine: Int, kind: Kind) -> Bool {
  match kind {
    :sown => held == bare
    :over_own => held == machine
    :over_others => held != bare and held != outside and held != machine
  }
}

// The cells that a pass earns, after the earlier ones have gone over this ground.
spec fn earned(ground: [List<i32>], earlier: [Pass], pass: Pass, kind: Kind) -> Int {
  earned_in_rows(ground, 0, ground.size, earlier, pass, kind)
}

spec fn earned_in_rows(
  ground: [List<i32>],
  from: Int,
  to: Int,
  earlier: [Pass],
  pass: Pass,
  kind: Kind,
) -> Int {
  range_list(from, to).sum(row => earned_in_row(ground.get(row) else [], row, earlier, pass, kind))
}

spec fn earned_in_row(cells: [i32], row: Int, earlier: [Pass], pass: Pass, kind: Kind) -> Int {
  range_list(0, cells.size).count(column => {
    held = holder(cells.get(column) else outside, earlier, column, row)
    pass.quad.covers(column, row) and counts_as(held, pass.machine, kind)
  })
}

spec fn earned_in_span(cells: [i32], span: Span, machine: Machine, kind: Kind) -> Int {
  range_list(0, cells.size)
    .count(column => span.has(column) and counts_as(cells.get(column) else outside, machine, kind))
}

// The bare cells that are under one pass or more.
spec fn covered_cells(ground: [List<i32>], passes: [Pass]) -> Int {
  range_list(0, ground.size).sum(row => covered_in_row(ground.get(row) else [], row, passes))
}

spec fn covered_in_row(cells: [i32], row: Int, passes: [Pass]) -> Int {
  range_list(0, cells.size)
    .count(column => cells.get(column) == bare and passes.any(it => it.quad.covers(column, row)))
}

spec fn fits_a_grid(ground: [List<i32>]) -> Bool {
  every cells in ground { cells.size <= shapes.max_index }
}

spec fn is_after(ground: [List<i32>], start: [List<i32>], passes: [Pass]) -> Bool {
  ground.size == start.size
    and every row in 0..start.size { is_row_after(ground[row], start[row], row, passes) }
}

spec fn is_row_after(cells: [i32], start: [i32], row: Int, passes: [Pass]) -> Bool {
  cells.size == start.size and every column in 0..start.size {
    cells[column] == holder(start[column], passes, column, row)
  }
}

proof fn earns_only_in_its_rows(ground: [List<i32>], pass: Pass, rows: Span) {
  require rows == pass.quad.rows().within(0, ground.size)
  claim every kind: Kind {
    earned(ground, [], pass, kind) == earned_in_rows(ground, rows.from, rows.to, [], pass, kind)
  }

  prove every row in 0..ground.size, kind: Kind {
    rows.has(row) or earned_in_row(ground[row], row, [], pass, kind) == 0
  }

  if rows.from <= rows.to {
    range_list_join(0, rows.from, rows.to)
    range_list_join(0, rows.to, ground.size)
  }
}

proof fn earns_the_same(ground: [List<i32>], start: [List<i32>], earlier: [Pass], pass: Pass) {
  require is_after(ground, start, earlier)
  claim every kind: Kind {
    earned(ground, [], pass, kind) == earned(start, earlier, pass, kind)
  }
}

proof fn sows_what_is_new(start: [List<i32>], earlier: [Pass], pass: Pass) {
  claim covered_cells(start, earlier + [pass])
    == covered_cells(start, earlier) + earned(start, earlier, pass, :sown)
}
