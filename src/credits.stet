// Who is credited with each cell of a field: the first pass over it sows it, and the rest go over
// ground that's sown.
part shares

import ./farm { Field }
import ./shapes { Quad, Span }

// A machine's place in the byte order of the names.
pub type Machine = i32 where it >= 0

// A strip on a field's grid, with the time of its step's first position.
pub data Pass { time_ms: Int, machine: Machine, quad: Quad }

// These are numbers of cells.
pub data Credit { sown: Int = 0, over_own: Int = 0, over_others: Int = 0 }

pub fn Credit.plus(self, other: Credit) -> Credit {
  Credit {
    sown: @sown + other.sown,
    over_own: @over_own + other.over_own,
    over_others: @over_others + other.over_others,
  }
}

// A cell holds the Machine that sowed it, or one of these. A variant would take twice the memory.
const bare: i32 = -1
const outside: i32 = -2

// The credit for each pass. They're given in the order in which they get to sow.
pub fn credit(field: Field, passes: [Pass]) -> List<Credit> {
  claim result.size == passes.size

  if passes.is_empty() { return [] }

  var ground = List.filled_by(field.grid.rows, row => field.cells_in_row(row, outside, _ => bare))
  sow_all(edit ground, passes)
}

fn sow_all(edit ground: [List<i32>], passes: [Pass]) -> List<Credit> {
  proved require fits_a_grid(ground)
  claim result.size == passes.size
  claim every at, pass in passes, kind: Kind {
    result[at].of(kind) == earned(old ground, passes[..at], pass, kind)
  }

  // No ground is billed twice, and none that's covered is left out.
  claim result.sum(it => it.sown) == covered_cells(old ground, passes)

  var credits = List<Credit>()
  for done, pass in passes {
    invariant credits.size == done and is_after(ground, old ground, passes[..done])
    invariant credits.sum(it => it.sown) == covered_cells(old ground, passes[..done])

    spec was = ground
    proof earns_the_same(was, old ground, passes[..done], pass)
    proof sows_what_is_new(old ground, passes[..done], pass)
    credits.push(sow(edit ground, pass))
  }

  credits
}

fn sow(edit ground: [List<i32>], pass: Pass) -> Credit {
  proved require fits_a_grid(ground)
  claim is_after(ground, old ground, [pass])
  claim every kind: Kind { result.of(kind) == earned(old ground, [], pass, kind) }

  var total = Credit {}
  rows = pass.quad.rows().within(0, ground.size)
  for row in rows.from..rows.to {
    invariant every kind: Kind {
      total.of(kind) == earned_in_rows(old ground, rows.from, row, [], pass, kind)
    }

    total = total.plus(sow_row(edit ground[row], row, pass))
  }

  proof earns_only_in_its_rows(old ground, pass, rows)
  total
}

fn sow_row(edit cells: [i32], row: shapes.Index, pass: Pass) -> Credit {
  proved require cells.size <= shapes.max_index
  claim is_row_after(cells, old cells, row, [pass])
  claim every kind: Kind {
    result.of(kind) == earned_in_row(old cells, row, [], pass, kind)
  }

  (first, second) = pass.quad.spans(row)
  in_first = sow_span(edit cells, first, pass.machine)
  in_first.plus(sow_span(edit cells, second, pass.machine))
}

fn sow_span(edit cells: [i32], span: Span, machine: Machine) -> Credit {
  claim every column in 0..cells.size {
    cells[column]
      == if span.has(column) and old cells[column] == bare { machine } else { old cells[column] }
  }

  claim every kind: Kind {
    result.of(kind) == earned_in_span(old cells, span, machine, kind)
  }

  var total = Credit {}
  columns = span.within(0, cells.size)
  for column in columns.from..columns.to {
    if cells[column] == bare {
      cells[column] = machine
      total.sown += 1
    } else if cells[column] == machine {
      total.over_own += 1
    } else if cells[column] != outside {
      total.over_others += 1
    }
  }

  total
}
