import ./samples { one_field, plot, rectangle }
import ./shapes { Point }

fn corner(column: Int, row: Int) -> Point { Point { x: column * 1000, y: row * 1000 } }

// A pass over the columns `from..to`, which runs past both ends of a small field.
fn over(machine: Machine, from: Int, to: Int) -> Pass {
  quad = Quad { a: corner(from, -5), b: corner(to, -5), c: corner(to, 50), d: corner(from, 50) }
  Pass { time_ms: 0, machine, quad }
}

test "a cell stays with the machine that sowed it, whoever goes over it after" {
  expect credit(plot(8.0, 1.0).fields[0], [
    over(0, 0, 4),
    over(1, 3, 6),
    over(1, 2, 7),
    over(0, 0, 8),
  ])
    == [
      Credit { sown: 4 },
      Credit { sown: 2, over_others: 1 },
      Credit { sown: 1, over_own: 2, over_others: 2 },
      Credit { sown: 1, over_own: 4, over_others: 3 },
    ]
}

test "nothing is credited outside the field, or in an obstacle" {
  settings = one_field(rectangle(0.0, 0.0, 7.99, 3.99), [rectangle(2.0, 1.0, 4.0, 3.0)]).parsed()
  expect credit(settings.fields[0], [over(0, -9, 20), over(1, 2, 4), over(1, 8, 20)])
    == [Credit { sown: 28 }, Credit { over_others: 4 }, Credit {}]
}

test "both halves of a twisted strip are credited" {
  quad = Quad { a: corner(0, 0), b: corner(8, 4), c: corner(8, 0), d: corner(0, 4) }
  expect credit(plot(8.0, 4.0).fields[0], [Pass { time_ms: 0, machine: 0, quad }])
    == [Credit { sown: 16 }]
}
