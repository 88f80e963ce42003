// What each machine did in each field, on each local date of the whole job.
import ./coverage
import ./credits { Credit, Kind, Machine, Pass }
import ./farm { Farm, Field }
import ./strips { Strip }
import ./tracks { Tracks }

// `number` counts local days from 1970. `first` and `last` are the times of the earliest and latest
// pass, moved so that they read as local time.
pub data Day { machine: Text, number: Int, first: Moment, last: Moment, credit: Credit }

// The days go by machine, and then by date.
pub data Work { field: Field, days: List<Day> }

data Swept { machine: Text, strips: List<Strip> }

pub fn in_each_field(settings: Farm, tracks: Tracks) -> List<Work> {
  swept = tracks.machines().map(machine => Swept { machine, strips: tracks.sweep(machine) })
  settings.fields.map(field => Work { field, days: in_field(field, swept, settings.utc_offset) })
}

fn in_field(field: Field, swept: [Swept], utc_offset: Duration) -> List<Day> {
  passes = passes_near(field, swept)
  by_day(passes, credits.credit(field, passes), swept, utc_offset)
}

fn by_day(passes: [Pass], earned: [Credit], swept: [Swept], utc_offset: Duration) -> List<Day> {
  claim every kind: Kind {
    result.sum(day => day.credit.of(kind)) == earned.sum(it => it.of(kind))
  }

  var days = Map<(Machine, Int), Day>()
  for at, credit in earned {
    invariant every kind: Kind {
      days.values().sum(day => day.credit.of(kind)) == earned[..at].sum(it => it.of(kind))
    }

    if credit == Credit {} { continue }

    pass = passes[at]
    local = Moment.from_ms(pass.time_ms) + utc_offset
    number = local.ms().floor_div(24h.ms())
    edit day = days.get_or_insert_by((pass.machine, number), () => Day {
      machine: swept[pass.machine].machine,
      number,
      first: local,
      last: local,
      credit: Credit {},
    })

    day.last = local
    day.credit = day.credit.plus(credit)
  }

  days.values().sorted_by(day => (day.machine[..], day.number))
}

// The earliest comes first, and a tie goes by the order of the machines.
fn passes_near(field: Field, swept: [Swept]) -> List<Pass> {
  claim every j in 0..result.size, i in 0..j {
    (result[i].time_ms, result[i].machine) <= (result[j].time_ms, result[j].machine)
  }

  // A cell gets the same passes as on the map.
  claim every column: Int, row: Int {
    passes_over(result, column, row) == swept.sum(it => strips_over(it.strips, field, column, row))
  }

  var passes = List<Pass>()
  for at, it in swept {
    spec before = passes
    for done, strip in it.strips {
      invariant every column: Int, row: Int {
        passes_over(passes, column, row)
          == passes_over(before, column, row) + strips_over(it.strips[..done], field, column, row)
      }

      proof one_more_strip(it.strips, done, field)
      quad = field.grid.quad(strip.corners) else continue
      prove every column: Int, row: Int {
        coverage.covers(strip, field.grid, column, row) == quad.covers(column, row)
      }

      passes.push(Pass { time_ms: strip.from_ms, machine: Machine(at), quad })
    }
  }

  passes.sort_by(pass => (pass.time_ms, pass.machine))
  passes
}

spec fn passes_over(passes: [Pass], column: Int, row: Int) -> Int {
  passes.count(pass => pass.quad.covers(column, row))
}

spec fn strips_over(drawn: [Strip], field: Field, column: Int, row: Int) -> Int {
  drawn.count(strip => coverage.covers(strip, field.grid, column, row))
}

proof fn one_more_strip(drawn: [Strip], done: Int, field: Field) {
  require 0 <= done < drawn.size
  claim every column: Int, row: Int {
    strips_over(drawn[..done + 1], field, column, row)
      == strips_over(drawn[..done], field, column, row)
        + Int(coverage.covers(drawn[done], field.grid, column, row))
  }
}
