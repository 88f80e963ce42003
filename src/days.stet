// What each machine did in each field, on each local date of the whole job.
import ./credits { Credit, Machine, Pass }
import ./farm { Farm, Field }
import ./strips { Strip }
import ./tracks { Tracks }

// `number` counts local days from 1970. `first` and `last` are the times of the earliest and latest
// pass, moved so that they read as local time.
pub data Day { machine: Text, number: Int, first: Moment, last: Moment, credit: Credit }

// The days go by machine, and then by date.
pub data Work { field: Field, days: List<Day> }

data Swept { machine: Text, strips: List<Strip> }

pub fn in_each_field(settings: Farm, tracks: Tracks) -> List<Work> {
  swept = tracks.machines().map(machine => Swept { machine, strips: tracks.sweep(machine) })
  settings.fields.map(field => Work { field, days: in_field(field, swept, settings.utc_offset) })
}

fn in_field(field: Field, swept: [Swept], utc_offset: Duration) -> List<Day> {
  passes = passes_near(field, swept)
  var days = Map<(Machine, Int), Day>()
  for at, credit in credits.credit(field, passes) {
    if credit == Credit {} { continue }

    pass = passes[at]
    local = Moment.from_ms(pass.time_ms) + utc_offset
    number = local.ms().floor_div(24h.ms())
    edit day = days.get_or_insert_by((pass.machine, number), () => Day {
      machine: swept[pass.machine].machine,
      number,
      first: local,
      last: local,
      credit: Credit {},
    })

    day.last = local
    day.credit = day.credit.plus(credit)
  }

  days.keys().sorted().map(key => days[key])
}

// The earliest comes first. The sort is stable, so a tie goes by the order of the machines.
fn passes_near(field: Field, swept: [Swept]) -> List<Pass> {
  var passes = List<Pass>()
  for at, it in swept {
    for strip in it.strips {
      quad = field.grid.quad(strip.corners) else continue
      passes.push(Pass { time_ms: strip.from_ms, machine: Machine(at), quad })
    }
  }

  passes.sort_by_int(pass => pass.time_ms)
  passes
}
