import random
import time
import ./coverage { Coverage }
import ./positions { Position, Report }
import ./samples { drive, one_field, plot, rectangle, ring, strips_of, wandering }
import ./shapes { Point }
import ./surveys { Survey }

fn days_after(settings: Farm, uploads: [List<Report>]) -> List<Day> {
  var tracks = Tracks.new(settings.limits)
  for upload in uploads { _ = tracks.add(upload) }
  in_each_field(settings, tracks)[0].days
}

// One step over the whole of a field of 4 m by 4 m.
fn step(machine: Str, second: Int) -> List<Report> {
  drive(machine, second, (2.0, -1.0), (2.0, 5.0), 1)
}

test "the earliest pass sows, and a tie goes to the first name in byte order" {
  (zed_second, ann_second, sower) = each((5, 4, "ann"), (4, 5, "Zed"), (4, 4, "Zed"))
  (zed, ann) = (step("Zed", zed_second), step("ann", ann_second))
  days = days_after(plot(4.0, 4.0), each([zed, ann], [ann, zed]))
  expect days.map(day => day.machine) == ["Zed", "ann"]
  for day in days {
    expect day.credit
      == if day.machine == sower { Credit { sown: 16 } } else { Credit { over_others: 16 } }
  }
}

test "a step that's near a field, but covers none of its cells, makes no day" {
  settings = one_field(ring([(0.0, 0.0), (0.0, 20.0), (20.0, 0.0)])).parsed()
  expect days_after(settings, [drive("ann", 0, (17.0, 12.0), (17.0, 18.0), 2)]).is_empty()
}

// These are in byte order.
const names: List<Text> = ["Zed", "ann", "bo", "Émile"]

// The usual ray test, with no rows or division.
fn is_inside(corners: [Point], column: Int, row: Int) -> Bool {
  (x, y) = (column * 1000 + 500, row * 1000 + 500)
  var inside = false
  for at, a in corners {
    b = corners[(at + 1) % corners.size]
    turn = ((x - a.x) * (b.y - a.y) - (y - a.y) * (b.x - a.x)) * (b.y - a.y).sign()
    if (a.y <= y) != (b.y <= y) and turn >= 0 { inside = not inside }
  }

  inside
}

// A plain model, which settles one cell at a time. There's a track for each of the names.
fn model(settings: Farm, tracks: [List<Position>]) -> List<Day> {
  field = settings.fields[0]
  var outlines = List<(Int, Text, List<Point>)>(), days = List<Day>()
  for at, track in tracks {
    for strip in strips_of(track, settings.limits) {
      outlines.push((strip.from_ms, names[at], strip.corners.map(it => field.grid.point(it))))
    }
  }

  for cell in 0..field.grid.columns * field.grid.rows {
    (column, row) = (cell % field.grid.columns, cell / field.grid.columns)
    if not is_inside(field.boundary, column, row) { continue }
    if field.obstacles.any(it => is_inside(it, column, row)) { continue }

    passes = outlines.filter(it => is_inside(it.2, column, row)).map(it => (it.0, it.1)).sorted()
    for turn, (time_ms, machine) in passes {
      local = Moment.from_ms(time_ms + settings.utc_offset.ms())
      number = time.date(local).day_number()
      if not days.any(it => it.machine == machine and it.number == number) {
        days.push(Day { machine, number, first: local, last: local, credit: Credit {} })
      }

      for edit day in days {
        if day.machine != machine or day.number != number { continue }
        day.first = min(day.first, local)
        day.last = max(day.last, local)
        if turn == 0 {
          day.credit.sown += 1
        } else if machine == passes[0].1 {
          day.credit.over_own += 1
        } else {
          day.credit.over_others += 1
        }
      }
    }
  }

  days.sorted_by(it => (it.machine[..], it.number))
}

test "in any order, and with resends, the days are a plain model's, and add up to the map" (
  seed: u64,
) {
  var rng = random.new(seed)
  boundary = ring([(0.0, 0.0), (2.0, 16.0), (9.0, 11.0), (16.0, 15.0), (14.0, 1.0)])
  var settings = one_field(boundary, [rectangle(5.0, -2.0, 8.0, 6.0)]).parsed()
  settings.utc_offset = 1m * rng.between(-840, 840)

  // They wander over the field and its edges, mostly around midnights, and fall silent at times.
  tracks = names.map(_ => {
    count = rng.below(14)
    wandering(
      edit rng,
      count,
      from: (-4.0, -4.0),
      to: (20.0, 20.0),
      pauses: [1, 1, 2, 2, 10, 11, 86_390],
      sections: ["111", "101", "011", "000"],
      start: -settings.utc_offset.seconds() - 12,
    )
  })

  var sent = List<Report>()
  for at, track in tracks {
    for it in track {
      sent.grow_by(1 + rng.below(2), Report { machine: names[at], position: it })
      if rng.below(4) > 0 { continue }
      var farther_north = copy it
      farther_north.place.north += 9000
      sent.push(Report { machine: names[at], position: farther_north })
    }
  }

  rng.shuffle(edit sent)
  days = days_after(settings, sent.chunks(1 + rng.below(20)).map(upload => copy upload))
  expect days == model(settings, tracks)

  var all = Coverage.new(settings)
  all.add(sent)
  survey = Survey.of(all.maps[0], 5.0)
  passes =
    survey.rows.flatten().sum(run => all.maps[0].row(run.row)[run.from..run.to].sum(n => Int(n)))
  expect days.sum(day => day.credit.sown) == survey.cells(:sown_once) + survey.cells(:overlap)
  expect days.sum(day => day.credit.sown + day.credit.over_own + day.credit.over_others) == passes
}
