import random
import ./samples { drive, plot, position, strips_of, wandering }
import ./shapes { Point }

fn counts(map: FieldMap) -> List<u32> {
  List.filled_by(map.field.grid.rows, row => map.row(row)).flatten()
}

fn counts_after(settings: Farm, uploads: [List<Report>]) -> List<u32> {
  var all = Coverage.new(settings)
  for upload in uploads { all.add(upload) }
  counts(all.maps[0])
}

test "a pass along a tile's edge, and over a corner, counts once in each cell" {
  found = counts_after(plot(140.0, 140.0), [drive("ann", 0, (128.0, -10.0), (128.0, 150.0), 70)])
  for at, count in found { expect count == u32(126 <= at % 140 < 130) }
}

test "a curved pass has no cracks or overlaps at its joints" {
  arc = List.filled_by(60, second => {
    angle = F64(second - 3) * 0.03
    Report { machine: "ann", position: position(second, 130.0 * angle.cos(), 130.0 * angle.sin()) }
  })

  for at, count in counts_after(plot(140.0, 140.0), [arc]) {
    radius = ((F64(at % 140) + 0.5).powi(2) + (139.5 - F64(at / 140)).powi(2)).sqrt()
    off_course = (radius - 130.0).abs()
    if off_course < 1.9 { expect count == 1 }
    if off_course > 2.1 { expect count == 0 }
  }
}

test "a second pass counts, whoever makes it, but a resent one doesn't" {
  pass = drive("ann", 0, (2.0, -1.0), (2.0, 5.0), 3)
  (second, expected) = each(
    (pass, 1),
    (drive("ann", 100, (2.0, -1.0), (2.0, 5.0), 3), 2),
    (drive("bo", 0, (2.0, -1.0), (2.0, 5.0), 3), 2),
  )

  expect counts_after(plot(4.0, 4.0), [pass, second]).all(count => count == expected)
}

test "a copy of a map keeps its counts while the work goes on" {
  var all = Coverage.new(plot(4.0, 4.0))
  all.add(drive("ann", 0, (2.0, -1.0), (2.0, 5.0), 3))
  snapshot = copy all.maps[0]
  all.add(drive("bo", 0, (2.0, -1.0), (2.0, 5.0), 3))
  expect snapshot.row(0) == [1, 1, 1, 1] and all.maps[0].row(0) == [2, 2, 2, 2]
  expect snapshot.revision != all.maps[0].revision
}

test "a copy can be drawn on and adopted, and its map has a new revision only if it differs" {
  ann = drive("ann", 0, (2.0, -1.0), (2.0, 5.0), 3)
  (east, passes) = each((2.0, 2), (50.0, 1))
  var all = Coverage.new(plot(4.0, 4.0))
  all.add(ann[..2])
  draft = all.after_adding(ann[2..] + drive("bo", 0, (east, -1.0), (east, 5.0), 3), () => {})
  expect all.maps[0].row(0) == [0, 0, 0, 0]

  all.add(ann[2..])
  saved = all.maps[0].revision
  all.adopt(draft)
  expect counts(all.maps[0]).all(count => count == passes)
  expect (all.maps[0].revision == saved) == (passes == 1)
}

test "a long batch is drawn whole, unless it's given up partway" {
  pass = drive("ann", 0, (2.0, -1.0), (2.0, 141.0), 2 * changes_at_a_time + 500)
  expect counts_after(plot(4.0, 140.0), [pass]).all(count => count == 1)

  var turns = 0
  expect Coverage.new(plot(4.0, 140.0)).after_adding(pass, () => {
    turns += 1
    if turns == 3 { fail NoAnswer {} }
  }) fails NoAnswer { .. }
}

// The usual ray test, with no tiles, rows or division.
fn is_inside(corners: [Point], x: Int, y: Int) -> Bool {
  var inside = false
  for at, a in corners {
    b = corners[(at + 1) % corners.size]
    turn = ((x - a.x) * (b.y - a.y) - (y - a.y) * (b.x - a.x)) * (b.y - a.y).sign()
    if (a.y <= y) != (b.y <= y) and turn >= 0 { inside = not inside }
  }

  inside
}

test "in any order, and with resends, the counts are those of a plain model" (seed: u64) {
  var rng = random.new(seed)
  settings = plot(140.0, 140.0)
  grid = settings.fields[0].grid

  // The machines wander around the point where four tiles meet, and over the field's edges.
  var sent = List<Report>(), expected = List.filled(140 * 140, u32(0))
  for machine in ["ann", "bo", "cy"] {
    track = wandering(
      edit rng,
      12,
      from: (115.0, 25.0),
      to: (145.0, -5.0),
      pauses: [1, 2, 5, 10, 11],
      sections: ["111", "101", "011", "000"],
    )

    for it in track {
      sent.grow_by(1 + rng.below(2), Report { machine, position: it })
    }

    for strip in strips_of(track, settings.limits) {
      corners = strip.corners.map(corner => grid.point(corner))
      for row in 110..140 {
        for column in 110..140 {
          if is_inside(corners, column * 1000 + 500, row * 1000 + 500) {
            expected[row * 140 + column] += 1
          }
        }
      }
    }
  }

  rng.shuffle(edit sent)
  uploads = sent.chunks(1 + rng.below(20)).map(upload => copy upload)
  expect counts_after(settings, uploads) == expected
}
