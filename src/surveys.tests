import random
import ./coverage { Coverage }
import ./farm { Farm }
import ./samples { FarmFile, drive, one_field, plot, rectangle, ring }

// Surveys a field after a pass from south to north, 4 m wide, at each of these distances east.
fn survey_after(settings: Farm, passes: [F64]) -> Survey {
  var all = Coverage.new(settings)
  for at, east in passes {
    all.add(drive("ann", at * 100, (east, -2.0), (east, 10.0), 4))
  }

  Survey.of(all.maps[0], settings.missed_strip_meters)
}

table letter(ground: Ground) -> Str {
  :outside   => " "
  :unsown    => "."
  :missed    => "m"
  :sown_once => "1"
  :overlap   => "2"
}

fn picture(survey: Survey) -> List<Text> {
  survey.rows.map(runs => {
    var line = ""
    for run in runs {
      line = line.pad_end(run.from) + letter(run.ground).repeat(run.to - run.from)
    }

    line
  })
}

test "bare ground is missed if it's narrow, and unsown if it's wide" {
  survey = survey_after(plot(30.0, 2.0), [3.0, 6.0, 15.0, 25.0])
  expect picture(survey) == List.filled(2, "m1112111mmmmm1111......1111mmm")
  expect Ground.all.map(ground => survey.cells(ground)) == [0, 12, 18, 28, 2]
}

test "a strip of just the limit is missed, also where the cells are 0.2 m" {
  field = one_field(rectangle(0.0, 0.0, 6.39, 7.99), cell_meters: 0.2)
  settings = FarmFile { ..field, missed_strip_meters: 2.4 }.parsed()
  expect picture(survey_after(settings, [2.0]))[0] == "1".repeat(20) + "m".repeat(12)
}

// The sizes are drawn in whole centimeters, so what's right takes no rounding.
test "bare ground is missed just if it's within the limit, whatever the cells' size" (seed: u64) {
  var rng = random.new(seed)
  (cell_cm, bare_cells) = (rng.between(10, 60), rng.between(1, 30))
  limit_cm = bare_cells * cell_cm + rng.between(-1, 1)
  (cell, limit) = (F64(cell_cm) / 100.0, F64(limit_cm) / 100.0)

  // The pass covers the field's first two columns.
  boundary = rectangle(0.0, 0.0, F64(2 + bare_cells) * cell - 0.01, 2.0 * cell - 0.01)
  field = one_field(boundary, cell_meters: cell)
  settings = FarmFile { ..field, missed_strip_meters: limit }.parsed()
  bare = if bare_cells * cell_cm <= limit_cm { "m" } else { "." }
  expect picture(survey_after(settings, [2.0 * cell - 2.0]))
    == List.filled(2, "11" + bare.repeat(bare_cells))
}

test "a narrow field that nobody has been in has no missed strips" {
  expect picture(survey_after(plot(3.0, 2.0), [])) == ["...", "..."]
}

test "a strip that runs east and west is found too" {
  var all = Coverage.new(plot(7.0, 9.0))
  all.add(drive("ann", 0, (-1.0, 2.0), (8.0, 2.0), 3) + drive("bo", 0, (8.0, 7.0), (-1.0, 7.0), 3))
  [strip] = Survey.of(all.maps[0], 5.0).patches(:missed) else panic("there's one strip")
  expect strip.cells() == 7 and strip.extent() == (7, 1) and strip.middle() == (3.5, 4.5)
}

test "the corners of wide ground aren't missed strips" {
  var all = Coverage.new(plot(30.0, 30.0))
  all.add(drive("ann", 0, (-5.0, -5.0), (35.0, 35.0), 10))
  survey = Survey.of(all.maps[0], 5.0)
  expect survey.cells(:missed) == 0 and survey.patches(:unsown).size == 2
}

test "a short skip between sown ground is missed, however small" {
  var all = Coverage.new(plot(4.0, 5.0))
  all.add(drive("ann", 0, (2.0, -1.0), (2.0, 2.0), 1) + drive("ann", 60, (2.0, 3.0), (2.0, 6.0), 1))
  expect picture(Survey.of(all.maps[0], 5.0)) == ["1111", "1111", "mmmm", "1111", "1111"]
}

test "ground beyond the boundary or in an obstacle isn't counted" {
  boundary = ring([(0.0, 0.0), (0.0, 3.99), (3.9, 0.0)])
  settings = one_field(boundary, [rectangle(1.0, 0.0, 2.0, 1.0)]).parsed()
  expect picture(survey_after(settings, [2.0])) == ["", "1", "11", "1 1"]
}

fn survey_of(lines: [Str]) -> Survey {
  Survey {
    rows: List.filled_by(lines.size, row => {
      runs_in(lines[row].bytes.map(c => if c == 'm' { Ground.missed } else { :sown_once }), row)
    }),
  }
}

test "patches follow corners and bends, and the largest comes first" {
  patches = survey_of(["m11m1m1m", "1m1m1m11", "111mmm1m"]).patches(:missed)
  expect patches.map(patch => (patch.cells(), patch.extent()))
    == [(7, (3, 3)), (2, (2, 2)), (1, (1, 1)), (1, (1, 1))]
}

test "each cell is in one patch, whose middle is of its kind" (cells: [[Bool; 6]; 6]) {
  lines = cells.map(row => row.map(is_missed => if is_missed { "m" } else { "1" }).join(""))
  patches = survey_of(lines.map(line => line[..])).patches(:missed)
  expect patches.sum(patch => patch.cells()) == lines.join("").count("m")
  for patch in patches {
    (column, row) = patch.middle()
    expect cells[row.to_int() else -1][column.to_int() else -1]
  }
}
