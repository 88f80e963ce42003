// A field's figures and cell counts, as they're saved. They hold no dates, so the same positions
// always give the same bytes.
import json { Json }
import ./coverage { FieldMap }
import ./farm { Field }
import ./grids { Grid }
import ./surveys { Ground, Survey }

// Smaller patches count in the totals, but aren't listed.
const min_listed_m2 = 1.0

// The double coverage is part of what's covered, and the missed strips are part of the gaps.
pub data Summary is Json {
  field: Text,
  area_m2: F64,
  covered_m2: F64,
  double_covered_m2: F64,
  gaps_m2: F64,
  missed_strips_m2: F64,
  missed_strips: List<Spot>,
  overlaps: List<Spot>,
  unsown: List<Spot>,
}

pub data Spot is Json { area_m2: F64, lat: F64, lon: F64, east_west_m: F64, north_south_m: F64 }

fn rounded(n: F64, places: Int) -> F64 { (n * 10.0.powi(places)).round() / 10.0.powi(places) }

pub fn square_meters(grid: Grid, cells: Int) -> F64 {
  rounded(F64(cells) * grid.cell_meters.powi(2), 2)
}

pub fn Summary.of(field: Field, survey: Survey) -> Summary {
  grid = field.grid
  covered = survey.cells(:sown_once) + survey.cells(:overlap)
  gaps = survey.cells(:missed) + survey.cells(:unsown)
  Summary {
    field: field.name,
    area_m2: square_meters(grid, covered + gaps),
    covered_m2: square_meters(grid, covered),
    double_covered_m2: square_meters(grid, survey.cells(:overlap)),
    gaps_m2: square_meters(grid, gaps),
    missed_strips_m2: square_meters(grid, survey.cells(:missed)),
    missed_strips: spots(grid, survey, :missed),
    overlaps: spots(grid, survey, :overlap),
    unsown: spots(grid, survey, :unsown),
  }
}

fn spots(grid: Grid, survey: Survey, ground: Ground) -> List<Spot> {
  survey.patches(ground).filter_map(patch => {
    area_m2 = square_meters(grid, patch.cells())
    if area_m2 < min_listed_m2 { return none }

    (column, row) = patch.middle()
    (columns, rows) = patch.extent()
    middle = grid.place(column, row)
    Spot {
      area_m2,
      lat: rounded(middle.lat(), 7),
      lon: rounded(middle.lon(), 7),
      east_west_m: rounded(F64(columns) * grid.cell_meters, 2),
      north_south_m: rounded(F64(rows) * grid.cell_meters, 2),
    }
  })
}

pub fn hectares(m2: F64) -> Text { "{(m2 / 10_000.0).to_fixed(2)} ha" }

pub fn Summary.headline(self) -> Text {
  "{hectares(@covered_m2)} of {hectares(@area_m2)} covered, "
    + "{@double_covered_m2.round()} m² of it twice or more, "
    + "{@missed_strips_m2.round()} m² in missed strips"
}

// The passes over each cell as an ASCII grid in degrees, with -1 for a cell outside the field.
pub fn counts_file(map: FieldMap, survey: Survey) -> Text {
  grid = map.field.grid
  southwest = grid.place(0.0, F64(grid.rows))
  northeast = grid.place(F64(grid.columns), 0.0)
  var text = """
    ncols {grid.columns}
    nrows {grid.rows}
    xllcorner {southwest.lon()}
    yllcorner {southwest.lat()}
    dx {((northeast.lon() - southwest.lon()) / F64(grid.columns)).to_fixed(15)}
    dy {((northeast.lat() - southwest.lat()) / F64(grid.rows)).to_fixed(15)}
    NODATA_value -1

    """

  for row, runs in survey.rows {
    counts = map.row(row)
    var shown = List.filled(grid.columns, -1)
    for run in runs {
      for column in run.from..run.to { shown[column] = counts[column] }
    }

    for column, count in shown {
      text.add_int(count)
      text.push(if column + 1 < shown.size { ' ' } else { '\n' })
    }
  }

  text
}
