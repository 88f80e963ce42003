import ./coverage { Coverage }
import ./samples { drive, one_field, plot, rectangle }

fn map_after(settings: farm.Farm, passes: [F64]) -> FieldMap {
  var all = Coverage.new(settings)
  for at, east in passes {
    all.add(drive("ann", at * 100, (east, -2.0), (east, 102.0), 52))
  }

  all.maps[0]
}

test "a summary has the areas, and says where to look" {
  map = map_after(plot(30.0, 100.0), [2.0, 5.0, 11.0])
  summary = Summary.of(map.field, Survey.of(map, 5.0))
  expect (summary.area_m2, summary.covered_m2, summary.gaps_m2) == (3000.0, 1100.0, 1900.0)
  expect summary.headline()
    == "0.11 ha of 0.30 ha covered, 100 m² of it twice or more, 200 m² in missed strips"

  // That's 8 m east and 49.5 m north of the origin.
  expect json.encode(summary.missed_strips)
    == `[{"area_m2":200,"lat":52.0004448,"lon":5.0001165,"east_west_m":2,"north_south_m":100}]`
  expect summary.overlaps.map(spot => spot.area_m2) == [100.0]
  expect summary.unsown.map(spot => spot.area_m2) == [1700.0]
}

test "a speck counts in the totals, but isn't listed" {
  settings = one_field(rectangle(0.0, 0.0, 4.49, 0.99), cell_meters: 0.5).parsed()
  map = map_after(settings, [2.0])
  summary = Summary.of(map.field, Survey.of(map, 5.0))
  expect summary.missed_strips_m2 == 0.5 and summary.missed_strips.is_empty()
}

test "the counts are saved with their place on the earth" {
  settings = one_field(rectangle(0.0, 0.0, 5.99, 1.99), [rectangle(0.0, 0.0, 1.0, 1.0)]).parsed()
  map = map_after(settings, [2.0, 3.0, 3.0])
  expect counts_file(map, Survey.of(map, 5.0)) == """
    ncols 6
    nrows 2
    xllcorner 5
    yllcorner 51.99999991
    dx 0.000014560666667
    dy 0.000008987499999
    NODATA_value -1
    1 3 3 3 2 0
    -1 3 3 3 2 0

    """
}
