import ./samples { plot }

// A day whose passes are all at this local time.
fn day_at(machine: Str, local: Str, credit: Credit = Credit { sown: 1 }) -> Day {
  first = time.parse_moment(local) else panic("a test's time is valid")
  Day { machine, number: first.ms().floor_div(86_400_000), first, last: first, credit }
}

fn job_of(listed: [Day], cell_meters: F64 = 1.0) -> List<Work> {
  var field = plot(4.0, 4.0).fields[0]
  field.grid.cell_meters = cell_meters
  [Work { field, days: listed }]
}

fn rows(text: Str) -> List<Text> { text.lines()[1..].map(line => copy line) }

test "with no rows, there's just the header" {
  expect by_day(job_of([]), Period {})
    == "field,machine,date,first,last,sown_m2,over_own_m2,over_others_m2\n"
  expect totals(job_of([]), Period {}) == "field,machine,sown_m2,over_own_m2,over_others_m2\n"
}

test "times are cut down to the second, in any year" {
  (local, shown) = each(
    ("2026-10-05T23:59:59.999Z", "2026-10-05,23:59:59,23:59:59"),
    ("1969-12-31T23:59:58.001Z", "1969-12-31,23:59:58,23:59:58"),
    ("+010000-01-01T01:02:03Z", "+010000-01-01,01:02:03,01:02:03"),
    ("-000001-12-31T01:02:03Z", "-000001-12-31,01:02:03,01:02:03"),
  )

  expect rows(by_day(job_of([day_at("ann", local)]), Period {}))
    == ["home,ann,{shown},1.00,0.00,0.00"]
}

test cell {
  "Old Deere 2" => "Old Deere 2"
  "Home, low"   => `"Home, low"`
  `Zed "2"`     => `"Zed ""2"""`
  "a\r\nb\\é"   => `a\x0d\x0ab\é`
  `{"a`         => `"\x7b""a"`
}

test "totals are rounded after adding up" {
  credit = Credit { sown: 1, over_own: 2, over_others: 3 }
  job = job_of(
    ["05", "06", "07"].map(day => day_at("ann", "2026-10-{day}T07:00:00Z", credit)),
    0.25,
  )
  expect rows(by_day(job, Period {})).all(row => row.ends_with(",0.06,0.13,0.19"))
  expect rows(totals(job, Period {})) == ["home,ann,0.19,0.38,0.56"]
}

test "a period keeps the rows of its dates, both ends included, and totals just those" {
  (from, to) = (each(0..=5), each(0..=5))  // 0 leaves that end open.
  period = Period { from: Date.of(2026, 10, from), to: Date.of(2026, 10, to) }
  job = job_of([
    day_at("ann", "2026-10-02T00:00:00Z", Credit { sown: 2 }),
    day_at("ann", "2026-10-03T12:00:00Z", Credit { sown: 3 }),
    day_at("ann", "2026-10-04T23:59:59.999Z", Credit { sown: 4 }),
  ])

  kept = [2, 3, 4].filter(day => from <= day and (to == 0 or day <= to))
  expect rows(by_day(job, period)) == kept.map(day => rows(by_day(job, Period {}))[day - 2])
  expect rows(totals(job, period))
    == if kept.is_empty() { [] } else { ["home,ann,{kept.sum()}.00,0.00,0.00"] }
}
