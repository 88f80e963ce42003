// A statement of the work in a period, as CSV.
import system { unquoted_line }
import time { Date }
import ./credits { Credit, Kind }
import ./days { Day, Work }
import ./grids { Grid }
import ./reports

// Local dates, with both ends included.
pub data Period { from: Date? = none, to: Date? = none }

spec fn Period.holds(self, day: Day) -> Bool {
  (@from?.day_number() else day.number) <= day.number <= (@to?.day_number() else day.number)
}

// A period only picks among the whole job's days, so it can't change who is credited.
fn Period.days_of(self, work: Work) -> List<Day> {
  claim every day: Day {
    result.count_of(day) == if @holds(day) { work.days.count_of(day) } else { 0 }
  }

  work.days.filter(day => {
    is_early = @from is some(from) and day.number < from.day_number()
    is_late = @to is some(to) and day.number > to.day_number()
    not is_early and not is_late
  })
}

pub fn by_day(job: [Work], period: Period) -> Text {
  var text = "field,machine,date,first,last,sown_m2,over_own_m2,over_others_m2\n"
  for work in job {
    for day in period.days_of(work) {
      names = "{cell(work.field.name)},{cell(day.machine)}"
      times = "{date_of(day.first)},{clock_time(day.first)},{clock_time(day.last)}"
      text.add("{names},{times},{areas(work.field.grid, day.credit)}\n")
    }
  }

  text
}

pub fn totals(job: [Work], period: Period) -> Text {
  var text = "field,machine,sown_m2,over_own_m2,over_others_m2\n"
  for work in job {
    for machine, credit in by_machine(period.days_of(work)) {
      text.add("{cell(work.field.name)},{cell(machine)},{areas(work.field.grid, credit)}\n")
    }
  }

  text
}

fn by_machine(listed: [Day]) -> Map<Text, Credit> {
  claim every machine: Text, kind: Kind {
    (result.get(machine) else Credit {}).of(kind)
      == listed.sum(day => if day.machine == machine { day.credit.of(kind) } else { 0 })
  }

  var sums = Map<Text, Credit>()
  for day in listed {
    sums[day.machine] = day.credit.plus(sums.get(day.machine) else Credit {})
  }

  sums
}

// Line breaks are escaped as they are in the log, so they never call for quotes.
fn cell(name: Str) -> Text {
  shown = "{unquoted_line(name)}"
  if shown.has(',') or shown.has('"') { `"` + shown.replace(`"`, `""`) + `"` } else { shown }
}

// A wrong clock can give a year that a Date can't hold, so these are cut from the Moment's text.
fn date_of(local: Moment) -> Text { "{local}".cut('T').0 }
fn clock_time(local: Moment) -> Text { ("{local}".cut('T').1 else panic("it's RFC 3339"))[..8] }

fn areas(grid: Grid, credit: Credit) -> Text {
  [credit.sown, credit.over_own, credit.over_others]
    .map(cells => reports.square_meters(grid, cells).to_fixed(2))
    .join(",")
}
