// A scene runs the real main on a simulated machine. These are the farms and passes for them all.
import io
import time
import server/scenarios { checkpoint, main_host, read_file, run_command, write_file }
import ../main
import ../positions { Report }
import ../samples {
  Corners, FarmFile, FieldEntry, LatLon, drive, one_field, pass_in_degrees, rectangle, upload_text,
}

pub const once = "farm --once"
pub const statement = "farm --statement"
pub const first_upload = "farm/accepted/1791194400000-1.jsonl"

pub fn with_settings(settings: FarmFile, scene: fn()) {
  text = settings.text()
  scenarios.run(main.main, autostart: false, files: [("farm/farm.json", text.bytes)], scene)
}

pub fn change_settings(settings: FarmFile) { write_file("farm/farm.json", settings.text()) }

pub fn send(name: Str, text: Str) { write_file("farm/inbox/{name}", text) }

pub fn names_in(folder: Str) -> List<Text> {
  main_host().run_function(() => io.list_names("farm/{folder}"))
}

pub fn names_at_top() -> List<Text> { main_host().run_function(() => io.list_names("farm")) }

pub fn now_seconds() -> Int { checkpoint().at / 1000 }

// Its one field, "home", is 8 m by 2 m, with cells of 1 m.
pub fn small_farm() -> FarmFile { one_field(rectangle(0.0, 0.0, 7.99, 1.99)) }

pub fn with_farm(scene: fn()) { with_settings(small_farm(), scene) }

// A pass from south to north, 4 m wide, which starts at this second.
pub fn pass(machine: Str, start: Int, east: F64) -> Text {
  upload_text(drive(machine, start, (east, -3.0), (east, 6.0), 3))
}

// The saved counts of the field's southern row.
pub fn saved_row() -> Text {
  counts = read_file("farm/maps/home.asc") else return "no map"
  counts.lines().last() else "an empty file"
}

pub fn saved_maps(folder: Str) -> List<Text> {
  ["asc", "json", "svg"].map(kind => read_file("{folder}/maps/home.{kind}") else "no map")
}

// The files that an undisturbed run saves for this upload, in a folder of its own.
pub fn maps_of(folder: Str, upload: Str) -> List<Text> {
  write_file("{folder}/farm.json", read_file("farm/farm.json") else panic("it's in every scene"))
  write_file("{folder}/inbox/a", upload)
  expect run_command("{folder} --once").exit_code == 0
  saved_maps(folder)
}

pub fn ring_in_degrees(corners: [(F64, F64)]) -> Corners {
  corners.map(((lat, lon)) => LatLon { lat, lon })
}

pub fn box(south: F64, west: F64, north: F64, east: F64) -> Corners {
  ring_in_degrees([(south, west), (south, east), (north, east), (north, west)])
}

// Most of the owner's cases are in this field of 40 m by 140 m.
pub const home = FieldEntry {
  name: "Home",
  boundary: ring_in_degrees([
    (52.499820268, 5.599705494),
    (52.499820268, 5.600294506),
    (52.501078392, 5.600294506),
    (52.501078392, 5.599705494),
  ]),
}

// The farm has just this field, and the default settings.
pub fn with_field(field: FieldEntry, scene: fn()) {
  with_settings(FarmFile { fields: [field] }, scene)
}

// A pass of 100 m with a 6 m drill, which has 11 positions, 4 s apart. It starts at this time in
// UTC, on this day of October 2026.
pub fn sowing(
  machine: Str,
  lon: F64,
  start: Str = "07:00:00",
  day: Int = 5,
  is_southward: Bool = false,
) -> List<Report> {
  south = (52.5, lon)
  north = (52.50089866, lon)
  (from, to) = if is_southward { (north, south) } else { (south, north) }
  var track = pass_in_degrees(machine, 6, from, to, 10)
  start_time = time.parse("2026-10-{day.zero_pad(2)}T{start}Z") else panic("a test's time is valid")
  for edit report in track { report.position.time_ms += start_time.ms() }
  track
}

pub fn anns_morning() -> List<Report> { sowing("ann", 5.6) }

// With the drill lifted at the end, the way to the machine's next position isn't an undrawn step.
pub fn then_lifted(take track: List<Report>) -> List<Report> {
  track[track.size - 1].position.sections = "0"
  track
}

pub fn headline(covered: Str, missed_m2: Int, twice_m2: Int = 0) -> Text {
  "Home: {covered} covered, {twice_m2} m² of it twice or more, {missed_m2} m² in missed strips\n"
}

pub fn statement_of(rows: [Str]) -> Text {
  header = "field,machine,date,first,last,sown_m2,over_own_m2,over_others_m2\n"
  header + rows.map(row => "{row}\n").join("")
}

pub fn undrawn_line(machine: Str, gaps: Int, jumps: Int) -> Text {
  "{machine}: steps not drawn: {gaps} over max_gap_seconds, {jumps} over max_speed_kmh\n"
}
