// These tests run the real main on a simulated machine. The field is 8 m by 2 m, with cells of 1 m.
import server/scenarios { CommandResult, main_host, read_file, run_command, write_file }
import ./samples { drive, farm_json, rectangle, upload_text }

const once = "farm"

fn with_farm(scene: fn()) {
  settings = farm_json(rectangle(0.0, 0.0, 7.99, 1.99))
  scenarios.run(main, autostart: false, files: [("farm/farm.json", settings.bytes)], scene)
}

// A pass from south to north, 4 m wide, which starts at this second.
fn pass(machine: Str, start: Int, east: F64) -> Text {
  upload_text(drive(machine, start, (east, -3.0), (east, 6.0), 3))
}

fn send(name: Str, text: Str) { write_file("farm/inbox/{name}", text) }

// The saved counts of the field's southern row.
fn saved_row() -> Text {
  counts = read_file("farm/maps/home.asc") else return "no map"
  counts.lines().last() else "an empty file"
}

fn names_in(folder: Str) -> List<Text> {
  main_host().run_function(() => io.list_names("farm/{folder}"))
}

test "two machines' passes make one map" with scenarios {
  with_farm(() => {
    send("a", pass("ann", 0, 2.0))
    send("b", pass("bo", 0, 5.0))
    expect run_command(once) == CommandResult {
      stdout: "home: 0.00 ha of 0.00 ha covered, 2 m² of it twice or more, 2 m² in missed strips\n",
    }

    expect saved_row() == "1 1 1 2 1 1 1 0"
    expect names_in("maps") == ["home.asc", "home.json", "home.svg"]
    expect (read_file("farm/maps/home.json") else "").contains(`"covered_m2": 14,`)
    expect names_in("inbox").is_empty() and names_in("accepted").size == 2
  })
}

test "a later run adds to the map, and knows what's resent, whatever the file's name"
    with scenarios {
  with_farm(() => {
    send("a", pass("ann", 0, 2.0))
    expect run_command(once).exit_code == 0
    send("a", pass("ann", 100, 5.0))
    send("b", pass("ann", 0, 2.0))
    expect run_command(once).exit_code == 0
    expect saved_row() == "1 1 1 2 1 1 1 0" and names_in("accepted").size == 3
  })
}

test "hidden files and folders are left in the inbox" with scenarios {
  with_farm(() => {
    send(".partial", pass("ann", 0, 2.0))
    send("folder/a", pass("ann", 0, 2.0))
    expect run_command(once).exit_code == 0
    expect saved_row() == "0 0 0 0 0 0 0 0" and names_in("inbox") == [".partial", "folder"]
  })
}

test "bad lines are reported, and the rest of the upload is drawn" with scenarios {
  with_farm(() => {
    send("a", "\n" + "junk\n".repeat(100) + pass("ann", 0, 2.0))
    result = run_command(once)
    expect result.exit_code == 3 and saved_row() == "1 1 1 1 0 0 0 0"

    log = result.stderr.lines()
    expect log.size == 6 and log[0].contains("-a: skipped line 2: ")
    expect log[5].ends_with("-a: skipped 100 lines in all")
    expect run_command(once).exit_code == 0
  })
}

test "missing or wrong settings stop the worker before it touches an upload" with scenarios {
  with_farm(() => {
    send("a", pass("ann", 0, 2.0))
    write_file("farm/farm.json", `{"fields":[]}`)
    expect run_command(once) == CommandResult {
      exit_code: 2,
      stderr: "coverage: farm.json: \"fields\": needs at least one field\n",
    }

    expect run_command("elsewhere").exit_code == 2 and names_in("inbox") == ["a"]
  })
}
