// What farm.json decides, and when it's refused.
import json
import server/scenarios { CommandResult, run_command, write_file }
import ../samples { FarmFile, FieldEntry, upload_text }
import ./helpers {
  anns_morning, box, change_settings, home, names_at_top, names_in, once, pass, ring_in_degrees,
  saved_row, send, small_farm, sowing, statement, statement_of, undrawn_line, with_farm, with_field,
  with_settings,
}

test "the limits in farm.json decide what's drawn, also of uploads from earlier runs"
    with scenarios {
  with_farm(() => {
    // The pass has a position each second, and goes at 10.8 km/h.
    send("a", pass("ann", 0, 2.0))
    expect run_command(once).exit_code == 0 and saved_row() == "1 1 1 1 0 0 0 0"

    (settings, row) = each(
      (FarmFile { ..small_farm(), max_gap_seconds: 1.0 }, "1 1 1 1 0 0 0 0"),
      (FarmFile { ..small_farm(), max_gap_seconds: 0.999 }, "0 0 0 0 0 0 0 0"),
      (FarmFile { ..small_farm(), max_speed_kmh: 10.9 }, "1 1 1 1 0 0 0 0"),
      (FarmFile { ..small_farm(), max_speed_kmh: 10.7 }, "0 0 0 0 0 0 0 0"),
    )

    change_settings(settings)
    expect run_command(once).exit_code == 0 and saved_row() == row
  })
}

test "a statement bills a gap of just the limit in farm.json, and logs a longer one"
    with scenarios {
  with_settings(FarmFile { max_gap_seconds: 12.0, fields: [home] }, () => {
    send("1.jsonl", upload_text([0, 3, 4, 8, 9, 10].map(at => anns_morning()[at])))
    expect run_command(statement) == CommandResult {
      stdout: statement_of(["Home,ann,2026-10-05,07:00:00,07:00:36,360.00,0.00,0.00"]),
      stderr: undrawn_line("ann", gaps: 1, jumps: 0),
    }
  })
}

test "a statement logs a pass that's over the top speed in farm.json, and doesn't bill it"
    with scenarios {
  with_settings(FarmFile { max_speed_kmh: 10.0, fields: [home] }, () => {
    // Ann goes at 9 km/h, and Bo at 12.
    var hurried = sowing("bo", 5.600147253)
    for at, edit report in hurried { report.position.time_ms -= at * 1000 }
    send("1.jsonl", upload_text(anns_morning()))
    send("2.jsonl", upload_text(hurried))
    expect run_command(statement) == CommandResult {
      stdout: statement_of(["Home,ann,2026-10-05,07:00:00,07:00:36,600.00,0.00,0.00"]),
      stderr: undrawn_line("bo", gaps: 0, jumps: 10),
    }
  })
}

test "a misspelled setting is refused" with scenarios {
  with_field(home, () => {
    write_file("farm/farm.json", json.object().put("max_gap", 12).put("fields", [home]).finish())
    send("1.jsonl", upload_text(anns_morning()))
    result = run_command(once)
    expect result.exit_code == 2 and result.stdout == "" and result.stderr.contains("max_gap")
  })
}

test "missing or wrong settings stop the worker before it touches an upload" with scenarios {
  with_farm(() => {
    send("a", pass("ann", 0, 2.0))
    change_settings(FarmFile { fields: [] })
    expect run_command(once) == CommandResult {
      exit_code: 2,
      stderr: "coverage: farm.json: \"fields\": needs at least one field\n",
    }

    expect run_command("elsewhere").exit_code == 2 and names_in("inbox") == ["a"]
  })
}

test "a field's name that SVG can't hold is refused" with scenarios {
  with_field(FieldEntry { ..home, name: each("Home\u{fffe}", "Home\u{ffff}") }, () => {
    send("1.jsonl", upload_text(anns_morning()))
    result = run_command(once)
    expect result.exit_code == 2 and result.stdout == "" and names_in("inbox") == ["1.jsonl"]
    expect result.stderr.ends_with("must be usable as a file's name\n")
  })
}

test "a boundary or an obstacle with two corners swapped is refused" with scenarios {
  crossed_field = ring_in_degrees([
    (52.5, 5.599705494),
    (52.50089866, 5.600294506),
    (52.5, 5.600294506),
    (52.50089866, 5.599705494),
  ])
  crossed_pond = ring_in_degrees([
    (52.500359464, 5.599852747),
    (52.500539196, 5.600147253),
    (52.500359464, 5.600147253),
    (52.500539196, 5.599852747),
  ])

  (ring, field) = each(
    ("the boundary", FieldEntry { ..home, boundary: crossed_field }),
    ("obstacle 1", FieldEntry { ..home, obstacles: [crossed_pond] }),
  )

  with_field(field, () => {
    send("1.jsonl", upload_text(anns_morning()))
    expect run_command(each(statement, once, "farm")) == CommandResult {
      exit_code: 2,
      stderr: "coverage: farm.json: {ring} of Home crosses itself: "
        + "the edge from corner 1 to 2 crosses the edge from corner 3 to 4\n",
    }

    expect names_at_top() == ["farm.json", "inbox"] and names_in("inbox") == ["1.jsonl"]
  })
}

test "a boundary may pass through itself exactly at a corner, and both its loops are inside"
    with scenarios {
  boundary = ring_in_degrees([
    (52.5, 5.599705494),
    (52.5, 5.6),
    (52.50044933, 5.6),
    (52.50089866, 5.6),
    (52.50089866, 5.600294506),
    (52.50044933, 5.600294506),
    (52.50044933, 5.6),
    (52.50044933, 5.599705494),
  ])

  with_field(FieldEntry { ..home, boundary }, () => {
    send("1.jsonl", upload_text(anns_morning()))
    expect run_command(statement) == CommandResult {
      stdout: statement_of(["Home,ann,2026-10-05,07:00:00,07:00:36,300.00,0.00,0.00"]),
    }
  })
}

test "a boundary may go in to a hole and back, and obstacles may cross it and each other"
    with scenarios {
  around = [0, 1, 1, 2, 3].map(at => home.boundary[at])
  keyhole = ring_in_degrees([
    (52.500359464, 5.599705494),
    (52.500359464, 5.599852747),
    (52.500539196, 5.599852747),
    (52.500539196, 5.600147253),
    (52.500359464, 5.600147253),
    (52.500359464, 5.599852747),
    (52.500359464, 5.599705494),
  ])

  obstacles = [
    box(52.500629062, 5.599852747, 52.500718928, 5.60044176),
    box(52.500673995, 5.599926373, 52.500763861, 5.600073627),
  ]

  with_field(FieldEntry { ..home, boundary: around + keyhole + [around[0]], obstacles }, () => {
    send("1.jsonl", upload_text(anns_morning()))
    expect run_command(statement) == CommandResult {
      stdout: statement_of(["Home,ann,2026-10-05,07:00:00,07:00:36,390.00,0.00,0.00"]),
    }
  })
}
