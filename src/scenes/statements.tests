// Statements of who sowed what, on their own and beside a worker.
import io
import sim
import tasks
import server/scenarios {
  CommandResult, becomes_true, main_host, run_command, start_command, write_file,
}
import ../samples { FarmFile, FieldEntry, upload_text, with_sections }
import ./helpers {
  anns_morning, box, change_settings, first_upload, home, names_at_top, names_in, once, pass,
  saved_row, send, sowing, statement, statement_of, then_lifted, undrawn_line, with_farm,
  with_field, with_settings,
}

test "a statement has a row for each machine and date" with scenarios {
  with_field(home, () => {
    expect run_command(statement) == CommandResult { stdout: statement_of([]) }
    send("1.jsonl", upload_text(then_lifted(anns_morning())))
    send("2.jsonl", upload_text(sowing("bo", 5.600073627, "08:00:00", is_southward: true)))
    send("3.jsonl", upload_text(sowing("ann", 5.599919011, "09:30:00", day: 6)))
    expect run_command(statement) == CommandResult {
      stdout: statement_of([
        "Home,ann,2026-10-05,07:00:00,07:00:36,600.00,0.00,0.00",
        "Home,ann,2026-10-06,09:30:00,09:30:36,550.00,50.00,0.00",
        "Home,bo,2026-10-05,08:00:00,08:00:36,500.00,0.00,100.00",
      ]),
    }

    expect names_at_top() == ["farm.json", "inbox"] and names_in("inbox").size == 3
  })
}

test "the earliest pass is credited, even if it came last, backward and twice" with scenarios {
  with_field(home, () => {
    bo = then_lifted(sowing("bo", 5.600058901, "08:00:00"))
      + sowing("bo", 5.600058901, "08:01:00", is_southward: true)
    write_file("farm/accepted/1791190000000-bo.jsonl", upload_text(bo))
    write_file("farm/accepted/1791190000001-ann.jsonl", upload_text(anns_morning()[5..]))
    send("ann-again.jsonl", upload_text(anns_morning().reversed()))
    expect run_command(statement) == CommandResult {
      stdout: statement_of([
        "Home,ann,2026-10-05,07:00:00,07:00:36,600.00,0.00,0.00",
        "Home,bo,2026-10-05,08:00:00,08:01:36,400.00,400.00,400.00",
      ]),
    }
  })
}

test "a pass is split at local midnight" with scenarios {
  with_settings(FarmFile { utc_offset: "-05:30", fields: [home] }, () => {
    send("1.jsonl", upload_text(sowing("ann", 5.6, "05:29:44", day: 6)))
    before = "Home,ann,2026-10-05,23:59:44,23:59:56,240.00,0.00,0.00"
    after = "Home,ann,2026-10-06,00:00:00,00:00:20,360.00,0.00,0.00"
    expect run_command(statement) == CommandResult { stdout: statement_of([before, after]) }
    expect run_command("{statement} --to 2026-10-05").stdout == statement_of([before])
    expect run_command("{statement} --from 2026-10-06 --to 2026-10-06").stdout
      == statement_of([after])
  })
}

test "ground that was sown before a period isn't sown again in its totals" with scenarios {
  with_field(home, () => {
    sent = anns_morning()
      + then_lifted(sowing("bo", 5.600073627, "00:00:00", day: 6))
      + sowing("bo", 5.600154616, "23:59:00", day: 7)
      + sowing("cy", 5.599882197, "00:00:00", day: 8)
    send("1.jsonl", upload_text(sent))
    expect run_command("{statement} --totals --from 2026-10-06 --to 2026-10-07") == CommandResult {
      stdout: "field,machine,sown_m2,over_own_m2,over_others_m2\nHome,bo,1050.00,50.00,100.00\n",
    }
  })
}

test "a statement goes by the fields' order, and leaves out obstacles, gaps and lifted sections"
    with scenarios {
  pond = box(52.500089866, 5.599852747, 52.500179732, 5.6)
  fields = [
    FieldEntry {
      name: "West",
      boundary: box(52.499820268, 5.599705494, 52.501078392, 5.600014725),
      obstacles: [pond],
    },
    FieldEntry {
      name: "East",
      boundary: box(52.500269598, 5.599985275, 52.501078392, 5.600294506),
    },
    FieldEntry { name: "Far", boundary: box(52.5, 5.601472532, 52.500179732, 5.601767039) },
  ]

  with_settings(FarmFile { fields }, () => {
    send("1.jsonl", upload_text(anns_morning()[..6] + anns_morning()[8..]))
    lifted = with_sections(sowing("bo", 5.600147253, "08:00:00"), "0")
    send("2.jsonl", upload_text(lifted))
    gap = undrawn_line("ann", gaps: 1, jumps: 0)
    expect run_command(statement) == CommandResult {
      stdout: statement_of([
        "West,ann,2026-10-05,07:00:00,07:00:36,250.00,0.00,0.00",
        "East,ann,2026-10-05,07:00:12,07:00:36,160.00,0.00,0.00",
      ]),
      stderr: gap,
    }

    expect run_command("{statement} --from 2026-10-06")
      == CommandResult { stdout: statement_of([]), stderr: gap }
  })
}

test "sections go from the driver's left, whichever way a pass runs along the boundary"
    with scenarios {
  boundary = box(52.499820268, 5.6, 52.501078392, 5.600294506)
  with_field(FieldEntry { ..home, boundary }, () => {
    southward = sowing("bo", 5.6, "08:00:00", is_southward: true)
    send("1.jsonl", upload_text(with_sections(anns_morning(), "110")))
    send("2.jsonl", upload_text(with_sections(southward, "110")))
    expect run_command(statement) == CommandResult {
      stdout: statement_of([
        "Home,ann,2026-10-05,07:00:00,07:00:36,100.00,0.00,0.00",
        "Home,bo,2026-10-05,08:00:00,08:00:36,200.00,0.00,100.00",
      ]),
    }
  })
}

test "a statement quotes names, settles a tie, and leaves a bad upload for the worker"
    with scenarios {
  with_field(FieldEntry { ..home, name: "Home, low" }, () => {
    send("1.jsonl", upload_text(anns_morning()))
    send("2.jsonl", upload_text(sowing(`Zed "2"`, 5.600058901)) + "oops\n")
    result = run_command(statement)
    expect result.exit_code == 3 and result.stderr.starts_with("inbox/2.jsonl: skipped line 12: ")
    expect result.stdout == statement_of([
      `"Home, low","Zed ""2""",2026-10-05,07:00:00,07:00:36,600.00,0.00,0.00`,
      `"Home, low",ann,2026-10-05,07:00:00,07:00:36,400.00,0.00,200.00`,
    ])

    worked = run_command(once)
    expect worked.exit_code == 3 and worked.stderr.contains("skipped")
    expect worked.stdout
      == "Home, low: 0.10 ha of 0.56 ha covered, 200 m² of it twice or more, 0 m² in missed strips\n"

    later = run_command(statement)
    expect later.exit_code == 0 and later.stdout == result.stdout and later.stderr == worked.stderr
  })
}

test "a statement's wrong options and settings exit with 2, and print nothing" with scenarios {
  with_field(home, () => {
    send("1.jsonl", upload_text(anns_morning()))
    for (options, why) in [
      ("--statement --from 2026-10-07 --to 2026-10-06", "--from is after --to"),
      ("--statement --once", "can't be used with --once"),
      ("--once --from 2026-10-05", "need --statement"),
      ("--to 2026-10-05", "need --statement"),
      ("--totals", "need --statement"),
      ("--statement --from 2026-02-29", "--from"),
      ("--statement --to 2026-10-5", "--to"),
    ] {
      result = run_command("farm {options}")
      expect result.exit_code == 2 and result.stdout == "" and result.stderr.contains(why)
    }

    change_settings(FarmFile { utc_offset: "+14:01", fields: [home] })
    for result in [run_command(statement), run_command(once)] {
      expect result.exit_code == 2 and result.stdout == "" and result.stderr.contains("utc_offset")
    }

    expect names_at_top() == ["farm.json", "inbox"]
  })
}

test "a statement prints nothing if an accepted upload can't be read" with scenarios {
  with_field(home, () => {
    send("1.jsonl", upload_text(anns_morning()))
    write_file("farm/accepted/a", upload_text(anns_morning()))
    main_host().edit_disk(disk => { disk.denied = ["farm/accepted/a"] })
    result = run_command(statement)
    expect result.exit_code == 1 and result.stdout == "" and result.stderr.contains("accepted/a")
  })
}

test "an accepted upload that's cut off leaves the bill short, with exit code 0" with scenarios {
  with_field(home, () => {
    write_file(
      first_upload,
      upload_text(anns_morning()[..6]) + `{"machine":"ann","width":6,"sections":"1`,
    )
    send(".2.jsonl", upload_text(sowing("bo", 5.600147253)))
    result = run_command(statement)
    expect result.exit_code == 0 and result.stderr.contains("1.jsonl: skipped line 7: ")
    expect result.stdout == statement_of(["Home,ann,2026-10-05,07:00:00,07:00:16,300.00,0.00,0.00"])
  })
}

// Ann's upload is accepted, and Bo's and Cy's wait in the inbox. Returns their statement.
fn three_neighbors() -> Text {
  write_file("farm/accepted/1-a", pass("ann", 0, 2.0))
  send("a", pass("bo", 100, 5.0))
  send("c".repeat(210), pass("cy", 200, 6.0))
  statement_of([
    "home,ann,1970-01-01,00:00:01,00:00:01,8.00,0.00,0.00",
    "home,bo,1970-01-01,00:01:41,00:01:41,6.00,0.00,2.00",
    "home,cy,1970-01-01,00:03:21,00:03:21,2.00,0.00,6.00",
  ])
}

// Runs a statement, and stops it before one of its file operations for something else to happen.
fn statement_around(meanwhile: concurrent fn()) -> CommandResult {
  operation = each(1..=40)
  (result, happened) =
    sim.pause_at_file_operation(operation, 1m, () => run_command(statement), _ => meanwhile())
  if operation == 40 { expect happened is none }  // So no operation was left out.
  result
}

test "a statement misses nothing, at whichever moment a worker empties the inbox" with scenarios {
  with_farm(() => {
    whole = three_neighbors()
    is_name_reused = each(false, true)
    result = statement_around(() => {
      expect run_command(once).exit_code == 0
      if is_name_reused { send("a", pass("dee", 300, 50.0)) }
    })

    expect result == CommandResult { stdout: whole }
  })
}

test "an upload that's changed or taken away under a statement counts whole, or is reported"
    with scenarios {
  with_farm(() => {
    whole = three_neighbors()
    is_renamed = each(false, true)
    result = statement_around(() => {
      if is_renamed {
        main_host().run_function(() => io.rename("farm/inbox/a", "farm/inbox/b"))
      } else {
        main_host().run_function(() => io.append_lines("farm/inbox/a", "\n"))
      }
    })

    if result.exit_code == 0 {
      expect result == CommandResult { stdout: whole }
    } else {
      why = if is_renamed { "gone from the inbox" } else { `left in the inbox: "farm/inbox/a"` }
      expect result.exit_code == 3 and result.stderr.starts_with(why)
      expect result.stdout == statement_of([
        "home,ann,1970-01-01,00:00:01,00:00:01,8.00,0.00,0.00",
        "home,cy,1970-01-01,00:03:21,00:03:21,8.00,0.00,0.00",
      ])
    }
  })
}

test "statements run beside a worker and each other, and none disturbs another" with scenarios {
  with_farm(() => {
    whole = three_neighbors()
    running = start_command("farm --save-every 1s")
    simulate(only: [], () => {
      tasks.each_index(3, _ => {
        expect run_command(statement) == CommandResult { stdout: whole }
      })
    })

    expect becomes_true(1m, () => saved_row() == "1 1 1 2 2 2 2 1")
    expect running.stderr() == "" and run_command(statement) == CommandResult { stdout: whole }
  })
}

test "whatever fails, a statement that exits with 0 is whole" with scenarios {
  with_farm(() => {
    whole = three_neighbors()
    simulate(() => {
      result = run_command(statement)
      if result.exit_code == 0 { expect result.stdout == whole }
      if result.exit_code == 3 { expect result.stderr.contains("the inbox") }
    })

    expect run_command(statement) == CommandResult { stdout: whole }
  })
}
