// These tests run the real main on a simulated machine.
import sim
import tasks
import server/scenarios {
  CommandResult, becomes_true, consistently, main_host, read_file, run_command, set_disk_fault,
  start_command, wait, write_file,
}
import ./earth { Place }
import ./samples { FieldEntry, upload_text }
import ./scenes/helpers {
  anns_morning, first_upload, headline, home, maps_of, names_in, now_seconds, once, pass,
  saved_maps, saved_row, send, small_farm, sowing, then_lifted, with_farm, with_field,
  with_settings,
}

test "two machines' passes make one map" with scenarios {
  with_farm(() => {
    send("a", pass("ann", 0, 2.0))
    send("b", pass("bo", 0, 5.0))
    expect run_command(once) == CommandResult {
      stdout: "home: 0.00 ha of 0.00 ha covered, 2 m² of it twice or more, 2 m² in missed strips\n",
    }

    expect saved_row() == "1 1 1 2 1 1 1 0"
    expect names_in("maps") == ["home.asc", "home.json", "home.svg"]
    expect (read_file("farm/maps/home.json") else "").contains(`"covered_m2": 14,`)
    expect names_in("inbox").is_empty() and names_in("accepted").size == 2
  })
}

test "a later run adds to the map, and knows what's resent, whatever the file's name"
    with scenarios {
  with_farm(() => {
    send("a", pass("ann", 0, 2.0))
    expect run_command(once).exit_code == 0
    send("a", pass("ann", 100, 5.0))
    send("b", pass("ann", 0, 2.0))
    expect run_command(once).exit_code == 0
    expect saved_row() == "1 1 1 2 1 1 1 0" and names_in("accepted").size == 3
  })
}

test "hidden files and folders are left in the inbox, in silence" with scenarios {
  with_farm(() => {
    send(".partial", pass("ann", 0, 2.0))
    send(".folder/a", pass("ann", 0, 2.0))
    result = run_command(once)
    expect result.exit_code == 0 and result.stderr == ""
    expect saved_row() == "0 0 0 0 0 0 0 0" and names_in("inbox") == [".folder", ".partial"]
  })
}

test "bad lines are reported, and the rest of the upload is drawn" with scenarios {
  with_farm(() => {
    send("a", "\n" + "junk\n".repeat(100) + pass("ann", 0, 2.0))
    result = run_command(once)
    expect result.exit_code == 3 and saved_row() == "1 1 1 1 0 0 0 0"

    log = result.stderr.lines()
    expect log.size == 6 and log[0].contains("-a: skipped line 2: ")
    expect log[5].ends_with("-a: skipped 100 lines in all")
    expect run_command(once).exit_code == 0
  })
}

test "ground in two fields counts in both, and one that can't be saved doesn't hold up the other"
    with scenarios {
  var settings = small_farm()
  settings.fields.insert(0, FieldEntry { ..settings.fields[0], name: "away" })
  with_settings(settings, () => {
    send("a", pass("ann", 0, 2.0))
    write_file("farm/maps/away.asc/in the way", "")
    expect run_command(once).exit_code == 1 and saved_row() == "1 1 1 1 0 0 0 0"

    main_host().run_function(() => io.remove_tree("farm/maps/away.asc"))
    expect run_command(once).exit_code == 0
    expect read_file("farm/maps/away.asc") == read_file("farm/maps/home.asc")
  })
}

test "a running worker saves regularly, but only what has changed" with scenarios {
  with_farm(() => {
    running = start_command("farm --save-every 5s")
    expect becomes_true(6s, () => saved_row() == "0 0 0 0 0 0 0 0")
    send("a", pass("ann", now_seconds(), 2.0))
    expect becomes_true(7s, () => saved_row() == "1 1 1 1 0 0 0 0")

    send("a", pass("ann", 0, 5.0))
    expect becomes_true(7s, () => saved_row() == "1 1 1 2 1 1 1 0")
    send("a", pass("ann", 0, 5.0))
    wait(30s)
    expect running.stdout().lines().size == 3 and names_in("accepted").size == 3
  })
}

test "a live machine is on the map while a backlog is still being read" with scenarios {
  with_farm(() => {
    (option, seconds_ago) = each(("", 0), (" --live-within 1h", 3000))
    _ = start_command("farm --save-every 1s{option}")
    wait(2s)

    // With a slow disk, the backlog takes a minute or more. Its last upload is in the east.
    set_disk_fault(:slow(500ms))
    for n in 100..220 {
      send("backlog-{n}", pass("bo", n * 100, if n < 219 { 50.0 } else { 6.0 }))
    }

    wait(3s)
    send("live", pass("ann", now_seconds() - seconds_ago, 2.0))
    expect becomes_true(12s, () => saved_row() == "1 1 1 1 0 0 0 0")
    expect names_in("inbox").size > 60

    set_disk_fault(:ok)
    expect becomes_true(1m, () => saved_row() == "1 1 1 1 1 1 1 1")
  })
}

test "machines that send at the same time, and send everything twice, are all drawn once"
    with scenarios {
  with_farm(() => {
    _ = start_command("farm --save-every 1s")
    simulate(only: [], () => {
      tasks.each_index(4, n => {
        lines = pass("machine {n}", if n < 2 { 0 } else { now_seconds() }, F64(n) * 2.0)
          .lines()
          .map(it => copy it)
        for turn, at in [3, 0, 2, 0, 1, 3, 1, 2] {
          send("{n}-{turn}", lines[at])
          _ = tasks.sleep(300ms)
        }
      })

      expect becomes_true(1m, () => names_in("inbox").is_empty())
    })

    wait(10s)
    expect saved_row() == "2 2 2 2 2 2 1 1" and names_in("accepted").size == 32
  })
}

test "a worker that's told to stop saves first" with scenarios {
  with_farm(() => {
    running = start_command("farm --save-every 1h")
    send("a", pass("ann", 0, 2.0))
    wait(3s)
    running.signal(each(:term, :int))
    expect running.wait_for_exit(5s) is not none
    expect saved_row() == "1 1 1 1 0 0 0 0" and running.stderr() == ""
  })
}

test "a map that can't be saved is kept as it was, and saved later" with scenarios {
  with_farm(() => {
    running = start_command("farm --save-every 5s")
    wait(6s)
    send("a", pass("ann", 0, 2.0))
    wait(2s)
    set_disk_fault(:full)
    expect consistently(12s, () => saved_row() == "0 0 0 0 0 0 0 0")
    expect running.stderr().contains("couldn't save the maps")

    set_disk_fault(:ok)
    expect becomes_true(6s, () => saved_row() == "1 1 1 1 0 0 0 0")
  })
}

test "a second worker refuses to share the folder" with scenarios {
  with_farm(() => {
    _ = start_command("farm")
    wait(1s)
    expect run_command(once)
      == CommandResult { exit_code: 1, stderr: "coverage: another worker is using this folder\n" }
  })
}

test "whatever fails, no upload is lost or drawn twice, and no map is half written" with scenarios {
  with_farm(() => {
    (ann, bo, cy) = (pass("ann", 0, 2.0), pass("bo", 0, 5.0), pass("cy", now_seconds(), 6.0))
    complete = maps_of("all", ann + bo + cy)
    partial = maps_of("ann", ann) + maps_of("bo", ann + bo) + maps_of("cy", ann + cy)
    send("a", ann)
    expect run_command(once).exit_code == 0

    send("a", bo)
    send("live", cy)
    simulate(() => {
      if run_command(once).exit_code == 0 { expect saved_maps("farm") == complete }
    })

    for file in saved_maps("farm") { expect complete.has(file) or partial.has(file) }
    expect run_command(once).exit_code == 0
    expect saved_maps("farm") == complete and names_in("inbox").is_empty()
  })
}

test "an upload that can't be read is reported once, and taken when it can be" with scenarios {
  with_farm(() => {
    send("a", pass("ann", 0, 2.0))
    main_host().edit_disk(disk => { disk.denied = ["farm/inbox/a"] })
    running = start_command("farm --save-every 1s")
    wait(10s)
    expect running.stderr().count("left in the inbox") == 1 and saved_row() == "0 0 0 0 0 0 0 0"

    main_host().edit_disk(disk => { disk.denied = [] })
    expect becomes_true(10s, () => saved_row() == "1 1 1 1 0 0 0 0")
  })
}

test "an upload that can't be read is reported, even if an earlier one of its name was"
    with scenarios {
  with_farm(() => {
    running = start_command("farm")
    for turn in 1..=2 {
      send("a", pass("ann", turn * 100, 2.0))
      main_host().edit_disk(disk => { disk.denied = ["farm/inbox/a"] })
      expect becomes_true(5s, () => running.stderr().count("left in the inbox") == turn)

      main_host().edit_disk(disk => { disk.denied = [] })
      expect becomes_true(5s, () => names_in("inbox").is_empty())
    }
  })
}

test "a worker that's stopped at any moment after a restart never takes anything off a map" (
  moment: u8,
) with scenarios {
  with_farm(() => {
    for n in 0..3 { send("{n}", pass("machine {n}", n * 100, F64(n) * 2.0)) }
    expect run_command(once).exit_code == 0

    running = start_command("farm --save-every 1ms")
    wait(1ms * Int(moment))
    running.signal(:term)
    expect running.wait_for_exit(1m) is not none and running.stderr() == ""
    expect saved_row() == "2 2 2 2 1 1 0 0"
  })
}

test "a run that can't save its maps fails" with scenarios {
  with_farm(() => {
    expect run_command(once).exit_code == 0
    set_disk_fault(:full)
    result = run_command(once)
    expect result.exit_code == 1 and result.stderr.contains("farm/maps/home.asc")
  })
}

test "a folder in the inbox is left and logged, and the run exits with 3" with scenarios {
  with_field(home, () => {
    send("1.jsonl", upload_text(anns_morning()))
    send("monday/1.jsonl", upload_text(sowing("bo", 5.600088352)))
    result = run_command(once)
    expect result.exit_code == 3 and result.stdout == headline("0.06 ha of 0.56 ha", 0)
    expect result.stderr.lines().size == 1
    expect result.stderr.starts_with(`left in the inbox: "farm/inbox/monday"`)
    expect read_file("farm/inbox/monday/1.jsonl") is not none
  })
}

// The worker starts, takes in a backlog and a live upload, saves, and then idles or exits.
test "at whichever moment its folder is replaced, a worker stops and leaves the other job alone"
    with scenarios {
  set_time_limit(120s)
  with_farm(() => {
    blank = maps_of("next", "")
    write_file("next/inbox/dee", pass("dee", each(0, now_seconds()), 2.0))
    write_file("farm/accepted/1-a", pass("ann", 0, 2.0))
    send("b", pass("bo", 0, 5.0))
    send("c", pass("cy", now_seconds(), 6.0))

    // Before its first operation, it would just be the other job's worker.
    operation = each(2..=200)
    running = start_command(each(once, "farm --save-every 1s"))
    (exit_code, happened) = sim.pause_at_file_operation(
      operation,
      1m,
      () => running.wait_for_exit(5m),
      _ => { main_host().run_function(() => io.swap("farm", "next")) },
    )

    if happened is none {
      expect exit_code == 0
      return
    }

    // Only a file that it had begun to save can land in the wrong folder.
    own = saved_maps("next").count(file => file != "no map")
    strays = saved_maps("farm").count(file => not blank.has(file))
    expect strays <= 1 and names_in("inbox") == ["dee"] and names_in("accepted").size == 1
    if operation == 200 { expect own == 3 }  // So no operation was left out.

    if running.words().has("--once") and own + strays == 3 {
      expect exit_code == 0
    } else {
      expect exit_code == 1
        and running.stderr() == "coverage: this worker's folder was replaced or moved\n"
    }
  })
}

test "a pass that comes a position at a time is drawn, though its machine has since been parked"
    with scenarios {
  with_field(home, () => {
    morning = then_lifted(anns_morning())
    var parked = List.filled(120, morning[10])
    for at, edit report in parked {
      report.position.time_ms += 560_000 + at * 5000
      report.position.place = Place.at(52.49955067, 5.599263734)
    }

    write_file(first_upload, upload_text(parked))
    for at, report in morning { send("{at.zero_pad(2)}.jsonl", upload_text([report])) }
    expect run_command(once) == CommandResult { stdout: headline("0.06 ha of 0.56 ha", 0) }
  })
}
