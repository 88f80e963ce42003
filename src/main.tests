// These tests run the real main on a simulated machine. They follow uploads from the inbox to the
// map, and scenes/ has a file for each other subject.
import tasks
import server/scenarios {
  CommandResult, becomes_true, main_host, read_file, run_command, set_disk_fault, start_command,
  wait, write_file,
}
import ./earth { Place }
import ./samples { upload_text }
import ./scenes/helpers {
  anns_morning, first_upload, headline, home, names_in, now_seconds, once, pass, saved_row, send,
  sowing, then_lifted, with_farm, with_field,
}

test "two machines' passes make one map" with scenarios {
  with_farm(() => {
    send("a", pass("ann", 0, 2.0))
    send("b", pass("bo", 0, 5.0))
    expect run_command(once) == CommandResult {
      stdout: "home: 0.00 ha of 0.00 ha covered, 2 m² of it twice or more, 2 m² in missed strips\n",
    }

    expect saved_row() == "1 1 1 2 1 1 1 0"
    expect names_in("maps") == ["home.asc", "home.json", "home.svg"]
    expect (read_file("farm/maps/home.json") else "").contains(`"covered_m2": 14,`)
    expect names_in("inbox").is_empty() and names_in("accepted").size == 2
  })
}

test "a later run adds to the map, and knows what's resent, whatever the file's name"
    with scenarios {
  with_farm(() => {
    send("a", pass("ann", 0, 2.0))
    expect run_command(once).exit_code == 0
    send("a", pass("ann", 100, 5.0))
    send("b", pass("ann", 0, 2.0))
    expect run_command(once).exit_code == 0
    expect saved_row() == "1 1 1 2 1 1 1 0" and names_in("accepted").size == 3
  })
}

test "a pass that comes a position at a time is drawn, though its machine has since been parked"
    with scenarios {
  with_field(home, () => {
    morning = then_lifted(anns_morning())
    var parked = List.filled(120, morning[10])
    for at, edit report in parked {
      report.position.time_ms += 560_000 + at * 5000
      report.position.place = Place.at(52.49955067, 5.599263734)
    }

    write_file(first_upload, upload_text(parked))
    for at, report in morning { send("{at.zero_pad(2)}.jsonl", upload_text([report])) }
    expect run_command(once) == CommandResult { stdout: headline("0.06 ha of 0.56 ha", 0) }
  })
}

test "a live machine is on the map while a backlog is still being read" with scenarios {
  with_farm(() => {
    (option, seconds_ago) = each(("", 0), (" --live-within 1h", 3000))
    _ = start_command("farm --save-every 1s{option}")
    wait(2s)

    // With a slow disk, the backlog takes a minute or more. Its last upload is in the east.
    set_disk_fault(:slow(500ms))
    for n in 100..220 {
      send("backlog-{n}", pass("bo", n * 100, if n < 219 { 50.0 } else { 6.0 }))
    }

    wait(3s)
    send("live", pass("ann", now_seconds() - seconds_ago, 2.0))
    expect becomes_true(12s, () => saved_row() == "1 1 1 1 0 0 0 0")
    expect names_in("inbox").size > 60

    set_disk_fault(:ok)
    expect becomes_true(1m, () => saved_row() == "1 1 1 1 1 1 1 1")
  })
}

test "machines that send at the same time, and send everything twice, are all drawn once"
    with scenarios {
  with_farm(() => {
    _ = start_command("farm --save-every 1s")
    simulate(only: [], () => {
      tasks.each_index(4, n => {
        lines = pass("machine {n}", if n < 2 { 0 } else { now_seconds() }, F64(n) * 2.0)
          .lines()
          .map(it => copy it)
        for turn, at in [3, 0, 2, 0, 1, 3, 1, 2] {
          send("{n}-{turn}", lines[at])
          _ = tasks.sleep(300ms)
        }
      })

      expect becomes_true(1m, () => names_in("inbox").is_empty())
    })

    wait(10s)
    expect saved_row() == "2 2 2 2 2 2 1 1" and names_in("accepted").size == 32
  })
}

test "bad lines are reported, and the rest of the upload is drawn" with scenarios {
  with_farm(() => {
    send("a", "\n" + "junk\n".repeat(100) + pass("ann", 0, 2.0))
    result = run_command(once)
    expect result.exit_code == 3 and saved_row() == "1 1 1 1 0 0 0 0"

    log = result.stderr.lines()
    expect log.size == 6 and log[0].contains("-a: skipped line 2: ")
    expect log[5].ends_with("-a: skipped 100 lines in all")
    expect run_command(once).exit_code == 0
  })
}

test "hidden files and folders are left in the inbox, in silence" with scenarios {
  with_farm(() => {
    send(".partial", pass("ann", 0, 2.0))
    send(".folder/a", pass("ann", 0, 2.0))
    result = run_command(once)
    expect result.exit_code == 0 and result.stderr == ""
    expect saved_row() == "0 0 0 0 0 0 0 0" and names_in("inbox") == [".folder", ".partial"]
  })
}

test "a folder in the inbox is left and logged, and the run exits with 3" with scenarios {
  with_field(home, () => {
    send("1.jsonl", upload_text(anns_morning()))
    send("monday/1.jsonl", upload_text(sowing("bo", 5.600088352)))
    result = run_command(once)
    expect result.exit_code == 3 and result.stdout == headline("0.06 ha of 0.56 ha", 0)
    expect result.stderr.lines().size == 1
    expect result.stderr.starts_with(`left in the inbox: "farm/inbox/monday"`)
    expect read_file("farm/inbox/monday/1.jsonl") is not none
  })
}

test "an upload that can't be read is reported once, and taken when it can be" with scenarios {
  with_farm(() => {
    send("a", pass("ann", 0, 2.0))
    main_host().edit_disk(disk => { disk.denied = ["farm/inbox/a"] })
    running = start_command("farm --save-every 1s")
    wait(10s)
    expect running.stderr().count("left in the inbox") == 1 and saved_row() == "0 0 0 0 0 0 0 0"

    main_host().edit_disk(disk => { disk.denied = [] })
    expect becomes_true(10s, () => saved_row() == "1 1 1 1 0 0 0 0")
  })
}

test "an upload that can't be read is reported, even if an earlier one of its name was"
    with scenarios {
  with_farm(() => {
    running = start_command("farm")
    for turn in 1..=2 {
      send("a", pass("ann", turn * 100, 2.0))
      main_host().edit_disk(disk => { disk.denied = ["farm/inbox/a"] })
      expect becomes_true(5s, () => running.stderr().count("left in the inbox") == turn)

      main_host().edit_disk(disk => { disk.denied = [] })
      expect becomes_true(5s, () => names_in("inbox").is_empty())
    }
  })
}
