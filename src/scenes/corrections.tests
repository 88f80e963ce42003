// Positions that are sent again as corrections.
import random
import tasks
import server/scenarios {
  CommandResult, becomes_true, consistently, read_file, run_command, start_command, wait,
  write_file,
}
import ../earth { Place }
import ../positions { Report }
import ../samples { as_corrections, drive, upload_text, wandering, with_width }
import ./helpers {
  anns_morning, first_upload, headline, home, maps_of, names_in, now_seconds, once, pass,
  saved_maps, saved_row, send, sowing, statement, statement_of, undrawn_line, with_farm, with_field,
}

test "a pass that's sent again wider counts only if it's marked as a correction" with scenarios {
  with_field(home, () => {
    (value, covered, exit_code) =
      each(("true", "0.06", 0), ("false", "0.04", 0), ("null", "0.04", 0), (`"yes"`, "0.04", 3))
    write_file(first_upload, upload_text(with_width(anns_morning(), 4)))
    send("2.jsonl", upload_text(as_corrections(anns_morning())).replace("true", value))
    result = run_command(once)
    expect result.exit_code == exit_code and result.stdout == headline("{covered} ha of 0.56 ha", 0)
    expect result.stderr.count("skipped") == if exit_code == 3 { 6 } else { 0 }
    expect read_file(first_upload) == upload_text(with_width(anns_morning(), 4))
  })
}

test "ground that a correction takes from one machine goes to the next pass over it"
    with scenarios {
  with_field(home, () => {
    sent = sowing("ann", 5.599970549)
      + sowing("bo", 5.599882197, "08:00:00")
      + sowing("cy", 5.599970549, "09:00:00")
    write_file(first_upload, upload_text(sent))
    send("2.jsonl", upload_text(as_corrections(anns_morning())))
    expected = CommandResult {
      stdout: statement_of([
        "Home,ann,2026-10-05,07:00:00,07:00:36,600.00,0.00,0.00",
        "Home,bo,2026-10-05,08:00:00,08:00:36,600.00,0.00,0.00",
        "Home,cy,2026-10-05,09:00:00,09:00:36,200.00,0.00,400.00",
      ]),
    }

    expect run_command(statement) == expected
    expect run_command(once).exit_code == 0 and names_in("inbox").is_empty()
    expect run_command(statement) == expected
  })
}

test "a correction lowers sections, and leaves the machine's other positions as they are"
    with scenarios {
  with_field(home, () => {
    var lifted = anns_morning()
    for at in 3..6 { lifted[at].position.sections = "0" }
    write_file(first_upload, upload_text(lifted))
    send("2.jsonl", upload_text(as_corrections(anns_morning()[3..5])))
    expect run_command(statement) == CommandResult {
      stdout: statement_of(["Home,ann,2026-10-05,07:00:00,07:00:36,540.00,0.00,0.00"]),
    }
  })
}

test "a jump that's been corrected is drawn, and isn't logged" with scenarios {
  with_field(home, () => {
    var jumping = anns_morning()
    jumping[5].position.place = Place.at(52.495506702, 5.6)
    write_file(first_upload, upload_text(jumping))
    send("2.jsonl", upload_text(as_corrections(anns_morning()[5..6])))
    expect run_command(once) == CommandResult { stdout: headline("0.06 ha of 0.56 ha", 0) }
  })
}

test "a correction that has nothing to replace is drawn as a position" with scenarios {
  with_field(home, () => {
    write_file(first_upload, upload_text(anns_morning()[..6]))
    send("2.jsonl", upload_text(as_corrections(anns_morning()[6..])))
    expect run_command(statement) == CommandResult {
      stdout: statement_of(["Home,ann,2026-10-05,07:00:00,07:00:36,600.00,0.00,0.00"]),
    }
  })
}

test "a correction can't mend a wrong time, and counts as a second pass" with scenarios {
  with_field(home, () => {
    write_file(first_upload, upload_text(anns_morning()))
    send("2.jsonl", upload_text(as_corrections(sowing("ann", 5.6, "08:00:00"))))
    expect run_command(statement) == CommandResult {
      stdout: statement_of(["Home,ann,2026-10-05,07:00:00,08:00:36,600.00,600.00,0.00"]),
      stderr: undrawn_line("ann", gaps: 1, jumps: 0),
    }
  })
}

test "a running worker shows a correction at its next save, and a resend doesn't undo it"
    with scenarios {
  with_farm(() => {
    running = start_command("farm --save-every 5s")
    start = each(0, now_seconds())
    send("a", pass("ann", start, 2.0))
    expect becomes_true(7s, () => saved_row() == "1 1 1 1 0 0 0 0")

    moved = drive("ann", start, (5.0, -3.0), (5.0, 6.0), 3)
    send("a", upload_text(as_corrections(moved)) + pass("bo", 0, 6.0))
    expect becomes_true(7s, () => saved_row() == "0 0 0 1 2 2 2 1")

    send("a", pass("ann", start, 2.0))
    expect consistently(12s, () => saved_row() == "0 0 0 1 2 2 2 1")
    expect running.stderr() == "" and names_in("accepted").size == 3
  })
}

test "a pass and its correction that are sent at the same time leave only the correction"
    with scenarios {
  with_farm(() => {
    _ = start_command("farm --save-every 1s")
    start = now_seconds()
    moved = upload_text(as_corrections(drive("ann", start, (5.0, -3.0), (5.0, 6.0), 3)))
    texts = [pass("ann", start, 2.0), moved, pass("ann", start, 2.0)]
    simulate(only: [], () => {
      tasks.each_index(3, n => {
        for at, line in texts[n].lines() {
          send("{n}-{at}", line)
          _ = tasks.sleep(400ms)
        }
      })

      expect becomes_true(1m, () => names_in("inbox").is_empty())
    })

    wait(10s)
    expect saved_row() == "0 0 0 1 1 1 1 0" and names_in("accepted").size == 12
  })
}

test "a corrected job has the maps, statement and log of one that was right from the start" (
  seed: u64,
) with scenarios {
  with_farm(() => {
    var rng = random.new(seed)

    // They wander over the field and its edges, and fall silent at times.
    right = ["ann", "bo"].flat_map(machine => {
      count = rng.below(12)
      track = wandering(
        edit rng,
        count,
        from: (-2.0, -3.0),
        to: (10.0, 5.0),
        pauses: [1, 1, 2, 10, 11],
        sections: ["11", "11", "01", "00"],
      )
      track.map(position => Report { machine, position })
    })

    sent = samples.with_mistakes_corrected(edit rng, right)
    for at, upload in sent.chunks(rng.between(5, 20)).list() {
      write_file("farm/{["inbox", "accepted"][rng.below(2)]}/{at}", upload_text(upload))
    }

    maps = maps_of("right", upload_text(right))
    expect run_command(statement) == run_command("right --statement")
    expect run_command(once) == run_command("right --once")
    expect saved_maps("farm") == maps
  })
}
