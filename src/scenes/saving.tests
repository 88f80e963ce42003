// How the worker saves and stops, also when its disk fails or its folder is replaced.
import io
import sim
import server/scenarios {
  CommandResult, becomes_true, consistently, main_host, read_file, run_command, set_disk_fault,
  start_command, wait, write_file,
}
import ../samples { FieldEntry }
import ./helpers {
  maps_of, names_in, now_seconds, once, pass, saved_maps, saved_row, send, small_farm, with_farm,
  with_settings,
}

test "a running worker saves regularly, but only what has changed" with scenarios {
  with_farm(() => {
    running = start_command("farm --save-every 5s")
    expect becomes_true(6s, () => saved_row() == "0 0 0 0 0 0 0 0")
    send("a", pass("ann", now_seconds(), 2.0))
    expect becomes_true(7s, () => saved_row() == "1 1 1 1 0 0 0 0")

    send("a", pass("ann", 0, 5.0))
    expect becomes_true(7s, () => saved_row() == "1 1 1 2 1 1 1 0")
    send("a", pass("ann", 0, 5.0))
    wait(30s)
    expect running.stdout().lines().size == 3 and names_in("accepted").size == 3
  })
}

test "a map that can't be saved is kept as it was, and saved later" with scenarios {
  with_farm(() => {
    running = start_command("farm --save-every 5s")
    wait(6s)
    send("a", pass("ann", 0, 2.0))
    wait(2s)
    set_disk_fault(:full)
    expect consistently(12s, () => saved_row() == "0 0 0 0 0 0 0 0")
    expect running.stderr().contains("couldn't save the maps")

    set_disk_fault(:ok)
    expect becomes_true(6s, () => saved_row() == "1 1 1 1 0 0 0 0")
  })
}

test "a run that can't save its maps fails" with scenarios {
  with_farm(() => {
    expect run_command(once).exit_code == 0
    set_disk_fault(:full)
    result = run_command(once)
    expect result.exit_code == 1 and result.stderr.contains("farm/maps/home.asc")
  })
}

test "ground in two fields counts in both, and one that can't be saved doesn't hold up the other"
    with scenarios {
  var settings = small_farm()
  settings.fields.insert(0, FieldEntry { ..settings.fields[0], name: "away" })
  with_settings(settings, () => {
    send("a", pass("ann", 0, 2.0))
    write_file("farm/maps/away.asc/in the way", "")
    expect run_command(once).exit_code == 1 and saved_row() == "1 1 1 1 0 0 0 0"

    main_host().run_function(() => io.remove_tree("farm/maps/away.asc"))
    expect run_command(once).exit_code == 0
    expect read_file("farm/maps/away.asc") == read_file("farm/maps/home.asc")
  })
}

test "whatever fails, no upload is lost or drawn twice, and no map is half written" with scenarios {
  with_farm(() => {
    (ann, bo, cy) = (pass("ann", 0, 2.0), pass("bo", 0, 5.0), pass("cy", now_seconds(), 6.0))
    complete = maps_of("all", ann + bo + cy)
    partial = maps_of("ann", ann) + maps_of("bo", ann + bo) + maps_of("cy", ann + cy)
    send("a", ann)
    expect run_command(once).exit_code == 0

    send("a", bo)
    send("live", cy)
    simulate(() => {
      if run_command(once).exit_code == 0 { expect saved_maps("farm") == complete }
    })

    for file in saved_maps("farm") { expect complete.has(file) or partial.has(file) }
    expect run_command(once).exit_code == 0
    expect saved_maps("farm") == complete and names_in("inbox").is_empty()
  })
}

test "a worker that's told to stop saves first" with scenarios {
  with_farm(() => {
    running = start_command("farm --save-every 1h")
    send("a", pass("ann", 0, 2.0))
    wait(3s)
    running.signal(each(:term, :int))
    expect running.wait_for_exit(5s) is not none
    expect saved_row() == "1 1 1 1 0 0 0 0" and running.stderr() == ""
  })
}

test "a worker that's stopped at any moment after a restart never takes anything off a map" (
  moment: u8,
) with scenarios {
  with_farm(() => {
    for n in 0..3 { send("{n}", pass("machine {n}", n * 100, F64(n) * 2.0)) }
    expect run_command(once).exit_code == 0

    running = start_command("farm --save-every 1ms")
    wait(1ms * Int(moment))
    running.signal(:term)
    expect running.wait_for_exit(1m) is not none and running.stderr() == ""
    expect saved_row() == "2 2 2 2 1 1 0 0"
  })
}

test "a second worker refuses to share the folder" with scenarios {
  with_farm(() => {
    _ = start_command("farm")
    wait(1s)
    expect run_command(once)
      == CommandResult { exit_code: 1, stderr: "coverage: another worker is using this folder\n" }
  })
}

// The worker starts, takes in a backlog and a live upload, saves, and then idles or exits.
test "at whichever moment its folder is replaced, a worker stops and leaves the other job alone"
    with scenarios {
  set_time_limit(120s)
  with_farm(() => {
    blank = maps_of("next", "")
    write_file("next/inbox/dee", pass("dee", each(0, now_seconds()), 2.0))
    write_file("farm/accepted/1-a", pass("ann", 0, 2.0))
    send("b", pass("bo", 0, 5.0))
    send("c", pass("cy", now_seconds(), 6.0))

    // Before its first operation, it would just be the other job's worker.
    operation = each(2..=200)
    running = start_command(each(once, "farm --save-every 1s"))
    (exit_code, happened) = sim.pause_at_file_operation(
      operation,
      1m,
      () => running.wait_for_exit(5m),
      _ => { main_host().run_function(() => io.swap("farm", "next")) },
    )

    if happened is none {
      expect exit_code == 0
      return
    }

    // Only a file that it had begun to save can land in the wrong folder.
    own = saved_maps("next").count(file => file != "no map")
    strays = saved_maps("farm").count(file => not blank.has(file))
    expect strays <= 1 and names_in("inbox") == ["dee"] and names_in("accepted").size == 1
    if operation == 200 { expect own == 3 }  // So no operation was left out.

    if running.words().has("--once") and own + strays == 3 {
      expect exit_code == 0
    } else {
      expect exit_code == 1
        and running.stderr() == "coverage: this worker's folder was replaced or moved\n"
    }
  })
}
