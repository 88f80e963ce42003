// Which bare ground is reported as missed strips.
import json
import server/scenarios { CommandResult, read_file, run_command }
import ../reports { Summary }
import ../samples { FarmFile, FieldEntry, pass_in_degrees, upload_text, with_sections }
import ./helpers {
  anns_morning, box, change_settings, headline, home, once, pass, ring_in_degrees, send, small_farm,
  sowing, with_farm, with_field, with_settings,
}

test "farm.json says how wide a missed strip can be" with scenarios {
  with_farm(() => {
    send("a", pass("ann", 0, 2.0))
    (meters, missed_m2) = each((4.0, 8), (3.9, 0))
    change_settings(FarmFile { ..small_farm(), missed_strip_meters: meters })
    expect run_command(once).stdout.ends_with(", {missed_m2} m² in missed strips\n")
  })
}

test "finer cells and a wider limit find a missed strip of 7.75 m" with scenarios {
  field = FieldEntry { ..home, boundary: box(52.5, 5.599705494, 52.50089866, 5.600294506) }
  with_settings(FarmFile { cell_meters: 0.25, missed_strip_meters: 8.0, fields: [field] }, () => {
    send("1.jsonl", upload_text(sowing("ann", 5.599896923)))
    send("2.jsonl", upload_text(sowing("bo", 5.600099396)))
    expect run_command(once) == CommandResult { stdout: headline("0.12 ha of 0.40 ha", 775) }
  })
}

test "a missed strip counts even if it opens onto unsown ground" with scenarios {
  with_field(home, () => {
    for (machine, lon) in [("ann", 5.59974967), ("bo", 5.599882197)] {
      send(
        machine,
        upload_text(pass_in_degrees(machine, 6, (52.499730402, lon), (52.500269598, lon), 6)),
      )
    }

    expect run_command(once) == CommandResult { stdout: headline("0.06 ha of 0.56 ha", 150) }
  })
}

test "a patch of 1 m² is listed" with scenarios {
  with_field(home, () => {
    // One section of six is lifted for a meter.
    var track = with_sections(anns_morning(), "111111")
    var lowered = copy track[5]
    lowered.position.time_ms += 400
    lowered.position.place.north += 8986
    track[5].position.sections = "110111"
    send("1.jsonl", upload_text(track + [lowered]))
    expect run_command(once) == CommandResult { stdout: headline("0.06 ha of 0.56 ha", 1) }

    summary = json.decode<Summary>(read_file("farm/maps/Home.json") else "no map")
    expect summary.missed_strips.map(spot => spot.area_m2) == [1.0]
  })
}

test "a missed pass that runs northeast is reported" with scenarios {
  boundary = ring_in_degrees([
    (52.499996251, 5.600006143),
    (52.499925653, 5.600121825),
    (52.500562372, 5.601165145),
    (52.50063297, 5.601049463),
  ])

  with_field(FieldEntry { ..home, boundary }, () => {
    ann = pass_in_degrees("ann", 4, (52.499923746, 5.599916701), (52.500686284, 5.601166186), 12)
    bo = pass_in_degrees("bo", 4, (52.49987291, 5.6), (52.500635448, 5.601249485), 12)
    send("1.jsonl", upload_text(ann))
    send("2.jsonl", upload_text(bo))
    expect run_command(once) == CommandResult { stdout: headline("0.07 ha of 0.11 ha", 389) }
  })
}

test "a strip that runs northeast and is over the limit isn't missed, even at its ends"
    with scenarios {
  boundary = ring_in_degrees([
    (52.499996251, 5.600006143),
    (52.499887526, 5.600184299),
    (52.500524245, 5.601227619),
    (52.50063297, 5.601049463),
  ])

  with_field(FieldEntry { ..home, boundary }, () => {
    ann = pass_in_degrees("ann", 6, (52.499917392, 5.599927113), (52.50067993, 5.601176598), 12)
    bo = pass_in_degrees("bo", 6, (52.499841138, 5.600052062), (52.500603676, 5.601301547), 12)
    send("1.jsonl", upload_text(ann))
    send("2.jsonl", upload_text(bo))
    expect run_command(once) == CommandResult { stdout: headline("0.12 ha of 0.17 ha", 0) }
  })
}
