// The log of undrawn steps and conflicts. The cases come first, and then a plain model.
import random
import server/scenarios { CommandResult, run_command, start_command, wait, write_file }
import ../earth { Place }
import ../positions { Report }
import ../samples { as_corrections, pass_in_degrees, upload_text, with_sections, with_width }
import ./helpers {
  anns_morning, first_upload, headline, home, once, send, sowing, statement, statement_of,
  undrawn_line, with_farm, with_field,
}

test "steps that are over the gap limit or the top speed are counted and logged" with scenarios {
  with_field(home, () => {
    send("1.jsonl", upload_text(pass_in_degrees("ann", 6, (52.5, 5.6), (52.500808794, 5.6), 3, 15)))
    var jumping = sowing("bo", 5.600147253)
    jumping[5].position.place = Place.at(0.0, 0.0)
    send("2.jsonl", upload_text(jumping))
    expect run_command(once) == CommandResult {
      stdout: headline("0.05 ha of 0.56 ha", 0),
      stderr: undrawn_line("ann", gaps: 3, jumps: 0) + undrawn_line("bo", gaps: 0, jumps: 2),
    }
  })
}

fn conflicts_line(machine: Str, count: Int) -> Text {
  "{machine}: times with conflicting positions: {count}\n"
}

test "two corrections that differ are logged, and the one that sorts first is billed"
    with scenarios {
  with_field(home, () => {
    wider = with_width(anns_morning(), 5)
    write_file(first_upload, upload_text(with_width(anns_morning(), 4)))
    write_file("farm/accepted/1791194500000-2.jsonl", upload_text(as_corrections(wider)))
    send("3.jsonl", upload_text(as_corrections(anns_morning())))
    expect run_command(statement) == CommandResult {
      stdout: statement_of(["Home,ann,2026-10-05,07:00:00,07:00:36,500.00,0.00,0.00"]),
      stderr: conflicts_line("ann", 11),
    }
  })
}

test "half a pass that's resent with its sections lifted is logged" with scenarios {
  with_field(home, () => {
    lifted = with_sections(anns_morning(), "0")
    write_file(first_upload, upload_text(anns_morning()))
    send("2.jsonl", upload_text(lifted[5..]))
    expect run_command(once) == CommandResult {
      stdout: headline("0.03 ha of 0.56 ha", 0),
      stderr: conflicts_line("ann", 6),
    }
  })
}

test "two machines that share a name are logged" with scenarios {
  with_field(home, () => {
    write_file(first_upload, upload_text(sowing("ann", 5.599852747)))
    send("2.jsonl", upload_text(sowing("ann", 5.600147253)))
    expect run_command(once) == CommandResult {
      stdout: headline("0.06 ha of 0.56 ha", 0),
      stderr: conflicts_line("ann", 11),
    }
  })
}

test "a correction settles one of two conflicts" with scenarios {
  with_field(home, () => {
    right = anns_morning()
    var lost: List<Report> = [right[3], right[7]]
    for edit report in lost { report.position.place = Place.at(0.0, 0.0) }
    write_file(first_upload, upload_text(right))
    send("2.jsonl", upload_text(lost))
    send("3.jsonl", upload_text(as_corrections(right[3..4])))
    expect run_command(statement) == CommandResult {
      stdout: statement_of(["Home,ann,2026-10-05,07:00:00,07:00:36,480.00,0.00,0.00"]),
      stderr: undrawn_line("ann", gaps: 0, jumps: 2) + conflicts_line("ann", 1),
    }
  })
}

test "a resend that's only spelled another way is no conflict" with scenarios {
  with_field(home, () => {
    text = upload_text(anns_morning())
    respelled = text.replace(`"width":6,`, `"width":6.0,"correction":false,`).replace("Z", "+00:00")
    expect respelled.count("6.0,") == 11
    send("1.jsonl", text + respelled.replace(":5.6,", ":0.560e1,"))
    expect run_command(once) == CommandResult { stdout: headline("0.06 ha of 0.56 ha", 0) }
  })
}

// A position on a track that runs north, well clear of the field.
data Sent {
  machine: Text,
  time_ms: Int,
  north_cm: Int,
  sections: Text,
  is_ordinary: Bool = true,
  east: Int = 0,  // This is in a Place's units, so it's too little to change a step's length.
  width_mm: i32 = 4000,
}

// These are in order of name.
const machines: List<Text> = ["Old Deere 2", "ann", "bo"]

// The steps fall on both sides of the gap limit, the top speed and 30 cm. Some positions are sent
// twice, and some again with other values or as corrections.
fn shuffled_tracks(edit rng: random.Rng) -> List<Sent> {
  var all = List<Sent>()
  for machine in machines {
    var time_ms = 0, north_cm = 10_000
    for _ in 0..rng.below(16) {
      time_ms += [10, 1000, 1000, 10_000, 10_001, 40_000][rng.below(6)]
      north_cm += [0, 29, 31, 300, 2770, 2790, 50_000][rng.below(7)]
      sent = Sent { machine, time_ms, north_cm, sections: ["11", "01", "10", "00"][rng.below(4)] }
      all.grow_by(1 + rng.below(2), sent)
      if rng.below(8) == 0 { all.push(Sent { ..sent, sections: "00" }) }
      while rng.below(3) == 0 {
        var again = Sent { ..sent, is_ordinary: rng.chance(0.4) }
        if rng.chance(0.3) { again.east += 1 }
        if rng.chance(0.3) { again.width_mm += 1 }
        if rng.chance(0.3) { again.sections = "00" }
        all.push(again)
      }
    }
  }

  rng.shuffle(edit all)
  all
}

fn Sent.report(self) -> Report {
  var at = samples.position(0, 0.0, F64(@north_cm) / 100.0, @sections)
  at.time_ms = @time_ms
  at.is_ordinary = @is_ordinary
  at.place.east += @east
  at.width_mm = @width_mm
  Report { machine: @machine, position: at }
}

// A plain model of a machine's undrawn steps, as (gaps, jumps), under the default limits.
fn undrawn_steps(machine: Str, received: [Sent]) -> (Int, Int) {
  var track = received.filter(it => it.machine == machine), gaps = 0, jumps = 0
  track.sort_by(it => (it.time_ms, it.is_ordinary, it.east, it.width_mm, it.sections[..]))
  track.dedup_by(it => it.time_ms)
  for at in 1..track.size {
    (from, to) = (track[at - 1], track[at])
    (ms, cm) = (to.time_ms - from.time_ms, to.north_cm - from.north_cm)
    if from.sections == "00" { continue }
    if ms > 10_000 and cm >= 30 { gaps += 1 }
    if ms <= 10_000 and cm * 36 > ms * 100 { jumps += 1 }
  }

  (gaps, jumps)
}

// A plain model of the number of times at which a machine's positions conflict.
fn conflicts(machine: Str, received: [Sent]) -> Int {
  received.filter(it => it.machine == machine).group_by(it => it.time_ms).count((_, lines) => {
    corrections = lines.filter(it => not it.is_ordinary)
    rivals = if corrections.is_empty() { lines } else { corrections }
    rivals.any(it => it != rivals[0])
  })
}

// What a save should log, if the one before it came after the positions `earlier`.
fn log_lines(earlier: [Sent], received: [Sent]) -> Text {
  var lines = ""
  for machine in machines {
    (gaps, jumps) = undrawn_steps(machine, received)
    if (gaps, jumps) == undrawn_steps(machine, earlier) { continue }
    lines.add(undrawn_line(machine, gaps, jumps))
  }

  for machine in machines {
    count = conflicts(machine, received)
    if count != conflicts(machine, earlier) { lines.add(conflicts_line(machine, count)) }
  }

  lines
}

test "each time for saving logs the undrawn steps and conflicts that have changed, in any order" (
  seed: u64,
) with scenarios {
  with_farm(() => {
    var rng = random.new(seed), log = "", done = 0
    sent = shuffled_tracks(edit rng)
    running = start_command("farm --save-every 10s")
    wait(2s)
    for round in 0..4 {
      end = if round < 3 { rng.between(done, sent.size) } else { sent.size }
      for at, upload in sent[done..end].chunks(rng.between(5, 20)).list() {
        send("{round}-{at}", upload_text(upload.map(it => it.report())))
      }

      // The last round is saved as the worker stops.
      wait(5s)
      expect running.stderr() == log
      if round == 3 { running.signal(:term) }
      wait(5s)
      log.add(log_lines(sent[..done], sent[..end]))
      expect running.stderr() == log
      done = end
    }

    for result in [run_command(once), run_command("{statement} --from 2026-10-05")] {
      expect result.exit_code == 0 and result.stderr == log_lines([], sent)
    }
  })
}
