import random
import sim
import system { FakeDisk }
import ./samples { drive, make_folder, plot, upload_text }

with Fs, Disk, FileInfo, FileControl = FakeDisk.new(),
  Maps = Board.new(plot(4.0, 4.0)),
  Batches = Lanes.new()

test "uploads that wait together are drawn in each machine's order, whatever their names" (
  seed: u64,
  is_restart: Bool,
) {
  var rng = random.new(seed), texts = List<Text>()
  for machine in ["ann", "bo"] {
    track = drive(machine, rng.below(100), (0.0, 0.0), (0.0, 60.0), 29)
    for upload in track.chunks(rng.between(1, 10)) {
      lines = upload_text(if rng.chance(0.5) { upload.reversed() } else { copy upload })
      texts.push(["", "\n", "junk\n"][rng.below(3)] + lines)
    }
  }

  rng.shuffle(edit texts)
  folder = make_folder()
  for at, text in texts {
    Fs.write_file("farm/{if is_restart { "accepted" } else { "inbox" }}/{at}", text)
  }

  redraw_accepted(folder)
  _ = draw_uploads(folder, intake.Options { once: true, live_within: 2m })

  for machine in ["ann", "bo"] {
    times = Maps.add.calls.flat_map(call => {
      call.args.reports.filter(it => it.machine == machine).map(it => it.position.time_ms).sorted()
    })

    expect times.size == 30 and times.is_sorted()
  }
}

// Any batch may have to sweep a long stop again, so it's the number of batches that takes the time.
test "uploads that wait together are drawn in one batch, as one upload would be" (
  seed: u64,
  is_restart: Bool,
  is_live: Bool,
) {
  sim.set_max_delay(0ms)
  var rng = random.new(seed)
  start = if is_live { Clock.now().seconds() } else { 0 }
  var sent = ["ann", "bo"].flat_map(machine => drive(machine, start, (0.0, 0.0), (0.0, 60.0), 19))
  rng.shuffle(edit sent)
  folder = make_folder()
  for at, upload in sent.chunks(rng.between(1, 20)).list() {
    Fs.write_file("farm/{if is_restart { "accepted" } else { "inbox" }}/{at}", upload_text(upload))
  }

  redraw_accepted(folder)
  _ = draw_uploads(folder, intake.Options { once: true, live_within: 2m })
  expect Maps.add.calls.map(call => call.args.reports.size) == [40]
}
