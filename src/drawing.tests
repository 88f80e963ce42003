import random
import sim
import ./samples { drive, plot }

with Maps = Board.new(plot(8.0, 4.0))

fn pass(machine: Str, start: Int, east: F64) -> List<Report> {
  drive(machine, start, (east, -3.0), (east, 6.0), 6)
}

fn row() -> List<u32> { Maps.snapshot()[0].row(0) }

test "a live pass is on the map at once while a backlog takes an hour, and stays there" {
  machine = each("ann", "zoe")
  _ = tasks.all(
    () => draw_aside(pass("ann", 0, 2.0), _ => { _ = tasks.sleep(1h) }),
    () => {
      _ = tasks.sleep(1s)
      Maps.add(pass(machine, 1000, 5.0))
      expect row() == [0, 0, 0, 1, 1, 1, 1, 0]
    },
  )

  expect row() == [1, 1, 1, 2, 1, 1, 1, 0]
}

test "a worker that's stopping finishes a quick draft, and leaves no trace of a slow one" {
  (time, passes) = each((2s, 1), (4s, 0))
  tasks.limit_waits(1s, () => draw_aside(pass("ann", 0, 2.0), start => {
    sim.block_core(time)
    give_up_if_stopping(start)
  }))

  expect row()[0] == passes
}

test "drafts change no count, and a map that has changed always has a new revision" (seed: u64) {
  var rng = random.new(seed), plain = Coverage.new(plot(8.0, 4.0))
  right = pass("ann", 0, 2.0) + pass("ann", 7, 3.0) + pass("bo", 0, 5.0)
  for round in samples.with_mistakes_corrected(edit rng, right).chunks(rng.between(1, 12)) {
    cut = rng.between(0, round.size)
    draft = Maps.start_draft().after_adding(round[..cut], () => {})
    for live in round[cut..].chunks(2) { Maps.add(live) }
    before = Maps.snapshot()[0]
    Maps.adopt(draft)

    plain.add(round)
    after = Maps.snapshot()[0]
    for at in 0..4 {
      expect after.row(at) == plain.maps[0].row(at)
      expect after.row(at) == before.row(at) or after.revision > before.revision
    }

    expect Maps.warnings() == plain.warnings()
  }
}
