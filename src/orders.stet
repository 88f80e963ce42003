// The proof that the strips, the undrawn steps and the conflicts depend only on which positions
// were received, and not on any that a correction replaces.
part of tracks

// Whether both were sent the same positions, in any order and however many times. Either may have
// been sent others as well, which corrections replace.
pub spec fn Tracks.got_the_same_as(self, other: Tracks) -> Bool {
  every report: Report { @got_unreplaced(report) == other.got_unreplaced(report) }
}

spec fn Tracks.got_unreplaced(self, report: Report) -> Bool {
  @received.has(report)
    and not (report.position.is_ordinary and any it in @received { corrects(it, report) })
}

spec fn corrects(correction: Report, report: Report) -> Bool {
  not correction.position.is_ordinary
    and correction.machine == report.machine
    and correction.position.time_ms == report.position.time_ms
}

// A replaced position is never on its machine's track. Only another correction can keep a
// correction off, and only a line for the same machine and time can keep any position off.
pub proof fn Tracks.heed_corrections(self, report: Report) {
  require @received.has(report)

  spec is_held = @holds(report.machine, report.position)
  claim if not @got_unreplaced(report) { not is_held }
  claim if not report.position.is_ordinary {
    is_held or any it in @received { it != report and corrects(it, report) }
  }

  claim is_held or any it in @received {
    it != report and it.machine == report.machine and it.position.time_ms == report.position.time_ms
  }
}

pub proof fn same_positions_give_the_same_strips(a: Tracks, b: Tracks) {
  require identical(a.limits, b.limits), a.got_the_same_as(b)
  claim is_permutation(a.strips(), b.strips())

  prove every machine: Text { a.strips_of(machine) == b.strips_of(machine) } by {
    same_track(a, b, machine)
  }

  prove every strip: Strip { a.strips().count_of(strip) == b.strips().count_of(strip) } by {
    a.adds_up(strip)
    b.adds_up(strip)
    prove every machine in a.by_machine.keys() {
      b.by_machine.has(machine) or a.strips_of(machine).is_empty()
    }

    same_total(
      a.by_machine.keys(),
      b.by_machine.keys(),
      machine => a.strips_of(machine).count_of(strip),
    )
    sum_same(
      b.by_machine.keys(),
      machine => a.strips_of(machine).count_of(strip),
      machine => b.strips_of(machine).count_of(strip),
    )
  }
}

// The same goes for each machine's counts of undrawn steps, as they're read out for the log.
pub proof fn same_positions_give_the_same_undrawn_steps(a: Tracks, b: Tracks, machine: Text) {
  require identical(a.limits, b.limits), a.got_the_same_as(b)
  claim (a.warnings().get(machine)?.undrawn else Undrawn {})
    == (b.warnings().get(machine)?.undrawn else Undrawn {})

  same_track(a, b, machine)
}

// And for its count of conflicts.
pub proof fn same_positions_give_the_same_conflicts(a: Tracks, b: Tracks, machine: Text) {
  require a.got_the_same_as(b)
  claim (a.warnings().get(machine)?.conflicts else 0)
    == (b.warnings().get(machine)?.conflicts else 0)

  a.count_each_conflict_once(machine)
  b.count_each_conflict_once(machine)
  prove every time_ms: Int {
    a.got_a_conflict(machine, time_ms) == b.got_a_conflict(machine, time_ms)
  }

  same_total(a.times_in_conflict(machine), b.times_in_conflict(machine), _ => 1)
}

// Whether a time has corrections that differ, or has no correction and ordinary lines that differ.
spec fn Tracks.got_a_conflict(self, machine: Text, time_ms: Int) -> Bool {
  any one: Position, other: Position {
    one != other
      and one.time_ms == time_ms
      and other.time_ms == time_ms
      and @got_unreplaced(Report { machine, position: one })
      and @got_unreplaced(Report { machine, position: other })
  }
}

spec fn Tracks.times_in_conflict(self, machine: Text) -> [Int] {
  track = @by_machine.get(machine) else return []
  track.rivals.keys()
}

// A machine's count is the number of those times.
pub proof fn Tracks.count_each_conflict_once(self, machine: Text) {
  spec times = @times_in_conflict(machine)
  claim (@warnings().get(machine)?.conflicts else 0) == times.size
  claim every j in 0..times.size, i in 0..j { times[i] != times[j] }
  claim every time_ms: Int { times.has(time_ms) == @got_a_conflict(machine, time_ms) }

  if @by_machine.get(machine) is some(track) {
    prove every time_ms, rival in track.rivals {
      track.by_time.get(time_ms) is some(kept)
        and @got_unreplaced(Report { machine, position: kept })
        and @got_unreplaced(Report { machine, position: rival })
    }
  }
}

spec fn Tracks.strips_of(self, machine: Text) -> [Strip] {
  track = @by_machine.get(machine) else return []
  track.strips(@limits)
}

spec fn Tracks.positions_of(self, machine: Text) -> [Position] {
  track = @by_machine.get(machine) else return []
  track.positions()
}

proof fn same_track(a: Tracks, b: Tracks, machine: Text) {
  require identical(a.limits, b.limits), a.got_the_same_as(b)
  claim a.strips_of(machine) == b.strips_of(machine)
  claim a.positions_of(machine) == b.positions_of(machine)

  prove every position: Position { a.holds(machine, position) == b.holds(machine, position) }

  if a.by_machine.get(machine) is some(x) {
    x.lists_what_it_has(dawn, dusk)
    prove x.during(dawn, dusk) == x.positions()
  }

  if b.by_machine.get(machine) is some(y) {
    y.lists_what_it_has(dawn, dusk)
    prove y.during(dawn, dusk) == y.positions()
  }

  if a.by_machine.get(machine) is some(x) and b.by_machine.get(machine) is some(y) {
    same_positions(x, dawn, dusk, y, dawn, dusk)
  }
}

spec fn Tracks.holds(self, machine: Text, position: Position) -> Bool {
  @by_machine.get(machine) is some(track) and track.has(position)
}

proof fn Tracks.adds_up(self, strip: Strip) {
  claim @strips().count_of(strip)
    == @by_machine.keys().sum(machine => @strips_of(machine).count_of(strip))
}

// The machines may have been first heard from in different orders.
proof fn same_total<T: Exact + Equal>(a: [T], b: [T], f: fn(T) -> Int) {
  require every j in 0..a.size, i in 0..j { a[i] != a[j] }
  require every j in 0..b.size, i in 0..j { b[i] != b[j] }
  require every it in a { f(it) == 0 or b.has(it) }
  require every it in b { f(it) == 0 or a.has(it) }
  claim a.sum(f) == b.sum(f)
  decreases a.size

  if a.last() is some(last) {
    if b.find(last) is some(at) {
      same_total(a[..a.size - 1], b.without(at), f)
    } else {
      same_total(a[..a.size - 1], b, f)
    }
  }
}

proof fn counts_add_up(tracks: [Frozen<Track>], limits: Limits, strip: Strip) {
  claim tracks.flat_map(track => track.strips(limits)).count_of(strip)
    == tracks.sum(track => track.strips(limits).count_of(strip))

  if tracks.size > 0 { counts_add_up(tracks[..tracks.size - 1], limits, strip) }
}

proof fn one_track_is_a_part(by_machine: Map<Text, Frozen<Track>>, machine: Text, limits: Limits) {
  claim every strip: Strip {
    strips_in(by_machine, limits).count_of(strip)
      >= if by_machine.get(machine) is some(track) {
        track.strips(limits).count_of(strip)
      } else {
        0
      }
  }
}
