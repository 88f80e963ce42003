// The proof that no strip is drawn across a reporting gap, in time or on the ground.
part of strips

// Positions that follow each other in a track.
spec data Run { positions: List<Position> }

// Each strip belongs to a part of the track that has no gap in it. It runs to one of that part's
// positions, from one of them or from within 30 cm of one. So ground that's passed in a gap stays
// bare, but for those 30 cm.
pub spec fn Strip.avoids_gaps(self, track: [Position], limits: Limits) -> Bool {
  any end in 0..=track.size, start in 0..end {
    run = Run { positions: track[start..end] }
    run.is_unbroken(limits) and @is_on(run)
  }
}

spec fn Run.is_unbroken(self, limits: Limits) -> Bool {
  every at in 1..@positions.size {
    @positions[at].time_ms - @positions[at - 1].time_ms <= limits.max_gap_ms
  }
}

spec fn Strip.is_on(self, run: Run) -> Bool {
  any step: Step, start: Place {
    run.has(step)
      and step.runs(@from_ms, @to_ms)
      and run.passes(start)
      and @runs_between(start, step.to.place)
  }
}

spec fn Step.runs(self, from_ms: Int, to_ms: Int) -> Bool {
  @from.time_ms == from_ms and @to.time_ms == to_ms
}

spec fn Run.has(self, step: Step) -> Bool {
  any at in 1..@positions.size {
    @positions[at - 1] == step.from and @positions[at] == step.to
  }
}

spec fn Run.passes(self, place: Place) -> Bool {
  any position in @positions {
    place == position.place or bars.is_within_30_cm(place, position.place)
  }
}

// Whether the strip's first edge is on a line through `start`, and its last on one through `end`.
spec fn Strip.runs_between(self, start: Place, end: Place) -> Bool {
  are_abreast(start, @corners[0], @corners[1]) and are_abreast(end, @corners[3], @corners[2])
}

spec fn are_abreast(center: Place, a: Place, b: Place) -> Bool {
  any bar: Bar, left: F64, right: F64 {
    bar.place == center
      and bar.beside(left) returns _
      and bar.beside(right) returns _
      and bar.beside(left) == a
      and bar.beside(right) == b
  }
}

pub proof fn no_strip_crosses_a_gap(track: [Position], limits: Limits) {
  claim every strip in Sweeper.new().strips(track, limits) { strip.avoids_gaps(track, limits) }

  if track.last() is some(last) {
    earlier = track[..track.size - 1]
    no_strip_crosses_a_gap(earlier, limits)
    sweeper_stays_on_the_last_run(earlier, limits)

    // The earlier strips keep their runs.
    prove every strip in Sweeper.new().strips(earlier, limits) {
      strip.avoids_gaps(track, limits)
    } by {
      strip.still_avoids_gaps(track, limits)
    }

    run = last_run(track, limits)
    before = Sweeper.new().after(earlier, limits)

    // The last position's strips are on the last run.
    if before.tried(last, limits) returns _ {
      prove every strip in before.tried(last, limits).1 { strip.is_on(run) }
      prove every strip in before.tried(last, limits).1 { strip.avoids_gaps(track, limits) } by {
        strip.avoids_gaps_on(track, track.size - run.positions.size, track.size, limits)
      }
    }
  }
}

proof fn Strip.avoids_gaps_on(self, track: [Position], start: Int, end: Int, limits: Limits) {
  require 0 <= start < end <= track.size

  spec run = Run { positions: track[start..end] }
  claim if run.is_unbroken(limits) and @is_on(run) { @avoids_gaps(track, limits) }
}

proof fn Strip.still_avoids_gaps(self, track: [Position], limits: Limits) {
  require track.size > 0, @avoids_gaps(track[..track.size - 1], limits)
  claim @avoids_gaps(track, limits)
}

// The positions since the track's last gap.
spec fn last_run(track: [Position], limits: Limits) -> Run {
  claim result.positions.size <= track.size
    and result.positions == track[track.size - result.positions.size..]
  claim result.positions.last() == track.last() and result.is_unbroken(limits)

  last = track.last() else return Run { positions: [] }
  last_run(track[..track.size - 1], limits).then(last, limits)
}

proof fn sweeper_stays_on_the_last_run(track: [Position], limits: Limits) {
  claim Sweeper.new().after(track, limits).is_on(last_run(track, limits))

  if track.size > 0 {
    sweeper_stays_on_the_last_run(track[..track.size - 1], limits)
  }
}

proof fn is_beside_its_place(bar: Bar, left: F64, right: F64) {
  require bar.beside(left) returns _, bar.beside(right) returns _
  claim are_abreast(bar.place, bar.beside(left), bar.beside(right))
}

// The rest describes the sweeper between two gaps. This is the run that the next position belongs
// to.
spec fn Run.then(self, next: Position, limits: Limits) -> Run {
  is_joined = @positions.last() is some(last) and next.time_ms - last.time_ms <= limits.max_gap_ms
  Run { positions: if is_joined { @positions + [next] } else { [next] } }
}

spec fn Run.passes_all(self, trail: Trail) -> Bool {
  every place: Place {
    if trail.holds(place) { @passes(place) }
  }
}

// Whether all that the sweeper could start a strip from is on the run.
spec fn Sweeper.keeps_to(self, run: Run) -> Bool {
  (every step in @waiting { run.has(step) }) and if @trail is some(trail) { run.passes_all(trail) }
}

spec fn Sweeper.is_on(self, run: Run) -> Bool { @last == run.positions.last() and @keeps_to(run) }
