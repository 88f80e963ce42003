// Every position that each machine has reported, and how new ones change its strips.
//
// The strips that stand are always those of the whole track, whatever order it arrived in. So a
// late position erases the strips that it changes, and draws the ones that take their place.
import sorted { SortedMap }
import ./changes { Change, difference }
import ./positions { Position, Report }
import ./strips { Limits, Strip, Sweeper }

pub type Tracks {
  limits: Limits,
  by_machine: Map<Text, Track> = Map(),
  pub readonly received: ProofOnly<List<Report>> = proof_only([]),
}
  claim every _, track in @by_machine { track.is_within(@limits) }
  // No position is lost, unless one that sorts first came for the same machine and time.
  claim every report in @received {
    @by_machine.get(report.machine) is some(track) and track.settles(report.position)
  }
  // A machine's track has only positions that it sent.
  claim every machine, track in @by_machine {
    every position: Position {
      if track.has(position) { @received.has(Report { machine, position }) }
    }
  }

// A track is redrawn in periods of this length.
const period_ms = 15_000

// A strip may depend on positions from any time before it, as after a long stop. So the track keeps
// the sweeper as it was at the end of each period that has a position, to go on from there.
type Track {
  by_time: SortedMap<Int, Position> = SortedMap.new(),
  by_period: SortedMap<Int, Sweeper> = SortedMap.new(),
}
  claim @by_time.is_valid()
  claim every entry in @by_time.entries() { entry.key == entry.value.time_ms }

spec fn Track.is_within(self, limits: Limits) -> Bool {
  @by_period.is_valid() and every entry in @by_period.entries() { entry.value.is_within(limits) }
}

fn period_of(position: Position) -> Int { position.time_ms.floor_div(period_ms) }

pub fn Tracks.new(limits: Limits) -> Tracks { Tracks { limits } }

// Returns the changes in the order to make them in. A strip is erased only after it was drawn.
pub fn Tracks.add(edit self, reports: [Report]) -> List<Change> {
  claim every change in result {
    change.strip.to_ms - change.strip.from_ms <= @limits.max_gap_ms
  }

  claim @received == old @received + reports and identical(@limits, old @limits)

  var arrived = Map<Text, List<Position>>()
  for done, report in reports {
    invariant every it in reports[..done] {
      arrived.get(it.machine) is some(batch) and batch.has(it.position)
    }

    invariant every machine, batch in arrived {
      every position in batch { reports.has(Report { machine, position }) }
    }

    arrived.get_or_insert(report.machine, []).push(report.position)
  }

  var changes = List<Change>()
  for machine, batch in arrived {
    invariant every report in @received {
      @by_machine.get(report.machine) is some(track) and track.settles(report.position)
    }

    invariant every report in reports {
      _rest.has(report.machine)
        or (@by_machine.get(report.machine) is some(track) and track.settles(report.position))
    }

    invariant every name, track in @by_machine {
      every position: Position {
        if track.has(position) {
          (@received + reports).has(Report { machine: name, position })
        }
      }
    }

    edit track = @by_machine.get_or_insert(machine, Track {})
    changes.append(track.add(batch, @limits))
  }

  @received = proof_only(@received + reports)
  changes
}

spec fn Track.has(self, position: Position) -> Bool { @by_time.get(position.time_ms) == position }

// Whether the track has this position, or one for the same time that sorts ahead of it.
spec fn Track.settles(self, position: Position) -> Bool {
  @by_time.get(position.time_ms) is some(kept) and (kept == position or kept < position)
}

// Whether this is the track `was`, once it has taken in the batch and nothing else.
spec fn Track.took_in(self, was: Track, batch: [Position]) -> Bool {
  (every position in batch { @settles(position) })
    and (every position: Position {
      if was.settles(position) { @settles(position) }
    })
    and every position: Position {
      if @has(position) { was.has(position) or batch.has(position) }
    }
}

// Of two positions for the same time, the one that sorts first is kept, whichever came first.
fn Track.is_news(self, position: Position) -> Bool {
  claim result == not @settles(position)

  known = @by_time.get(position.time_ms) else return true
  position < known
}

fn Track.keep(edit self, position: Position) {
  claim @took_in(old self, [position])

  if @is_news(position) { _ = @by_time.put(position.time_ms, position) }
}

fn Track.add(edit self, batch: [Position], limits: Limits) -> List<Change> {
  proved require @is_within(limits)
  claim @is_within(limits)
  claim every change in result {
    change.strip.to_ms - change.strip.from_ms <= limits.max_gap_ms
  }

  claim @took_in(old self, batch)

  // Positions that the track already has change nothing.
  claim if every position in batch { (old self).settles(position) } {
    result.is_empty() and identical(self, old self)
  }

  news = batch.filter(position => @is_news(position)).sorted()
  var changes = List<Change>(), done = 0
  while done < news.size {
    invariant 0 <= done <= news.size and @took_in(old self, news[..done])

    (count, redrawn) = @redraw(news[done..], limits)
    changes.append(redrawn)
    done += count
  }

  changes
}

// Redraws from the first new position's period, until the sweeper ends a period just as it did
// before, since the strips after that can't have changed. Returns how many positions it took in.
fn Track.redraw(edit self, news: [Position], limits: Limits) -> (Int, List<Change>) {
  require not news.is_empty()
  proved require @is_within(limits)
  claim @is_within(limits)
  claim 0 <= result.0 <= news.size and @took_in(old self, news[..result.0])
  claim every change in result.1 {
    change.strip.to_ms - change.strip.from_ms <= limits.max_gap_ms
  }

  var period = period_of(news[0]), count = 0
  var was = @sweeper_before(period), now = @sweeper_before(period)
  var before = List<Strip>(), after = List<Strip>()
  loop {
    invariant 0 <= count <= news.size and @took_in(old self, news[..count])
    invariant @is_within(limits) and was.is_within(limits) and now.is_within(limits)
    invariant every strip in before { strip.to_ms - strip.from_ms <= limits.max_gap_ms }
    invariant every strip in after { strip.to_ms - strip.from_ms <= limits.max_gap_ms }

    before.append(was.along(@positions_in(period), limits))
    while news.get(count) is some(position) and period_of(position) == period {
      invariant 0 <= count <= news.size and @took_in(old self, news[..count])

      @keep(position)
      count += 1
    }

    after.append(now.along(@positions_in(period), limits))
    _ = @by_period.put(period, now)
    if now.is_same(was) { break }

    later = [@period_after(period), news.get(count).map(it => period_of(it))]
    period = later.filter_map(it => it).min() else break
  }

  (count, difference(before, after))
}

fn Track.sweeper_before(self, period: Int) -> Sweeper {
  var earlier = @by_period.iter().less_than(period).descending()
  earlier.next()?.value else Sweeper.new()
}

fn Track.period_after(self, period: Int) -> Int? {
  var later = @by_period.iter().greater_than(period)
  later.next()?.key
}

fn Track.positions_in(self, period: Int) -> List<Position> {
  in_period = @by_time.iter().at_least(period * period_ms).less_than((period + 1) * period_ms)
  in_period.map((_, position) => copy position)
}
