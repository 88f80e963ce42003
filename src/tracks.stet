// Every position that each machine has reported, and how new ones change its strips.
//
// The strips that stand are always those of the whole track, whatever order it arrived in. So a
// late position erases the strips that it changes, and draws the ones that take their place.
part periods, orders, steps

import sorted { SortedMap }
import ./changes { Change, difference, leads, leads_among_others, one_leads_to_another }
import ./positions { Position, Report }
import ./strips { Limits, Strip, Sweeper, no_strip_crosses_a_gap }
import ./undrawn { Reason, Undrawn, one_if_undrawn }
import ./warnings { Warnings }

// A copy shares each machine's track until that's added to.
pub type Tracks {
  pub readonly limits: Limits,
  by_machine: Map<Text, Frozen<Track>> = Map(),
  pub readonly received: ProofOnly<List<Report>> = proof_only([]),
}
  claim every _, track in @by_machine { track.is_current(@limits) }
  claim every _, track in @by_machine { track.counts_undrawn(@limits) }
  // No position is lost, unless one that sorts first came for the same machine and time.
  claim every report in @received {
    @by_machine.get(report.machine) is some(track) and track.settles(report.position)
  }
  // A machine's track has only positions that it sent.
  claim every machine, track in @by_machine {
    every position: Position {
      if track.knows(position) { @received.has(Report { machine, position }) }
    }
  }

// A track is redrawn in periods of this length.
const period_ms = 15_000

// A strip may depend on positions from any time before it, as after a long stop. So the track keeps
// the sweeper as it was at the end of each period that has a position, to go on from there.
type Track {
  by_time: SortedMap<Int, Position> = SortedMap.new(),
  by_period: SortedMap<Int, Sweeper> = SortedMap.new(),
  undrawn: Undrawn = Undrawn {},
  rivals: Map<Int, Position> = Map(),  // For each time with a conflict, a position that lost it.
}
  claim @by_time.is_valid()
  claim every entry in @by_time.entries() { entry.key == entry.value.time_ms }
  claim every time_ms, rival in @rivals {
    rival.time_ms == time_ms and @by_time.get(time_ms) is some(kept) and kept.conflicts_with(rival)
  }

fn period_of(position: Position) -> Int { position.time_ms.floor_div(period_ms) }

// The strips of every machine's whole track.
pub spec fn Tracks.strips(self) -> [Strip] { strips_in(@by_machine, @limits) }

// No strip that stands crosses a gap in its own machine's track.
pub proof fn Tracks.never_cross_a_gap(self) {
  claim every track in @by_machine.values() {
    every strip in track.strips(@limits) { strip.avoids_gaps(track.positions(), @limits) }
  } by {
    no_strip_crosses_a_gap(track.positions(), @limits)
  }

  claim every strip in @strips() {
    any track in @by_machine.values() { track.strips(@limits).has(strip) }
  }
}

spec fn strips_in(by_machine: Map<Text, Frozen<Track>>, limits: Limits) -> [Strip] {
  opaque

  claim every strip: Strip {
    result.count_of(strip) == by_machine.values().sum(track => track.strips(limits).count_of(strip))
  } by {
    counts_add_up(by_machine.values(), limits, strip)
  }

  by_machine.values().flat_map(track => track.strips(limits))
}

pub fn Tracks.new(limits: Limits) -> Tracks {
  claim identical(result.limits, limits)
    and result.received.is_empty()
    and result.strips().is_empty()

  Tracks { limits }
}

// Returns the changes in the order to make them in.
pub fn Tracks.add(edit self, reports: [Report]) -> List<Change> {
  // They leave the strips of the whole tracks, and a strip is erased only after it was drawn.
  claim leads(result, (old self).strips(), @strips())
  claim @received == old @received + reports and identical(@limits, old @limits)

  var arrived = Map<Text, List<Position>>()
  for done, report in reports {
    invariant every it in reports[..done] {
      arrived.get(it.machine) is some(batch) and batch.has(it.position)
    }

    invariant every machine, batch in arrived {
      every position in batch { reports.has(Report { machine, position }) }
    }

    arrived.get_or_insert(report.machine, []).push(report.position)
  }

  var changes = List<Change>()
  for machine, batch in arrived {
    invariant leads(changes, (old self).strips(), strips_in(@by_machine, @limits))
    invariant every report in @received {
      @by_machine.get(report.machine) is some(track) and track.settles(report.position)
    }

    invariant every report in reports {
      _rest.has(report.machine)
        or (@by_machine.get(report.machine) is some(track) and track.settles(report.position))
    }

    invariant every name, track in @by_machine {
      every position: Position {
        if track.knows(position) {
          (@received + reports).has(Report { machine: name, position })
        }
      }
    }

    spec standing = strips_in(@by_machine, @limits)
    proof one_track_is_a_part(@by_machine, machine, @limits)
    edit track = @by_machine.get_or_insert(machine, Frozen.of(Track {}))
    spec was = track.strips(@limits)
    redrawn = track.edit_value(it => it.add(batch, @limits))
    spec now = track.strips(@limits)
    proof leads_among_others(redrawn, was, now, standing, strips_in(@by_machine, @limits))
    proof one_leads_to_another(
      changes,
      redrawn,
      (old self).strips(),
      standing,
      strips_in(@by_machine, @limits),
    )
    changes.append(redrawn)
  }

  @received = proof_only(@received + reports)
  changes
}

pub fn Tracks.warnings(self) -> Map<Text, Warnings> {
  claim every machine: Text {
    result.get(machine)?.undrawn == @by_machine.get(machine)?.undrawn
  }

  claim every machine: Text {
    result.get(machine)?.conflicts == @by_machine.get(machine)?.rivals.size
  }

  var found = Map<Text, Warnings>()
  for machine, track in @by_machine {
    found[machine] = Warnings { undrawn: track.undrawn, conflicts: track.rivals.size }
  }

  found
}

pub fn Tracks.machines(self) -> List<Text> { @by_machine.keys().sorted() }

// The strips that stand for one machine, which are those that the maps count.
pub fn Tracks.sweep(self, machine: Text) -> List<Strip> {
  claim result == @strips_of(machine)

  track = @by_machine.get(machine) else return []
  var sweeper = Sweeper.new()
  sweeper.along(track.by_time.values(), @limits)
}

// Whether the position is the one that's kept for its time, and so is drawn.
spec fn Track.has(self, position: Position) -> Bool { @by_time.get(position.time_ms) == position }

// Whether it's stored at all, either on the track or as the rival that shows a conflict. A rival is
// never drawn.
spec fn Track.knows(self, position: Position) -> Bool {
  @has(position) or @rivals.get(position.time_ms) == position
}

// Whether the track has this position, or one for the same time that sorts ahead of it. Unless that
// one corrects it, the track also knows of a conflict there.
spec fn Track.settles(self, position: Position) -> Bool {
  @by_time.get(position.time_ms) is some(kept)
    and (kept == position or kept < position)
    and (@rivals.has(position.time_ms) or not kept.conflicts_with(position))
}

// Whether this is the track `was`, once it has taken in the batch and nothing else.
spec fn Track.took_in(self, was: Track, batch: [Position]) -> Bool {
  (every position in batch { @settles(position) })
    and (every position: Position {
      if was.settles(position) { @settles(position) }
    })
    and (every position: Position {
      if @has(position) { was.has(position) or batch.has(position) }
    })
    and every position: Position {
      if @knows(position) { was.knows(position) or batch.has(position) }
    }
}

// Of two positions for the same time, the one that sorts first is kept, whichever came first. A
// correction sorts ahead of every ordinary position. One that loses is news if it's the first to
// conflict.
fn Track.is_news(self, position: Position) -> Bool {
  claim result == not @settles(position)

  kept = @by_time.get(position.time_ms) else return true
  position < kept or (kept.conflicts_with(position) and not @rivals.has(position.time_ms))
}

// Decides between a position and any other for its time, and records whether they conflict.
fn Track.take_in(edit self, position: Position, limits: Limits) {
  claim @took_in(old self, [position])
  claim if (old self).counts_undrawn(limits) { @counts_undrawn(limits) }
  claim every it: Position {
    it.time_ms == position.time_ms or @has(it) == (old self).has(it)
  }

  if not @is_news(position) { return }
  if @by_time.get(position.time_ms) is some(kept) {
    if kept < position {
      @rivals[position.time_ms] = position
      return
    }

    _ = @rivals.swap_remove(position.time_ms)
  }

  if @keep(position, limits) is some(replaced) and replaced.conflicts_with(position) {
    @rivals[position.time_ms] = replaced
  }
}

// Puts a position on the track, and returns the one that it replaces.
fn Track.keep(edit self, position: Position, limits: Limits) -> Position? {
  proved require not @rivals.has(position.time_ms)
  claim result == (old @by_time).get(position.time_ms) and @has(position)
  claim if (old self).counts_undrawn(limits) { @counts_undrawn(limits) }
  claim every time_ms: Int {
    time_ms == position.time_ms or @by_time.get(time_ms) == (old @by_time).get(time_ms)
  }

  @undrawn = @undrawn_with(position, limits)
  replaced = @by_time.put(position.time_ms, position)

  proof same_on_both_sides(self, old self, position.time_ms)
  prove every why: Reason {
    @undrawn.of(why) - undrawn_in(@positions(), limits, why)
      == (old self).undrawn.of(why) - undrawn_in((old self).positions(), limits, why)
  } by {
    @splits_at(position.time_ms, limits, why)
    (old self).splits_at(position.time_ms, limits, why)
  }

  replaced
}

// A new position changes only the steps between its two neighbors.
fn Track.undrawn_with(self, position: Position, limits: Limits) -> Undrawn {
  spec last = @before(position.time_ms).last()
  spec next = @after(position.time_ms).first()
  claim every why: Reason {
    result.of(why)
      == @undrawn.of(why)
        - undrawn_between(last, @by_time.get(position.time_ms), next, limits, why)
        + undrawn_between(last, position, next, limits, why)
  }

  var earlier = @by_time.iter().less_than(position.time_ms).descending()
  var later = @by_time.iter().greater_than(position.time_ms)
  before = earlier.next()?.value
  after = later.next()?.value
  proof @lists_both_sides(position.time_ms)
  prove before == last and after == next

  var counts = @undrawn
  if @by_time.get(position.time_ms) is some(replaced) {
    counts.count(before, replaced, limits, -1)
    counts.count(replaced, after, limits, -1)
  } else {
    counts.count(before, after, limits, -1)
  }

  counts.count(before, position, limits, 1)
  counts.count(position, after, limits, 1)
  counts
}

fn Track.add(edit self, batch: [Position], limits: Limits) -> List<Change> {
  proved require @is_current(limits)
  claim @is_current(limits)
  claim leads(result, (old self).strips(limits), @strips(limits))
  claim @took_in(old self, batch)
  claim if (old self).counts_undrawn(limits) { @counts_undrawn(limits) }

  // Positions that the track already has change nothing.
  claim if every position in batch { (old self).settles(position) } {
    result.is_empty() and identical(self, old self)
  }

  news = batch.filter(position => @is_news(position)).sorted()
  var changes = List<Change>(), done = 0
  while done < news.size {
    invariant 0 <= done <= news.size and @took_in(old self, news[..done])

    spec standing = @strips(limits)
    (count, redrawn) = @redraw(news[done..], limits)
    proof one_leads_to_another(
      changes,
      redrawn,
      (old self).strips(limits),
      standing,
      @strips(limits),
    )
    changes.append(redrawn)
    done += count
  }

  changes
}

// Redraws from the first new position's period, until the sweeper ends a period just as it did
// before, since the strips after that can't have changed. Returns how many positions it took in.
fn Track.redraw(edit self, news: [Position], limits: Limits) -> (Int, List<Change>) {
  require not news.is_empty()
  proved require is_by_time(news) and @is_current(limits)
  claim @is_current(limits)
  claim leads(result.1, (old self).strips(limits), @strips(limits))
  claim if (old self).counts_undrawn(limits) { @counts_undrawn(limits) }
  claim 0 <= result.0 <= news.size and @took_in(old self, news[..result.0])

  var period = period_of(news[0]), count = 0
  var was = @sweeper_before(period), now = @sweeper_before(period)
  var before = List<Strip>(), after = List<Strip>()
  spec earlier = @strips_before(period, limits)
  loop {
    invariant 0 <= count <= news.size and @took_in(old self, news[..count])
    invariant dawn <= period < dusk
      and every position in news[count..] { period_of(position) >= period }

    // The earlier periods are done, and `was` and `now` have swept them without and with the news.
    invariant @is_redrawn_before(period, old self, limits)
    invariant (old self).has_reached(period, was, earlier + before, limits)
    invariant @has_reached(period, now, earlier + after, limits)

    spec start = self
    proof same_positions(self, period, period + 1, old self, period, period + 1)
    proof sweeping_goes_on(old self, period, period + 1, limits)
    before.append(was.along(@positions_in(period), limits))
    while news.get(count) is some(position) and period_of(position) == period {
      invariant 0 <= count <= news.size and @took_in(old self, news[..count])

      // Taking in the news leaves the other periods alone.
      invariant @differs_only_in(period, start) and identical(@by_period, start.by_period)

      @take_in(position, limits)
      count += 1
    }

    proof same_positions(self, dawn, period, start, dawn, period)
    proof sweeping_goes_on(self, period, period + 1, limits)
    after.append(now.along(@positions_in(period), limits))
    _ = @by_period.put(period, now)
    prove @has_reached(period + 1, now, earlier + after, limits)
    prove (old self).has_reached(period + 1, was, earlier + before, limits)
    proof one_more_is_redrawn(self, start, old self, period, limits)
    if now.is_same(was) {
      proof the_rest_is_as_it_was(self, old self, period + 1, limits)
      break
    }

    next = @next_period(period, news[count..]) else {
      proof nothing_is_skipped(self, old self, period + 1, dusk, limits)
      proof all_is_redrawn(self, old self, limits)
      break
    }

    proof nothing_is_skipped(self, old self, period + 1, next, limits)
    period = next
  }

  // The old and the new strips differ only in the periods that were redrawn.
  spec later = now.strips(@during(period + 1, dusk), limits)
  prove @strips(limits) == earlier + after + later
  prove (old self).strips(limits) == earlier + before + later
  (count, difference(before, after))
}

fn Track.sweeper_before(self, period: Int) -> Sweeper {
  proved require dawn <= period and @lists_its_periods()
  claim every limits: Limits {
    if @is_current(limits) { identical(result, @sweeper_at(period, limits)) }
  }

  var earlier = @by_period.iter().less_than(period).descending()
  latest = earlier.next() else {
    proof same_positions(self, dawn, period, self, dawn, dawn)
    return Sweeper.new()
  }

  proof same_positions(self, dawn, period, self, dawn, latest.key + 1)
  latest.value
}

// The first period after this one that has a position, old or new.
fn Track.next_period(self, period: Int, news: [Position]) -> Int? {
  proved require @by_period.is_valid() and is_by_time(news)
  proved require every position in news { period_of(position) > period }
  claim if result is some(next) {
    period < next and (@by_period.has(next) or news.any(it => period_of(it) == next))
  }

  claim every entry in @by_period.entries() {
    entry.key <= period or (result is some(next) and next <= entry.key)
  }

  claim every position in news { result is some(next) and next <= period_of(position) }

  var later = @by_period.iter().greater_than(period)
  [later.next()?.key, news.first().map(it => period_of(it))].filter_map(it => it).min()
}

fn Track.positions_in(self, period: Int) -> List<Position> {
  claim result == @during(period, period + 1)

  in_period = @by_time.iter().at_least(period * period_ms).less_than((period + 1) * period_ms)
  proof in_period.is_ascending_when_valid()
  found = in_period.map((_, position) => copy position)
  prove found.size == in_period.entries().size
  prove every at in 0..found.size { found[at] == in_period.entries()[at].value }
  prove every entry in in_period.entries() { entry.key == entry.value.time_ms }
  prove has_rising_times(found)
  proof @lists_what_it_has(period, period + 1)
  proof one_order_by_time(found, @during(period, period + 1))
  found
}
