// Every position that each machine has reported, and how new ones change its strips.
//
// The strips that stand are always those of the whole track, whatever order it arrived in. So a
// late position erases the strips that it changes, and draws the ones that take their place.
import sorted { SortedMap }
import ./positions { Position, Report }
import ./strips { Limits, Strip }
import ./tiles { Action }

pub data Change { action: Action, strip: Strip }

pub type Tracks { limits: Limits, by_machine: Map<Text, Track> = Map() }

type Track { by_time: SortedMap<Int, Position> }

pub fn Tracks.new(limits: Limits) -> Tracks { Tracks { limits } }

// Returns the changes in the order to make them in. A strip is erased only after it was drawn.
pub fn Tracks.add(edit self, reports: [Report]) -> List<Change> {
  claim every change in result {
    change.strip.to_ms - change.strip.from_ms <= @limits.max_gap_ms
  }

  var arrived = Map<Text, List<Position>>()
  for report in reports {
    arrived.get_or_insert(report.machine, []).push(report.position)
  }

  var changes = List<Change>()
  for machine, batch in arrived {
    edit track = @by_machine.get_or_insert(machine, Track { by_time: SortedMap.new() })
    changes.append(track.add(batch, @limits))
  }

  changes
}

spec fn Track.has(self, position: Position) -> Bool { @by_time.get(position.time_ms) == position }

// Of two positions for the same time, the one that sorts first is kept, whichever came first.
fn Track.is_news(self, position: Position) -> Bool {
  known = @by_time.get(position.time_ms) else return true
  position < known
}

fn Track.keep(edit self, position: Position) {
  if @is_news(position) { _ = @by_time.put(position.time_ms, position) }
}

fn Track.add(edit self, batch: [Position], limits: Limits) -> List<Change> {
  claim every change in result {
    change.strip.to_ms - change.strip.from_ms <= limits.max_gap_ms
  }

  // Positions that the track already has change nothing.
  claim if every position in batch { (old self).has(position) } {
    result.is_empty() and identical(self, old self)
  }

  // A position changes only strips that have an end within reach of it, and this takes in all that
  // those depend on. Strips near the window's edges may be wrong, but equally so before and after.
  margin = 2 * limits.reach_ms() + limits.max_gap_ms

  news = batch.filter(position => @is_news(position)).sorted()
  var changes = List<Change>(), start = 0
  for end in 1..=news.size {
    if end < news.size and news[end].time_ms - news[end - 1].time_ms <= 2 * margin { continue }
    from_ms = news[start].time_ms - margin
    to_ms = news[end - 1].time_ms + margin
    before = @strips_between(from_ms, to_ms, limits)
    for position in news[start..end] { @keep(position) }
    changes.append(difference(before, @strips_between(from_ms, to_ms, limits)))
    start = end
  }

  changes
}

fn Track.strips_between(self, from_ms: Int, to_ms: Int, limits: Limits) -> List<Strip> {
  window = @by_time.iter().at_least(from_ms).at_most(to_ms).map((_, position) => copy position)
  strips.along(window, limits)
}

fn difference(before: [Strip], after: [Strip]) -> List<Change> {
  claim every change in result { before.has(change.strip) or after.has(change.strip) }

  var gone = Set.of(before), drawn = List<Change>()
  for strip in after {
    if not gone.swap_remove(strip) { drawn.push(Change { action: :draw, strip }) }
  }

  gone.keys().map(strip => Change { action: :erase, strip }) + drawn
}
