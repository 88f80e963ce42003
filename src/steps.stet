// The proof that a track's counts of undrawn steps are those of the whole track.
part of tracks

spec fn Track.counts_undrawn(self, limits: Limits) -> Bool {
  every why: Reason { @undrawn.of(why) == undrawn_in(@positions(), limits, why) }
}

// The steps between consecutive positions that are undrawn for this reason.
spec fn undrawn_in(positions: [Position], limits: Limits, why: Reason) -> Int {
  last = positions.last() else return 0
  earlier = positions[..positions.size - 1]
  undrawn_in(earlier, limits, why) + one_if_undrawn(earlier.last(), last, limits, why)
}

proof fn one_step_joins(first: [Position], rest: [Position], limits: Limits, why: Reason) {
  claim undrawn_in(first + rest, limits, why)
    == undrawn_in(first, limits, why)
      + one_if_undrawn(first.last(), rest.first(), limits, why)
      + undrawn_in(rest, limits, why)

  if rest.size > 0 { one_step_joins(first, rest[..rest.size - 1], limits, why) }
}

spec fn Track.before(self, time_ms: Int) -> [Position] {
  @positions().filter(position => position.time_ms < time_ms)
}

spec fn Track.after(self, time_ms: Int) -> [Position] {
  @positions().filter(position => position.time_ms > time_ms)
}

// The undrawn steps between two neighbors, by way of the position between them if there is one.
spec fn undrawn_between(
  before: Position?,
  middle: Position?,
  after: Position?,
  limits: Limits,
  why: Reason,
) -> Int {
  if middle is none { return one_if_undrawn(before, after, limits, why) }
  one_if_undrawn(before, middle, limits, why) + one_if_undrawn(middle, after, limits, why)
}

proof fn Track.splits_at(self, time_ms: Int, limits: Limits, why: Reason) {
  spec before = @before(time_ms)
  spec after = @after(time_ms)
  claim undrawn_in(@positions(), limits, why)
    == undrawn_in(before, limits, why)
      + undrawn_between(before.last(), @by_time.get(time_ms), after.first(), limits, why)
      + undrawn_in(after, limits, why)

  @lists_both_sides(time_ms)
  if @by_time.get(time_ms) is some(middle) {
    one_order_by_time(@positions(), before + [middle] + after)
    one_step_joins(before + [middle], after, limits, why)
  } else {
    one_order_by_time(@positions(), before + after)
    one_step_joins(before, after, limits, why)
  }
}

proof fn Track.lists_both_sides(self, time_ms: Int) {
  claim has_rising_times(@positions())
  claim has_rising_times(@before(time_ms)) and has_rising_times(@after(time_ms))
  claim every position: Position {
    @positions().has(position) == @has(position)
      and @before(time_ms).has(position) == (@has(position) and position.time_ms < time_ms)
      and @after(time_ms).has(position) == (@has(position) and position.time_ms > time_ms)
  }

  @by_time.is_ascending_when_valid()
}

proof fn same_on_both_sides(a: Track, b: Track, time_ms: Int) {
  require every it: Position { it.time_ms == time_ms or a.has(it) == b.has(it) }
  claim a.before(time_ms) == b.before(time_ms) and a.after(time_ms) == b.after(time_ms)

  a.lists_both_sides(time_ms)
  b.lists_both_sides(time_ms)
  one_order_by_time(a.before(time_ms), b.before(time_ms))
  one_order_by_time(a.after(time_ms), b.after(time_ms))
}
