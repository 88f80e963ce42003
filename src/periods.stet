// The proof that redrawing a few periods gives the strips of the whole track.
//
// A track's sweeper at a period depends only on its earlier positions. So a redraw can start from
// the sweeper that was kept, and once it's as it was before, the later positions sweep as they did.
part of tracks

// Every period is in `dawn..dusk`.
const dawn = -(1 << 60)
const dusk = 1 << 60

spec fn is_by_time(positions: [Position]) -> Bool {
  every j in 0..positions.size, i in 0..j { positions[i].time_ms <= positions[j].time_ms }
}

spec fn has_rising_times(positions: [Position]) -> Bool {
  every j in 0..positions.size, i in 0..j { positions[i].time_ms < positions[j].time_ms }
}

spec fn Track.positions(self) -> [Position] { @by_time.entries().map(entry => entry.value) }

// The strips of the whole track, swept in one go.
spec fn Track.strips(self, limits: Limits) -> [Strip] {
  opaque
  Sweeper.new().strips(@positions(), limits)
}

// The positions in the periods `from..to`.
spec fn Track.during(self, from: Int, to: Int) -> [Position] {
  @positions().filter(position => from <= period_of(position) < to)
}

spec fn Track.sweeper_at(self, period: Int, limits: Limits) -> Sweeper {
  Sweeper.new().after(@during(dawn, period), limits)
}

spec fn Track.strips_before(self, period: Int, limits: Limits) -> [Strip] {
  Sweeper.new().strips(@during(dawn, period), limits)
}

spec fn Track.has_reached(
  self,
  period: Int,
  sweeper: Sweeper,
  swept: [Strip],
  limits: Limits,
) -> Bool {
  identical(sweeper, @sweeper_at(period, limits)) and swept == @strips_before(period, limits)
}

spec fn Track.lists_its_periods(self) -> Bool {
  @by_period.is_valid()
    and (every entry in @by_period.entries() { dawn <= entry.key < dusk })
    and every position: Position {
      if @has(position) { @by_period.has(period_of(position)) }
    }
}

// Whether each sweeper that's kept is the one that the whole track gives at the end of its period.
spec fn Track.is_current(self, limits: Limits) -> Bool {
  @lists_its_periods() and every entry in @by_period.entries() {
    identical(entry.value, @sweeper_at(entry.key + 1, limits))
  }
}

// Whether the track is current before this period, and from there on is still as it was.
spec fn Track.is_redrawn_before(self, period: Int, was: Track, limits: Limits) -> Bool {
  @lists_its_periods()
    and (every position: Position {
      period_of(position) < period or @has(position) == was.has(position)
    })
    and every entry in @by_period.entries() {
      if entry.key < period {
        identical(entry.value, @sweeper_at(entry.key + 1, limits))
      } else {
        identical(entry.value, was.sweeper_at(entry.key + 1, limits))
      }
    }
}

spec fn Track.differs_only_in(self, period: Int, other: Track) -> Bool {
  every position: Position {
    period_of(position) == period or @has(position) == other.has(position)
  }
}

proof fn one_order_by_time(a: [Position], b: [Position]) {
  require has_rising_times(a), has_rising_times(b)
  require every position in a { b.has(position) }
  require every position in b { a.has(position) }
  claim a == b
}

proof fn Track.lists_what_it_has(self, from: Int, to: Int) {
  claim has_rising_times(@during(from, to))
  claim every position: Position {
    @during(from, to).has(position) == (@has(position) and from <= period_of(position) < to)
  }

  @by_time.is_ascending_when_valid()
  prove has_rising_times(@positions())
}

proof fn same_positions(a: Track, a_from: Int, a_to: Int, b: Track, b_from: Int, b_to: Int) {
  require every position: Position {
    (a.has(position) and a_from <= period_of(position) < a_to)
      == (b.has(position) and b_from <= period_of(position) < b_to)
  }

  claim a.during(a_from, a_to) == b.during(b_from, b_to)

  a.lists_what_it_has(a_from, a_to)
  b.lists_what_it_has(b_from, b_to)
  one_order_by_time(a.during(a_from, a_to), b.during(b_from, b_to))
}

proof fn sweeping_goes_on(track: Track, from: Int, to: Int, limits: Limits) {
  require dawn <= from <= to

  spec sweeper = track.sweeper_at(from, limits)
  spec between = track.during(from, to)
  claim track.has_reached(
    to,
    sweeper.after(between, limits),
    track.strips_before(from, limits) + sweeper.strips(between, limits),
    limits,
  )

  track.lists_what_it_has(dawn, from)
  track.lists_what_it_has(from, to)
  track.lists_what_it_has(dawn, to)
  one_order_by_time(track.during(dawn, from) + between, track.during(dawn, to))
  Sweeper.new().goes_on(track.during(dawn, from), between, limits)
}

proof fn one_more_is_redrawn(track: Track, start: Track, was: Track, period: Int, limits: Limits) {
  require dawn <= period < dusk,
    start.is_redrawn_before(period, was, limits),
    track.differs_only_in(period, start)
  require track.by_period.is_valid()
  require sorted.gained_only(track.by_period.entries(), start.by_period.entries(), sorted.Entry {
    key: period,
    value: track.sweeper_at(period + 1, limits),
  })

  claim track.is_redrawn_before(period + 1, was, limits)

  prove every entry in start.by_period.entries() {
    if entry.key < period {
      track.during(dawn, entry.key + 1) == start.during(dawn, entry.key + 1)
    }
  } by {
    same_positions(track, dawn, entry.key + 1, start, dawn, entry.key + 1)
  }
}

// Once the sweeper is as it was, so are all the later sweepers and strips.
proof fn the_rest_is_as_it_was(track: Track, was: Track, period: Int, limits: Limits) {
  require dawn <= period <= dusk, track.is_redrawn_before(period, was, limits)
  require identical(track.sweeper_at(period, limits), was.sweeper_at(period, limits))

  spec later = track.sweeper_at(period, limits).strips(track.during(period, dusk), limits)
  claim track.is_current(limits)
  claim track.strips(limits) == track.strips_before(period, limits) + later
  claim was.strips(limits) == was.strips_before(period, limits) + later

  prove every entry in track.by_period.entries() {
    if entry.key >= period {
      identical(track.sweeper_at(entry.key + 1, limits), was.sweeper_at(entry.key + 1, limits))
    }
  } by {
    same_positions(track, period, entry.key + 1, was, period, entry.key + 1)
    sweeping_goes_on(track, period, entry.key + 1, limits)
    sweeping_goes_on(was, period, entry.key + 1, limits)
  }

  same_positions(track, period, dusk, was, period, dusk)
  sweeping_goes_on(track, period, dusk, limits)
  sweeping_goes_on(was, period, dusk, limits)
  prove track.during(dawn, dusk) == track.positions() and was.during(dawn, dusk) == was.positions()
}

// Periods that have no sweeper have no positions, so the redraw can pass over them.
proof fn nothing_is_skipped(track: Track, was: Track, from: Int, to: Int, limits: Limits) {
  require from <= to, track.is_redrawn_before(from, was, limits)
  require every entry in track.by_period.entries() { not from <= entry.key < to }
  claim track.is_redrawn_before(to, was, limits)
  claim track.during(dawn, to) == track.during(dawn, from)
    and was.during(dawn, to) == was.during(dawn, from)
  claim track.during(from, to).is_empty()

  same_positions(track, dawn, to, track, dawn, from)
  same_positions(was, dawn, to, was, dawn, from)
}

proof fn all_is_redrawn(track: Track, was: Track, limits: Limits) {
  require track.is_redrawn_before(dusk, was, limits)
  claim track.is_current(limits)
  claim track.during(dawn, dusk) == track.positions() and was.during(dawn, dusk) == was.positions()
}
