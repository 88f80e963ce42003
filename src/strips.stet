// Turns a machine's consecutive positions into the strips of ground that its implement swept.
//
// A strip is the ground between one place of the implement's bar and the next, so in a bend the
// strips still meet exactly.
part gaps

import ./bars { Bar, Move, Trail }
import ./earth { Place, Scale }
import ./positions { Position }

pub type GapMs = Int where 1 <= it <= 600_000

// When two consecutive positions may be joined. The speed is in meters a second.
pub data Limits { max_gap_ms: GapMs, max_speed: F64 }

// What one run of lowered sections swept, between two consecutive positions.
pub data Strip { from_ms: Int, to_ms: Int, first_section: Int, corners: [Place; 4] }

// A machine's strips are swept in this order.
pub fn Strip.order(self) -> (Int, Int) { (@from_ms, @first_section) }

// Two consecutive positions.
data Step { from: Position, to: Position }

// All that a machine's later strips need to know of its positions so far. It stays small, however
// long the machine stands or creeps.
pub type Sweeper {
  last: Position? = none,
  trail: Trail? = none,  // There's none until the machine has gone far enough to have a heading.
  waiting: List<Step> = [],  // The steps that it took before then.
  before_gap: Bar? = none,  // Meanwhile, where its last trail ended.
}

pub fn Sweeper.new() -> Sweeper { Sweeper {} }

// Whether two sweepers are sure to make the same strips from here on.
pub fn Sweeper.is_same(self, other: Sweeper) -> Bool {
  claim result == identical(self, other)

  has_same_trail = match (@trail, other.trail) {
    (some(a), some(b)) => a.is_same(b)
    (a, b) => a is none and b is none
  }

  has_same_bar = match (@before_gap, other.before_gap) {
    (some(a), some(b)) => a.is_same(b)
    (a, b) => a is none and b is none
  }

  has_same_trail and has_same_bar and @last == other.last and @waiting == other.waiting
}

pub fn Limits.joins(self, from: Position, to: Position) -> Bool {
  gap_ms = to.time_ms - from.time_ms
  if gap_ms > @max_gap_ms { return false }
  from.place.scale().offset(from.place, to.place).length() <= @max_speed * F64(gap_ms) / 1000.0
}

// What `go_to` leaves and returns, in a form that a claim can call.
fn Sweeper.tried(self, to: Position, limits: Limits) -> (Sweeper, List<Strip>) {
  var next = copy self
  found = next.go_to(to, limits)
  (next, found)
}

// The sweeper after it's given a track, one position at a time. A panic ends the program, so it
// doesn't matter what this gives after one.
pub spec fn Sweeper.after(self, track: [Position], limits: Limits) -> Sweeper {
  last = track.last() else return self
  before = @after(track[..track.size - 1], limits)
  if before.tried(last, limits) returns _ { before.tried(last, limits).0 } else { Sweeper { last } }
}

// The strips that it makes on the way.
pub spec fn Sweeper.strips(self, track: [Position], limits: Limits) -> [Strip] {
  last = track.last() else return []
  earlier = track[..track.size - 1]
  before = @after(earlier, limits)
  @strips(earlier, limits)
    + if before.tried(last, limits) returns _ { before.tried(last, limits).1 } else { [] }
}

// It makes no difference where a track is cut into pieces.
pub proof fn Sweeper.goes_on(self, first: [Position], rest: [Position], limits: Limits) {
  claim identical(@after(first + rest, limits), @after(first, limits).after(rest, limits))
  claim @strips(first + rest, limits)
    == @strips(first, limits) + @after(first, limits).strips(rest, limits)

  if rest.size > 0 { @goes_on(first, rest[..rest.size - 1], limits) }
}

// Goes on along the next positions, which are in order of time, and returns the strips they add.
pub fn Sweeper.along(edit self, track: [Position], limits: Limits) -> List<Strip> {
  claim identical(self, (old self).after(track, limits))
  claim result == (old self).strips(track, limits)

  var found = List<Strip>()
  for to in track { found.append(@go_to(to, limits)) }

  found
}

fn Sweeper.go_to(edit self, to: Position, limits: Limits) -> List<Strip> {
  claim every run: Run {
    if (old self).is_on(run) {
      @is_on(run.then(to, limits)) and every strip in result { strip.is_on(run.then(to, limits)) }
    }
  }

  from = replace(edit @last, to) else return []
  if limits.joins(from, to) { return @take_step(Step { from, to }) }

  if @trail.take() is some(ended) { @before_gap = ended.bar }
  @waiting.clear()
  []
}

fn Sweeper.take_step(edit self, step: Step) -> List<Strip> {
  claim identical(@last, old @last)
  claim every run: Run {
    if (old self).keeps_to(run) and run.has(step) {
      @keeps_to(run) and every strip in result { strip.is_on(run) }
    }
  }

  if edit @trail is some(trail) { return step.sweep(edit trail) }

  start = @waiting.first()?.from.place else step.from.place
  scale = start.scale()
  offset = scale.offset(start, step.to.place)
  if offset.length() < bars.heading_meters {
    if @should_wait(step.to.place, scale) { @waiting.push(step) }
    return []
  }

  @waiting.push(step)
  var bar = Bar { place: start, facing: offset.unit() }
  if @before_gap.take() is some(earlier) { bar = bar.resumed_after(earlier) }
  var trail = Trail.new(bar), found = List<Strip>()
  for it in @waiting { found.append(it.sweep(edit trail)) }

  @waiting.clear()
  @trail = trail
  found
}

// The first step holds the start. A later one is only wobble, unless it gets farther from there or
// well away from the last one.
fn Sweeper.should_wait(self, place: Place, scale: Scale) -> Bool {
  if @waiting.is_empty() { return true }
  (start, last) = (@waiting[0].from.place, @waiting[@waiting.size - 1].to.place)
  gain = scale.offset(start, place).length() - scale.offset(start, last).length()
  is_travel = gain >= bars.least_advance or scale.offset(last, place).length() >= bars.wobble_meters
  is_travel and @waiting.size < bars.max_trail
}

fn Step.sweep(self, edit trail: Trail) -> List<Strip> {
  claim every run: Run {
    if run.passes_all(old trail) and run.has(self) {
      run.passes_all(trail) and every strip in result { strip.is_on(run) }
    }
  }

  move = trail.follow(@to.place, @from.width_meters(), @from.sections.has('1')) else return []
  @swept(move)
}

// The width and sections that a position reports hold until the next one.
fn Step.swept(self, move: Move) -> List<Strip> {
  claim every strip in result {
    strip.from_ms == @from.time_ms and strip.to_ms == @to.time_ms
  }

  claim every strip in result { strip.runs_between(move.from.place, move.to.place) }

  sections = @from.sections.bytes
  var found = List<Strip>(), first = sections.skip(0, "0")
  while first < sections.size {
    end = sections.skip(first, "1")
    left = meters_right_of_center(@from, first)
    right = meters_right_of_center(@from, end)
    corners = [
      move.from.beside(left),
      move.from.beside(right),
      move.to.beside(right),
      move.to.beside(left),
    ]

    proof is_beside_its_place(move.from, left, right)
    proof is_beside_its_place(move.to, left, right)
    found.push(Strip { from_ms: @from.time_ms, to_ms: @to.time_ms, first_section: first, corners })
    first = sections.skip(end, "0")
  }

  found
}

// Where a section begins. The sections are equally wide.
fn meters_right_of_center(position: Position, section: Int) -> F64 {
  position.width_meters() * (F64(section) / F64(position.sections.size) - 0.5)
}
