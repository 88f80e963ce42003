// Follows an implement over the ground, as a bar that's square to its heading.
//
// A receiver's wobble would jerk the bar back and swing its ends, so that it swept the same ground
// again and again. So the bar only goes onward, at both ends, until the machine really goes back or
// turns.
import ./earth { Offset, Place, Scale }

// `facing` is the direction of travel, and is one meter long.
pub data Bar { place: Place, facing: Offset }

pub data Move { from: Bar, to: Bar }

// A position that's this near the bar, and not ahead of it, is only wobble.
pub const wobble_meters = 0.3

// The bar waits until it can advance this far. Rounding could turn a thinner strip inside out.
pub const least_advance = 0.01

// A heading is measured over this distance or more, or else wobble would spin the bar.
pub const heading_meters = 2.0

// The cosine of 11.5 degrees. Positions that are 5 cm off can swing a heading by half of that.
const real_bend = 0.98

// The cosine of 30 degrees. After a sharper turn, a move doesn't start from the last one's bar.
const sharp_turn = 0.866

// Twice the bars that fit in `heading_meters`. Only a machine that gets nowhere leaves more.
pub const max_trail = 400

// The bar, and where it has been since the place that its heading was measured from.
pub type Trail { pub readonly bar: Bar, behind: List<Visit> = [] }

// `is_down` says whether any section was down as the bar moved on from there.
data Visit { bar: Bar, is_down: Bool }

// Whether the trail holds this place, so that a later move could start there.
pub spec fn Trail.holds(self, place: Place) -> Bool {
  @bar.place == place or any visit in @behind { visit.bar.place == place }
}

pub spec fn is_within_30_cm(a: Place, b: Place) -> Bool {
  distance(a, b) returns _ and distance(a, b) < 0.3
}

pub fn distance(a: Place, b: Place) -> F64 { b.scale().offset(a, b).length() }

// Unlike `==`, this tells 0.0 from -0.0, so that two bars that pass are sure to go on alike.
pub fn Bar.is_same(self, other: Bar) -> Bool {
  claim result == identical(self, other)

  @place == other.place
    and @facing.north.bits() == other.facing.north.bits()
    and @facing.east.bits() == other.facing.east.bits()
}

pub fn Trail.is_same(self, other: Trail) -> Bool {
  claim result == identical(self, other)

  @bar.is_same(other.bar) and @behind.size == other.behind.size and every at, visit in @behind {
    visit.bar.is_same(other.behind[at].bar) and visit.is_down == other.behind[at].is_down
  }
}

pub fn Trail.new(bar: Bar) -> Trail { Trail { bar } }

// Moves the bar to a place, or returns none if that's only wobble.
pub fn Trail.follow(edit self, place: Place, width_meters: F64, is_down: Bool) -> Move? {
  claim if result is some(move) { (old self).holds(move.from.place) and move.to.place == place }
  claim every it: Place {
    if @holds(it) { it == place or (old self).holds(it) }
  }

  scale = place.scale()
  step = scale.offset(@bar.place, place)
  if step.dot(@bar.facing) < least_advance and step.length() < wobble_meters { return none }
  if step.unit().dot(@bar.facing) <= -sharp_turn { @turn_back(scale) }

  from = @bar
  @behind.push(Visit { bar: from, is_down })
  if @behind.size > max_trail { _ = @behind.remove(0) }

  @bar.place = place
  if @last_visit_beyond(heading_meters, scale) is some(at) {
    @behind.remove_range(0, at)
    wanted = scale.offset(@behind[0].bar.place, place).unit()
    is_bend = wanted.dot(@behind[0].bar.facing) < real_bend
    advance = scale.offset(from.place, place).dot(from.facing)
    @bar.facing = if is_bend { wanted } else { from.eased_toward(wanted, advance, width_meters) }
  }

  is_sharp = from.facing.dot(@bar.facing) < sharp_turn
  Move { from: if is_sharp { Bar { ..from, facing: @bar.facing } } else { from }, to: @bar }
}

fn Trail.last_visit_beyond(self, meters: F64, scale: Scale) -> Int? {
  @behind.find_last_where(visit => scale.offset(visit.bar.place, @bar.place).length() >= meters)
}

// A driver backs up, stops and lowers the sections, and then wobble takes the bar a little farther.
// That sliver has been swept, so the way forward starts from where they were lowered.
fn Trail.turn_back(edit self, scale: Scale) {
  claim (old self).holds(@bar.place) and @behind.is_empty()

  if @last_visit_beyond(wobble_meters / 2.0, scale) is some(at) and not @behind[at].is_down {
    @bar = @behind[at..].first_where(visit => visit.is_down)?.bar else @bar
  }

  @bar.facing = @bar.facing.times(-1.0)
  @behind.clear()
}

// The facing that's nearest to `wanted`, of those at which both ends of the bar advance in this
// step. The bar is taken as a little longer, since it also wobbles from side to side.
fn Bar.eased_toward(self, wanted: Offset, advance: F64, width_meters: F64) -> Offset {
  spare_meters = max(advance - least_advance / 2.0, 0.0)
  max_slope = spare_meters / (width_meters / 2.0 + wobble_meters)
  right = @facing.turned_right()
  swing = wanted.dot(right)
  if swing.abs() <= max_slope * wanted.dot(@facing) { return wanted }
  @facing.plus(right.times(if swing > 0.0 { max_slope } else { -max_slope })).unit()
}

// Where to start after a gap. If the machine only stood through it, this bar may be behind or
// across the one from before, so it's lined up with that. It never starts farther back.
pub fn Bar.resumed_after(self, earlier: Bar) -> Bar {
  claim result.place == @place or is_within_30_cm(result.place, @place)

  offset = @place.scale().offset(earlier.place, @place)
  only_stood = offset.length() < wobble_meters and @facing.dot(earlier.facing) >= real_bend
  if not only_stood { return self }
  if offset.dot(earlier.facing) > 0.0 { Bar { ..earlier, place: @place } } else { earlier }
}

pub fn Bar.beside(self, meters_right: F64) -> Place {
  @place.scale().moved(@place, @facing.turned_right().times(meters_right))
}
