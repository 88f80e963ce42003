// The steps of a track that leave sown ground bare, because they're over one of the limits.
import ./bars
import ./positions { Position }
import ./strips { Limits }

// A gap is over the limit on time, and a jump is over the top speed.
pub type Reason = gap | jump

pub data Undrawn { gaps: Int = 0, jumps: Int = 0 }

// Returns none if the step is drawn, or if there was nothing to draw.
pub fn reason(from: Position, to: Position, limits: Limits) -> Reason? {
  if not from.sections.has('1') or limits.joins(from, to) { return none }
  if to.time_ms - from.time_ms <= limits.max_gap_ms { return :jump }
  if bars.distance(to.place, from.place) < bars.wobble_meters { none } else { :gap }
}

pub spec fn Undrawn.of(self, why: Reason) -> Int {
  if why is :gap { @gaps } else { @jumps }
}

pub spec fn one_if_undrawn(from: Position?, to: Position?, limits: Limits, why: Reason) -> Int {
  (some(first), some(second)) = (from, to) else return 0
  if reason(first, second, limits) returns _ and reason(first, second, limits) == why {
    1
  } else {
    0
  }
}

// Counts a step, or with a `change` of -1, takes it back. There's none beyond a track's ends.
pub fn Undrawn.count(
  edit self,
  from: read Position?,
  to: read Position?,
  limits: Limits,
  change: Int,
) {
  claim every why: Reason {
    @of(why) == (old self).of(why) + change * one_if_undrawn(from, to, limits, why)
  }

  (some(first), some(second)) = (from, to) else return
  match (reason(first, second, limits) else return) {
    :gap => @gaps += change
    :jump => @jumps += change
  }
}
