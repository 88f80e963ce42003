// Turns a machine's consecutive positions into the strips of ground that its implement swept.
//
// At each position the implement is a bar, centered on the position and square to the heading. A
// strip is the ground between one bar and the next, so in a bend the strips still meet exactly.
import ./earth { Offset, Place }
import ./positions { Position }

pub type GapMs = Int where 1 <= it <= 600_000

// When two consecutive positions may be joined. The speed is in meters a second.
pub data Limits { max_gap_ms: GapMs, max_speed: F64 }

// What one run of lowered sections swept, between two consecutive positions.
pub data Strip { from_ms: Int, to_ms: Int, first_section: Int, corners: [Place; 4] }

// A heading is measured over this distance or more, or else a receiver's noise would spin the bar.
const heading_meters = 2.0

// A machine that doesn't move that far in this time is standing, and has no heading.
const heading_ms = 15_000

// The cosine of 30 degrees. After a sharper turn, a strip doesn't start from the last one's bar.
const sharp_turn = 0.866

// A strip depends only on the positions that are within this time of its own two.
pub fn Limits.reach_ms(self) -> Int { max(heading_ms, @max_gap_ms) }

fn Limits.joins(self, from: Position, to: Position) -> Bool {
  gap_ms = to.time_ms - from.time_ms
  if gap_ms > @max_gap_ms { return false }
  from.place.scale().offset(from.place, to.place).length() <= @max_speed * F64(gap_ms) / 1000.0
}

// Whether the strip runs from one position of the track to the very next.
spec fn is_one_step(strip: Strip, track: [Position]) -> Bool {
  any at in 1..track.size {
    strip.from_ms == track[at - 1].time_ms and strip.to_ms == track[at].time_ms
  }
}

// The strips along positions that are in order of time.
pub fn along(track: [Position], limits: Limits) -> List<Strip> {
  claim every strip in result { strip.to_ms - strip.from_ms <= limits.max_gap_ms }
  claim every strip in result { is_one_step(strip, track) }

  var found = List<Strip>(), start = 0
  for end in 1..=track.size {
    invariant every at in start + 1..end {
      track[at].time_ms - track[at - 1].time_ms <= limits.max_gap_ms
    }

    if end < track.size and limits.joins(track[end - 1], track[end]) { continue }
    found.append(along_unbroken(track[start..end]))
    start = end
  }

  found
}

fn along_unbroken(run: [Position]) -> List<Strip> {
  claim every strip in result { is_one_step(strip, run) }

  headings = List.filled_by(run.size, at => heading(run, at))
  var found = List<Strip>()
  for at in 1..run.size {
    end = headings[at] else headings[at - 1] else continue
    start = if headings[at - 1] is some(last) and last.dot(end) >= sharp_turn { last } else { end }
    found.append(swept(run[at - 1], start, run[at], end))
  }

  found
}

// The direction that the machine came from, or if it's just setting off, the one that it goes in.
// The result is one meter long.
fn heading(run: [Position], at: Size) -> Offset? {
  behind = direction_to_neighbor(run, at, -1) else return direction_to_neighbor(run, at, 1)
  behind.times(-1.0)
}

// The direction to the first position that's far enough away, going back (-1) or on (1) in time.
fn direction_to_neighbor(run: [Position], at: Size, step: Int) -> Offset? {
  here = run[at]
  scale = here.place.scale()
  var other = at + step
  while run.get(other) is some(there) {
    if other != at + step and (there.time_ms - here.time_ms).abs() > heading_ms { break }
    offset = scale.offset(here.place, there.place)
    if offset.length() >= heading_meters { return offset.times(1.0 / offset.length()) }
    other += step
  }

  none
}

// The width and sections that a position reports hold until the next one.
fn swept(from: Position, from_heading: Offset, to: Position, to_heading: Offset) -> List<Strip> {
  claim every strip in result { strip.from_ms == from.time_ms and strip.to_ms == to.time_ms }

  sections = from.sections.bytes
  var found = List<Strip>(), first = sections.skip(0, "0")
  while first < sections.size {
    end = sections.skip(first, "1")
    left = meters_right_of_center(from, first)
    right = meters_right_of_center(from, end)
    corners = [
      beside(from.place, from_heading, left),
      beside(from.place, from_heading, right),
      beside(to.place, to_heading, right),
      beside(to.place, to_heading, left),
    ]

    found.push(Strip { from_ms: from.time_ms, to_ms: to.time_ms, first_section: first, corners })
    first = sections.skip(end, "0")
  }

  found
}

// Where a section begins. The sections are equally wide.
fn meters_right_of_center(position: Position, section: Int) -> F64 {
  F64(position.width_mm) / 1000.0 * (F64(section) / F64(position.sections.size) - 0.5)
}

fn beside(place: Place, facing: Offset, meters_right: F64) -> Place {
  place.scale().moved(place, facing.turned_right().times(meters_right))
}
