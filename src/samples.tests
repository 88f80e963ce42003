// Places and positions for the tests, in meters from a point in the Netherlands.
import ./earth { Offset, Place }
import ./positions { Position, Sections }
import ./strips { Limits }

pub const origin = Place { north: 52_000_000_000, east: 5_000_000_000 }
pub const limits = Limits { max_gap_ms: 10_000, max_speed: 30.0 }

pub fn place(east: F64, north: F64) -> Place {
  origin.scale().moved(origin, Offset { north, east })
}

// A position of an implement that's 4 m wide.
pub fn position(second: Int, east: F64, north: F64, sections: Sections = "1") -> Position {
  Position { time_ms: second * 1000, place: place(east, north), width_mm: 4000, sections }
}
