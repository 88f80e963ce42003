// What a machine reports, and how it's read from a line of an upload.
import json { Json }
import ./earth { Latitude, Longitude, Place }

// A digit for each section of the implement, from the driver's left to right. 1 is down.
pub type Sections = Text
  where not it.is_empty() and it.bytes.all(digit => digit is '0' | '1'),
    "must be a 0 or a 1 for each section"

// Of two for the same time, a track keeps the one that sorts first, so the fields' order matters.
pub data Position {
  time_ms: Int,
  is_ordinary: Bool = true,  // It's false for a correction, which therefore sorts first.
  place: Place,
  width_mm: i32,  // An Int would make each position 8 bytes larger, and a job has millions.
  sections: Sections,
}

Position is Ordered

pub fn Position.width_meters(self) -> F64 { F64(@width_mm) / 1000.0 }

// For two positions of one machine and time. A correction doesn't conflict with what it corrects.
pub fn Position.conflicts_with(self, other: Position) -> Bool {
  @is_ordinary == other.is_ordinary and self != other
}

pub data Report { machine: Text, position: Position }

type Machine = Text where not it.is_empty(), "can't be empty"
type Width = F64 where 0.01 <= it <= 200.0, "must be from 0.01 to 200 meters"

data Line is Json {
  machine: Machine,
  time: Moment,
  lat: Latitude,
  lon: Longitude,
  width: Width,
  sections: Sections,
  correction: Bool?,
}

pub fn parse(text: [u8]) -> Report {
  line = json.decode<Line>(text)
  width_mm = (line.width * 1000.0).round().to_int() else panic("a width is at most 200 m")
  position = Position {
    time_ms: line.time.ms(),
    is_ordinary: line.correction != true,
    place: Place.at(line.lat, line.lon),
    width_mm: i32(width_mm),
    sections: line.sections,
  }

  Report { machine: line.machine, position }
}
