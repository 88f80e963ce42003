// Places on the earth, and distances between places that are near each other.
import math { pi }

// Farther toward the poles, a degree of longitude changes too fast to treat a farm as flat.
pub type Latitude = F64 where -85.0 <= it <= 85.0, "must be from -85 to 85"
pub type Longitude = F64 where -180.0 <= it <= 180.0, "must be from -180 to 180"

// Places are kept in whole billionths of a degree, about 0.1 mm, so that they compare exactly.
const units_per_degree = 1e9

pub data Place { north: Int, east: Int }

Place is Ordered

// A distance and a direction on the ground, in meters.
pub data Offset { north: F64, east: F64 }

// The meters in one unit of a Place, at some latitude.
pub data Scale { north: F64, east: F64 }

fn whole_units(units: F64) -> Int { units.round().to_int() else panic("a place is on the earth") }

pub fn Place.at(lat: Latitude, lon: Longitude) -> Place {
  Place { north: whole_units(lat * units_per_degree), east: whole_units(lon * units_per_degree) }
}

pub fn Place.lat(self) -> F64 { F64(@north) / units_per_degree }
pub fn Place.lon(self) -> F64 { F64(@east) / units_per_degree }

// Uses the WGS 84 ellipsoid, as satellite receivers do.
pub fn Place.scale(self) -> Scale {
  equator_radius = 6_378_137.0
  eccentricity_squared = 0.006_694_379_990_14
  lat = @lat().to_radians()
  flattening = 1.0 - eccentricity_squared * lat.sin().powi(2)
  across = equator_radius / flattening.sqrt() * pi / 180.0 / units_per_degree
  Scale { north: across * (1.0 - eccentricity_squared) / flattening, east: across * lat.cos() }
}

pub fn Scale.offset(self, from: Place, to: Place) -> Offset {
  Offset { north: F64(to.north - from.north) * @north, east: F64(to.east - from.east) * @east }
}

pub fn Scale.moved(self, from: Place, offset: Offset) -> Place {
  Place {
    north: from.north + whole_units(offset.north / @north),
    east: from.east + whole_units(offset.east / @east),
  }
}

pub fn Offset.plus(self, other: Offset) -> Offset {
  Offset { north: @north + other.north, east: @east + other.east }
}

pub fn Offset.dot(self, other: Offset) -> F64 { @north * other.north + @east * other.east }
pub fn Offset.length(self) -> F64 { @dot(self).sqrt() }
pub fn Offset.times(self, n: F64) -> Offset { Offset { north: @north * n, east: @east * n } }
pub fn Offset.unit(self) -> Offset { @times(1.0 / @length()) }
pub fn Offset.turned_right(self) -> Offset { Offset { north: -@east, east: @north } }

test "a degree has its published length" {
  for (lat, north, east) in [(0.0, 110_574.0, 111_319.0), (-60.0, 111_412.0, 55_800.0)] {
    scale = Place.at(lat, 0.0).scale()
    expect (scale.north * units_per_degree).round() == north
    expect (scale.east * units_per_degree).round() == east
  }
}
