// Places and directions on the Earth.
//
// The Earth is mapped to a unit sphere by geocentric latitude, which keeps angles almost exactly
// as they are on the WGS 84 ellipsoid. Using a map's own latitude would bend a bearing by up to
// two tenths of a degree.
import vectors { Vec3 }
import ./angle { Angle }

pub const meters_per_radian = 6_371_000.0

const eccentricity_squared = 0.00669437999014

// Rays that meet nearer than this to a station say nothing, since all of its rays meet there.
const min_facing_range = 1.0 / meters_per_radian

pub type Vector = Vec3<F64>

// WGS 84 coordinates, in millionths of a degree.
pub data Position { latitude: Int, longitude: Int }

pub fn Position.from_degrees(latitude: F64, longitude: F64) -> Position {
  Position { latitude: microdegrees(latitude), longitude: microdegrees(longitude) }
}

fn microdegrees(degrees: F64) -> Int {
  (degrees * 1e6).round().to_int() else panic("a coordinate is a finite number")
}

pub fn Position.from_point(point: Vector) -> Position {
  latitude = point.z.atan2(point.x.hypot(point.y) * (1.0 - eccentricity_squared))
  Position.from_degrees(latitude.to_degrees(), point.y.atan2(point.x).to_degrees())
}

pub fn Position.point(self) -> Vector {
  latitude = (F64(@latitude) / 1e6).to_radians()
  longitude = (F64(@longitude) / 1e6).to_radians()
  x = latitude.cos() * longitude.cos()
  y = latitude.cos() * longitude.sin()
  unit(Vec3 { x, y, z: latitude.sin() * (1.0 - eccentricity_squared) })
}

// For a vector that's known to be longer than zero.
pub fn unit(vector: Vector) -> Vector { vector.scale(1.0 / vector.length()) }

// The straight distance between two points. If they're near each other, it's within 0.3% of the
// distance over the ground.
pub fn meters_between(a: Vector, b: Vector) -> F64 { (a - b).length() * meters_per_radian }

// The directions east and north at a point.
pub data Compass { east: Vector, north: Vector }

pub fn Compass.at(point: Vector) -> Compass {
  // At a pole, any direction will do for east.
  east = Vec3 { x: -point.y, y: point.x, z: 0.0 }.normalize() else Vec3 { x: 0.0, y: 1.0, z: 0.0 }
  Compass { east, north: point.cross(east) }
}

pub fn Compass.toward(self, direction: Angle) -> Vector {
  radians = angle.to_radians(direction)
  @north.scale(radians.cos()) + @east.scale(radians.sin())
}

// The great circle that leaves `origin` toward `heading`. `normal` is square to its plane.
pub data Ray { origin: Vector, heading: Vector, normal: Vector }

pub fn Ray.new(site: Position, bearing: Angle) -> Ray {
  origin = site.point()
  heading = Compass.at(origin).toward(bearing)
  Ray { origin, heading, normal: origin.cross(heading) }
}

// The cosine of the angle between the ray and the way to `point`, or -1 if the point is right at
// the station or beyond the ray's reach. Any two great circles meet on both sides of the Earth, so
// rays that diverge would meet ahead if they went on for ever. They stop a quarter of the way
// round.
pub fn Ray.alignment_with(self, point: Vector) -> F64 {
  range = @origin.cross(point).length()
  if range > min_facing_range and @origin.dot(point) > 0.0 {
    @heading.dot(point) / range
  } else {
    -1.0
  }
}

pub fn Ray.faces(self, point: Vector) -> Bool { @alignment_with(point) > 0.0 }

// Returns where the rays meet, if that's ahead of both.
pub fn Ray.meeting_point(self, other: Ray) -> Vector? {
  axis = try @normal.cross(other.normal).normalize()
  point = if @heading.dot(axis) > 0.0 { axis } else { -axis }
  if @faces(point) and other.faces(point) { point } else { none }
}

// The smaller of the angles between two lines where they meet, from 0 to 900 tenths of a degree.
pub fn Ray.crossing_angle(self, other: Ray) -> Angle {
  angle.from_radians(@normal.cross(other.normal).length().atan2(@normal.dot(other.normal).abs()))
}
