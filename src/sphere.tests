import ./geodesy

type Latitude = Int where -85_000_000 <= it <= 85_000_000
type Longitude = Int where -180_000_000 < it < 180_000_000

fn ray(latitude: F64, longitude: F64, bearing: Angle) -> Ray {
  Ray(Position.from_degrees(latitude, longitude), bearing)
}

test "a position is the same after a trip to the sphere" (
  latitude: Latitude,
  longitude: Longitude,
) {
  position = Position { latitude, longitude }
  expect Position.from_point(position.point()) == position
}

test "a ray follows the ellipsoid" (latitude: Latitude, longitude: Longitude, bearing: Angle) {
  site = Position { latitude, longitude }
  Ray { origin, heading, .. } = Ray(site, bearing)
  far_along = Position.from_point(unit(origin + heading.scale(100_000.0 / meters_per_radian)))
  error = (geodesy.azimuth(site, far_along) - F64(bearing) / 10.0 + 180.0).floor_mod(360.0) - 180.0
  expect error.abs() < 0.005
}

test "rays that converge meet ahead of both" {
  point = ray(0.0, -0.1, 900).meeting_point(ray(-0.1, 0.0, 0)) else panic("they don't meet")
  expect Position.from_point(point) == Position { latitude: 0, longitude: 0 }
}

test "rays don't meet behind a station, at one, or on the far side of the Earth" {
  west = ray(0.0, -0.1, 900)
  expect west.meeting_point(ray(-0.1, 0.0, 1800)) is none
  expect ray(-0.1, 0.0, 1800).meeting_point(west) is none
  expect west.meeting_point(ray(0.0, -0.1, 450)) is none
  expect west.meeting_point(ray(0.0, 0.1, 0)) is none
  expect ray(0.0, -0.1, 3150).meeting_point(ray(0.0, 0.1, 450)) is none
  expect west.meeting_point(west) is none
}

test "the crossing angle is the smaller one" {
  west = ray(0.0, -0.1, 900)
  expect west.crossing_angle(ray(-0.1, 0.0, 0)) == 900
  expect west.crossing_angle(ray(-0.1, 0.0, 800)) == 100
  expect west.crossing_angle(ray(-0.1, 5.0, 2800)) == 100
  expect west.crossing_angle(ray(0.0, 0.1, 2700)) == 0
}

// North isn't the same direction at two stations, so subtracting their bearings would give 0.
expect ray(80.0, 0.0, 0).crossing_angle(ray(80.0, 40.0, 0)) == 400
