// Vincenty's formula for the WGS 84 ellipsoid, which shares nothing with the code that it checks.
import ./angle { Angle }
import ./fit { Ellipse }
import ./sphere { Position }

const flattening = 1.0 / 298.257223563
const polar_radius = 6_356_752.314

fn reduced_latitude(position: Position) -> F64 {
  ((1.0 - flattening) * (F64(position.latitude) / 1e6).to_radians().tan()).atan()
}

// The direction in which the shortest path leaves `from`, in degrees from true north.
pub fn azimuth(from: Position, to: Position) -> F64 { shortest_path(from, to).azimuth }

pub data Geodesic { azimuth: F64, meters: F64 }

// The length leaves out the terms in the square of the flattening, which are a few in a million.
pub fn shortest_path(from: Position, to: Position) -> Geodesic {
  u1 = reduced_latitude(from)
  u2 = reduced_latitude(to)
  longitude = (F64(to.longitude - from.longitude) / 1e6).to_radians()
  var lambda = longitude, east = 0.0, north = 0.0, arc = 0.0
  for _ in 0..20 {
    east = u2.cos() * lambda.sin()
    north = u1.cos() * u2.sin() - u1.sin() * u2.cos() * lambda.cos()
    sigma = east.hypot(north).atan2(u1.sin() * u2.sin() + u1.cos() * u2.cos() * lambda.cos())
    sin_alpha = u1.cos() * east / sigma.sin()
    cos2_alpha = 1.0 - sin_alpha * sin_alpha
    middle = if cos2_alpha < 1e-12 {
      0.0
    } else {
      sigma.cos() - 2.0 * u1.sin() * u2.sin() / cos2_alpha
    }

    c = flattening / 16.0 * cos2_alpha * (4.0 + flattening * (4.0 - 3.0 * cos2_alpha))
    series = sigma + c * sigma.sin() * (middle + c * sigma.cos() * (2.0 * middle * middle - 1.0))
    lambda = longitude + (1.0 - c) * flattening * sin_alpha * series
    arc = sigma + flattening / 2.0 * cos2_alpha * (sigma - sigma.sin() * middle)
  }

  Geodesic { azimuth: east.atan2(north).to_degrees(), meters: polar_radius * arc }
}

// What a station at `from` would report if it were wrong by `error` degrees.
pub fn bearing(from: Position, to: Position, error: F64 = 0.0) -> Angle {
  tenths = ((azimuth(from, to) + error) * 10.0).round().to_int() else panic("no direction")
  tenths.floor_mod(3600)
}

// Roughly how many meters east and north `to` is, for places that are near each other.
pub fn offset(from: Position, to: Position) -> (F64, F64) {
  longitude = (to.longitude - from.longitude + 180_000_000).floor_mod(360_000_000) - 180_000_000
  narrowing = (F64(from.latitude) / 1e6).to_radians().cos()
  (F64(longitude) * 0.1112 * narrowing, F64(to.latitude - from.latitude) * 0.1112)
}

pub fn distance(from: Position, to: Position) -> F64 {
  (east, north) = offset(from, to)
  east.hypot(north)
}

// The place that's roughly `meters` from `from`, in a direction that's in degrees from true north.
pub fn place(from: Position, direction: F64, meters: F64) -> Position {
  latitude = F64(from.latitude) / 1e6
  degrees = meters / 111_200.0
  Position.from_degrees(
    latitude + degrees * direction.to_radians().cos(),
    F64(from.longitude) / 1e6
      + degrees * direction.to_radians().sin() / latitude.to_radians().cos(),
  )
}

// How many times its size an ellipse around `center` would have to be, to hold `truth`.
pub fn size_to_hold(truth: Position, center: Position, ellipse: Ellipse) -> F64 {
  if truth == center { return 0.0 }
  path = shortest_path(center, truth)
  off_axis = (path.azimuth - F64(ellipse.direction) / 10.0).to_radians()
  path.meters * (off_axis.cos() / F64(ellipse.major)).hypot(off_axis.sin() / F64(ellipse.minor))
}

// It's 306° 52' 05.37" and 54,972.271 m, in the Geocentric Datum of Australia's manual.
test "the path from Flinders Peak to Buninyong" {
  from = Position.from_degrees(-37.951033, 144.424868)
  to = Position.from_degrees(-37.652821, 143.926496)
  expect azimuth(from, to).is_near(306.86816 - 360.0, 0.001)
  expect shortest_path(from, to).meters.is_near(54_972.271, 1.0)
}
