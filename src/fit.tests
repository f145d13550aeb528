import random
import ./geodesy
import ./sphere { Position }

const origin = Position { latitude: 0, longitude: 0 }

fn observe(latitude: F64, longitude: F64, bearing: Angle, error: F64 = 1.0) -> Observation {
  Observation {
    ray: Ray(Position.from_degrees(latitude, longitude), bearing),
    error: error.to_radians(),
  }
}

fn estimate(observations: [Observation], start: Position = origin) -> Estimate {
  best_fit(observations, start.point()) else panic("there's no fit")
}

fn Estimate.position(self) -> Position { Position.from_point(@point) }

// At 11.1 km, one degree is 194 m, and 2.4477 times that is 475 m.
test "the ellipse is longest across the least certain line" {
  from_west = observe(0.0, -0.1, 900)
  fit = estimate([from_west, observe(-0.1, 0.0, 0, error: 3.0)])
  expect fit.position() == origin
  expect fit.ellipse == Ellipse { major: 1416, minor: 476, direction: 900 }

  across_west = estimate([from_west, observe(-0.01, 0.0, 0)]).ellipse
  expect across_west == Ellipse { major: 476, minor: 48, direction: 0 }
}

test "the ellipse lies along lines that cross at a narrow angle" {
  expect estimate([observe(-0.1, -0.05, 266), observe(-0.05, -0.1, 634)]).ellipse.direction
    is 448..=452

  expect estimate([observe(-0.1, 0.05, 3334), observe(-0.05, 0.1, 2966)]).ellipse.direction
    is 1348..=1352
}

test "a near station counts for more than a far one" {
  fit = estimate([observe(0.0, -0.01, 900), observe(0.01, 0.1, 2700), observe(-0.1, 0.0, 0)])

  // The weights are 100 to 1, so the point is a 101st of the way to the far station's line.
  expect fit.position().latitude is 97..=101 and fit.position().longitude == 0
}

test "lines that disagree make the ellipse larger" {
  two = [observe(0.0, -0.1, 900), observe(-0.1, 0.0, 0)]
  agreeing = estimate([two[0], two[1], observe(0.0, 0.1, 2700)]).ellipse
  disagreeing = estimate([two[0], two[1], observe(0.0, 0.1, 2900)]).ellipse
  expect disagreeing.minor > 10 * agreeing.minor
}

test "a guess on the far side of the Earth leads to the same point" {
  start = Position.from_degrees(10.0, 120.0)
  expect estimate([observe(0.0, -0.1, 900), observe(-0.1, 0.0, 0)], start).position() == origin
}

expect best_fit([observe(0.0, -0.1, 900), observe(0.0, -0.2, 900)], origin.point()) is none

fn Estimate.encloses(self, truth: Position) -> Bool {
  (east, north) = geodesy.offset(@position(), truth)
  direction = (F64(@ellipse.direction) / 10.0).to_radians()
  along = (east * direction.sin() + north * direction.cos()) / F64(@ellipse.major)
  across = (east * direction.cos() - north * direction.sin()) / F64(@ellipse.minor)
  along.hypot(across) <= 1.0
}

fn normal_deviate(edit rng: random.Rng) -> F64 {
  (-2.0 * (1.0 - rng.float()).ln()).sqrt() * (360.0 * rng.float()).to_radians().cos()
}

// With more than two stations it's a little over 95%, since disagreement only ever enlarges it.
test "the transmitter is inside the ellipse 95 times in 100" {
  truth = Position.from_degrees(52.0, 5.0)
  all_sites = [(52.1, 4.7), (51.7, 4.9), (52.05, 5.1), (52.4, 5.3), (51.9, 5.6)]
  (count, low, high) = each((2, 940, 960), (5, 950, 980))
  var rng = random.new(7), hits = 0
  for _ in 0..4000 {
    var observations = List<Observation>()
    for (latitude, longitude) in all_sites[..count] {
      site = Position.from_degrees(latitude, longitude)
      bearing = geodesy.bearing(site, truth, error: normal_deviate(edit rng))
      observations.push(observe(latitude, longitude, bearing))
    }

    if estimate(observations, start: truth).encloses(truth) { hits += 1 }
  }

  expect low <= hits / 4 <= high
}
