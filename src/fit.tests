import random
import ./draws { any_direction, normal_deviate }
import ./geodesy
import ./sphere { Position }

const origin = Position { latitude: 0, longitude: 0 }

// An observation in the form that the plain model can read. `error` is in degrees.
data Sighting { site: Position, bearing: Angle, error: F64 }

fn Sighting.new(latitude: F64, longitude: F64, bearing: Angle, error: F64 = 1.0) -> Sighting {
  Sighting { site: Position.from_degrees(latitude, longitude), bearing, error }
}

fn fit_of(sightings: [Sighting], start: Position = origin) -> Estimate? {
  observations = sightings.map(sighting => {
    Observation { ray: Ray(sighting.site, sighting.bearing), error: sighting.error.to_radians() }
  })

  best_fit(observations, start.point())
}

fn estimate(sightings: [Sighting], start: Position = origin) -> Estimate {
  fit_of(sightings, start) else panic("there's no fit")
}

fn Estimate.position(self) -> Position { Position.from_point(@point) }

// At 11.1 km, one degree is 194 m, and 2.4477 times that is 475 m.
test "the fitted ellipse is longest across the least certain line" {
  from_west = Sighting(0.0, -0.1, 900)
  fit = estimate([from_west, Sighting(-0.1, 0.0, 0, error: 3.0)])
  expect fit.position() == origin
  expect fit.fitted_ellipse == Ellipse { major: 1416, minor: 476, direction: 900 }

  across_west = estimate([from_west, Sighting(-0.01, 0.0, 0)]).fitted_ellipse
  expect across_west == Ellipse { major: 476, minor: 48, direction: 0 }
}

test "the fitted ellipse lies along lines that cross at a narrow angle" {
  expect estimate([Sighting(-0.1, -0.05, 266), Sighting(-0.05, -0.1, 634)]).fitted_ellipse.direction
    is 448..=452

  expect estimate([Sighting(-0.1, 0.05, 3334), Sighting(-0.05, 0.1, 2966)]).fitted_ellipse.direction
    is 1348..=1352
}

test "a near station counts for more than a far one" {
  fit = estimate([Sighting(0.0, -0.01, 900), Sighting(0.01, 0.1, 2700), Sighting(-0.1, 0.0, 0)])

  // The weights are 100 to 1, so the point is a 101st of the way to the far station's line.
  expect fit.position().latitude is 97..=101 and fit.position().longitude == 0
}

test "a station counts as if it were at least 100 m away" {
  // One degree is 1.75 m at 100 m, and 2.4477 times that is 4.3 m.
  fit = estimate([Sighting(0.0, each(-0.0001, -0.0008), 900), Sighting(-0.1, 0.0, 0)])
  expect fit.fitted_ellipse.minor == 5
}

test "lines that disagree make the fitted ellipse larger" {
  two = [Sighting(0.0, -0.1, 900), Sighting(-0.1, 0.0, 0)]
  agreeing = estimate([two[0], two[1], Sighting(0.0, 0.1, 2700)]).fitted_ellipse
  disagreeing = estimate([two[0], two[1], Sighting(0.0, 0.1, 2900)]).fitted_ellipse
  expect disagreeing.minor > 10 * agreeing.minor
}

test "a guess on the far side of the Earth leads to the same point" {
  start = Position.from_degrees(10.0, 120.0)
  expect estimate([Sighting(0.0, -0.1, 900), Sighting(-0.1, 0.0, 0)], start).position() == origin
}

expect fit_of([Sighting(0.0, -0.1, 900), Sighting(0.0, -0.2, 900)]) is none

// With more than two stations it's a little over 95%, since disagreement only ever enlarges it.
// hunts.tests counts the served ellipse's hits.
test "the fitted ellipse holds a transmitter among distant stations 95 times in 100" {
  truth = Position.from_degrees(52.0, 5.0)
  all_sites = [(52.1, 4.7), (51.7, 4.9), (52.05, 5.1), (52.4, 5.3), (51.9, 5.6)]
  (count, low, high) = each((2, 940, 960), (5, 950, 980))
  var rng = random.new(7), hits = 0
  for _ in 0..4000 {
    var sightings = List<Sighting>()
    for (latitude, longitude) in all_sites[..count] {
      site = Position.from_degrees(latitude, longitude)
      bearing = geodesy.bearing(site, truth, error: normal_deviate(edit rng))
      sightings.push(Sighting(latitude, longitude, bearing))
    }

    fit = estimate(sightings, start: truth)
    if geodesy.size_to_hold(truth, fit.position(), fit.fitted_ellipse) <= 1.0 { hits += 1 }
  }

  expect low <= hits / 4 <= high
}

// A plain model of one round, on a flat map around `position` that's drawn by Vincenty's formula.
// Returns how many meters away the least sum of squares is, with the weights that the lines have
// at `position`.
fn distance_to_best(sightings: [Sighting], position: Position) -> F64 {
  var xx = 0.0, xy = 0.0, yy = 0.0, x_miss = 0.0, y_miss = 0.0
  for Sighting { site, bearing, error } in sightings {
    outward = geodesy.shortest_path(site, position)
    off_course = (F64(bearing) / 10.0 - outward.azimuth).to_radians()
    direction = (geodesy.azimuth(position, site) + 180.0).to_radians() + off_course
    (x, y) = (direction.cos(), -direction.sin())
    miss = outward.meters * off_course.sin()
    weight = 1.0 / (error * max(outward.meters, 100.0)).powi(2)
    xx += weight * x * x
    xy += weight * x * y
    yy += weight * y * y
    x_miss += weight * x * miss
    y_miss += weight * y * miss
  }

  (yy * x_miss - xy * y_miss).hypot(xx * y_miss - xy * x_miss) / (xx * yy - xy * xy)
}

test "the fit settles where plain rounds would circle for ever" {
  sightings = [
    Sighting(51.962516, 4.821032, 896, error: 2.0),
    Sighting(52.083353, 4.854992, 766, error: 2.0),
    Sighting(51.932981, 5.155051, 3315, error: 2.0),
  ]

  // This is where 30 plain rounds end up.
  expect distance_to_best(sightings, Position.from_degrees(52.067245, 4.980027)).is_near(875.0, 5.0)

  fit = estimate(sightings, start: sightings[0].site)
  expect distance_to_best(sightings, fit.position()) < 1.0
}

test "a slow fit ends where 1,000 plain rounds would, and not at the saddle 5 km away" {
  sightings = [
    Sighting(52.07, 4.705, 1529, error: 2.0),
    Sighting(52.1, 4.855, 1381, error: 2.0),
    Sighting(52.17, 5.185, 2139, error: 2.0),
  ]
  fit = estimate(sightings, start: Position.from_degrees(52.0, 5.0))
  expect geodesy.distance(fit.position(), Position.from_degrees(52.065283, 4.882305)) < 1.0
}

test "the point fits best though one station points at random" {
  truth = Position.from_degrees(52.0, 5.0)
  var rng = random.new(7)
  for _ in 0..3000 {
    var sightings = List<Sighting>()
    for at in 0..3 + rng.below(3) {
      site = Position.from_degrees(51.8 + 0.4 * rng.float(), 4.7 + 0.6 * rng.float())
      error = 1.0 + 3.0 * rng.float()
      wrong_by = if at == 0 { any_direction(edit rng) } else { error * normal_deviate(edit rng) }
      sightings.push(Sighting { site, bearing: geodesy.bearing(site, truth, wrong_by), error })
    }

    // The sphere and the model's ellipsoid differ a little, which shows along a very long ellipse.
    fit = estimate(sightings, start: truth)
    expect distance_to_best(sightings, fit.position())
      < 1.0 + F64(fit.fitted_ellipse.major) / 2000.0
  }
}
