import random
import ./geodesy
import ./line { crossing, east, line, south, west }
import ./sphere { Position }

const origin = Position { latitude: 0, longitude: 0 }

expect fuse([west(900), south(0)], 150)?.position == origin

test "one station gives no fix" {
  expect fuse([], 0) is none
  expect fuse([west(900)], 0) is none
  expect fuse([west(900), Line { ..south(0), station: "west" }], 0) is none
}

test "lines have to cross at more than the set angle" {
  expect fuse([west(900), south(749)], 150) is not none
  expect fuse([west(900), south(750)], 150) is none
  expect fuse([west(900), south(751)], 150) is none
}

test "stations that face each other give no fix, though their bearings differ by half a turn" {
  expect fuse([west(900), east(2700)], 0) is none
  expect fuse([west(880), east(2720)], 150) is none
}

test "lines that only cross behind a station, or at one, give no fix" {
  expect fuse([west(900), south(1800)], 150) is none
  expect fuse([west(2700), south(1800)], 150) is none
  expect fuse([west(900), line("twin", 0.0, -0.1, 0)], 150) is none
}

test "a station that faces away from the fix is left out of it" {
  fix = fuse([east(800), west(900), south(0)], 150)
  expect fix?.position == origin and fix?.lines == [west(900), south(0)]
}

test "only the stations that face away are left out, wherever they are in the list" {
  good = [west(900), south(0), line("north", 0.1, 0.0, 1800), line("far", -0.2, -0.2, 452)]
  var lines = copy good[..]
  lines.insert(each(0..=4), east(850))
  lines.insert(each(0..=5), line("stray", 0.2, 0.2, 400))
  expect fuse(lines, 150) == fuse(good, 150) and fuse(lines, 150)?.lines == copy good[..]
}

test "a line's error sets how much it counts" {
  // The other two lines pass 1.9 km apart, and equal errors would put the fix half way between.
  steady = fuse([Line { ..east(2800), error: 200 }, west(900), south(0)], 150)
  expect steady?.position.latitude is some(170..=180)
}

test "a station that points away can't take away the fix of two that cross" {
  // The stray line pulls the fit behind one of the others, and that one faces furthest away.
  north = line("north", 52.066056, 4.785861, 1165)
  stray = line("stray", 52.199463, 4.769913, 2287)
  southern = line("south", 51.821152, 5.030537, 3561)
  expect fuse([north, southern, stray], 150)?.lines == [north, southern]
}

test "if the fit doesn't settle, the fix is from two lines that cross" {
  lines = [
    line("a", 51.913474, 5.163652, 620),
    line("b", 52.007592, 5.030836, 2500),
    line("c", 52.095796, 5.211751, 2331),
  ]

  start = first_crossing(lines, 150) else panic("they don't cross")
  expect fit.best_fit(lines.map(Line.observation), start) is none
  expect fuse(lines, 150)?.lines == [lines[1], lines[2]]
}

test "a station that's left out doesn't count toward the crossing" {
  expect fuse([west(900), east(2700), south(1800)], 150) is none
}

test "a transmitter is found anywhere on Earth" {
  (latitude, longitude, reach) = each(
    (52.0, 5.0, 0.1),
    (-33.9, 151.2, 0.01),
    (-17.0, 179.99, 0.3),
    (78.2, -15.6, 1.0),
    (40.0, -100.0, 15.0),
  )

  truth = Position.from_degrees(latitude, longitude)
  var lines = List<Line>()
  for at, (north, east) in [(1.0, 0.3), (-0.6, 0.9), (-0.2, -1.0)] {
    site = Position.from_degrees(latitude + north * reach, longitude + east * reach)
    lines.push(Line { station: "s{at}", site, angle: geodesy.bearing(site, truth), error: 20 })
  }

  // Rounding a bearing to a tenth moves its line by up to 100 m for each degree of range.
  fix = fuse(lines, 150) else panic("there's no fix")
  expect fix.lines.size == 3 and geodesy.distance(truth, fix.position) < 150.0 * reach
}

test "a transmitter is found at a pole" {
  lines = [line("a", 89.0, 0.0, 0), line("b", 89.0, 90.0, 0), line("c", 88.0, -135.0, 0)]
  expect fuse(lines, 150)?.position.latitude == 90_000_000
}

type Step = Int where -5 <= it <= 5

fn lines_from(rays: [(Step, Step, Angle)]) -> List<Line> {
  var lines = List<Line>()
  for at, (north, east, angle) in rays {
    lines.push(line("s{at}", F64(north) / 100.0, F64(east) / 100.0, angle))
  }

  lines
}

test "any lines give either no fix, or one that its stations all face" (
  rays: List<(Step, Step, Angle)>,
) {
  fix = fuse(lines_from(rays), 150) else return
  expect fix.lines.size >= 2 and fix.ellipse.major >= fix.ellipse.minor > 0
  for used in fix.lines {
    miss = geodesy.azimuth(used.site, fix.position) - F64(used.angle) / 10.0
    expect miss.to_radians().cos() > -0.1  // The position is rounded, and may be a meter away.
  }
}

test "lines give a fix whenever two of them cross, whichever way round the two are taken" (
  rays: List<(Step, Step, Angle)>,
) {
  lines = lines_from(rays)
  has_pair = lines.any(a => lines.any(b => crossing(a, b, 150) is not none))
  expect (fuse(lines, 150) is not none) == has_pair
}

test "two lines that cross give a fix where they cross, at any range and with any errors" {
  var rng = random.new(7), count = 0
  for _ in 0..20_000 {
    reach = (10.0).pow(5.7 * rng.float() - 4.0)  // from 10 m to 5,000 km
    lines = ["a", "b"].map(station => Line {
      station,
      site: Position.from_degrees(30.0 + reach * rng.float(), reach * rng.float()),
      angle: rng.below(3600),
      error: 1 + rng.below(900),
    })

    point = crossing(lines[0], lines[1], 0) else continue
    fix = fuse(lines, 0) else panic("there's no fix")
    expect geodesy.distance(fix.position, Position.from_point(point)) < 1.0
    count += 1
  }

  expect count > 4000
}

test "of a car's lines, only those that face away are left out" {
  car = [east(850), west(900), line("", 0.2, 0.2, 400)].map(line => Line { ..line, station: "car" })
  expect fuse(car + [south(0)], 150)?.lines == [car[1], south(0)]
}
