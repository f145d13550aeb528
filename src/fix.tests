import random
import ./geodesy

const origin = Position { latitude: 0, longitude: 0 }

fn line(station: Str, latitude: F64, longitude: F64, angle: Angle) -> Line {
  Line { station, site: Position.from_degrees(latitude, longitude), angle, error: 20 }
}

fn west(angle: Angle) -> Line { line("west", 0.0, -0.1, angle) }

fn south(angle: Angle) -> Line { line("south", -0.1, 0.0, angle) }

fn east(angle: Angle) -> Line { line("east", 0.0, 0.1, angle) }

expect fuse([west(900), south(0)], 150)?.position == origin

test "one station gives no fix" {
  expect fuse([], 0) is none
  expect fuse([west(900)], 0) is none
  expect fuse([west(900), Line { ..south(0), station: "west" }], 0) is none
}

test "lines have to cross at more than the set angle" {
  expect fuse([west(900), south(749)], 150) is not none
  expect fuse([west(900), south(750)], 150) is none
  expect fuse([west(900), south(751)], 150) is none
}

test "stations that face each other give no fix, though their bearings differ by half a turn" {
  expect fuse([west(900), east(2700)], 0) is none
  expect fuse([west(880), east(2720)], 150) is none
}

test "lines that only cross behind a station, or at one, give no fix" {
  expect fuse([west(900), south(1800)], 150) is none
  expect fuse([west(2700), south(1800)], 150) is none
  expect fuse([west(900), line("twin", 0.0, -0.1, 0)], 150) is none
}

test "a station that faces away from the fix is left out of it" {
  fix = fuse([east(800), west(900), south(0)], 150)
  expect fix?.position == origin and fix?.lines == [west(900), south(0)]
}

test "only the stations that face away are left out, wherever they are in the list" {
  good = [west(900), south(0), line("north", 0.1, 0.0, 1800), line("far", -0.2, -0.2, 452)]
  var lines = copy good[..]
  lines.insert(each(0..=4), east(850))
  lines.insert(each(0..=5), line("stray", 0.2, 0.2, 400))
  expect fuse(lines, 150) == fuse(good, 150) and fuse(lines, 150)?.lines == copy good[..]
}

test "a line's error sets how much it counts" {
  // The other two lines pass 1.9 km apart, and equal errors would put the fix half way between.
  steady = fuse([Line { ..east(2800), error: 200 }, west(900), south(0)], 150)
  expect steady?.position.latitude is some(170..=180)
}

fn ellipse_from(lines: [Line]) -> Ellipse { fix_from(lines, 150)?.ellipse else panic("no fix") }

test "the ellipse grows as lines disagree, even beside a station" {
  farm = line("farm", -0.005, 0.0, 0)
  ellipses = [0, 25, 50, 100].map(by => ellipse_from([east(2700 + by), farm, west(900 + by)]))
  for at in 1..ellipses.size {
    expect ellipses[at].major > ellipses[at - 1].major
      and ellipses[at].minor > ellipses[at - 1].minor
  }
}

test "rough lines that might as well be parallel give an ellipse of 10,000 km or so" {
  lines = [west(900), south(700)].map(line => Line { ..line, error: 100 })
  expect ellipse_from(lines).major is 9_000_000..=14_200_000
}

test "a stray among three lines doesn't give an ellipse like that" {
  lines = [line("a", 0.0, -0.1, 200), line("b", 0.0, 0.0, 400), line("c", 0.0, 0.1, 3400)]
  expect ellipse_from(lines).major < 200_000
}

test "a station that points away can't take away the fix of two that cross" {
  // The stray line pulls the fit behind one of the others, and that one faces furthest away.
  north = line("north", 52.066056, 4.785861, 1165)
  stray = line("stray", 52.199463, 4.769913, 2287)
  southern = line("south", 51.821152, 5.030537, 3561)
  expect fuse([north, southern, stray], 150)?.lines == [north, southern]
}

test "if the fit doesn't settle, the fix is from two lines that cross" {
  lines = [
    line("a", 51.913474, 5.163652, 620),
    line("b", 52.007592, 5.030836, 2500),
    line("c", 52.095796, 5.211751, 2331),
  ]

  start = first_crossing(lines, 150) else panic("they don't cross")
  expect fit.best_fit(lines.map(Line.observation), start) is none
  expect fuse(lines, 150)?.lines == [lines[1], lines[2]]
}

test "a station that's left out doesn't count toward the crossing" {
  expect fuse([west(900), east(2700), south(1800)], 150) is none
}

test "a transmitter is found anywhere on Earth" {
  (latitude, longitude, reach) = each(
    (52.0, 5.0, 0.1),
    (-33.9, 151.2, 0.01),
    (-17.0, 179.99, 0.3),
    (78.2, -15.6, 1.0),
    (40.0, -100.0, 15.0),
  )

  truth = Position.from_degrees(latitude, longitude)
  var lines = List<Line>()
  for at, (north, east) in [(1.0, 0.3), (-0.6, 0.9), (-0.2, -1.0)] {
    site = Position.from_degrees(latitude + north * reach, longitude + east * reach)
    lines.push(Line { station: "s{at}", site, angle: geodesy.bearing(site, truth), error: 20 })
  }

  // Rounding a bearing to a tenth moves its line by up to 100 m for each degree of range.
  fix = fuse(lines, 150) else panic("there's no fix")
  expect fix.lines.size == 3 and geodesy.distance(truth, fix.position) < 150.0 * reach
}

test "a transmitter is found at a pole" {
  lines = [line("a", 89.0, 0.0, 0), line("b", 89.0, 90.0, 0), line("c", 88.0, -135.0, 0)]
  expect fuse(lines, 150)?.position.latitude == 90_000_000
}

type Step = Int where -5 <= it <= 5

fn lines_from(rays: [(Step, Step, Angle)]) -> List<Line> {
  var lines = List<Line>()
  for at, (north, east, angle) in rays {
    lines.push(line("s{at}", F64(north) / 100.0, F64(east) / 100.0, angle))
  }

  lines
}

test "any lines give either no fix, or one that its stations all face" (
  rays: List<(Step, Step, Angle)>,
) {
  fix = fuse(lines_from(rays), 150) else return
  expect fix.lines.size >= 2 and fix.ellipse.major >= fix.ellipse.minor > 0
  for used in fix.lines {
    miss = geodesy.azimuth(used.site, fix.position) - F64(used.angle) / 10.0
    expect miss.to_radians().cos() > -0.1  // The position is rounded, and may be a meter away.
  }
}

test "lines give a fix whenever two of them cross, whichever way round the two are taken" (
  rays: List<(Step, Step, Angle)>,
) {
  lines = lines_from(rays)
  has_pair = lines.any(a => lines.any(b => crossing(a, b, 150) is not none))
  expect (fuse(lines, 150) is not none) == has_pair
}

test "two lines that cross give a fix where they cross, at any range and with any errors" {
  var rng = random.new(7), count = 0
  for _ in 0..20_000 {
    reach = (10.0).pow(5.7 * rng.float() - 4.0)  // from 10 m to 5,000 km
    lines = ["a", "b"].map(station => Line {
      station,
      site: Position.from_degrees(30.0 + reach * rng.float(), reach * rng.float()),
      angle: rng.below(3600),
      error: 1 + rng.below(900),
    })

    point = crossing(lines[0], lines[1], 0) else continue
    fix = fuse(lines, 0) else panic("there's no fix")
    expect geodesy.distance(fix.position, Position.from_point(point)) < 1.0
    count += 1
  }

  expect count > 4000
}

test "if two lines' rests agree exactly, the first by name is left out" {
  // Two stations on one mast agree with either of the others, wherever it crosses their line.
  mast = [line("mast-1", 52.0, 4.7, 900), line("mast-2", 52.0, 4.7, 900)]
  (first, second) = each(("a", "b"), ("b", "a"))
  for angle in 0..100 {
    others = [line(first, 51.9, 4.8, angle), line(second, 51.9, 5.3, angle)]
    expect fuse([others[0], others[1], mast[0], mast[1]], 150)?.lines.map(line => line.station)
      == ["b", "mast-1", "mast-2"]
  }
}

test "if two lines' rests are mirror images, the first by name is left out" {
  (first, second) = each(("a", "b"), ("b", "a"))
  for angle in 0..100 {
    lines = [
      line(first, -0.1, -0.1, angle),
      line(second, -0.1, 0.1, (-angle).floor_mod(3600)),
      line("east", 0.0, 0.3, 2710),
      line("west", 0.0, -0.3, 890),
    ]

    fix = fuse(lines, 150) else panic("there's no fix")
    expect fix.lines.map(line => line.station) == ["b", "east", "west"]
      and fix.agreement != :agreed(0)
  }
}

test "if two of a station's lines tie, the one that's listed first is left out" {
  side = each(1, -1)
  for angle in 0..100 {
    lines = [
      line("car", -0.1, -0.1 * F64(side), (angle * side).floor_mod(3600)),
      line("car", -0.1, 0.1 * F64(side), (-angle * side).floor_mod(3600)),
      line("east", 0.0, 0.3, 2710),
      line("west", 0.0, -0.3, 890),
    ]

    expect fuse(lines, 150)?.lines == copy lines[1..]
  }
}

test "a car's lines don't give a fix by themselves, though they agree and the other is a stray" {
  car = [west(900), south(0), east(2700)].map(line => Line { ..line, station: "car" })
  expect fuse(car, 0) is none
  for angle in 0..3600 by 50 {
    fix = fuse(car + [line("hill", 0.1, 0.05, angle)], 150) else continue
    expect names_in(fix.lines) == ["car", "hill"]
  }
}

test "of a car's lines, only those that face away are left out" {
  car = [east(850), west(900), line("", 0.2, 0.2, 400)].map(line => Line { ..line, station: "car" })
  expect fuse(car + [south(0)], 150)?.lines == [car[1], south(0)]
}

// A plain model of a line's miss, by Vincenty's formula.
fn Line.miss_of(self, position: Position) -> F64 {
  path = geodesy.shortest_path(@site, position)
  meters = path.meters * (F64(@angle) / 10.0 - path.azimuth).to_radians().sin().abs()
  meters / (max(path.meters, 100.0) * (F64(@error) / 10.0).to_radians())
}

// The sum of the squared misses, if the lines agree.
fn modeled_score(lines: [Line]) -> F64? {
  position = (try fix_from(lines, 150)).position
  misses = lines.map(line => line.miss_of(position))
  if misses.all(miss => miss <= 3.0) { misses.sum(miss => miss * miss) } else { none }
}

fn names_in(lines: [Line]) -> List<Text> {
  var names = List<Text>()
  for line in lines { names.push_unique(line.station) }
  names
}

fn best_of(rests: [List<Line>]) -> List<Line>? {
  rests
    .filter(rest => modeled_score(rest) is not none)
    .min_by(rest => modeled_score(rest) else panic("they agree"))
}

// The lines that should be left, if one of them is a lone stray, or else one of their stations.
fn modeled_rest(lines: [Line]) -> List<Line>? {
  names = names_in(lines)
  if lines.size < 4 or names.size > 16 or modeled_score(lines) is not none { return none }
  if best_of(lines.map(stray => lines.filter(line => line != stray))) is some(rest) { return rest }
  if names.size < 4 { return none }
  best_of(names.map(stray => lines.filter(line => line.station != stray)))
}

test "a lone stray is left out just when a plain model of the misses says so" {
  truth = Position.from_degrees(52.0, 5.0)
  var rng = random.new(7), left_out = 0, kept = 0
  for _ in 0..600 {
    strays = rng.below(3)
    var lines = List<Line>()
    for at in 0..3 + rng.below(15) {
      site = Position.from_degrees(51.8 + 0.4 * rng.float(), 4.7 + 0.6 * rng.float())
      error = 10 + rng.below(30)
      spread = if at < strays { 360.0 * rng.float() } else { F64(error) * 0.4 }
      angle = geodesy.bearing(site, truth, spread * (rng.float() - 0.5))
      lines.push(Line { station: "s{at}", site, angle, error })
    }

    rng.shuffle(edit lines)
    if modeled_rest(lines) is some(rest) {
      expect fuse(lines, 150) == fix_from(rest, 150)
      left_out += 1
    } else if fix_from(lines, 150) is some(fix) {
      expect fuse(lines, 150) == fix
      kept += 1
    }
  }

  expect left_out > 150 and kept > 150
}

test "with mobile stations, a line or a station is left out just when that model says so" {
  truth = Position.from_degrees(52.0, 5.0)
  var rng = random.new(7), lines_left_out = 0, stations_left_out = 0, kept = 0
  for _ in 0..400 {
    station_count = 2 + rng.below(17)
    twisted = rng.below(station_count * 2)  // Half of the time, that's none of them.
    twist = 180.0 * (rng.float() - 0.5)
    var lines = List<Line>()
    for at in 0..station_count {
      for _ in 0..if at < 12 { 1 + rng.below(4) } else { 1 } {
        site = Position.from_degrees(51.8 + 0.4 * rng.float(), 4.7 + 0.6 * rng.float())
        spread = if rng.below(40) == 0 { 360.0 } else { 4.0 }
        wrong_by = spread * (rng.float() - 0.5) + if at == twisted { twist } else { 0.0 }
        angle = geodesy.bearing(site, truth, wrong_by)
        lines.push(Line { station: "s{at.zero_pad(2)}", site, angle, error: 20 })
      }
    }

    if modeled_rest(lines) is some(rest) {
      expect fuse(lines, 150) == fix_from(rest, 150)
      if rest.size == lines.size - 1 { lines_left_out += 1 } else { stations_left_out += 1 }
    } else if fix_from(lines, 150) is some(fix) {
      expect fuse(lines, 150) == fix
      kept += 1
    }
  }

  expect lines_left_out > 40 and stations_left_out > 40 and kept > 40
}

test "a twisted station is left out of 4 to 16, but not of 3 or 17" {
  (count, is_left_out) = each((3, false), (4, true), (16, true), (17, false))
  twisted = [
    line("car", 0.05, 0.0, 1950),
    line("car", 0.0, 0.05, 2850),
    line("car", 0.0, -0.05, 1050),
  ]
  good = List.filled_by(count - 1, at => {
    Line { ..if at % 2 == 0 { west(900) } else { south(0) }, station: "s{at}" }
  })

  expect fuse(twisted + good, 150)?.lines == if is_left_out { good } else { twisted + good }
}

test "if two stations' rests are mirror images, the first by name is left out" {
  side = each(1, -1)
  for angle in 0..100 {
    var lines = List<Line>()
    for (name, sign) in [("a", side), ("b", -side)] {
      for _ in 0..2 {
        lines.push(line(name, -0.1, -0.1 * F64(sign), (angle * sign).floor_mod(3600)))
      }
    }

    lines.extend([line("east", 0.0, 0.3, 2710), line("west", 0.0, -0.3, 890)])
    expect fuse(lines, 150)?.lines == copy lines[2..]
  }
}
