import random
import ./fusion { fuse }
import ./geodesy
import ./line { east, line, south, west }
import ./sphere { Position }

test "if two lines' rests agree exactly, the first by name is left out" {
  // Two stations on one mast agree with either of the others, wherever it crosses their line.
  mast = [line("mast-1", 52.0, 4.7, 900), line("mast-2", 52.0, 4.7, 900)]
  (first, second) = each(("a", "b"), ("b", "a"))
  for angle in 0..100 {
    others = [line(first, 51.9, 4.8, angle), line(second, 51.9, 5.3, angle)]
    expect fuse([others[0], others[1], mast[0], mast[1]], 150)?.lines.map(line => line.station)
      == ["b", "mast-1", "mast-2"]
  }
}

test "if two lines' rests are mirror images, the first by name is left out" {
  (first, second) = each(("a", "b"), ("b", "a"))
  for angle in 0..100 {
    lines = [
      line(first, -0.1, -0.1, angle),
      line(second, -0.1, 0.1, (-angle).floor_mod(3600)),
      line("east", 0.0, 0.3, 2710),
      line("west", 0.0, -0.3, 890),
    ]

    fix = fuse(lines, 150) else panic("there's no fix")
    expect fix.lines.map(line => line.station) == ["b", "east", "west"]
      and fix.agreement != :agreed(0)
  }
}

test "if two of a station's lines tie, the one that's listed first is left out" {
  side = each(1, -1)
  for angle in 0..100 {
    lines = [
      line("car", -0.1, -0.1 * F64(side), (angle * side).floor_mod(3600)),
      line("car", -0.1, 0.1 * F64(side), (-angle * side).floor_mod(3600)),
      line("east", 0.0, 0.3, 2710),
      line("west", 0.0, -0.3, 890),
    ]

    expect fuse(lines, 150)?.lines == copy lines[1..]
  }
}

test "a car's lines don't give a fix by themselves, though they agree and the other is a stray" {
  car = [west(900), south(0), east(2700)].map(line => Line { ..line, station: "car" })
  expect fuse(car, 0) is none
  for angle in 0..3600 by 50 {
    fix = fuse(car + [line("hill", 0.1, 0.05, angle)], 150) else continue
    expect names_in(fix.lines) == ["car", "hill"]
  }
}

// A plain model of a line's miss, by Vincenty's formula.
fn Line.miss_of(self, position: Position) -> F64 {
  path = geodesy.shortest_path(@site, position)
  meters = path.meters * (F64(@angle) / 10.0 - path.azimuth).to_radians().sin().abs()
  meters / (max(path.meters, 100.0) * (F64(@error) / 10.0).to_radians())
}

// The sum of the squared misses, if the lines agree.
fn modeled_score(lines: [Line]) -> F64? {
  position = (try fix_from(lines, 150)).position
  misses = lines.map(line => line.miss_of(position))
  if misses.all(miss => miss <= 3.0) { misses.sum(miss => miss * miss) } else { none }
}

fn names_in(lines: [Line]) -> List<Text> {
  var names = List<Text>()
  for line in lines { names.push_unique(line.station) }
  names
}

fn best_of(rests: [List<Line>]) -> List<Line>? {
  rests
    .filter(rest => modeled_score(rest) is not none)
    .min_by(rest => modeled_score(rest) else panic("they agree"))
}

// The lines that should be left, if one of them is a lone stray, or else one of their stations.
fn modeled_rest(lines: [Line]) -> List<Line>? {
  names = names_in(lines)
  if lines.size < 4 or names.size > 16 or modeled_score(lines) is not none { return none }
  if best_of(lines.map(stray => lines.filter(line => line != stray))) is some(rest) { return rest }
  if names.size < 4 { return none }
  best_of(names.map(stray => lines.filter(line => line.station != stray)))
}

test "a lone stray is left out just when a plain model of the misses says so" {
  truth = Position.from_degrees(52.0, 5.0)
  var rng = random.new(7), left_out = 0, kept = 0
  for _ in 0..600 {
    strays = rng.below(3)
    var lines = List<Line>()
    for at in 0..3 + rng.below(15) {
      site = Position.from_degrees(51.8 + 0.4 * rng.float(), 4.7 + 0.6 * rng.float())
      error = 10 + rng.below(30)
      spread = if at < strays { 360.0 * rng.float() } else { F64(error) * 0.4 }
      angle = geodesy.bearing(site, truth, spread * (rng.float() - 0.5))
      lines.push(Line { station: "s{at}", site, angle, error })
    }

    rng.shuffle(edit lines)
    if modeled_rest(lines) is some(rest) {
      expect fuse(lines, 150) == fix_from(rest, 150)
      left_out += 1
    } else if fix_from(lines, 150) is some(fix) {
      expect fuse(lines, 150) == fix
      kept += 1
    }
  }

  expect left_out > 150 and kept > 150
}

test "with mobile stations, a line or a station is left out just when that model says so" {
  truth = Position.from_degrees(52.0, 5.0)
  var rng = random.new(7), lines_left_out = 0, stations_left_out = 0, kept = 0
  for _ in 0..400 {
    station_count = 2 + rng.below(17)
    twisted = rng.below(station_count * 2)  // Half of the time, that's none of them.
    twist = 180.0 * (rng.float() - 0.5)
    var lines = List<Line>()
    for at in 0..station_count {
      for _ in 0..if at < 12 { 1 + rng.below(4) } else { 1 } {
        site = Position.from_degrees(51.8 + 0.4 * rng.float(), 4.7 + 0.6 * rng.float())
        spread = if rng.below(40) == 0 { 360.0 } else { 4.0 }
        wrong_by = spread * (rng.float() - 0.5) + if at == twisted { twist } else { 0.0 }
        angle = geodesy.bearing(site, truth, wrong_by)
        lines.push(Line { station: "s{at.zero_pad(2)}", site, angle, error: 20 })
      }
    }

    if modeled_rest(lines) is some(rest) {
      expect fuse(lines, 150) == fix_from(rest, 150)
      if rest.size == lines.size - 1 { lines_left_out += 1 } else { stations_left_out += 1 }
    } else if fix_from(lines, 150) is some(fix) {
      expect fuse(lines, 150) == fix
      kept += 1
    }
  }

  expect lines_left_out > 40 and stations_left_out > 40 and kept > 40
}

test "a twisted station is left out of 4 to 16, but not of 3 or 17" {
  (count, is_left_out) = each((3, false), (4, true), (16, true), (17, false))
  twisted = [
    line("car", 0.05, 0.0, 1950),
    line("car", 0.0, 0.05, 2850),
    line("car", 0.0, -0.05, 1050),
  ]
  good = List.filled_by(count - 1, at => {
    Line { ..if at % 2 == 0 { west(900) } else { south(0) }, station: "s{at}" }
  })

  expect fuse(twisted + good, 150)?.lines == if is_left_out { good } else { twisted + good }
}

test "if two stations' rests are mirror images, the first by name is left out" {
  side = each(1, -1)
  for angle in 0..100 {
    var lines = List<Line>()
    for (name, sign) in [("a", side), ("b", -side)] {
      for _ in 0..2 {
        lines.push(line(name, -0.1, -0.1 * F64(sign), (angle * sign).floor_mod(3600)))
      }
    }

    lines.extend([line("east", 0.0, 0.3, 2710), line("west", 0.0, -0.3, 890)])
    expect fuse(lines, 150)?.lines == copy lines[2..]
  }
}
