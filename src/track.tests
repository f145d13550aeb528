import random
import ./angle { Angle, Correction }

const hill = Station { name: "hill", site: Position { latitude: 0, longitude: 0 }, accuracy: 20 }

fn at(seconds: Int, angle: Angle) -> Bearing {
  Bearing { time: Moment.from_seconds(seconds), angle, calibration: 0 }
}

fn track_of(angles: [Angle]) -> Track {
  var track = Track(hill)
  for seconds, angle in angles { track.add(at(seconds, angle)) }
  track
}

fn Track.angles(self) -> List<Angle> { @lines.map(line => line.angle) }

fn Track.errors(self) -> List<Int> { @lines.map(line => line.error) }

test "bearings are averaged around the circle" {
  expect track_of([900, 1000]).angles() == [950]
  expect track_of([3590, 30]).angles() == [10]
  expect track_of([10, 3570]).angles() == [3590]
}

test "scatter adds to a line's error, and repetition takes nothing from it" {
  expect track_of([900]).errors() == [20]
  expect track_of([900; 100]).errors() == [20]
  expect track_of([852, 948]).errors() == [52]  // 48, 20 and 52 make a right triangle.
}

test "bearings that point every way give no line" {
  expect track_of([]).lines.is_empty()
  expect track_of([0, 1800]).lines.is_empty()
  expect track_of([0, 1200, 2400, 100]).lines.is_empty()
}

test "a line allows for bearings that are up to 60 degrees to either side" {
  expect track_of([301, 1499]).angles() == [900]
  expect track_of([299, 1501]).lines.is_empty()
}

test "bearings are kept in order of time, once each" {
  var track = Track(hill)
  for bearing in [at(2, 20), at(1, 10), at(3, 30), at(2, 20), at(1, 11)] { track.add(bearing) }
  expect track.bearings == [at(1, 11), at(2, 20), at(3, 30)]
}

test "a full track keeps its newest bearings" {
  var track = track_of([900; 601])
  track.add(at(-5, 0))
  expect track.bearings == List.filled_by(600, i => at(i + 1, 900))
}

test "a bearing counts until it's older than the window" {
  var track = track_of([100, 200, 300])
  track.expire(Window.ending_at(Moment.from_seconds(60), 60s))
  expect track.angles() == [200]
  track.expire(Window.ending_at(Moment.from_seconds(60) + 1us, 60s))
  expect track.angles() == [250]
  track.expire(Window.ending_at(Moment.from_seconds(63), 60s))
  expect track.lines.is_empty()
}

test "bearings are dropped if the clock is set back to before them" {
  var track = track_of([100, 200, 300])
  track.expire(Window.ending_at(Moment.from_seconds(-2), 60s))
  expect track.bearings == [at(0, 100)]
}

test "a line turns exactly as its bearings do" (angles: List<Angle>, correction: Correction) {
  var track = track_of(angles)
  expected =
    track.lines.map(line => Line { ..line, angle: (line.angle + correction + 3600) % 3600 })
  track.recalibrate(Recalibration { number: 1, time: Moment.epoch(), correction })
  expect track.lines == expected
}

const car = Station { name: "car", site: none, accuracy: 30 }

// The places are 1.1 km apart.
fn place(number: Int) -> Position { Position { latitude: 0, longitude: number * 10_000 } }

// Each visit is a place's number and the angle that's heard there.
fn drive(visits: [(Int, Angle)]) -> Track {
  var track = Track(car)
  for seconds, (number, angle) in visits {
    track.add(Bearing { ..at(seconds, angle), site: place(number) })
  }

  track
}

test "a stop's line is the one that a fixed station there would have" (angles: List<Angle>) {
  var fixed = Track(Station { ..car, site: place(1) })
  for seconds, angle in angles { fixed.add(at(seconds, angle)) }
  expect drive(angles.map(angle => (1, angle))).lines
    == fixed.lines.map(line => Line { ..line, is_mobile: true })
}

test "a stop that's too scattered has no line, but is still one of the four" {
  track = drive([(1, 10), (2, 20), (3, 0), (3, 1800), (4, 40), (5, 50)])
  expect track.lines.map(line => (line.site, line.angle))
    == [(place(5), 50), (place(4), 40), (place(2), 20)]
}

test "an unused bearing is turned too, and counts once the stops change" {
  var track = drive([(1, 10), (2, 20), (3, 30), (4, 40), (5, 50)])
  track.recalibrate(Recalibration { number: 1, time: Moment.epoch(), correction: 5 })
  expect track.angles() == [55, 45, 35, 25]
  track.add(Bearing { ..at(4, 45), calibration: 1, site: place(4) })
  expect track.angles() == [45, 35, 25, 15] and track.lines[3].site == place(1)
}

test "unused bearings count toward a track's 600" {
  var track = drive([(1, 10), (2, 20)])
  hundred_meters_on = Position { ..place(2), latitude: 900 }
  for seconds in 2..600 {
    track.add(Bearing { ..at(seconds, 0), site: hundred_meters_on })
  }

  track.add(Bearing { ..at(599, 20), site: place(2) })
  expect track.angles() == [20, 10]
  track.add(Bearing { ..at(600, 20), site: place(2) })
  expect track.angles() == [20]
}

// A bearing from `meters` along the equator.
data Heard { seconds: Int, meters: Int, angle: Angle }

fn Heard.site(self) -> Position { Position.from_degrees(0.0, F64(@meters) / 111_319.5) }

// The rule for stops, as README.md words it. Each stop is a list of bearings, newest first.
fn modeled_stops(held: [Heard]) -> List<List<Heard>> {
  var stops = List<List<Heard>>()
  for heard in held.sorted_by(heard => -heard.seconds) {
    distances = stops.map(stop => (stop[0].meters - heard.meters).abs())
    for at, distance in distances {
      if distance <= 25 { stops[at].push(heard) }
    }

    if stops.size < 4 and distances.all(distance => distance > 200) { stops.push([heard]) }
  }

  stops
}

fn expect_lines_of(held: [Heard], lines: [Line]) {
  stops = modeled_stops(held)
  expect lines.map(line => line.site) == stops.map(stop => stop[0].site())
  for at, stop in stops {
    radians = stop.map(heard => angle.to_radians(heard.angle))
    mean = radians.sum(each => each.sin()).atan2(radians.sum(each => each.cos())).to_degrees()
    expect (F64(lines[at].angle) / 10.0).is_near(mean, 0.0501)  // It's rounded to a tenth.
  }
}

test "a car's lines agree with a plain list of its bearings, whatever order they came in" (
  seed: u64,
) {
  var rng = random.new(seed), track = Track(car), held = List<Heard>()
  for _ in 0..60 {
    match rng.below(12) {
      0 => {
        correction = rng.below(11) - 5
        track.recalibrate(Recalibration { number: 1, time: Moment.epoch(), correction })
        for edit heard in held { heard.angle += correction }
      }
      1 => {
        oldest = rng.below(20)
        track.expire(Window.ending_at(Moment.from_seconds(oldest + 60), 60s))
        held.retain(heard => heard.seconds >= oldest)
      }
      else => {
        // No multiple of 15 m is within 1% of either limit.
        meters = 105 * rng.below(12) + 15 * rng.below(3)
        heard = Heard { seconds: rng.below(30), meters, angle: 600 + rng.below(600) }
        track.add(Bearing { ..at(heard.seconds, heard.angle), site: heard.site() })
        held.retain(other => other.seconds != heard.seconds)
        held.push(heard)
      }
    }

    expect_lines_of(held, track.lines)
  }
}
