// Counts how often the served ellipse holds the transmitter. In each trial, every station or stop
// reports one bearing, with its own normal error of just its station's accuracy.
import random { Rng }
import ./draws { any_direction, normal_deviate }
import ./fusion { fuse }
import ./geodesy { place }
import ./line { Line }
import ./sphere { Position }

const middle = Position { latitude: 52_100_000, longitude: 5_100_000 }

// `accuracy` is in tenths of a degree.
data Post { station: Text, site: Position, accuracy: Int = 20 }

const hill = Post {
  station: "hill",
  site: Position { latitude: 52_100_000, longitude: 4_900_000 },
  accuracy: 15,
}

const pier = Post { station: "pier", site: Position { latitude: 52_000_000, longitude: 5_100_000 } }
const farm = Post { station: "farm", site: middle }

fn car_at(site: Position) -> Post { Post { station: "car", site } }

fn Post.hear(self, transmitter: Position, edit rng: Rng) -> Line {
  error = normal_deviate(edit rng) * F64(@accuracy) / 10.0
  angle = geodesy.bearing(@site, transmitter, error)
  Line { station: @station, site: @site, angle, error: @accuracy }
}

data Trial { transmitter: Position, lines: List<Line> }

fn Trial.new(transmitter: Position, posts: [Post], edit rng: Rng) -> Trial {
  Trial { transmitter, lines: posts.map(post => post.hear(transmitter, edit rng)) }
}

// `fixes` is a percentage of the trials. The next two are percentages of the fixes, whose ellipse
// holds the transmitter, or would have to be over 3 times the size. The half axes are medians.
data Tally { fixes: F64, hold: F64, far_too_small: F64, major: Int, minor: Int }

fn tally(trials: Int, draw: fn() -> Trial) -> Tally {
  var sizes = List<F64>(), majors = List<Int>(), minors = List<Int>()
  for _ in 0..trials {
    trial = draw()
    fix = fuse(trial.lines, 150) else continue
    sizes.push(geodesy.size_to_hold(trial.transmitter, fix.position, fix.ellipse))
    majors.push(fix.ellipse.major)
    minors.push(fix.ellipse.minor)
  }

  Tally {
    fixes: percentage(sizes.size, trials),
    hold: percentage(sizes.count(size => size <= 1.0), sizes.size),
    far_too_small: percentage(sizes.count(size => size > 3.0), sizes.size),
    major: median(majors),
    minor: median(minors),
  }
}

fn percentage(part: Int, whole: Int) -> F64 { 100.0 * F64(part) / F64(whole) }

fn median(numbers: [Int]) -> Int { numbers.sorted()[numbers.size / 2] }

// `major` and `minor` are the medians that the fitted ellipse has.
table NearHunt       | major: Int | minor: Int {
  one_stop           | 943        | 57
  straight_road      | 874        | 35
  along_each_bearing | 740        | 18
  beside_farm        | 946        | 55
  rough_stations     | 5725       | 1491
}

fn NearHunt.trial(self, edit rng: Rng) -> Trial {
  direction = any_direction(edit rng)
  match self {
    :one_stop => Trial(middle, [car_at(place(middle, direction, 500.0)), hill, pier], edit rng)
    :straight_road => {
      stops = List.filled_by(4, at => car_at(place(middle, direction, 500.0 * F64(at + 1))))
      Trial(middle, stops + [hill, pier], edit rng)
    }
    :along_each_bearing => {
      var trial = Trial(middle, [hill, pier], edit rng), site = place(middle, direction, 2000.0)
      for _ in 0..4 {
        line = car_at(site).hear(middle, edit rng)
        site = place(site, F64(line.angle) / 10.0, 500.0)
        trial.lines.insert(0, line)
      }

      trial
    }
    :beside_farm => Trial(place(middle, direction, 500.0), [farm, hill, pier], edit rng)
    :rough_stations => {
      posts = [farm, hill, pier].map(post => Post { ..post, accuracy: 100 })
      Trial(place(middle, direction, 3000.0), posts, edit rng)
    }
  }
}

test "the ellipse holds a transmitter that's near a station, without being far larger" {
  hunt = each(NearHunt.all)
  var rng = random.new(7)
  found = tally(2000, () => hunt.trial(edit rng))
  expect found.hold >= 90.0 and found.far_too_small <= 1.0
  expect found.major <= 4 * hunt.major and found.minor <= 4 * hunt.minor
}

// Stations of the default accuracy, evenly spaced.
fn ring(count: Size, meters_across: F64) -> List<Post> {
  List.filled_by(count, at => Post {
    station: "s{at.zero_pad(2)}",
    site: place(middle, 360.0 * F64(at) / F64(count), meters_across / 2.0),
  })
}

// Here the fitted ellipse is right, and these are its medians.
table EasyHunt  | major: Int | minor: Int {
  two_stations  | 955        | 878
  four_sides    | 62         | 61
  inside_a_ring | 832        | 731
}

fn EasyHunt.trial(self, edit rng: Rng) -> Trial {
  match self {
    :two_stations => Trial(middle, [hill, pier], edit rng)
    :four_sides => {
      stops = List.filled_by(4, side => car_at(place(middle, 90.0 * F64(side), 1000.0)))
      Trial(middle, stops + [hill, pier], edit rng)
    }
    :inside_a_ring => {
      Trial(place(middle, any_direction(edit rng), 5000.0), ring(5, 30_000.0), edit rng)
    }
  }
}

test "an ellipse that the fit gets right keeps its size" {
  hunt = each(EasyHunt.all)
  var rng = random.new(7)
  found = tally(2000, () => hunt.trial(edit rng))
  expect found.hold >= 90.0
  expect (found.major - hunt.major).abs() * 10 <= hunt.major
  expect (found.minor - hunt.minor).abs() * 10 <= hunt.minor
}

// Stations in any direction from the middle, with accuracies from half a degree to 5. Each tenfold
// step in range is as likely as any other.
fn scattered(prefix: Str, count: Size, nearest: F64, furthest: F64, edit rng: Rng) -> List<Post> {
  List.filled_by(count, at => Post {
    station: "{prefix}{at.zero_pad(2)}",
    site: place(middle, any_direction(edit rng), nearest * (furthest / nearest).pow(rng.float())),
    accuracy: 5 + rng.below(46),
  })
}

test "in any network, the ellipse holds the transmitter however near some stations are" {
  var rng = random.new(each(0..40))
  posts = scattered("far", 2 + rng.below(3), 5000.0, 30_000.0, edit rng)
    + scattered("near", 1 + rng.below(3), 50.0, 3000.0, edit rng)

  found = tally(500, () => Trial(middle, posts, edit rng))
  expect found.hold >= 90.0 and found.far_too_small <= 1.0
}

// Each ring is 20 km across. `major` and `minor` are the medians that the fitted ellipse has.
test "the ellipse holds a transmitter that's far outside a ring, without being far larger" {
  (count, meters, major, minor) = each(
    (16, 60_000.0, 10_297, 1257),
    (16, 80_000.0, 16_826, 1603),
    (40, 60_000.0, 6426, 785),
    (40, 80_000.0, 10_756, 1015),
  )

  posts = ring(count, 20_000.0)
  var rng = random.new(7)
  found = tally(2000, () => Trial(place(middle, any_direction(edit rng), meters), posts, edit rng))
  expect found.hold >= 90.0
  expect found.major <= 4 * major and found.minor <= 4 * minor
}

// Whether some two exact bearings would cross widely enough. Otherwise only errors give a fix.
fn can_locate(transmitter: Position, posts: [Post]) -> Bool {
  lines = posts.map(post => Line {
    station: post.station,
    site: post.site,
    angle: geodesy.bearing(post.site, transmitter),
    error: post.accuracy,
  })

  fuse(lines, 150) is not none
}

// At the very edge, half of the trials give no fix, and README.md gives the limit for the rest.
test "in any network, the ellipse holds the transmitter nearly as far out as its lines cross" {
  var rng = random.new(each(0..30))
  posts = scattered("s", 2 + rng.below(63), 3000.0, 15_000.0, edit rng)
  direction = any_direction(edit rng)
  var edge = 120_000.0
  while not can_locate(place(middle, direction, edge), posts) { edge *= 0.9 }

  found = tally(400, () => Trial(place(middle, direction, 0.9 * edge), posts, edit rng))
  expect found.hold >= 90.0 and found.far_too_small <= 1.0
}
