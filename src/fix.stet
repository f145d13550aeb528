// Decides whether the stations' lines give a fix, and which of them it comes from.
import ./angle { Angle }
import ./fit { Agreement, Ellipse, Estimate, Observation }
import ./region { ellipse_around }
import ./sphere { Position, Ray, Vector }

// A stray is looked for among at least four lines or stations, since of three, any two that cross
// would agree. The search fits the rest again for each one, which is slow if there are many.
const min_lines_for_stray = 4
const min_stations_for_stray = 4
const max_stations_for_stray = 16

// All that one station says about one frequency from one place. `error` is a standard deviation, in
// tenths.
pub data Line { station: Text, site: Position, angle: Angle, error: Int, is_mobile: Bool = false }

pub data Fix { position: Position, ellipse: Ellipse, lines: List<Line>, agreement: Agreement }

fn Line.ray(self) -> Ray { Ray(@site, @angle) }

fn Line.observation(self) -> Observation {
  Observation { ray: @ray(), error: angle.to_radians(@error) }
}

// Whether the position is where the fit of the listed lines has settled, ahead of all their
// stations, and the ellipse and the agreement are theirs at that point.
pub spec fn Fix.fits_its_lines(self) -> Bool {
  observations = @lines.map(line => line.observation())
  any estimate: Estimate {
    estimate.fits(observations)
      and @position == Position.from_point(estimate.point)
      and @ellipse == ellipse_around(observations, estimate)
      and @agreement == fit.agreement_at(observations, estimate.point)
      and every observation in observations { observation.ray.faces(estimate.point) }
  }
}

// Returns where two stations' lines cross, if that's ahead of both and at more than `min_crossing`.
pub fn crossing(a: Line, b: Line, min_crossing: Angle) -> Vector? {
  claim if result is not none { a.station != b.station }
  claim if result is not none { a.ray().crossing_angle(b.ray()) > min_crossing }

  if a.station == b.station { none } else { wide_crossing(a.ray(), b.ray(), min_crossing) }
}

fn wide_crossing(a: Ray, b: Ray, min_crossing: Angle) -> Vector? {
  point = try a.meeting_point(b)
  if a.crossing_angle(b) > min_crossing { point } else { none }
}

pub spec fn has_crossing(lines: [Line], min_crossing: Angle) -> Bool {
  any later in 0..lines.size {
    any earlier in 0..later {
      crossing(lines[later], lines[earlier], min_crossing) is not none
    }
  }
}

fn first_crossing(lines: [Line], min_crossing: Angle) -> Vector? {
  claim (result is not none) == has_crossing(lines, min_crossing)

  // Drawing a ray is the slow part, so each is drawn once.
  var rays = List<Ray>()
  for later, line in lines {
    invariant rays.size == later and every at in 0..later { identical(rays[at], lines[at].ray()) }

    ray = line.ray()
    for earlier in 0..later {
      invariant every b in 0..earlier { crossing(line, lines[b], min_crossing) is none }

      if line.station == lines[earlier].station { continue }
      if wide_crossing(ray, rays[earlier], min_crossing) is some(point) { return point }
    }

    rays.push(ray)
  }

  none
}

// The fit treats a line as going both ways. But a station that has the point behind it is hearing
// something else, such as a reflection. Returns the one that points furthest away, if any does.
fn facing_away(observations: [Observation], point: Vector) -> Int? {
  claim if result is some(at) { 0 <= at < observations.size }

  worst = try observations.find_min_by(observation => observation.ray.alignment_with(point))
  if observations[worst].ray.faces(point) { none } else { worst }
}

// A fix without its ellipse, which is slow to work out, and of no use in the search for a stray.
data Solution { observations: List<Observation>, estimate: Estimate, agreement: Agreement }

// Returns none unless two of the lines cross, and they all face the point that fits them best.
fn solve(lines: [Line], min_crossing: Angle) -> Solution? {
  start = try first_crossing(lines, min_crossing)
  observations = lines.map(line => line.observation())
  estimate = try fit.best_fit(observations, start)
  if not observations.all(observation => observation.ray.faces(estimate.point)) { return none }
  Solution { agreement: fit.agreement_at(observations, estimate.point), observations, estimate }
}

// The fix that uses every one of these lines. No other function makes a fix.
pub fn fix_from(lines: [Line], min_crossing: Angle) -> Fix? {
  claim if result is some(fix) { fix.lines == lines and has_crossing(lines, min_crossing) }
  claim if result is some(fix) { fix.fits_its_lines() }
  claim result?.agreement == agreement_of(lines, min_crossing)

  Solution { observations, estimate, agreement } = try solve(lines, min_crossing)
  ellipse = ellipse_around(observations, estimate)
  Fix { position: Position.from_point(estimate.point), ellipse, lines: copy lines, agreement }
}

// Returns none if the lines give no fix all together.
pub fn agreement_of(lines: [Line], min_crossing: Angle) -> Agreement? {
  solve(lines, min_crossing)?.agreement
}

// Whether the lines give a fix all together, and none misses it by over 3 standard deviations.
pub spec fn agree(lines: [Line], min_crossing: Angle) -> Bool {
  agreement_of(lines, min_crossing) is some(:agreed(_))
}

spec fn has_line_from(lines: [Line], station: Str) -> Bool {
  any line in lines { line.station == station }
}

spec fn station_count(lines: [Line]) -> Int {
  claim 0 <= result <= lines.size

  last = lines.last() else return 0
  earlier = lines[..lines.size - 1]
  station_count(earlier) + if has_line_from(earlier, last.station) { 0 } else { 1 }
}

fn stations_of(lines: [Line]) -> Set<Str> {
  claim result.size == station_count(lines)
  claim every station: Str { result.has(station) == has_line_from(lines, station) }

  var stations = Set<Str>()
  stations.reserve(lines.size)
  for at, line in lines {
    invariant stations.size == station_count(lines[..at])
    invariant every station: Str { stations.has(station) == has_line_from(lines[..at], station) }

    stations.add(line.station)
  }

  stations
}

// Whether there are at least 4 lines from at most 16 stations, and they don't agree, though all but
// one do.
pub spec fn has_stray_line(lines: [Line], min_crossing: Angle) -> Bool {
  opaque

  lines.size >= 4
    and station_count(lines) <= 16
    and not agree(lines, min_crossing)
    and any at in 0..lines.size { agree(lines.without(at), min_crossing) }
}

fn all_but(lines: [Line], at: Int) -> List<Line> {
  require 0 <= at < lines.size

  claim result == lines.without(at)

  var rest = copy lines
  _ = rest.remove(at)
  rest
}

// Whether the rest agree without this line, and better than without any other, or else as well as
// without one that comes later, by name and then in the list.
spec fn is_likeliest_stray_line(lines: [Line], at: Int, min_crossing: Angle) -> Bool {
  0 <= at < lines.size
    and agreement_of(lines.without(at), min_crossing) is some(:agreed(least))
    and every other in 0..lines.size {
      if agreement_of(lines.without(other), min_crossing) is some(:agreed(score)) {
        least < score
          or (least == score and (lines[at].station, at) <= (lines[other].station, other))
      }
    }
}

// A line that the rest agree without, and their score. `at` is its place in the list.
data SuspectLine { at: Int, station: Text, score: Int }

fn likeliest_stray_line(lines: [Line], min_crossing: Angle) -> Int? {
  claim (result is not none) == any at in 0..lines.size { agree(lines.without(at), min_crossing) }
  claim if result is some(at) { is_likeliest_stray_line(lines, at, min_crossing) }

  var suspects = List<SuspectLine>()
  for at, line in lines {
    invariant every suspect in suspects {
      0 <= suspect.at < at
        and suspect.station == lines[suspect.at].station
        and agreement_of(lines.without(suspect.at), min_crossing) == :agreed(suspect.score)
    }

    invariant every earlier in 0..at {
      if agree(lines.without(earlier), min_crossing) {
        any suspect in suspects { suspect.at == earlier }
      }
    }

    some(:agreed(score)) = agreement_of(all_but(lines, at), min_crossing) else continue
    suspects.push(SuspectLine { at, station: line.station, score })
  }

  suspects.min_by(suspect => (suspect.score, suspect.station[..], suspect.at))?.at
}

pub spec fn without_station(lines: [Line], station: Str) -> [Line] {
  lines.filter(line => line.station != station)
}

fn all_but_station(lines: [Line], station: Str) -> List<Line> {
  claim result == without_station(lines, station)

  lines.filter(line => line.station != station)
}

proof fn leaving_out_an_only_line(lines: [Line], station: Str) {
  require lines.count(line => line.station == station) == 1

  claim any at in 0..lines.size { without_station(lines, station) == lines.without(at) }

  at = lines.find_where(line => line.station == station) else return
  before = lines[..at]
  after = lines[at + 1..]
  prove lines == before + [lines[at]] + after
}

// Whether 4 to 16 stations have lines, and those don't agree without any one line, or with them
// all, though they do without one station's.
pub spec fn has_stray_station(lines: [Line], min_crossing: Angle) -> Bool {
  opaque

  4 <= station_count(lines) <= 16
    and not agree(lines, min_crossing)
    and not has_stray_line(lines, min_crossing)
    and any line in lines { agree(without_station(lines, line.station), min_crossing) }
}

pub spec fn has_stray(lines: [Line], min_crossing: Angle) -> Bool {
  has_stray_line(lines, min_crossing) or has_stray_station(lines, min_crossing)
}

spec fn agreement_without_station(lines: [Line], station: Str, min_crossing: Angle) -> Agreement? {
  opaque

  agreement_of(without_station(lines, station), min_crossing)
}

// Whether the rest agree without this station, and better than without any other, or else as well
// as without one that comes later by name.
spec fn is_likeliest_stray_station(lines: [Line], station: Text, min_crossing: Angle) -> Bool {
  agreement_without_station(lines, station, min_crossing) is some(:agreed(least))
    and every other in lines {
      if agreement_without_station(lines, other.station, min_crossing) is some(:agreed(score)) {
        least < score or (least == score and station <= other.station)
      }
    }
}

// This is only asked once no single line will do, so it needn't try a station that has just one.
fn try_without_station(lines: [Line], station: Str, min_crossing: Angle) -> Agreement? {
  proved require every at in 0..lines.size { not agree(lines.without(at), min_crossing) }

  spec tried = agreement_without_station(lines, station, min_crossing)
  claim result == tried or (result is none and tried == :disagreed)

  if lines.count(line => line.station == station) == 1 {
    proof leaving_out_an_only_line(lines, station)
    return none
  }

  agreement_of(all_but_station(lines, station), min_crossing)
}

// A station that the rest agree without, and their score.
data SuspectStation { station: Text, score: Int }

fn likeliest_stray_station(lines: [Line], min_crossing: Angle) -> Text? {
  proved require every at in 0..lines.size { not agree(lines.without(at), min_crossing) }

  claim if result is some(station) {
    has_line_from(lines, station) and is_likeliest_stray_station(lines, station, min_crossing)
  } else {
    every line in lines {
      agreement_without_station(lines, line.station, min_crossing) is not some(:agreed(_))
    }
  }

  var suspects = List<SuspectStation>()
  stations = stations_of(lines).keys()
  prove every line in lines { stations.has(line.station) }
  for station in stations {
    invariant every suspect in suspects {
      has_line_from(lines, suspect.station)
        and agreement_without_station(lines, suspect.station, min_crossing)
          == :agreed(suspect.score)
    }

    some(:agreed(score)) = try_without_station(lines, station, min_crossing) else continue
    suspects.push(SuspectStation { station, score })
  }

  prove every line in lines {
    if agreement_without_station(lines, line.station, min_crossing) is some(:agreed(score)) {
      any suspect in suspects { suspect.station == line.station and suspect.score == score }
    }
  }

  suspects.min_by(suspect => (suspect.score, suspect.station[..]))?.station
}

// A reflection usually spoils one line, but a twisted antenna spoils all of a station's.
fn fix_without_stray(lines: [Line], min_crossing: Angle) -> Fix? {
  proved require not agree(lines, min_crossing)

  claim (result is not none) == has_stray(lines, min_crossing)
  claim if result is some(fix) {
    fix_from(fix.lines, min_crossing) == fix
      and fix.agreement is :agreed(_)
      and every line in fix.lines { lines.has(line) }
  }

  claim if has_stray_line(lines, min_crossing) {
    any at in 0..lines.size {
      is_likeliest_stray_line(lines, at, min_crossing)
        and result == fix_from(lines.without(at), min_crossing)
    }
  }

  claim if has_stray_station(lines, min_crossing) {
    any line in lines {
      is_likeliest_stray_station(lines, line.station, min_crossing)
        and result?.lines == without_station(lines, line.station)
    }
  }

  if lines.size < min_lines_for_stray { return none }
  stations = stations_of(lines).size
  if stations > max_stations_for_stray { return none }
  if likeliest_stray_line(lines, min_crossing) is some(at) {
    return fix_from(all_but(lines, at), min_crossing)
  }

  if stations < min_stations_for_stray { return none }
  fix_from(all_but_station(lines, try likeliest_stray_station(lines, min_crossing)), min_crossing)
}

// Leaves out the line that faces furthest away and fits the rest again, until all face the fit.
fn lines_that_face(lines: [Line], start: Vector) -> List<Line> {
  claim every line in result { lines.has(line) }

  var observations = lines.map(line => line.observation()), kept = copy lines
  while fit.best_fit(observations, start) is some(estimate)
      and facing_away(observations, estimate.point) is some(worst) {
    // The two lists stay in step, so that it's the worst line that is left out.
    invariant observations.size == kept.size
      and every at, line in kept { identical(observations[at], line.observation()) }

    _ = kept.remove(worst)
    _ = observations.remove(worst)
  }

  kept
}

fn fix_from_pair(a: Line, b: Line, min_crossing: Angle) -> Fix? { fix_from([a, b], min_crossing) }

// Whether one of these lines and one of those would give a fix by themselves, in either order.
pub spec fn has_sufficient_pair(these: [Line], those: [Line], min_crossing: Angle) -> Bool {
  any a in these {
    any b in those {
      fix_from_pair(a, b, min_crossing) is not none
        and fix_from_pair(b, a, min_crossing) is not none
    }
  }
}

// A stray line can pull the fit behind a good station, so that the wrong one is left out and the
// rest don't cross. Then, or if the fit doesn't settle, the fix is from the first pair with one.
fn last_resort(lines: [Line], min_crossing: Angle) -> Fix? {
  claim (result is not none) == any later in 0..lines.size {
    any earlier in 0..later {
      fix_from_pair(lines[earlier], lines[later], min_crossing) is not none
    }
  }

  claim if result is some(fix) {
    fix_from(fix.lines, min_crossing) == fix and every line in fix.lines { lines.has(line) }
  }

  for at, later in lines {
    for earlier in lines[..at] {
      if fix_from_pair(earlier, later, min_crossing) is some(fix) { return fix }
    }
  }

  none
}

pub fn fuse(lines: [Line], min_crossing: Angle) -> Fix? {
  // A fix comes from some of the lines that were given, and two of those cross widely enough.
  claim if result is some(fix) { has_crossing(fix.lines, min_crossing) }
  claim if result is some(fix) {
    every line in fix.lines { lines.has(line) }
  }

  // Its position and ellipse are those of the lines that it lists, and owe nothing to any other.
  claim if result is some(fix) {
    fix.fits_its_lines() and fix_from(fix.lines, min_crossing) == fix
  }

  // No line is left out if they all give a fix together, unless there's a stray.
  claim if fix_from(lines, min_crossing) is some(fix) and not has_stray(lines, min_crossing) {
    result == fix
  }

  // One line can't spoil what all the others agree on, or get two of them left out.
  claim if agree(lines, min_crossing) or has_stray_line(lines, min_crossing) {
    result is some(fix) and agree(fix.lines, min_crossing) and fix.lines.size >= lines.size - 1
  }

  // The one that's left out is the one whose rest agree best.
  claim if has_stray_line(lines, min_crossing) {
    any at in 0..lines.size {
      is_likeliest_stray_line(lines, at, min_crossing)
        and result == fix_from(lines.without(at), min_crossing)
    }
  }

  // If no one line will do, it's the station whose rest agree best, with all its lines.
  claim if has_stray_station(lines, min_crossing) {
    result is some(fix) and agree(fix.lines, min_crossing) and any line in lines {
      is_likeliest_stray_station(lines, line.station, min_crossing)
        and fix.lines == without_station(lines, line.station)
    }
  }

  // One station alone never gives a fix, however it moves.
  claim if lines.all(line => line.station == lines[0].station) { result is none }

  // No line can take away a fix that two others would give.
  claim if has_sufficient_pair(lines, lines, min_crossing) { result is not none }

  start = try first_crossing(lines, min_crossing)
  from_all = fix_from(lines, min_crossing)
  if from_all?.agreement is some(:agreed(_)) { return from_all }

  fix_without_stray(lines, min_crossing)
    else from_all
    else fix_from(lines_that_face(lines, start), min_crossing)
    else last_resort(lines, min_crossing)
}
