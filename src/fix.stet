// Decides whether the stations' lines give a fix, and which of them it comes from.
import ./angle { Angle }
import ./fit { Ellipse, Observation }
import ./sphere { Position, Ray, Vector }

// All that one station says about one frequency. `error` is a standard deviation, in tenths.
pub data Line { station: Text, site: Position, angle: Angle, error: Int }

pub data Fix { position: Position, ellipse: Ellipse, lines: List<Line> }

fn Line.ray(self) -> Ray { Ray(@site, @angle) }

fn Line.observation(self) -> Observation {
  Observation { ray: @ray(), error: angle.to_radians(@error) }
}

// Returns where two stations' lines cross, if that's ahead of both and at more than `min_crossing`.
pub fn crossing(a: Line, b: Line, min_crossing: Angle) -> Vector? {
  claim if result is not none { a.station != b.station }
  claim if result is not none { a.ray().crossing_angle(b.ray()) > min_crossing }

  if a.station == b.station { return none }
  (ray_a, ray_b) = (a.ray(), b.ray())
  if ray_a.crossing_angle(ray_b) > min_crossing { ray_a.meeting_point(ray_b) } else { none }
}

pub spec fn has_crossing(lines: [Line], min_crossing: Angle) -> Bool {
  any a in lines {
    any b in lines { crossing(a, b, min_crossing) is not none }
  }
}

fn first_crossing(lines: [Line], min_crossing: Angle) -> Vector? {
  claim if result is not none { has_crossing(lines, min_crossing) }

  for at, a in lines {
    for b in lines[..at] {
      if crossing(a, b, min_crossing) is some(point) { return point }
    }
  }

  none
}

// The fit treats a line as going both ways. But a station that has the point behind it is hearing
// something else, such as a reflection. Returns the one that points furthest away, if any does.
fn facing_away(observations: [Observation], point: Vector) -> Int? {
  claim if result is some(at) { 0 <= at < observations.size }

  worst = try observations.find_min_by(observation => observation.ray.alignment_with(point))
  if observations[worst].ray.faces(point) { none } else { worst }
}

pub fn fuse(take lines: List<Line>, min_crossing: Angle) -> Fix? {
  // A fix comes from some of the lines that were given, and two of those cross widely enough.
  claim if result is some(fix) { has_crossing(fix.lines, min_crossing) }
  claim if result is some(fix) {
    every line in fix.lines { (old lines).has(line) }
  }

  start = try first_crossing(lines, min_crossing)
  var observations = lines.map(line => line.observation()), kept = lines
  loop {
    estimate = try fit.best_fit(observations, start)
    worst = facing_away(observations, estimate.point) else {
      // The lines that crossed may have been left out since. Looking is slow, so it waits till now.
      if first_crossing(kept, min_crossing) is none { return none }
      position = Position.from_point(estimate.point)
      return Fix { position, ellipse: estimate.ellipse, lines: kept }
    }

    _ = kept.remove(worst)
    _ = observations.remove(worst)
  }
}
