// Chooses which of the stations' lines the fix comes from.
import ./angle { Angle }
import ./fit { Observation }
import ./fix { Fix, agree, fix_from }
import ./line { Line, first_crossing, has_crossing }
import ./sphere { Vector }
import ./stray { fix_without_stray, has_stray_line, obeys_stray_rule }

pub fn fuse(lines: [Line], min_crossing: Angle) -> Fix? {
  // A fix comes from some of the lines that were given, and two of those cross widely enough.
  claim if result is some(fix) { has_crossing(fix.lines, min_crossing) }
  claim if result is some(fix) {
    every line in fix.lines { lines.has(line) }
  }

  // Its position and ellipse are those of the lines that it lists, and owe nothing to any other.
  claim if result is some(fix) {
    fix.fits_its_lines() and fix_from(fix.lines, min_crossing) == fix
  }

  claim obeys_stray_rule(lines, result, min_crossing)

  // One line can't spoil what all the others agree on, or get two of them left out.
  claim if agree(lines, min_crossing) or has_stray_line(lines, min_crossing) {
    result is some(fix) and agree(fix.lines, min_crossing) and fix.lines.size >= lines.size - 1
  }

  // One station alone never gives a fix, however it moves.
  claim if lines.all(line => line.station == lines[0].station) { result is none }

  // No line can take away a fix that two others would give.
  claim if has_sufficient_pair(lines, lines, min_crossing) { result is not none }

  start = try first_crossing(lines, min_crossing)
  from_all = fix_from(lines, min_crossing)
  if from_all?.agreement is some(:agreed(_)) { return from_all }

  // They don't agree, so each of these is tried in turn. A doubtful fix is better than none.
  fix_without_stray(lines, min_crossing)
    else from_all
    else fix_from(lines_that_face(lines, start), min_crossing)
    else last_resort(lines, min_crossing)
}

// Leaves out the line that faces furthest away and fits the rest again, until all face the fit.
fn lines_that_face(lines: [Line], start: Vector) -> List<Line> {
  claim every line in result { lines.has(line) }

  var observations = lines.map(line => line.observation()), kept = copy lines
  while fit.best_fit(observations, start) is some(estimate)
      and facing_away(observations, estimate.point) is some(worst) {
    // The two lists stay in step, so that it's the worst line that is left out.
    invariant observations.size == kept.size
      and every at, line in kept { identical(observations[at], line.observation()) }

    _ = kept.remove(worst)
    _ = observations.remove(worst)
  }

  kept
}

// The fit treats a line as going both ways. But a station that has the point behind it is hearing
// something else, such as a reflection. Returns the one that points furthest away, if any does.
fn facing_away(observations: [Observation], point: Vector) -> Int? {
  claim if result is some(at) { 0 <= at < observations.size }

  worst = try observations.find_min_by(observation => observation.ray.alignment_with(point))
  if observations[worst].ray.faces(point) { none } else { worst }
}

// A stray line can pull the fit behind a good station, so that the wrong one is left out and the
// rest don't cross. Then, or if the fit doesn't settle, the fix is from the first pair with one.
fn last_resort(lines: [Line], min_crossing: Angle) -> Fix? {
  claim (result is not none) == any later in 0..lines.size {
    any earlier in 0..later {
      fix_from_pair(lines[earlier], lines[later], min_crossing) is not none
    }
  }

  claim if result is some(fix) {
    fix_from(fix.lines, min_crossing) == fix and every line in fix.lines { lines.has(line) }
  }

  for at, later in lines {
    for earlier in lines[..at] {
      if fix_from_pair(earlier, later, min_crossing) is some(fix) { return fix }
    }
  }

  none
}

fn fix_from_pair(a: Line, b: Line, min_crossing: Angle) -> Fix? { fix_from([a, b], min_crossing) }

// Whether one of these lines and one of those would give a fix by themselves, in either order.
pub spec fn has_sufficient_pair(these: [Line], those: [Line], min_crossing: Angle) -> Bool {
  any a in these {
    any b in those {
      fix_from_pair(a, b, min_crossing) is not none
        and fix_from_pair(b, a, min_crossing) is not none
    }
  }
}
