// The lines that stations' bearings add up to, and where they cross.
import ./angle { Angle }
import ./fit { Observation }
import ./sphere { Position, Ray, Vector }

// All that one station says about one frequency from one place. `error` is a standard deviation, in
// tenths.
pub data Line { station: Text, site: Position, angle: Angle, error: Int, is_mobile: Bool = false }

fn Line.ray(self) -> Ray { Ray(@site, @angle) }

pub fn Line.observation(self) -> Observation {
  Observation { ray: @ray(), error: angle.to_radians(@error) }
}

// Returns where two stations' lines cross, if that's ahead of both and at more than `min_crossing`.
pub fn crossing(a: Line, b: Line, min_crossing: Angle) -> Vector? {
  claim if result is not none { a.station != b.station }
  claim if result is not none { a.ray().crossing_angle(b.ray()) > min_crossing }

  if a.station == b.station { none } else { wide_crossing(a.ray(), b.ray(), min_crossing) }
}

fn wide_crossing(a: Ray, b: Ray, min_crossing: Angle) -> Vector? {
  point = try a.meeting_point(b)
  if a.crossing_angle(b) > min_crossing { point } else { none }
}

pub spec fn has_crossing(lines: [Line], min_crossing: Angle) -> Bool {
  any later in 0..lines.size {
    any earlier in 0..later {
      crossing(lines[later], lines[earlier], min_crossing) is not none
    }
  }
}

pub fn first_crossing(lines: [Line], min_crossing: Angle) -> Vector? {
  claim (result is not none) == has_crossing(lines, min_crossing)

  // Drawing a ray is the slow part, so each is drawn once.
  var rays = List<Ray>()
  for later, line in lines {
    invariant rays.size == later and every at in 0..later { identical(rays[at], lines[at].ray()) }

    ray = line.ray()
    for earlier in 0..later {
      invariant every b in 0..earlier { crossing(line, lines[b], min_crossing) is none }

      if line.station == lines[earlier].station { continue }
      if wide_crossing(ray, rays[earlier], min_crossing) is some(point) { return point }
    }

    rays.push(ray)
  }

  none
}
