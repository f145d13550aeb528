// The region where the transmitter could be, and an ellipse that's large enough to hold it.
//
// The fitted ellipse takes each line's error to be as wide everywhere as it is at the fix, but
// an error is really a wedge that opens from the station. Where ranges change much across the
// ellipse, as they do near a station or far outside the network, it's too narrow at its far end.
// And the fix falls short there, since a line is missed by fewer meters near its station.
//
// So here a place is judged by how many degrees each bearing would have to be out, if the
// transmitter were there. The region is found in slices, along the ellipse's major axis.
import math { pi }
import ./fit { Ellipse, Estimate, Observation }
import ./sphere { Compass, Vector, meters_per_radian, unit }

// The region has each place whose squared angles are at most this much over the least, which is 2
// standard deviations. It holds the transmitter 86 times in 100, and the served ellipse about 95.
const margin = 4.0

// If lines disagree, the margin grows as the fitted ellipse does, until their errors are twice as
// wide as they should be. Beyond that it's a stray line, and the region would often have no end.
const max_excess = 4.0

// Slices are an eighth of the major half axis apart, or of their distance from the fix beyond that.
const slices_per_half_axis = 8.0

// Rays stop a quarter of the way round the Earth, so a region with no end is cut off there.
const max_distance = pi / 2.0

// `ahead` is along the major axis and `aside` is across it. Distances from it are in radians.
data Frame { center: Vector, ahead: Vector, aside: Vector }

fn Frame.of(estimate: Estimate) -> Frame {
  ahead = Compass.at(estimate.point).toward(estimate.fitted_ellipse.direction)
  Frame { center: estimate.point, ahead, aside: estimate.point.cross(ahead) }
}

// A cut across the major axis. Its best place is `across` to the side, and has these
// `squared_angles`. At a distance from it, they're larger by `weight` times the distance squared.
data Slice { along: F64, across: F64, squared_angles: F64, weight: F64 }

// The sum of the squares of the angles, in standard deviations, that the bearings are out by if the
// transmitter is at `point`. A small angle's square is twice what its cosine falls short of 1.
fn squared_angles_at(observations: [Observation], point: Vector) -> F64 {
  observations.sum(each => 2.0 * (1.0 - each.ray.alignment_with(point)) / (each.error * each.error))
}

// The lines are weighted by their ranges from a first guess at `across`.
fn Frame.slice(self, observations: [Observation], along: F64, guess: F64) -> Slice {
  on_axis = @center.scale(along.cos()) + @ahead.scale(along.sin())
  guessed = unit(on_axis + @aside.scale(guess))
  var weight = 0.0, pull = 0.0
  for observation in observations {
    slope = observation.ray.normal.dot(@aside)
    weighted_slope = observation.weight_at(guessed) * slope
    weight += weighted_slope * slope
    pull -= weighted_slope * observation.ray.normal.dot(on_axis)
  }

  across = pull / weight
  best = unit(on_axis + @aside.scale(across))
  Slice { along, across, squared_angles: squared_angles_at(observations, best), weight }
}

// How many meters from the fix a slice's furthest place is, along the axis and across it. It has no
// signs, since the ellipse is centered on the fix and is the same on every side.
data Reach { along: F64, across: F64 }

// How far each slice of the region reaches.
fn outline(observations: [Observation], estimate: Estimate) -> List<Reach> {
  frame = Frame.of(estimate)
  half_axis = F64(estimate.fitted_ellipse.major) / meters_per_radian
  allowance = margin * min(fit.excess(observations, estimate.point), max_excess)
  var slices = List<Slice>(), least = F64.infinity()
  for sign in [1.0, -1.0] {
    // Starting half a slice out spaces both sides' slices evenly, and cuts none twice at the fix.
    var distance = half_axis / slices_per_half_axis / 2.0, guess = 0.0
    while distance < max_distance {
      slice = frame.slice(observations, sign * distance, guess)
      least = min(least, slice.squared_angles)

      // The fix itself may be outside the region, so this goes at least to the ellipse's end.
      if distance > half_axis and slice.squared_angles > least + allowance { break }
      slices.push(slice)
      guess = slice.across
      distance += max(half_axis, distance) / slices_per_half_axis
    }
  }

  slices.filter(slice => slice.squared_angles <= least + allowance).map(slice => {
    half_width = ((least + allowance - slice.squared_angles) / slice.weight).sqrt()
    across = (slice.across.abs() + half_width).atan()
    Reach { along: slice.along.abs() * meters_per_radian, across: across * meters_per_radian }
  })
}

fn whole_meters(meters: F64) -> Int { meters.ceil().to_int() else panic("a half axis is finite") }

// The fitted ellipse, enlarged if it doesn't hold the region.
pub fn served_ellipse(observations: [Observation], estimate: Estimate) -> Ellipse {
  reaches = outline(observations, estimate)

  // The first pass sets its shape, by stretching each half axis as far as the region goes that way.
  var major = F64(estimate.fitted_ellipse.major), minor = F64(estimate.fitted_ellipse.minor)
  for reach in reaches {
    major = max(major, reach.along)
    minor = max(minor, reach.across)
  }

  major = max(major, minor)

  // A place that's far out both ways can still be outside. So the second pass, which needs that
  // shape, finds how much the whole ellipse has to grow.
  var growth = 1.0
  for reach in reaches {
    growth = max(growth, (reach.along / major).hypot(reach.across / minor))
  }

  Ellipse {
    ..estimate.fitted_ellipse,
    major: whole_meters(major * growth),
    minor: whole_meters(minor * growth),
  }
}
