// The region where the transmitter could be, and an ellipse that's large enough to hold it.
//
// The fit's own ellipse takes each line's error to be as wide everywhere as it is at the fix, but
// an error is really a wedge that opens from the station. Where ranges change much across the
// ellipse, as they do near a station or far outside the network, it's too narrow at its far end.
// And the fix falls short there, since a line is missed by fewer meters near its station.
//
// So here a place is judged by how many degrees each bearing would have to be out, if the
// transmitter were there. The region is found in slices, along the ellipse's major axis.
import math { pi }
import ./fit { Ellipse, Estimate, Observation }
import ./sphere { Compass, Vector, meters_per_radian, unit }

// The region has each place whose misfit is at most this much over the least, which is 2 standard
// deviations. That holds the transmitter 86 times in 100, and the ellipse around it about 95.
const margin = 4.0

// If lines disagree, the margin grows as the fit's ellipse does, until their errors are twice as
// wide as they should be. Beyond that it's a stray line, and the region would often have no end.
const max_excess = 4.0

// Slices are an eighth of the major half axis apart, or of their distance from the fix beyond that.
const slices_per_half_axis = 8.0

// Rays stop a quarter of the way round the Earth, so a region with no end is cut off there.
const max_distance = pi / 2.0

// `ahead` is along the major axis and `aside` is across it. Distances from it are in radians.
data Frame { center: Vector, ahead: Vector, aside: Vector }

fn Frame.of(estimate: Estimate) -> Frame {
  ahead = Compass.at(estimate.point).toward(estimate.ellipse.direction)
  Frame { center: estimate.point, ahead, aside: estimate.point.cross(ahead) }
}

// A cut across the major axis. Its best place is `across` to the side, and has this `misfit`. At a
// distance from that place, the misfit is larger by `weight` times the distance squared.
data Slice { along: F64, across: F64, misfit: F64, weight: F64 }

// The sum of the bearings' squared errors, in standard deviations, if the transmitter is at
// `point`. For a small angle, twice the amount by which its cosine falls short of 1 is its square.
fn misfit_at(observations: [Observation], point: Vector) -> F64 {
  observations.sum(each => 2.0 * (1.0 - each.ray.alignment_with(point)) / (each.error * each.error))
}

// The lines are weighted by their ranges from a first guess at `across`.
fn Frame.slice(self, observations: [Observation], along: F64, guess: F64) -> Slice {
  on_axis = @center.scale(along.cos()) + @ahead.scale(along.sin())
  guessed = unit(on_axis + @aside.scale(guess))
  var weight = 0.0, pull = 0.0
  for observation in observations {
    slope = observation.ray.normal.dot(@aside)
    weighted_slope = observation.weight_at(guessed) * slope
    weight += weighted_slope * slope
    pull -= weighted_slope * observation.ray.normal.dot(on_axis)
  }

  across = pull / weight
  best = unit(on_axis + @aside.scale(across))
  Slice { along, across, misfit: misfit_at(observations, best), weight }
}

// For each slice of the region, how many meters its furthest place is along the axis and across it.
fn outline(observations: [Observation], estimate: Estimate) -> List<(F64, F64)> {
  frame = Frame.of(estimate)
  half_axis = F64(estimate.ellipse.major) / meters_per_radian
  allowance = margin * min(fit.excess(observations, estimate.point), max_excess)
  var slices = List<Slice>(), least = F64.infinity()
  for sign in [1.0, -1.0] {
    var distance = half_axis / slices_per_half_axis / 2.0, guess = 0.0
    while distance < max_distance {
      slice = frame.slice(observations, sign * distance, guess)
      least = min(least, slice.misfit)

      // The fix itself may be outside the region, so this goes at least to the ellipse's end.
      if distance > half_axis and slice.misfit > least + allowance { break }
      slices.push(slice)
      guess = slice.across
      distance += max(half_axis, distance) / slices_per_half_axis
    }
  }

  slices.filter(slice => slice.misfit <= least + allowance).map(slice => {
    half_width = ((least + allowance - slice.misfit) / slice.weight).sqrt()
    across = (slice.across.abs() + half_width).atan()
    (slice.along.abs() * meters_per_radian, across * meters_per_radian)
  })
}

fn whole_meters(meters: F64) -> Int { meters.ceil().to_int() else panic("a half axis is finite") }

// The fit's ellipse, enlarged if it doesn't hold the region.
pub fn ellipse_around(observations: [Observation], estimate: Estimate) -> Ellipse {
  corners = outline(observations, estimate)
  var major = F64(estimate.ellipse.major), minor = F64(estimate.ellipse.minor), growth = 1.0
  for (along, across) in corners {
    major = max(major, along)
    minor = max(minor, across)
  }

  major = max(major, minor)
  for (along, across) in corners { growth = max(growth, (along / major).hypot(across / minor)) }
  Ellipse {
    ..estimate.ellipse,
    major: whole_meters(major * growth),
    minor: whole_meters(minor * growth),
  }
}
