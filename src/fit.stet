// The point that best fits some rays, by Stansfield's weighted least squares.
//
// A bearing's error moves its line further the further it goes. So each line's distance from the
// point counts against the error that it would have at that range. The ranges depend on the point,
// so the fit is repeated until it stops moving.
import ./angle { Angle }
import ./sphere { Compass, Ray, Vector, meters_per_radian }

const settled_step = 0.01 / meters_per_radian

// Lines that roughly agree settle within the first few rounds. `settle` explains the others.
const plain_rounds = 10
const max_rounds = 300
const rounds_between_leaps = 5
const max_leaps = 10

// How far apart the points are that a slope is measured between.
const probe_step = 0.1 / meters_per_radian

// Without this, a station right beside the point would have an infinite weight.
const min_weighted_range = 100.0 / meters_per_radian

// 95% of a normal distribution in two dimensions is within this many standard deviations.
const deviations_for_95_percent = 2.4477

// A line agrees with a point that it misses by at most this many standard deviations.
const max_miss = 3.0

// `error` is the standard deviation of the ray's direction, in radians.
pub data Observation { ray: Ray, error: F64 }

// The half axes are in meters, and `direction` is that of the major one, from 0 to 1799.
pub data Ellipse { major: Int, minor: Int, direction: Angle }

// The fitted ellipse goes by the lines' ranges to `point` alone, so it can be too small. Clients
// get region.stet's `served_ellipse`, which starts from it.
pub data Estimate { point: Vector, fitted_ellipse: Ellipse }

// The normal equations for a step east and north from `point`: a symmetric matrix and a gradient.
// `squared_misses` is the sum of the squared misses before that step.
type Equations {
  point: Vector,
  compass: Compass,
  east_east: F64 = 0.0,
  east_north: F64 = 0.0,
  north_north: F64 = 0.0,
  east: F64 = 0.0,
  north: F64 = 0.0,
  squared_misses: F64 = 0.0,
}

fn Equations.at(
  point: Vector,
  observations: [Observation],
  weight_of: fn(Observation) -> F64,
) -> Equations {
  compass = Compass.at(point)
  var sums = Equations { point, compass }
  for observation in observations {
    weight = weight_of(observation)
    miss = observation.ray.normal.dot(point)
    east = observation.ray.normal.dot(compass.east)
    north = observation.ray.normal.dot(compass.north)
    sums.east_east += weight * east * east
    sums.east_north += weight * east * north
    sums.north_north += weight * north * north
    sums.east += weight * east * miss
    sums.north += weight * north * miss
    sums.squared_misses += weight * miss * miss
  }

  sums
}

pub fn Observation.weight_at(self, point: Vector) -> F64 {
  range_squared =
    max(@ray.origin.cross(point).length_squared(), min_weighted_range * min_weighted_range)
  1.0 / (@error * @error * range_squared)
}

// The line's distance from the point, in standard deviations.
pub fn Observation.miss_at(self, point: Vector) -> F64 {
  @ray.normal.dot(point).abs() * @weight_at(point).sqrt()
}

// Lines agree if none misses by too much. Their `score` is then the sum of their squared misses, so
// lower is better. It's in whole millionths, so that sums which differ only by rounding are equal.
pub type Agreement = agreed(score: Int) | disagreed

pub fn agreement_at(observations: [Observation], point: Vector) -> Agreement {
  claim (result is :agreed(_))
    == every observation in observations { observation.miss_at(point) <= 3.0 }

  if not observations.all(observation => observation.miss_at(point) <= max_miss) {
    return :disagreed
  }

  sum = observations.sum(observation => observation.miss_at(point).powi(2))
  :agreed((sum * 1e6).round().to_int() else panic("a few small misses have a small sum"))
}

fn Equations.determinant(self) -> F64 { @east_east * @north_north - @east_north * @east_north }

// Returns the point moved by the solution, or none if the lines are parallel there.
fn Equations.improve(self) -> Vector? {
  eastward = (@east_north * @north - @north_north * @east) / @determinant()
  northward = (@east_north * @east - @east_east * @north) / @determinant()
  (@point + @compass.east.scale(eastward) + @compass.north.scale(northward)).normalize()
}

fn Equations.excess(self, line_count: Int) -> F64 {
  if line_count > 2 { max(@squared_misses / F64(line_count - 2), 1.0) } else { 1.0 }
}

// How many times larger the lines' squared misses are than their errors explain, and at least 1.
// Two lines always fit.
pub fn excess(observations: [Observation], point: Vector) -> F64 {
  weighted_equations(point, observations).excess(observations.size)
}

// Returns none if the lines are parallel, so that the ellipse has no end.
fn Equations.fitted_ellipse(self, line_count: Int) -> Ellipse? {
  // If lines disagree by more than their errors explain, the ellipse grows.
  scale = deviations_for_95_percent * @excess(line_count).sqrt() * meters_per_radian

  // The matrix is the inverse of the covariance, so its smaller eigenvalue gives the major axis.
  half_difference = (@east_east - @north_north) / 2.0
  larger = (@east_east + @north_north) / 2.0 + half_difference.hypot(@east_north)
  smaller = @determinant() / larger
  major = try (scale / smaller.sqrt()).ceil().to_int()
  minor = try (scale / larger.sqrt()).ceil().to_int()
  direction = angle.from_radians((-@east_north).atan2(half_difference) / 2.0)
  Ellipse { major, minor, direction: direction % (angle.full_turn / 2) }
}

fn weighted_equations(point: Vector, observations: [Observation]) -> Equations {
  Equations.at(point, observations, observation => observation.weight_at(point))
}

// One round: the point that fits best if the lines are weighted by their ranges from `point`.
fn refit(observations: [Observation], point: Vector) -> Vector? {
  weighted_equations(point, observations).improve()
}

// Whether one more round would move the point by less than a centimeter.
spec fn is_settled(observations: [Observation], point: Vector) -> Bool {
  refit(observations, point) is some(next) and (next - point).length() < settled_step
}

pub spec fn Estimate.fits(self, observations: [Observation]) -> Bool {
  is_settled(observations, @point)
    and weighted_equations(@point, observations).fitted_ellipse(observations.size)
      == @fitted_ellipse
}

// If lines disagree badly, plain rounds can swing back and forth, circle, or creep on for thousands
// of rounds. Going half way stops most of the swinging, and leaping deals with the rest.
fn settle(observations: [Observation], start: Vector) -> Vector? {
  claim if result is some(point) { is_settled(observations, point) }

  var point = start
  for round in 0..max_rounds {
    next = try refit(observations, point)
    if (next - point).length() < settled_step { return point }

    is_slow = round >= plain_rounds
    if is_slow and round % rounds_between_leaps == 0 and leap(observations, point) is some(found) {
      return found
    }

    point = if is_slow { try (point + next).normalize() } else { next }
  }

  none
}

// Looks for a point that a round doesn't move, by Newton's method. It only works from nearby.
fn leap(observations: [Observation], start: Vector) -> Vector? {
  claim if result is some(point) { is_settled(observations, point) }

  var point = start
  for _ in 0..max_leaps {
    Compass { east, north } = Compass.at(point)
    step = try step_from(observations, point)
    by_east = (try step_from(observations, point + east.scale(probe_step))) - step
    by_north = (try step_from(observations, point + north.scale(probe_step))) - step

    // Otherwise this is heading for a saddle, which is the divide between two better points.
    determinant = by_east.cross(by_north).dot(point)
    if determinant <= 0.0 { return none }
    if step.length() < settled_step { return point }

    eastward = by_north.cross(step).dot(point) / determinant * probe_step
    northward = step.cross(by_east).dot(point) / determinant * probe_step
    point = try (point + east.scale(eastward) + north.scale(northward)).normalize()
  }

  none
}

fn step_from(observations: [Observation], point: Vector) -> Vector? {
  (try refit(observations, point)) - point
}

// `start` is a first guess. Returns none if the lines single out no point, or if the fit doesn't
// settle.
pub fn best_fit(observations: [Observation], start: Vector) -> Estimate? {
  claim if result is some(estimate) { estimate.fits(observations) }

  // A first round with equal weights keeps the result from depending on that guess.
  rough = try Equations.at(start, observations, _ => 1.0).improve()
  var point = try settle(observations, rough)

  // The opposite point on the Earth fits just as well, and a distant start can lead to that one.
  if observations.count(observation => observation.ray.origin.dot(point) > 0.0) == 0 {
    point = try settle(observations, -point)
  }

  Estimate {
    point,
    fitted_ellipse: try weighted_equations(point, observations).fitted_ellipse(observations.size),
  }
}
