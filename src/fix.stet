// The fix that some lines give all together, and whether they agree.
import ./angle { Angle }
import ./fit { Agreement, Ellipse, Estimate, Observation }
import ./line { Line, first_crossing, has_crossing }
import ./region { served_ellipse }
import ./sphere { Position }

// `ellipse` is the one that's served.
pub data Fix { position: Position, ellipse: Ellipse, lines: List<Line>, agreement: Agreement }

// Whether the position is where the fit of the listed lines has settled, ahead of all their
// stations, and the ellipse and the agreement are theirs at that point.
pub spec fn Fix.fits_its_lines(self) -> Bool {
  observations = @lines.map(line => line.observation())
  any estimate: Estimate {
    estimate.fits(observations)
      and @position == Position.from_point(estimate.point)
      and @ellipse == served_ellipse(observations, estimate)
      and @agreement == fit.agreement_at(observations, estimate.point)
      and every observation in observations { observation.ray.faces(estimate.point) }
  }
}

// A fix without its ellipse, which is slow to work out, and of no use in the search for a stray.
data Solution { observations: List<Observation>, estimate: Estimate, agreement: Agreement }

// Returns none unless two of the lines cross, and they all face the point that fits them best.
fn solve(lines: [Line], min_crossing: Angle) -> Solution? {
  start = try first_crossing(lines, min_crossing)
  observations = lines.map(line => line.observation())
  estimate = try fit.best_fit(observations, start)
  if not observations.all(observation => observation.ray.faces(estimate.point)) { return none }
  Solution { agreement: fit.agreement_at(observations, estimate.point), observations, estimate }
}

// The fix that uses every one of these lines. No other function makes a fix.
pub fn fix_from(lines: [Line], min_crossing: Angle) -> Fix? {
  claim if result is some(fix) { fix.lines == lines and has_crossing(lines, min_crossing) }
  claim if result is some(fix) { fix.fits_its_lines() }
  claim result?.agreement == agreement_of(lines, min_crossing)

  Solution { observations, estimate, agreement } = try solve(lines, min_crossing)
  ellipse = served_ellipse(observations, estimate)
  Fix { position: Position.from_point(estimate.point), ellipse, lines: copy lines, agreement }
}

// Returns none if the lines give no fix all together.
pub fn agreement_of(lines: [Line], min_crossing: Angle) -> Agreement? {
  solve(lines, min_crossing)?.agreement
}

// Whether the lines give a fix all together, and none misses it by over 3 standard deviations.
pub spec fn agree(lines: [Line], min_crossing: Angle) -> Bool {
  agreement_of(lines, min_crossing) is some(:agreed(_))
}
