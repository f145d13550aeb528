// The places where a mobile station stood to take its bearings.
import ./calibration { Bearing }
import ./sphere { Position, Vector, meters_between }

const max_stops = 4

// In meters. A bearing from between these two distances would start in the wrong place if it
// joined a stop, and add little as a stop of its own.
const joining_distance = 25.0
const stop_spacing = 200.0

// `point` is `site` on the sphere, which is slow to work out. `bearings` has the newest first.
pub data Stop { site: Position, point: Vector, bearings: List<Bearing> }

// `bearings` has the oldest first, and the result has the newest stop first.
pub fn stops_of(bearings: [Bearing]) -> List<Stop> {
  var stops = List<Stop>()
  for bearing in reverse bearings {
    site = bearing.site else panic("a mobile station's bearing has a position")
    point = site.point()
    if stops.find_where(stop => meters_between(stop.point, point) <= joining_distance) is some(at) {
      stops[at].bearings.push(bearing)
    } else if stops.size < max_stops
        and stops.all(stop => meters_between(stop.point, point) > stop_spacing) {
      stops.push(Stop { site, point, bearings: [bearing] })
    }
  }

  stops
}
