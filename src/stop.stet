// The places where a mobile station stood to take its bearings.
import ./calibration { Bearing, is_oldest_first }
import ./sphere { Position, Vector, meters_between }

const max_stops = 4

// In meters. A bearing from between these two distances would start in the wrong place if it
// joined a stop, and add little as a stop of its own.
const joining_distance = 25.0
const stop_spacing = 200.0

// `point` is `site` on the sphere, which is slow to work out. `bearings` has the newest first.
pub data Stop { site: Position, point: Vector, bearings: List<Bearing> }

spec fn Stop.meters_to(self, bearing: Bearing) -> F64 {
  site = bearing.site else return F64.infinity()
  meters_between(@site.point(), site.point())
}

// Whether the stop is where its first bearing was taken, and its others are from within 25 m.
spec fn Stop.is_gathered_from(self, bearings: [Bearing]) -> Bool {
  @bearings.first()?.site == @site and every at, bearing in @bearings {
    bearings.has(bearing) and (at == 0 or @meters_to(bearing) <= 25.0)
  }
}

// Whether the stops are each over 200 m from the ones before.
spec fn are_apart(stops: [Stop]) -> Bool {
  every at, older in stops {
    every before in 0..at {
      meters_between(stops[before].site.point(), older.site.point()) > 200.0
    }
  }
}

spec fn Stop.is_newer_than(self, bearing: Bearing) -> Bool {
  @bearings.first() is some(newest) and newest.time > bearing.time
}

// Whether a bearing can't join any stop that's newer than it, and those leave it no room to start
// its own.
spec fn is_crowded_out(bearing: Bearing, stops: [Stop]) -> Bool {
  (every stop in stops {
    not (stop.is_newer_than(bearing) and stop.meters_to(bearing) <= 25.0)
  })
    and ((stops.size == 4 and every stop in stops { stop.is_newer_than(bearing) })
      or any stop in stops {
        stop.is_newer_than(bearing) and not (stop.meters_to(bearing) > 200.0)
      })
}

spec fn is_used(bearing: Bearing, stops: [Stop]) -> Bool {
  any stop in stops { stop.bearings.has(bearing) }
}

// Whether no two places in the stops hold bearings with the same time.
spec fn counts_each_once(stops: [Stop]) -> Bool {
  every a, one in stops {
    every b, other in stops {
      every i, first in one.bearings {
        every j, second in other.bearings { first.time != second.time or (a == b and i == j) }
      }
    }
  }
}

// `bearings` has the oldest first, and the result has the newest stop first.
pub fn stops_of(bearings: [Bearing]) -> List<Stop> {
  proved require every bearing in bearings { bearing.site is not none }

  claim result.size <= 4 and are_apart(result)
  claim every stop in result { stop.is_gathered_from(bearings) }
  claim if is_oldest_first(bearings) { counts_each_once(result) }
  claim if is_oldest_first(bearings) {
    every bearing in bearings { is_used(bearing, result) or is_crowded_out(bearing, result) }
  }

  var stops = List<Stop>()
  for at, bearing in reverse bearings {
    invariant stops.size <= 4 and are_apart(stops)
    invariant every stop in stops {
      identical(stop.point, stop.site.point()) and stop.is_gathered_from(bearings)
    }

    invariant if is_oldest_first(bearings) {
      every stop in stops {
        every held in stop.bearings { at == 0 or held.time > bearings[at - 1].time }
      }
    }

    invariant if is_oldest_first(bearings) {
      every done in at..bearings.size {
        is_used(bearings[done], stops) or is_crowded_out(bearings[done], stops)
      }
    }

    site = bearing.site else panic("a mobile station's bearing has a position")
    point = site.point()
    if stops.find_where(stop => meters_between(stop.point, point) <= joining_distance)
        is some(near) {
      stops[near].bearings.push(bearing)
    } else if stops.size < max_stops
        and stops.all(stop => meters_between(stop.point, point) > stop_spacing) {
      stops.push(Stop { site, point, bearings: [bearing] })
    }
  }

  stops
}
