import random
import ./draws { any_direction }
import ./geodesy

fn bearing_from(site: Position, seconds: Int) -> Bearing {
  Bearing { time: Moment.from_seconds(seconds), angle: 0, calibration: 0, site }
}

// A station drives along the equator, and takes a bearing at each of these distances in meters.
// Returns the distances of each stop's bearings.
fn stops_along(meters: [Int]) -> List<List<Int>> {
  bearings = List.filled_by(meters.size, at => {
    bearing_from(Position.from_degrees(0.0, F64(meters[at]) / 111_319.5), at)
  })

  stops_of(bearings).map(stop => stop.bearings.map(bearing => meters[bearing.time.seconds()]))
}

expect stops_along([]).is_empty()

test "a bearing joins a stop within 25 m, and starts one over 200 m from all the others" {
  expect stops_along([24, 0]) == [[0, 24]]
  expect stops_along([each(26, 198), 0]) == [[0]]
  expect stops_along([202, 0]) == [[0], [202]]
  expect stops_along([450, 300, 0]) == [[0], [300]]
}

test "a stop stays where its newest bearing was taken, so a slow walk doesn't drag it" {
  expect stops_along([60, 40, 20, 0]) == [[0, 20]]
}

test "a fifth place starts no stop, but older bearings still join the four" {
  expect stops_along([10, 910, 1200, 900, 600, 300, 0]) == [[0, 10], [300], [600], [900, 910]]
}

test "a bearing doesn't join a stop that an older one starts" {
  expect stops_along([210, 190, 0]) == [[0], [210]]
}

test "a stop reaches across the date line and the pole" {
  (one, other) = each(((0.0, 179.9999), (0.0, -180.0)), ((89.9999, 0.0), (89.9999, 180.0)))
  bearings = [
    bearing_from(Position.from_degrees(one.0, one.1), 0),
    bearing_from(Position.from_degrees(other.0, other.1), 1),
  ]

  expect stops_of(bearings).map(stop => stop.bearings.size) == [2]
}

test "both distances are right to 1%, at any latitude and in any direction" {
  var rng = random.new(7), near_a_limit = 0
  for _ in 0..5000 {
    (latitude, longitude) = (178.0 * rng.float() - 89.0, 358.0 * rng.float() - 179.0)
    limit = if rng.below(2) == 0 { 25.0 } else { 200.0 }
    reach = limit * (0.95 + 0.1 * rng.float())
    newer = Position.from_degrees(latitude, longitude)
    older = geodesy.place(newer, any_direction(edit rng), reach)
    meters = geodesy.shortest_path(newer, older).meters
    error = (meters / limit - 1.0).abs()
    if error <= 0.01 { continue }
    if error < 0.015 { near_a_limit += 1 }
    expected: List<Int> = if meters <= 25.0 { [2] } else if meters <= 200.0 { [1] } else { [1, 1] }
    stops = stops_of([bearing_from(older, 0), bearing_from(newer, 1)])
    expect stops.map(stop => stop.bearings.size) == expected
  }

  expect near_a_limit > 300
}
