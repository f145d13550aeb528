const start = Moment.from_seconds(1_800_000_000)

fn station(name: Str, latitude: F64, longitude: F64) -> Station {
  Station { name, site: Position.from_degrees(latitude, longitude), accuracy: 20 }
}

fn new_network() -> Network {
  stations = [station("west", 0.0, -0.1), station("south", -0.1, 0.0), station("east", 0.0, 0.1)]
  Network(stations, Rules { window: 60s, min_crossing: 150 })
}

fn Network.hear(
  edit self,
  name: Str,
  frequency: Frequency,
  angle: Angle,
  time: Moment = start,
  calibration: Number = 0,
) {
  @report(name, frequency, Bearing { time, angle, calibration }, time)
}

test "a fix ends the moment that a bearing is too old, without waiting for a sweep" {
  var network = new_network()
  network.hear("west", 7000, 900)
  network.hear("south", 7000, 0, start + 30s)
  expect network.fix_at(7000, start + 60s) is not none
  expect network.fix_at(7000, start + 60s + 1us) is none
}

test "a station that uses up its frequencies doesn't hold up another, and gets them back" {
  var network = new_network()
  for frequency in 1..=256 { network.hear("west", frequency, 900) }
  expect network.hear("west", 257, 900) fails :too_many_frequencies
  network.hear("west", 256, 900)
  network.hear("south", 257, 0)
  expect network.hear("west", 257, 900) fails :too_many_frequencies

  network.expire(start + 61s)
  expect network.channels.is_empty()
  network.hear("west", 257, 900, start + 61s)
}
