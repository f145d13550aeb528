// The stations, and the bearings and the fix on each frequency.
import ./angle { Angle }
import ./calibration { Bearing }
import ./channel { Channel }
import ./fix { Fix }
import ./stations { Station }
import ./window { Window }

// Each station has its own quota, so that one which goes wrong can't crowd out the others.
const max_frequencies_per_station = 256

pub type Frequency = Int where it > 0  // in hertz

pub data Rules { window: Duration, min_crossing: Angle } where window > 0s

pub type Refusal = not_a_station | too_old | in_the_future | too_many_frequencies

pub type Network {
  rules: Rules,
  stations: Map<Text, Station>,
  channels: Map<Frequency, Channel> = Map(),
}

pub fn Network.new(stations: [Station], rules: Rules) -> Network {
  Network { rules, stations: Map.of(stations, station => (station.name, station)) }
}

fn Network.window(self, now: Moment) -> Window { Window.ending_at(now, @rules.window) }

fn Network.frequency_count(self, name: Str) -> Int {
  @channels.count((_, channel) => channel.tracks.has(name))
}

fn Network.has_room(self, name: Str, frequency: Frequency) -> Bool {
  (@channels.get(frequency) is some(channel) and channel.tracks.has(name))
    or @frequency_count(name) < max_frequencies_per_station
}

pub fn Network.report(edit self, name: Str, frequency: Frequency, bearing: Bearing, now: Moment)
    fails Refusal {
  station = @stations.get(name) else fail :not_a_station
  window = @window(now)
  if bearing.time < window.earliest { fail :too_old }
  if bearing.time > window.latest { fail :in_the_future }
  if not @has_room(name, frequency) { fail :too_many_frequencies }

  @channels.get_or_insert_by(frequency, () => Channel(@rules.min_crossing)).add(station, bearing)
}

// This is the only way to read a fix, so none is served with bearings that have left the window.
pub fn Network.fix_at(edit self, frequency: Frequency, now: Moment) -> Fix? {
  window = @window(now)
  edit channel = @channels.get(frequency) else return none
  channel.expire(window)
  channel.fix
}

// Frees the memory and the quota of bearings that have left the window.
pub fn Network.expire(edit self, now: Moment) {
  window = @window(now)
  for _, edit channel in @channels { channel.expire(window) }
  @channels.retain((_, channel) => not channel.tracks.is_empty())
}
