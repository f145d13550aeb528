// The stations, and the bearings and the fix on each frequency.
import ./angle { Angle }
import ./calibration { Bearing, Calibration, Number, Recalibration }
import ./channel { Channel }
import ./fix { Fix }
import ./stations { Station }
import ./window { Window }

// Each station has its own quota, so that one which goes wrong can't crowd out the others.
const max_frequencies_per_station = 256

pub type Frequency = Int where it > 0  // in hertz

pub data Rules { window: Duration, min_crossing: Angle } where window > 0s

pub type Refusal =
  | not_a_station
  | too_old
  | in_the_future
  | too_many_frequencies
  | wrong_calibration(current: Number)

pub data Change { frequency: Frequency, before: Fix?, after: Fix? }

pub type Outcome = applied(List<Change>) | repeated

type Member { station: Station, calibration: Calibration = Calibration {} }

pub type Network {
  rules: Rules,
  members: Map<Text, Member>,
  channels: Map<Frequency, Channel> = Map(),
}

pub fn Network.new(stations: [Station], rules: Rules) -> Network {
  Network { rules, members: Map.of(stations, station => (station.name, Member { station })) }
}

fn Network.window(self, now: Moment) -> Window { Window.ending_at(now, @rules.window) }

fn Network.frequency_count(self, name: Str) -> Int {
  @channels.count((_, channel) => channel.tracks.has(name))
}

fn Network.has_room(self, name: Str, frequency: Frequency) -> Bool {
  (@channels.get(frequency) is some(channel) and channel.tracks.has(name))
    or @frequency_count(name) < max_frequencies_per_station
}

// While none of a station's bearings is held, there's nothing to mix, so the server takes its word
// for its number. That gets the two back in step after either one restarts. The time keeps a late
// datagram from taking the number back.
fn Network.may_renumber(self, name: Str, current: Calibration, time: Moment) -> Bool {
  time > current.since and not @channels.any((_, channel) => channel.tracks.has(name))
}

pub fn Network.report(edit self, name: Str, frequency: Frequency, bearing: Bearing, now: Moment)
    fails Refusal {
  Member { station, calibration } = @members.get(name) else fail :not_a_station
  window = @window(now)
  if bearing.time < window.earliest { fail :too_old }
  if bearing.time > window.latest { fail :in_the_future }
  if not @has_room(name, frequency) { fail :too_many_frequencies }

  converted = calibration.convert(bearing) else {
    if not @may_renumber(name, calibration, bearing.time) {
      fail :wrong_calibration(calibration.number)
    }

    @members[name].calibration = Calibration { number: bearing.calibration, since: bearing.time }
    bearing
  }

  @channels.get_or_insert_by(frequency, () => Channel(@rules.min_crossing)).add(station, converted)
}

// Turns all of a station's bearings, and works out again every fix that they had a part in.
pub fn Network.recalibrate(
  edit self,
  name: Str,
  recalibration: Recalibration,
  now: Moment,
) -> Outcome fails Refusal {
  current = (@members.get(name) else fail :not_a_station).calibration
  if recalibration.time > @window(now).latest { fail :in_the_future }
  if current == recalibration.outcome() { return :repeated }

  var changes = List<Change>()
  if current.is_followed_by(recalibration) {
    for frequency, edit channel in @channels {
      if not channel.tracks.has(name) { continue }
      before = channel.fix
      channel.recalibrate(name, recalibration)
      if channel.fix != before {
        changes.push(Change { frequency, before, after: channel.fix })
      }
    }
  } else if not (current.awaits(recalibration)
      or @may_renumber(name, current, recalibration.time)) {
    fail :wrong_calibration(current.number)
  }

  @members[name].calibration = recalibration.outcome()
  :applied(changes)
}

// This is the only way to read a fix, so none is served with bearings that have left the window.
pub fn Network.fix_at(edit self, frequency: Frequency, now: Moment) -> Fix? {
  window = @window(now)
  edit channel = @channels.get(frequency) else return none
  channel.expire(window)
  channel.fix
}

// Frees the memory and the quota of bearings that have left the window.
pub fn Network.expire(edit self, now: Moment) {
  window = @window(now)
  for _, edit channel in @channels { channel.expire(window) }
  @channels.retain((_, channel) => not channel.tracks.is_empty())
}
