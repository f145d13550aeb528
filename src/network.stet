// The stations, and the bearings and the fix on each frequency. This file reads the fixes, and
// its parts take in bearings and recalibrations.
part reporting, recalibrating

import ./angle { Angle, Correction }
import ./calibration { Bearing, Calibration, NewNumber, Number, Proposal, Recalibration }
import ./channel { Channel }
import ./fix { Fix }
import ./fusion { has_sufficient_pair }
import ./line { Line, has_crossing }
import ./member { Member, first_number_in, including }
import ./sphere { Position }
import ./stations { Station }
import ./stray { obeys_stray_rule }
import ./track { keeps_newest, lines_from }
import ./window { Window }

pub type Frequency = Int where it > 0  // in hertz

pub data Rules { window: Duration, min_crossing: Angle } where window > 0s

pub type Refusal =
  | not_a_station
  | needs_position
  | not_mobile
  | too_old
  | in_the_future
  | too_many_frequencies
  | already_applied
  | wrong_calibration(current: Number)

pub type Network {
  rules: Rules,
  members: Map<Text, Member>,
  channels: Map<Frequency, Channel> = Map(),
}
  // All of a station's bearings, on every frequency, are in the same calibration.
  claim every _, channel in @channels {
    every name: Text {
      every bearing in channel.held(name) {
        @members.get(name) is some(member) and bearing.calibration == member.calibration.number
      }
    }
  }
  // None is from 0, 0, which is what a GPS receiver gives until it has a lock.
  claim every _, channel in @channels {
    every name: Text {
      every bearing in channel.held(name) { bearing.site != Position { latitude: 0, longitude: 0 } }
    }
  }
  claim every _, channel in @channels { channel.min_crossing == @rules.min_crossing }
  claim every name, member in @members { member.station.name == name }
  // Each track has its station's entry in the operator's list.
  claim every _, channel in @channels {
    every name, track in channel.tracks { @members.get(name)?.station == track.station }
  }

spec fn Network.held(self, name: Text, frequency: Frequency) -> [Bearing] {
  if @channels.get(frequency) is some(channel) { channel.held(name) } else { [] }
}

// The lines that a listed station's held bearings add up to.
spec fn Network.lines_of(self, name: Text, frequency: Frequency) -> [Line] {
  member = @members.get(name) else return []
  lines_from(member.station, @held(name, frequency))
}

spec fn Network.number_of(self, name: Text) -> Number? { @members.get(name)?.calibration.number }

// The correction that led to a station's current calibration, if it's known.
spec fn Network.correction_of(self, name: Text) -> Correction? {
  (try @members.get(name)).calibration.correction
}

// Every recalibration that has been accepted from a station since the server started.
spec fn Network.accepted_from(self, name: Text) -> [Recalibration] {
  if @members.get(name) is some(member) { member.accepted } else { [] }
}

// Whether a recalibration that's in turn would be too old, if it had this time.
spec fn Network.is_too_old(self, name: Text, time: Moment) -> Bool {
  @members.get(name) is some(member) and member.is_too_old(time)
}

spec fn Network.is_silent(self, name: Text) -> Bool {
  every _, channel in @channels { channel.held(name).is_empty() }
}

// Whether every other station has the same place and calibration as before.
spec fn Network.has_other_members_of(self, before: Network, name: Text) -> Bool {
  every other: Text {
    other == name or @members.get(other) == before.members.get(other)
  }
}

pub fn Network.new(stations: [Station], rules: Rules) -> Network {
  claim every name: Text, time: Moment { not result.is_too_old(name, time) }

  Network { rules, members: Map.of(stations, station => (station.name, Member(station))) }
}

fn Network.window(self, now: Moment) -> Window { Window.ending_at(now, @rules.window) }

// While none of a station's bearings is held, there's nothing to mix, so the server takes its word
// for its number. That gets the two back in step after either one restarts. The time keeps a late
// datagram from taking the number back.
fn Network.may_renumber(self, name: Str, current: Calibration, time: Moment) -> Bool {
  claim result == (time > current.since and @is_silent(name))

  time > current.since and not @channels.any((_, channel) => channel.tracks.has(name))
}

// This is the only way to read a fix, so none is served with bearings that have left the window.
pub fn Network.fix_at(edit self, frequency: Frequency, now: Moment) -> Fix? {
  claim identical(@members, old @members)
  claim result == @channels.get(frequency)?.fix
  claim if result is some(fix) { has_crossing(fix.lines, @rules.min_crossing) }
  claim if result is some(fix) { fix.fits_its_lines() }

  // Each line is drawn from just the bearings that are now held for its station.
  claim if result is some(fix) {
    every line in fix.lines { @lines_of(line.station, frequency).has(line) }
  }

  // There is a fix if any two lines would give one.
  claim every one: Text, other: Text {
    if has_sufficient_pair(
      @lines_of(one, frequency),
      @lines_of(other, frequency),
      @rules.min_crossing,
    ) {
      result is not none
    }
  }

  // It's chosen from every station's lines, by the rule for strays.
  claim if @channels.get(frequency) is some(channel) {
    obeys_stray_rule(channel.lines(), result, @rules.min_crossing) and every name: Text {
      every line in @lines_of(name, frequency) { channel.lines().has(line) }
    }
  }

  // No held bearing is too old, or in any calibration but the station's current one.
  claim every name: Text {
    every bearing in @held(name, frequency) {
      now.micros() - bearing.time.micros() <= @rules.window.micros()
        and @number_of(name) == bearing.calibration
    }
  }

  // And no bearing that's within the window was dropped.
  claim every name: Text {
    @held(name, frequency) == (old self).held(name, frequency)
      .filter(bearing => Window.ending_at(now, @rules.window).has(bearing.time))
  }

  window = @window(now)
  edit channel = @channels.get(frequency) else return none
  spec before = channel
  channel.expire(window)
  prove every name: Text {
    every bearing in channel.held(name) { before.held(name).has(bearing) }
  }

  prove every name, track in channel.tracks {
    @members.get(name)?.station == track.station and @held(name, frequency) == track.bearings
  }

  prove every name, track in channel.tracks { @lines_of(name, frequency) == track.lines }
  prove every name: Text {
    channel.tracks.has(name) or @lines_of(name, frequency).is_empty()
  }

  channel.fix
}

// Frees the memory and the quota of bearings that have left the window.
pub fn Network.expire(edit self, now: Moment) {
  claim identical(@members, old @members)
  claim every name: Text, frequency: Frequency {
    @held(name, frequency) == (old self).held(name, frequency)
      .filter(bearing => Window.ending_at(now, @rules.window).has(bearing.time))
  }

  window = @window(now)
  for _, edit channel in @channels { channel.expire(window) }
  @channels.retain((_, channel) => not channel.tracks.is_empty())
}
