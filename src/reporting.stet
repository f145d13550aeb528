// Which bearings are accepted, within each station's quota of frequencies.
part of network

// Each station has its own quota, so that one which goes wrong can't crowd out the others.
const max_frequencies_per_station = 256

// How a bearing reads in its station's current calibration: as it came, or turned by the one
// recalibration that overtook it.
spec fn Network.reading_of(self, name: Text, bearing: Bearing) -> Bearing? {
  Calibration { number, since, correction } = (try @members.get(name)).calibration
  if bearing.calibration == number { return bearing }
  if bearing.calibration + 1 != number or bearing.time > since { return none }
  Bearing { ..bearing, angle: angle.turn(bearing.angle, try correction), calibration: number }
}

spec fn Network.is_timely(self, time: Moment, now: Moment) -> Bool {
  -2_000_000 <= now.micros() - time.micros() <= @rules.window.micros()
}

spec fn Network.is_within_quota(self, name: Text, frequency: Frequency) -> Bool {
  opaque

  not @held(name, frequency).is_empty()
    or @channels.count((_, channel) => not channel.held(name).is_empty()) < 256
}

fn Network.frequency_count(self, name: Str) -> Int {
  @channels.count((_, channel) => channel.tracks.has(name))
}

fn Network.has_room(self, name: Str, frequency: Frequency) -> Bool {
  claim result == @is_within_quota(name, frequency)

  prove every _, channel in @channels {
    channel.tracks.has(name) == not channel.held(name).is_empty()
  }

  (@channels.get(frequency) is some(channel) and channel.tracks.has(name))
    or @frequency_count(name) < max_frequencies_per_station
}

pub fn Network.report(edit self, name: Str, frequency: Frequency, bearing: Bearing, now: Moment)
    fails Refusal {
  spec reading = (old self).reading_of(name, bearing)
  spec is_located = bearing.site is some(site) and (site.latitude != 0 or site.longitude != 0)

  // A bearing is accepted just when it's a listed station's, has a position other than 0, 0 if that
  // station is mobile and otherwise none, and is in time, within the station's quota, and either in
  // a calibration that the server can read, or the news of another one.
  claim succeeds
    == ((old @members).get(name) is some(member)
      and (if member.station.is_mobile() { is_located } else { bearing.site is none })
      and (old self).is_timely(bearing.time, now)
      and (old self).is_within_quota(name, frequency)
      and (reading is not none
        or ((old self).is_silent(name) and bearing.time > member.calibration.since)))

  // A listed station's missing or unwanted position is the first reason to refuse it.
  claim if (old @members).get(name) is some(member) {
    (fails :needs_position) == (member.station.is_mobile() and not is_located)
      and (fails :not_mobile) == (not member.station.is_mobile() and bearing.site is not none)
  }

  claim if fails { identical(self, old self) }

  // It's held with the station's others on that frequency, up to the newest 600.
  claim if succeeds {
    keeps_newest((old self).held(name, frequency), reading else bearing, @held(name, frequency))
  }

  // A report changes at most its own station's bearings on its own frequency.
  claim every other: Text, elsewhere: Frequency {
    (succeeds and other == name and elsewhere == frequency)
      or @held(other, elsewhere) == (old self).held(other, elsewhere)
  }

  claim @has_other_members_of(old self, name)
  claim if fails or reading is not none { identical(@members, old @members) }
  claim @correction_of(name) is none or @correction_of(name) == (old self).correction_of(name)
  claim @accepted_from(name) == (old self).accepted_from(name)

  // If the number is taken from it, any earlier time becomes too old for a recalibration.
  claim every time: Moment {
    @is_too_old(name, time)
      == ((old self).is_too_old(name, time)
        or (succeeds and reading is none and time < bearing.time))
  }

  // What's added is the bearing as it came, or turned by the one recalibration that it missed.
  claim every held in @held(name, frequency) {
    (old self).held(name, frequency).has(held)
      or held == bearing
      or (bearing.calibration == held.calibration - 1
        and held.time == bearing.time
        and held.site == bearing.site
        and (old self).correction_of(name) is some(correction)
        and held.angle == angle.turn(bearing.angle, correction))
  }

  station = (@members.get(name) else fail :not_a_station).station
  if station.is_mobile() and not bearing.has_position() { fail :needs_position }
  if not station.is_mobile() and bearing.site is not none { fail :not_mobile }

  window = @window(now)
  if bearing.time < window.earliest { fail :too_old }
  if bearing.time > window.latest { fail :in_the_future }
  if not @has_room(name, frequency) { fail :too_many_frequencies }

  calibration = @members[name].calibration
  converted = calibration.convert(bearing) else {
    if not @may_renumber(name, calibration, bearing.time) {
      fail :wrong_calibration(calibration.number)
    }

    @members[name].take_number_from(bearing)
    bearing
  }

  @channels.get_or_insert_by(frequency, () => Channel(@rules.min_crossing)).add(station, converted)
}
