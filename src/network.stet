// The stations, and the bearings and the fix on each frequency.
import ./angle { Angle, Correction }
import ./calibration { Bearing, Calibration, NewNumber, Number, Proposal, Recalibration }
import ./channel { Channel }
import ./fix {
  Fix, Line, agree, any_give_a_fix, fix_from, has_crossing, has_lone_stray, has_stray,
  has_stray_station, without_station,
}
import ./member { Member, first_number_in, including }
import ./sphere { Position }
import ./stations { Station }
import ./track { keeps_newest, lines_from, max_bearings }
import ./window { Window }

// Each station has its own quota, so that one which goes wrong can't crowd out the others.
const max_frequencies_per_station = 256

pub type Frequency = Int where it > 0  // in hertz

pub data Rules { window: Duration, min_crossing: Angle } where window > 0s

pub type Refusal =
  | not_a_station
  | needs_position
  | not_mobile
  | too_old
  | in_the_future
  | too_many_frequencies
  | already_applied
  | wrong_calibration(current: Number)

pub data Change { frequency: Frequency, before: Fix?, after: Fix? }

// What came of a recalibration that was accepted, and the number that it was accepted under.
pub data Outcome { number: NewNumber, effect: Effect }

pub type Effect = applied(List<Change>) | repeated

pub type Network {
  rules: Rules,
  members: Map<Text, Member>,
  channels: Map<Frequency, Channel> = Map(),
}
  // All of a station's bearings, on every frequency, are in the same calibration.
  claim every _, channel in @channels {
    every name: Text {
      every bearing in channel.held(name) {
        @members.get(name) is some(member) and bearing.calibration == member.calibration.number
      }
    }
  }
  // None is from 0, 0, which is what a GPS receiver gives until it has a lock.
  claim every _, channel in @channels {
    every name: Text {
      every bearing in channel.held(name) { bearing.site != Position { latitude: 0, longitude: 0 } }
    }
  }
  claim every _, channel in @channels { channel.min_crossing == @rules.min_crossing }
  claim every name, member in @members { member.station.name == name }
  // Each track has its station's entry in the operator's list.
  claim every _, channel in @channels {
    every name, track in channel.tracks { @members.get(name)?.station == track.station }
  }

spec fn Network.held(self, name: Text, frequency: Frequency) -> [Bearing] {
  if @channels.get(frequency) is some(channel) { channel.held(name) } else { [] }
}

// The lines that a listed station's held bearings add up to.
spec fn Network.lines_of(self, name: Text, frequency: Frequency) -> [Line] {
  member = @members.get(name) else return []
  lines_from(member.station, @held(name, frequency))
}

spec fn Network.number_of(self, name: Text) -> Number? { @members.get(name)?.calibration.number }

// The correction that led to a station's current calibration, if it's known.
spec fn Network.correction_of(self, name: Text) -> Correction? {
  (try @members.get(name)).calibration.correction
}

// Every recalibration that has been accepted from a station since the server started.
spec fn Network.accepted_from(self, name: Text) -> [Recalibration] {
  if @members.get(name) is some(member) { member.accepted } else { [] }
}

// Whether a recalibration that's in turn would be too old, if it had this time.
spec fn Network.is_too_old(self, name: Text, time: Moment) -> Bool {
  @members.get(name) is some(member) and member.is_too_old(time)
}

// How a bearing reads in its station's current calibration: as it came, or turned by the one
// recalibration that overtook it.
spec fn Network.reading_of(self, name: Text, bearing: Bearing) -> Bearing? {
  Calibration { number, since, correction } = (try @members.get(name)).calibration
  if bearing.calibration == number { return bearing }
  if bearing.calibration + 1 != number or bearing.time > since { return none }
  Bearing { ..bearing, angle: angle.turn(bearing.angle, try correction), calibration: number }
}

spec fn Network.is_timely(self, time: Moment, now: Moment) -> Bool {
  -2_000_000 <= now.micros() - time.micros() <= @rules.window.micros()
}

spec fn Network.is_within_quota(self, name: Text, frequency: Frequency) -> Bool {
  opaque

  not @held(name, frequency).is_empty()
    or @channels.count((_, channel) => not channel.held(name).is_empty()) < 256
}

spec fn Network.is_silent(self, name: Text) -> Bool {
  every _, channel in @channels { channel.held(name).is_empty() }
}

// Whether every other station has the same place and calibration as before.
spec fn Network.has_other_members_of(self, before: Network, name: Text) -> Bool {
  every other: Text {
    other == name or @members.get(other) == before.members.get(other)
  }
}

pub fn Network.new(stations: [Station], rules: Rules) -> Network {
  claim every name: Text, time: Moment { not result.is_too_old(name, time) }

  Network { rules, members: Map.of(stations, station => (station.name, Member(station))) }
}

fn Network.window(self, now: Moment) -> Window { Window.ending_at(now, @rules.window) }

fn Network.frequency_count(self, name: Str) -> Int {
  @channels.count((_, channel) => channel.tracks.has(name))
}

fn Network.has_room(self, name: Str, frequency: Frequency) -> Bool {
  claim result == @is_within_quota(name, frequency)

  prove every _, channel in @channels {
    channel.tracks.has(name) == not channel.held(name).is_empty()
  }

  (@channels.get(frequency) is some(channel) and channel.tracks.has(name))
    or @frequency_count(name) < max_frequencies_per_station
}

// While none of a station's bearings is held, there's nothing to mix, so the server takes its word
// for its number. That gets the two back in step after either one restarts. The time keeps a late
// datagram from taking the number back.
fn Network.may_renumber(self, name: Str, current: Calibration, time: Moment) -> Bool {
  claim result == (time > current.since and @is_silent(name))

  time > current.since and not @channels.any((_, channel) => channel.tracks.has(name))
}

pub fn Network.report(edit self, name: Str, frequency: Frequency, bearing: Bearing, now: Moment)
    fails Refusal {
  spec reading = (old self).reading_of(name, bearing)
  spec is_located = bearing.site is some(site) and (site.latitude != 0 or site.longitude != 0)

  // A bearing is accepted just when it's a listed station's, has a position other than 0, 0 if that
  // station is mobile and otherwise none, and is in time, within the station's quota, and either in
  // a calibration that the server can read, or the news of another one.
  claim succeeds
    == ((old @members).get(name) is some(member)
      and (if member.station.is_mobile() { is_located } else { bearing.site is none })
      and (old self).is_timely(bearing.time, now)
      and (old self).is_within_quota(name, frequency)
      and (reading is not none
        or ((old self).is_silent(name) and bearing.time > member.calibration.since)))

  // A listed station's missing or unwanted position is the first reason to refuse it.
  claim if (old @members).get(name) is some(member) {
    (fails :needs_position) == (member.station.is_mobile() and not is_located)
      and (fails :not_mobile) == (not member.station.is_mobile() and bearing.site is not none)
  }

  claim if fails { identical(self, old self) }

  // It's held with the station's others on that frequency, up to the newest 600.
  claim if succeeds {
    keeps_newest((old self).held(name, frequency), reading else bearing, @held(name, frequency))
  }

  // A report changes at most its own station's bearings on its own frequency.
  claim every other: Text, elsewhere: Frequency {
    (succeeds and other == name and elsewhere == frequency)
      or @held(other, elsewhere) == (old self).held(other, elsewhere)
  }

  claim @has_other_members_of(old self, name)
  claim if fails or reading is not none { identical(@members, old @members) }
  claim @correction_of(name) is none or @correction_of(name) == (old self).correction_of(name)
  claim @accepted_from(name) == (old self).accepted_from(name)

  // If the number is taken from it, any earlier time becomes too old for a recalibration.
  claim every time: Moment {
    @is_too_old(name, time)
      == ((old self).is_too_old(name, time)
        or (succeeds and reading is none and time < bearing.time))
  }

  // A bearing that's accepted is held, unless its track was full.
  claim if succeeds and (old self).held(name, frequency).size < max_bearings {
    any held in @held(name, frequency) { held.time == bearing.time }
  }

  // What's added is the bearing as it came, or turned by the one recalibration that it missed.
  claim every held in @held(name, frequency) {
    (old self).held(name, frequency).has(held)
      or held == bearing
      or (bearing.calibration == held.calibration - 1
        and held.time == bearing.time
        and held.site == bearing.site
        and (old self).correction_of(name) is some(correction)
        and held.angle == angle.turn(bearing.angle, correction))
  }

  station = (@members.get(name) else fail :not_a_station).station
  if station.is_mobile() and not bearing.has_position() { fail :needs_position }
  if not station.is_mobile() and bearing.site is not none { fail :not_mobile }

  window = @window(now)
  if bearing.time < window.earliest { fail :too_old }
  if bearing.time > window.latest { fail :in_the_future }
  if not @has_room(name, frequency) { fail :too_many_frequencies }

  calibration = @members[name].calibration
  converted = calibration.convert(bearing) else {
    if not @may_renumber(name, calibration, bearing.time) {
      fail :wrong_calibration(calibration.number)
    }

    @members[name].take_number_from(bearing)
    bearing
  }

  @channels.get_or_insert_by(frequency, () => Channel(@rules.min_crossing)).add(station, converted)
}

// A new recalibration turns its station's held bearings if it's in turn. Out of turn, it's only
// accepted if none needs turning.
type Verdict = new_in_turn | new_out_of_turn | repeat

// Decides whether a recalibration is new, a repeat or refused, and which number it has.
fn Network.judge(self, name: Str, proposal: Proposal, now: Moment) -> (Verdict, NewNumber)
    fails Refusal {
  member = @members.get(name) else fail :not_a_station
  current = member.calibration
  if proposal.time > @window(now).latest { fail :in_the_future }

  // It's in turn if it has the number after its station's, or says `next` to be given that number.
  number = proposal.number else current.number + 1
  if number == current.number + 1 {
    if member.is_too_old(proposal.time) { fail :too_old }
    if member.first_number_of(proposal.time, proposal.correction) is some(first) {
      // Under a new number it would turn the bearings again. Only a `next` can be told its old one.
      if proposal.number is not none { fail :already_applied }
      return (:repeat, first)
    }

    return (:new_in_turn, NewNumber.of(number) else fail :wrong_calibration(current.number))
  }

  recalibration = proposal.with_number(number)
  if current == recalibration.new_calibration() { return (:repeat, number) }
  if @was_overtaken(name, current, recalibration) {
    return (if member.may_be_repeat(recalibration) { :repeat } else { :new_out_of_turn }, number)
  }

  // It may skip numbers, but never lowers one, since an old one may be sent again with a new time.
  if number > current.number and @may_renumber(name, current, proposal.time) {
    return (:new_out_of_turn, number)
  }

  fail :wrong_calibration(current.number)
}

// Whether the server took this number from bearings that merely overtook its recalibration, and so
// hasn't been told the correction. If one is older than the recalibration, the station has lost
// count and is using the number again.
fn Network.was_overtaken(self, name: Str, current: Calibration, late: Recalibration) -> Bool {
  late.number == current.number
    and current.correction is none
    and @channels.all((_, channel) => not channel.has_before(name, late.time))
}

// Turns all of a station's bearings, and works out again every fix that they had a part in.
pub fn Network.recalibrate(edit self, name: Str, proposal: Proposal, now: Moment) -> Outcome
    fails Refusal {
  spec accepted = (old self).accepted_from(name)
  spec first = first_number_in(accepted, proposal.time, proposal.correction)
  spec is_in_turn = proposal.number is none
    or (proposal.number is some(number) and (old self).number_of(name) == number - 1)

  spec led_to_current = proposal.number is some(number)
    and (old @members).get(name)?.calibration == proposal.with_number(number).new_calibration()

  spec is_new_in_turn = succeeds and is_in_turn and first is none

  // One that's in turn, or says `next`, is refused for just these reasons, in this order. The first
  // two hold for any number.
  claim if not (old @members).has(name) {
    fails :not_a_station
  } else if proposal.time.micros() - now.micros() > 2_000_000 {
    fails :in_the_future
  } else if not is_in_turn {
    succeeds or not led_to_current
  } else if (old self).is_too_old(name, proposal.time) {
    fails :too_old
  } else if first is not none and proposal.number is not none {
    fails :already_applied
  } else if first is none and (old self).number_of(name) == 4_294_967_295 {
    fails :wrong_calibration(4_294_967_295)
  } else {
    succeeds
  }

  claim if fails :already_applied { is_in_turn }
  claim if fails { identical(self, old self) }
  claim @has_other_members_of(old self, name)

  // The station is then in the number that it gave. Its correction is kept, unless it came out of
  // turn and can't be told from a repeat.
  claim if succeeds and proposal.number is some(number) {
    result.number == number
      and @number_of(name) == number
      and (@correction_of(name) == proposal.correction
        or (not is_in_turn and (old @members)[name].may_be_repeat(proposal.with_number(number))))
  }

  // A new one in turn leads to the number after the station's, and is told that number.
  claim if is_new_in_turn {
    (old self).number_of(name) == result.number - 1
      and result.effect is :applied(_)
      and @members.get(name)?.calibration == Calibration {
        number: result.number,
        since: proposal.time,
        correction: proposal.correction,
      }
  }

  // A repeat of a `next` is told the number that it was first accepted under.
  claim if succeeds and proposal.number is none and first is some(number) {
    result.number == number and result.effect is :repeated
  }

  // A new one in turn turns each of the station's bearings. No other call turns any, and nobody
  // else's change.
  claim every other: Text, frequency: Frequency {
    @held(other, frequency)
      == if is_new_in_turn and other == name {
        (old self).held(other, frequency)
          .map(bearing => proposal.with_number(result.number).apply_to(bearing))
      } else {
        (old self).held(other, frequency)
      }
  }

  // Whatever its number, a new one is never accepted with a bearing from before it left unturned.
  claim if succeeds and proposal.number is some(number) and not led_to_current {
    every frequency: Frequency {
      every at, bearing in (old self).held(name, frequency) {
        bearing.time >= proposal.time
          or @held(name, frequency).get(at) == proposal.with_number(number).apply_to(bearing)
      }
    }
  }

  // Once it's accepted, it's on record, and any earlier time is too old.
  claim if succeeds {
    @accepted_from(name) == including(accepted, proposal.with_number(result.number))
  }

  claim every time: Moment {
    @is_too_old(name, time)
      == ((old self).is_too_old(name, time) or (succeeds and time < proposal.time))
  }

  // However late a repeat comes, with its number or as a `next`, it changes nothing. Under any
  // other number, the same time and correction turn no held bearing.
  claim every earlier in accepted {
    if earlier.time == proposal.time and earlier.correction == proposal.correction {
      if proposal.number is none or proposal.number == earlier.number {
        identical(self, old self)
      } else {
        identical(@channels, old @channels)
      }
    }
  }

  (verdict, number) = @judge(name, proposal, now)
  recalibration = proposal.with_number(number)
  changes = match verdict {
    :new_in_turn => recalibrate_all(edit @channels, name, recalibration)
    :new_out_of_turn => []
    :repeat => {
      @members[name].accept_repeat(recalibration)
      return Outcome { number, effect: :repeated }
    }
  }

  prove every _, channel in @channels {
    every other, track in channel.tracks { @members.get(other)?.station == track.station }
  }

  @members[name].accept_new(recalibration)
  Outcome { number, effect: :applied(changes) }
}

fn recalibrate_all(
  edit channels: Map<Frequency, Channel>,
  name: Str,
  recalibration: Recalibration,
) -> List<Change> {
  claim every frequency: Frequency { channels.has(frequency) == (old channels).has(frequency) }
  claim every frequency, channel in channels {
    channel.is_recalibrated_from((old channels)[frequency], name, recalibration)
  }

  var changes = List<Change>()
  for frequency, edit channel in channels {
    invariant every key, value in channels {
      if _rest.has(key) {
        identical(value, (old channels)[key])
      } else {
        value.is_recalibrated_from((old channels)[key], name, recalibration)
      }
    }

    if not channel.tracks.has(name) { continue }
    before = channel.fix
    channel.recalibrate(name, recalibration)
    if channel.fix != before {
      changes.push(Change { frequency, before, after: channel.fix })
    }
  }

  changes
}

// This is the only way to read a fix, so none is served with bearings that have left the window.
pub fn Network.fix_at(edit self, frequency: Frequency, now: Moment) -> Fix? {
  claim identical(@members, old @members)
  claim result == @channels.get(frequency)?.fix
  claim if result is some(fix) { has_crossing(fix.lines, @rules.min_crossing) }
  claim if result is some(fix) { fix.fits_its_lines() }

  // Each line is drawn from just the bearings that are now held for its station.
  claim if result is some(fix) {
    every line in fix.lines { @lines_of(line.station, frequency).has(line) }
  }

  // There is a fix if any two lines would give one.
  claim every one: Text, other: Text {
    if any_give_a_fix(@lines_of(one, frequency), @lines_of(other, frequency), @rules.min_crossing) {
      result is not none
    }
  }

  // It uses every station's line, if they give a fix together and there's no stray.
  claim if @channels.get(frequency) is some(channel)
      and not has_stray(channel.lines(), @rules.min_crossing)
      and fix_from(channel.lines(), @rules.min_crossing) is some(fix) {
    result == fix and every name: Text {
      every line in @lines_of(name, frequency) { fix.lines.has(line) }
    }
  }

  // If a line is one, it comes from lines that agree, and lacks only one of them.
  claim if @channels.get(frequency) is some(channel)
      and has_lone_stray(channel.lines(), @rules.min_crossing) {
    result is some(fix)
      and agree(fix.lines, @rules.min_crossing)
      and fix.lines.size >= channel.lines().size - 1
  }

  // If a station is one, it comes from lines that agree, and lacks only that station's.
  claim if @channels.get(frequency) is some(channel)
      and has_stray_station(channel.lines(), @rules.min_crossing) {
    result is some(fix) and agree(fix.lines, @rules.min_crossing) and any line in channel.lines() {
      fix.lines == without_station(channel.lines(), line.station)
    }
  }

  // No held bearing is too old, or in any calibration but the station's current one.
  claim every name: Text {
    every bearing in @held(name, frequency) {
      now.micros() - bearing.time.micros() <= @rules.window.micros()
        and @number_of(name) == bearing.calibration
    }
  }

  // And no bearing that's within the window was dropped.
  claim every name: Text {
    @held(name, frequency) == (old self).held(name, frequency)
      .filter(bearing => Window.ending_at(now, @rules.window).has(bearing.time))
  }

  window = @window(now)
  edit channel = @channels.get(frequency) else return none
  spec before = channel
  channel.expire(window)
  prove every name: Text {
    every bearing in channel.held(name) { before.held(name).has(bearing) }
  }

  prove every name, track in channel.tracks {
    @members.get(name)?.station == track.station and @held(name, frequency) == track.bearings
  }

  prove every name, track in channel.tracks { @lines_of(name, frequency) == track.lines }
  prove every name: Text {
    channel.tracks.has(name) or @lines_of(name, frequency).is_empty()
  }

  channel.fix
}

// Frees the memory and the quota of bearings that have left the window.
pub fn Network.expire(edit self, now: Moment) {
  claim identical(@members, old @members)
  claim every name: Text, frequency: Frequency {
    @held(name, frequency) == (old self).held(name, frequency)
      .filter(bearing => Window.ending_at(now, @rules.window).has(bearing.time))
  }

  window = @window(now)
  for _, edit channel in @channels { channel.expire(window) }
  @channels.retain((_, channel) => not channel.tracks.is_empty())
}
