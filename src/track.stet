// One station's recent bearings on one frequency, and the lines that they add up to.
import ./angle { full_turn }
import ./calibration { Bearing, Recalibration, is_oldest_first }
import ./line { Line }
import ./sphere { Position }
import ./stations { Station }
import ./stop { Stop, stops_of }
import ./window { Window }

const max_bearings = 600

// The length of the mean of the bearings' unit vectors: 1 if they all agree, and 0 if they cancel
// out. Below this they're scattered by over 67 degrees, and their mean is mostly chance.
const min_agreement = 0.5

pub type Track {
  pub readonly station: Station,
  pub readonly bearings: List<Bearing> = [],
  pub readonly lines: List<Line> = [],
}
  claim every bearing in @bearings { (bearing.site is not none) == @station.is_mobile() }
  claim @lines == lines_from(@station, @bearings)
  claim @bearings.size <= max_bearings
  claim is_oldest_first(@bearings)

// A fixed station has at most one line, and a mobile one has one for each stop, newest first.
pub fn lines_from(station: Station, bearings: [Bearing]) -> List<Line> {
  proved require if station.is_mobile() {
    every bearing in bearings { bearing.site is not none }
  }

  claim every line in result { line.station == station.name and not bearings.is_empty() }

  site = station.site else return stop_lines(station, stops_of(bearings))
  if mean_line(station, site, bearings) is some(line) { [line] } else { [] }
}

fn stop_lines(station: Station, stops: [Stop]) -> List<Line> {
  claim result.size <= stops.size
  claim every line in result {
    any stop in stops { line.site == stop.site and stop_line(station, stop) == line }
  }

  stops.filter_map(stop => stop_line(station, stop))
}

// The bearings go in oldest first, as a fixed station's do, so that their mean is rounded alike.
fn stop_line(station: Station, stop: Stop) -> Line? {
  claim if result is some(line) { line.station == station.name and line.site == stop.site }

  mean_line(station, stop.site, stop.bearings.reversed())
}

// A station gets one line from each place, so that it can't outvote the others by reporting more
// often, and so that its scatter can't pass for a wide crossing.
fn mean_line(station: Station, site: Position, bearings: [Bearing]) -> Line? {
  claim if result is some(line) {
    line.station == station.name and line.site == site and not bearings.is_empty()
  }

  // Measuring from one of the bearings makes the mean turn exactly as they do, rounding and all.
  reference = (try bearings.last()).angle
  var ahead = 0.0, rightward = 0.0
  for bearing in bearings {
    offset = angle.to_radians((bearing.angle - reference).floor_mod(full_turn))
    ahead += offset.cos()
    rightward += offset.sin()
  }

  agreement = ahead.hypot(rightward) / F64(bearings.size)
  if agreement < min_agreement { return none }

  // Much of a station's error is the same in each bearing, so more of them don't shrink it.
  scatter = (-2.0 * min(agreement, 1.0).ln()).sqrt()
  Line {
    station: station.name,
    site,
    angle: angle.turn(reference, angle.from_radians(rightward.atan2(ahead))),
    error: angle.from_radians(scatter.hypot(angle.to_radians(station.accuracy))),
    is_mobile: station.is_mobile(),
  }
}

// A station's lines depend on which bearings are held, and not on the order in which they came.
pub proof fn arrival_order_is_ignored(one: Track, other: Track) {
  require one.station == other.station
  require every bearing: Bearing { one.bearings.has(bearing) == other.bearings.has(bearing) }

  claim one.bearings == other.bearings and one.lines == other.lines

  same_members_sorted(one.bearings, other.bearings, (a, b) => a.time < b.time)
}

pub fn Track.new(take station: Station) -> Track { Track { station } }

// Whether `after` has the new bearing, and each one from before that it didn't replace. The only
// excuse for lacking one is to be full of newer ones.
pub spec fn keeps_newest(before: [Bearing], added: Bearing, after: [Bearing]) -> Bool {
  (after.has(added) or is_full_after(after, added.time)) and every held in before {
    held.time == added.time or after.has(held) or is_full_after(after, held.time)
  }
}

spec fn is_full_after(bearings: [Bearing], time: Moment) -> Bool {
  bearings.size == 600 and every bearing in bearings { bearing.time > time }
}

// A bearing replaces one with the same time, so a repeated datagram counts once. A full track drops
// its oldest.
pub fn Track.add(edit self, bearing: Bearing) {
  proved require (bearing.site is not none) == @station.is_mobile()

  claim @station == old @station
  claim every held in @bearings { held == bearing or (old @bearings).has(held) }
  claim keeps_newest(old @bearings, bearing, @bearings)

  at = @bearings.find_where(held => held.time >= bearing.time) else @bearings.size
  if at < @bearings.size and @bearings[at].time == bearing.time {
    @bearings[at] = bearing
  } else {
    @bearings.insert(at, bearing)
  }

  if @bearings.size > max_bearings { _ = @bearings.remove(0) }
  @lines = lines_from(@station, @bearings)
}

pub fn Track.is_within(self, window: Window) -> Bool {
  claim result == every bearing in @bearings { window.has(bearing.time) }

  @bearings.is_empty()
    or (window.has(@bearings[0].time) and window.has(@bearings[@bearings.size - 1].time))
}

pub fn Track.expire(edit self, window: Window) {
  claim @station == old @station
  claim @bearings == (old @bearings).filter(bearing => window.has(bearing.time))

  if @is_within(window) { return }
  @bearings.retain(bearing => window.has(bearing.time))
  @lines = lines_from(@station, @bearings)
}

pub fn Track.recalibrate(edit self, recalibration: Recalibration) {
  claim @station == old @station
  claim @bearings == (old @bearings).map(bearing => recalibration.apply_to(bearing))

  @bearings = @bearings.map(bearing => recalibration.apply_to(bearing))
  @lines = lines_from(@station, @bearings)
}
