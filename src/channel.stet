// Every station's track on one frequency, and the fix that they give.
import ./angle { Angle }
import ./calibration { Bearing, Recalibration }
import ./fix { Fix }
import ./fusion { fuse, has_sufficient_pair }
import ./line { Line }
import ./stations { Station }
import ./stray { obeys_stray_rule }
import ./track { Track, keeps_newest }
import ./window { Window }

pub type Channel {
  pub readonly min_crossing: Angle,
  pub readonly tracks: Map<Text, Track> = Map(),
  pub readonly fix: Fix?,
}
  // The fix is never stale.
  claim @fix == fuse(lines_of(@tracks), @min_crossing)
  claim every name, track in @tracks { track.station.name == name }
  claim every _, track in @tracks { not track.bearings.is_empty() }
  // There is a fix if any two lines would give one.
  claim every _, one in @tracks {
    every _, other in @tracks {
      if has_sufficient_pair(one.lines, other.lines, @min_crossing) { @fix is not none }
    }
  }
  claim obeys_stray_rule(lines_of(@tracks), @fix, @min_crossing)

pub spec fn Channel.held(self, name: Text) -> [Bearing] {
  if @tracks.get(name) is some(track) { track.bearings } else { [] }
}

// Whether the station has a bearing here that was measured before `time`.
pub fn Channel.has_before(self, name: Str, time: Moment) -> Bool {
  claim result == any bearing in @held(name) { bearing.time < time }

  @tracks.get(name)?.bearings.first() is some(oldest) and oldest.time < time
}

pub fn Channel.lines(self) -> List<Line> { lines_of(@tracks) }

// They're sorted so that a fix doesn't depend on which station was heard first. The sort is stable,
// so a mobile station's newest stop stays first.
fn lines_of(tracks: Map<Text, Track>) -> List<Line> {
  claim every line in result {
    tracks.get(line.station) is some(track) and track.lines.has(line)
  }

  claim every _, track in tracks {
    every line in track.lines { result.has(line) }
  }

  require every name, track in tracks { track.station.name == name }

  var lines = List<Line>()
  lines.reserve(tracks.size)
  for _, track in tracks {
    for line in track.lines { lines.push(line) }
  }

  lines.sort_by(line => line.station[..])
  lines
}

pub fn Channel.new(min_crossing: Angle) -> Channel {
  claim result.min_crossing == min_crossing and result.tracks.is_empty()

  tracks = Map<Text, Track>()
  Channel { min_crossing, fix: fuse(lines_of(tracks), min_crossing), tracks }
}

pub fn Channel.add(edit self, station: Station, bearing: Bearing) {
  proved require (bearing.site is not none) == station.is_mobile()
  proved require if @tracks.get(station.name) is some(track) { track.station == station }

  claim @min_crossing == old @min_crossing
  claim every other: Text {
    other == station.name or @held(other) == (old self).held(other)
  }

  claim every held in @held(station.name) {
    held == bearing or (old self).held(station.name).has(held)
  }

  claim keeps_newest((old self).held(station.name), bearing, @held(station.name))
  claim every name, track in @tracks {
    if (old @tracks).get(name) is some(before) {
      track.station == before.station
    } else {
      track.station == station
    }
  }

  @tracks.get_or_insert_by(station.name, () => Track(station)).add(bearing)
  @fix = fuse(lines_of(@tracks), @min_crossing)
}

pub fn Channel.is_within(self, window: Window) -> Bool {
  claim result == every _, track in @tracks {
    every bearing in track.bearings { window.has(bearing.time) }
  }

  @tracks.all((_, track) => track.is_within(window))
}

pub spec fn Channel.keeps_stations_of(self, before: Channel) -> Bool {
  every name, track in @tracks { before.tracks.get(name)?.station == track.station }
}

pub fn Channel.expire(edit self, window: Window) {
  claim @min_crossing == old @min_crossing and @keeps_stations_of(old self)
  claim every name: Text {
    @held(name) == (old self).held(name).filter(bearing => window.has(bearing.time))
  }

  if @is_within(window) { return }
  for _, edit track in @tracks { track.expire(window) }
  @tracks.retain((_, track) => not track.bearings.is_empty())
  @fix = fuse(lines_of(@tracks), @min_crossing)
}

pub spec fn Channel.is_recalibrated_from(
  self,
  before: Channel,
  name: Text,
  recalibration: Recalibration,
) -> Bool {
  @min_crossing == before.min_crossing
    and @keeps_stations_of(before)
    and @held(name) == before.held(name).map(bearing => recalibration.apply_to(bearing))
    and every other: Text { other == name or @held(other) == before.held(other) }
}

pub fn Channel.recalibrate(edit self, name: Str, recalibration: Recalibration) {
  claim @is_recalibrated_from(old self, name, recalibration)

  edit track = @tracks.get(name) else return
  track.recalibrate(recalibration)
  @fix = fuse(lines_of(@tracks), @min_crossing)
}
