// Finds the one line, or else the one station, that the others agree without.
import ./angle { Angle }
import ./fit { Agreement }
import ./fix { Fix, agree, agreement_of, fix_from }
import ./line { Line }

// A stray is looked for among at least four lines or stations, since of three, any two that cross
// would agree. The search fits the rest again for each one, which is slow if there are many.
const min_lines_for_stray = 4
const min_stations_for_stray = 4
const max_stations_for_stray = 16

spec fn has_line_from(lines: [Line], station: Str) -> Bool {
  any line in lines { line.station == station }
}

spec fn station_count(lines: [Line]) -> Int {
  claim 0 <= result <= lines.size

  last = lines.last() else return 0
  earlier = lines[..lines.size - 1]
  station_count(earlier) + if has_line_from(earlier, last.station) { 0 } else { 1 }
}

fn stations_of(lines: [Line]) -> Set<Str> {
  claim result.size == station_count(lines)
  claim every station: Str { result.has(station) == has_line_from(lines, station) }

  var stations = Set<Str>()
  stations.reserve(lines.size)
  for at, line in lines {
    invariant stations.size == station_count(lines[..at])
    invariant every station: Str { stations.has(station) == has_line_from(lines[..at], station) }

    stations.add(line.station)
  }

  stations
}

// Whether there are at least 4 lines from at most 16 stations, and they don't agree, though all but
// one do.
pub spec fn has_stray_line(lines: [Line], min_crossing: Angle) -> Bool {
  opaque

  lines.size >= 4
    and station_count(lines) <= 16
    and not agree(lines, min_crossing)
    and any at in 0..lines.size { agree(lines.without(at), min_crossing) }
}

fn all_but(lines: [Line], at: Int) -> List<Line> {
  require 0 <= at < lines.size

  claim result == lines.without(at)

  var rest = copy lines
  _ = rest.remove(at)
  rest
}

// Whether the rest agree without this line, and better than without any other, or else as well as
// without one that comes later, by name and then in the list.
spec fn is_likeliest_stray_line(lines: [Line], at: Int, min_crossing: Angle) -> Bool {
  0 <= at < lines.size
    and agreement_of(lines.without(at), min_crossing) is some(:agreed(least))
    and every other in 0..lines.size {
      if agreement_of(lines.without(other), min_crossing) is some(:agreed(score)) {
        least < score
          or (least == score and (lines[at].station, at) <= (lines[other].station, other))
      }
    }
}

// A line that the rest agree without, and their score. `at` is its place in the list.
data SuspectLine { at: Int, station: Text, score: Int }

fn likeliest_stray_line(lines: [Line], min_crossing: Angle) -> Int? {
  claim (result is not none) == any at in 0..lines.size { agree(lines.without(at), min_crossing) }
  claim if result is some(at) { is_likeliest_stray_line(lines, at, min_crossing) }

  var suspects = List<SuspectLine>()
  for at, line in lines {
    invariant every suspect in suspects {
      0 <= suspect.at < at
        and suspect.station == lines[suspect.at].station
        and agreement_of(lines.without(suspect.at), min_crossing) == :agreed(suspect.score)
    }

    invariant every earlier in 0..at {
      if agree(lines.without(earlier), min_crossing) {
        any suspect in suspects { suspect.at == earlier }
      }
    }

    some(:agreed(score)) = agreement_of(all_but(lines, at), min_crossing) else continue
    suspects.push(SuspectLine { at, station: line.station, score })
  }

  suspects.min_by(suspect => (suspect.score, suspect.station[..], suspect.at))?.at
}

spec fn without_station(lines: [Line], station: Str) -> [Line] {
  lines.filter(line => line.station != station)
}

fn all_but_station(lines: [Line], station: Str) -> List<Line> {
  claim result == without_station(lines, station)

  lines.filter(line => line.station != station)
}

proof fn leaving_out_an_only_line(lines: [Line], station: Str) {
  require lines.count(line => line.station == station) == 1

  claim any at in 0..lines.size { without_station(lines, station) == lines.without(at) }

  at = lines.find_where(line => line.station == station) else return
  before = lines[..at]
  after = lines[at + 1..]
  prove lines == before + [lines[at]] + after
}

// Whether 4 to 16 stations have lines, and those don't agree without any one line, or with them
// all, though they do without one station's.
spec fn has_stray_station(lines: [Line], min_crossing: Angle) -> Bool {
  opaque

  4 <= station_count(lines) <= 16
    and not agree(lines, min_crossing)
    and not has_stray_line(lines, min_crossing)
    and any line in lines { agree(without_station(lines, line.station), min_crossing) }
}

spec fn has_stray(lines: [Line], min_crossing: Angle) -> Bool {
  has_stray_line(lines, min_crossing) or has_stray_station(lines, min_crossing)
}

spec fn agreement_without_station(lines: [Line], station: Str, min_crossing: Angle) -> Agreement? {
  opaque

  agreement_of(without_station(lines, station), min_crossing)
}

// Whether the rest agree without this station, and better than without any other, or else as well
// as without one that comes later by name.
spec fn is_likeliest_stray_station(lines: [Line], station: Text, min_crossing: Angle) -> Bool {
  agreement_without_station(lines, station, min_crossing) is some(:agreed(least))
    and every other in lines {
      if agreement_without_station(lines, other.station, min_crossing) is some(:agreed(score)) {
        least < score or (least == score and station <= other.station)
      }
    }
}

// This is only asked once no single line will do, so it needn't try a station that has just one.
fn try_without_station(lines: [Line], station: Str, min_crossing: Angle) -> Agreement? {
  proved require every at in 0..lines.size { not agree(lines.without(at), min_crossing) }

  spec tried = agreement_without_station(lines, station, min_crossing)
  claim result == tried or (result is none and tried == :disagreed)

  if lines.count(line => line.station == station) == 1 {
    proof leaving_out_an_only_line(lines, station)
    return none
  }

  agreement_of(all_but_station(lines, station), min_crossing)
}

// A station that the rest agree without, and their score.
data SuspectStation { station: Text, score: Int }

fn likeliest_stray_station(lines: [Line], min_crossing: Angle) -> Text? {
  proved require every at in 0..lines.size { not agree(lines.without(at), min_crossing) }

  claim if result is some(station) {
    has_line_from(lines, station) and is_likeliest_stray_station(lines, station, min_crossing)
  } else {
    every line in lines {
      agreement_without_station(lines, line.station, min_crossing) is not some(:agreed(_))
    }
  }

  var suspects = List<SuspectStation>()
  stations = stations_of(lines).keys()
  prove every line in lines { stations.has(line.station) }
  for station in stations {
    invariant every suspect in suspects {
      has_line_from(lines, suspect.station)
        and agreement_without_station(lines, suspect.station, min_crossing)
          == :agreed(suspect.score)
    }

    some(:agreed(score)) = try_without_station(lines, station, min_crossing) else continue
    suspects.push(SuspectStation { station, score })
  }

  prove every line in lines {
    if agreement_without_station(lines, line.station, min_crossing) is some(:agreed(score)) {
      any suspect in suspects { suspect.station == line.station and suspect.score == score }
    }
  }

  suspects.min_by(suspect => (suspect.score, suspect.station[..]))?.station
}

// The rule for strays. A stray line is left out, or else all of a stray station's, and it's the one
// whose rest agree best. With no stray, none is left out if the lines give a fix all together.
pub spec fn obeys_stray_rule(lines: [Line], chosen: Fix?, min_crossing: Angle) -> Bool {
  if has_stray_line(lines, min_crossing) {
    chosen is some(fix) and agree(fix.lines, min_crossing) and any at in 0..lines.size {
      is_likeliest_stray_line(lines, at, min_crossing)
        and chosen == fix_from(lines.without(at), min_crossing)
    }
  } else if has_stray_station(lines, min_crossing) {
    chosen is some(fix) and agree(fix.lines, min_crossing) and any line in lines {
      is_likeliest_stray_station(lines, line.station, min_crossing)
        and fix.lines == without_station(lines, line.station)
    }
  } else {
    fix_from(lines, min_crossing) is none or chosen == fix_from(lines, min_crossing)
  }
}

// A reflection usually spoils one line, but a twisted antenna spoils all of a station's.
pub fn fix_without_stray(lines: [Line], min_crossing: Angle) -> Fix? {
  proved require not agree(lines, min_crossing)

  claim (result is not none) == has_stray(lines, min_crossing)
  claim if result is some(fix) {
    fix_from(fix.lines, min_crossing) == fix
      and fix.agreement is :agreed(_)
      and every line in fix.lines { lines.has(line) }
  }

  claim if result is not none { obeys_stray_rule(lines, result, min_crossing) }

  if lines.size < min_lines_for_stray { return none }
  stations = stations_of(lines).size
  if stations > max_stations_for_stray { return none }
  if likeliest_stray_line(lines, min_crossing) is some(at) {
    return fix_from(all_but(lines, at), min_crossing)
  }

  if stations < min_stations_for_stray { return none }
  fix_from(all_but_station(lines, try likeliest_stray_station(lines, min_crossing)), min_crossing)
}
