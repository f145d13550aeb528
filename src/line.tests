// Lines for other tests. west, south and east are a tenth of a degree from 0°N 0°E.

pub fn line(station: Str, latitude: F64, longitude: F64, angle: Angle) -> Line {
  Line { station, site: Position.from_degrees(latitude, longitude), angle, error: 20 }
}

pub fn west(angle: Angle) -> Line { line("west", 0.0, -0.1, angle) }

pub fn south(angle: Angle) -> Line { line("south", -0.1, 0.0, angle) }

pub fn east(angle: Angle) -> Line { line("east", 0.0, 0.1, angle) }
