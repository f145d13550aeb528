// Directions, in tenths of a degree clockwise from true north.

pub const full_turn = 3600

pub type Angle = Int where 0 <= it < full_turn

// Positive is clockwise.
pub type Correction = Int where -full_turn < it < full_turn

pub fn turn(angle: Angle, correction: Correction) -> Angle {
  claim never panics
  claim result - angle - correction is -3600 | 0 | 3600

  (angle + correction).floor_mod(full_turn)
}

pub proof fn turning_back_restores(angle: Angle, correction: Correction) {
  claim turn(turn(angle, correction), -correction) == angle
}

expect turn(3599, 1) == 0 and turn(0, -1) == 3599 and turn(900, 25) == 925

pub fn to_radians(tenths: Int) -> F64 { (F64(tenths) / 10.0).to_radians() }

// Rounds to the nearest tenth of a degree.
pub fn from_radians(radians: F64) -> Angle {
  tenths = (radians.to_degrees() * 10.0).round().to_int() else panic("an angle is a finite number")
  tenths.floor_mod(full_turn)
}
