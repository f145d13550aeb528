// Directions, in tenths of a degree clockwise from true north.

pub const full_turn = 3600

pub type Angle = Int where 0 <= it < full_turn

pub fn to_radians(tenths: Int) -> F64 { (F64(tenths) / 10.0).to_radians() }

// Rounds to the nearest tenth of a degree.
pub fn from_radians(radians: F64) -> Angle {
  tenths = (radians.to_degrees() * 10.0).round().to_int() else panic("an angle is a finite number")
  tenths.floor_mod(full_turn)
}
