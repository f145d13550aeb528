// Directions, in tenths of a degree clockwise from true north.

pub const full_turn = 3600

pub type Angle = Int where 0 <= it < full_turn
