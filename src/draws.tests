// Random numbers that several tests draw.
import random { Rng }

// In degrees.
pub fn any_direction(edit rng: Rng) -> F64 { 360.0 * rng.float() }

pub fn normal_deviate(edit rng: Rng) -> F64 {
  (-2.0 * (1.0 - rng.float()).ln()).sqrt() * any_direction(edit rng).to_radians().cos()
}
