// What a recalibration does to a bearing.
//
// A station numbers its recalibrations from 1, and marks each bearing with the number of the last
// one before it. So the server can tell which side of a recalibration a bearing is on, however
// their datagrams were lost, repeated or reordered.
import ./angle { Angle, Correction }

pub type Number = Int where 0 <= it < 1 << 32

pub data Bearing { time: Moment, angle: Angle, calibration: Number }

pub data Recalibration { number: Number, time: Moment, correction: Correction } where number > 0

pub fn Recalibration.apply_to(self, bearing: Bearing) -> Bearing {
  claim result.angle == angle.turn(bearing.angle, @correction)
  claim result.calibration == @number and result.time == bearing.time

  Bearing { ..bearing, angle: angle.turn(bearing.angle, @correction), calibration: @number }
}
