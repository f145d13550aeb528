// What a recalibration does to a bearing.
//
// A station numbers its recalibrations from 1, and marks each bearing with the number of the last
// one before it. So the server can tell which side of a recalibration a bearing is on, however
// their datagrams were lost, repeated or reordered.
import ./angle { Angle, Correction }
import ./sphere { Position }

pub type Number = Int where 0 <= it < 1 << 32
pub type NewNumber = Number where it > 0  // No recalibration leads to 0.

// `site` is where a mobile station took the bearing. A fixed station's bearings have none.
pub data Bearing { time: Moment, angle: Angle, calibration: Number, site: Position? = none }

// A GPS receiver gives 0, 0 until it has a lock.
pub fn Bearing.has_position(self) -> Bool {
  @site is some(site) and site != Position { latitude: 0, longitude: 0 }
}

pub spec fn is_oldest_first(bearings: [Bearing]) -> Bool {
  every later in 0..bearings.size {
    every earlier in 0..later { bearings[earlier].time < bearings[later].time }
  }
}

pub data Recalibration { number: NewNumber, time: Moment, correction: Correction }

// A recalibration as a station sends it. It has no number if the station says `next`.
pub data Proposal { number: NewNumber?, time: Moment, correction: Correction }

pub fn Proposal.with_number(self, number: NewNumber) -> Recalibration {
  claim result.number == number and result.time == @time and result.correction == @correction

  Recalibration { number, time: @time, correction: @correction }
}

pub fn Recalibration.apply_to(self, bearing: Bearing) -> Bearing {
  claim result.angle == angle.turn(bearing.angle, @correction)
  claim result.calibration == @number and result.time == bearing.time
  claim result.site == bearing.site

  Bearing { ..bearing, angle: angle.turn(bearing.angle, @correction), calibration: @number }
}

// The calibration that all of a station's held bearings are in. `correction` is what led to it from
// the one before, if the server has been told.
pub data Calibration {
  number: Number = 0,
  since: Moment = Moment.epoch(),
  correction: Correction? = none,
}

pub fn Recalibration.new_calibration(self) -> Calibration {
  Calibration { number: @number, since: @time, correction: @correction }
}

// Returns the bearing as it reads in this calibration, or none if there's no telling. One that the
// latest recalibration overtook is turned, as it would have been had it arrived in time.
pub fn Calibration.convert(self, bearing: Bearing) -> Bearing? {
  claim if result is some(converted) { converted.calibration == @number }

  if bearing.calibration == @number { return bearing }

  // A bearing with the previous number but a later time is from a station that has lost count.
  if bearing.calibration != @number - 1 or bearing.time > @since { return none }
  Recalibration { number: @number, time: @since, correction: try @correction }.apply_to(bearing)
}
