// What the server remembers of one station's calibrations.
import ./angle { Correction }
import ./calibration { Bearing, Calibration, NewNumber, Recalibration }
import ./stations { Station }

// The recalibrations that have taken effect with the latest time, which several may share. A repeat
// of an earlier one can be told by its time alone. `first_numbers` has the number that each
// correction first led to.
type Latest {
  time: Moment,
  last_number: NewNumber,
  first_numbers: Map<Correction, NewNumber> = Map(),
}

fn Latest.add(edit self, recalibration: Recalibration) {
  if recalibration.time != @time { @first_numbers.clear() }
  @time = recalibration.time
  @last_number = recalibration.number
  _ = @first_numbers.get_or_insert(recalibration.correction, recalibration.number)
}

// A station's number can fall when it restarts, so it takes times to tell a late datagram from a
// new one. There are three, and each is at least as late as the one before:
// - `latest.time` tells a repeat. Only a recalibration sets it.
// - `calibration.since` tells which side of the last change a bearing is on. A bearing sets it if
//   the number is taken from it, and the recalibration that it overtook may then set it back.
// - `too_old_before` is the latest time that `since` has been set to, so it never goes back.
pub type Member {
  pub readonly station: Station,
  pub readonly calibration: Calibration = Calibration {},
  latest: Latest? = none,
  too_old_before: Moment? = none,
  pub readonly accepted: ProofOnly<List<Recalibration>> = proof_only([]),
}
  claim every earlier in @accepted { @may_be_repeat(earlier) }
  claim @calibration.correction is none or @is_from_latest()
  claim if @latest is some(latest) {
    latest.time <= @calibration.since
      and @too_old_before is some(earliest)
      and (latest.time < earliest or (latest.time == earliest and @is_from_latest()))
  }
  // Nothing is forgotten until it's too old.
  claim every time: Moment, correction: Correction {
    @is_too_old(time)
      or @first_number_of(time, correction) == first_number_in(@accepted, time, correction)
  }

// Whether the calibration is the one that the last recalibration to take effect led to.
spec fn Member.is_from_latest(self) -> Bool {
  @latest is some(latest)
    and @calibration.number == latest.last_number
    and @calibration.since == latest.time
    and @calibration.correction is some(correction)
    and latest.first_numbers.has(correction)
}

// The number of the first recalibration that has this time and correction.
pub spec fn first_number_in(
  recalibrations: [Recalibration],
  time: Moment,
  correction: Correction,
) -> NewNumber? {
  recalibrations.first_where(each => each.time == time and each.correction == correction)?.number
}

// The list with this one at its end, unless it's already there.
pub spec fn including(recalibrations: [Recalibration], one: Recalibration) -> [Recalibration] {
  if recalibrations.has(one) { recalibrations } else { recalibrations + [one] }
}

pub fn Member.new(take station: Station) -> Member { Member { station } }

// Whether a recalibration that's in turn can't have this time.
pub fn Member.is_too_old(self, time: Moment) -> Bool {
  @too_old_before is some(earliest) and time < earliest
}

// The number that this time and correction were first accepted under, if they aren't too old.
pub fn Member.first_number_of(self, time: Moment, correction: Correction) -> NewNumber? {
  latest = try @latest
  if latest.time == time { latest.first_numbers.get(correction) } else { none }
}

// Recalibrations take effect in order of time, and then of number.
pub fn Member.may_be_repeat(self, recalibration: Recalibration) -> Bool {
  @latest is some(latest)
    and (recalibration.time, recalibration.number) <= (latest.time, latest.last_number)
}

pub fn Member.take_number_from(edit self, bearing: Bearing) {
  proved require bearing.time > @calibration.since

  if not @is_too_old(bearing.time) { @too_old_before = bearing.time }
  @calibration = Calibration { number: bearing.calibration, since: bearing.time }
}

pub fn Member.accept_new(edit self, recalibration: Recalibration) {
  proved require not @may_be_repeat(recalibration)

  Recalibration { number, time, correction: _ } = recalibration
  if not @is_too_old(time) { @too_old_before = time }
  @calibration = recalibration.new_calibration()
  var latest = @latest.take() else Latest { time, last_number: number }
  latest.add(recalibration)
  @latest = latest
  @accepted = proof_only(@accepted + [recalibration])
}

// This changes nothing that the server stores. But one that only looks like a repeat gets `ok` too,
// so from then on the claims count it as accepted.
pub fn Member.accept_repeat(edit self, recalibration: Recalibration) {
  proved require @may_be_repeat(recalibration)
  proved require @is_too_old(recalibration.time)
    or @first_number_of(recalibration.time, recalibration.correction) is not none

  @accepted = proof_only(including(@accepted, recalibration))
}
