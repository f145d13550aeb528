import ./angle { Correction }
import ./member { remembered_by }

fn Network.turn_west(
  edit self,
  number: NewNumber,
  correction: Correction,
  time: Moment = start,
) -> ignorable Effect {
  @recalibrate("west", Proposal { number, time, correction }, time).effect
}

fn Network.turn_west_next(edit self, correction: Correction, time: Moment = start) -> ignorable (
  NewNumber,
  Effect,
) {
  outcome = @recalibrate("west", Proposal { number: none, time, correction }, time)
  (outcome.number, outcome.effect)
}

fn Network.angles(self, name: Str, frequency: Frequency) -> List<Angle> {
  track = @channels.get(frequency)?.tracks.get(name) else return []
  track.bearings.map(bearing => bearing.angle)
}

test "a recalibration can make a fix or end one, and lists only the fixes that it changed" {
  var network = new_network()
  for (frequency, angle) in [(1, 3100), (2, 900), (3, 900)] {
    network.hear("west", frequency, angle)
  }

  for frequency in [1, 2, 4] { network.hear("south", frequency, 0) }
  network.hear("east", 4, 2700)

  :applied(changes) = network.turn_west(1, 1400) else panic("it wasn't applied")
  expect changes.map(change => (change.frequency, change.before is none, change.after is none))
    == [(1, true, false), (2, false, true)]

  expect network.angles("west", 3) == [2300] and network.angles("south", 1) == [0]
}

test "a repeated recalibration turns nothing, and another with its number is refused" {
  var network = new_network()
  network.hear("west", 7000, 900)
  network.turn_west(1, 10)
  expect network.turn_west(1, 10) == :repeated
  expect network.turn_west(1, 20) fails :wrong_calibration(1)
  expect network.turn_west(1, 10, start + 1s) fails :wrong_calibration(1)
  network.turn_west(2, 5)
  expect network.turn_west(1, 10) fails :wrong_calibration(2)
  expect network.angles("west", 7000) == [915]
}

test "a bearing that a recalibration overtook is turned as it arrives" {
  var network = new_network()
  network.turn_west(1, 10, start + 1s)
  network.hear("west", 7000, 900)
  expect network.angles("west", 7000) == [910]
}

test "a bearing that overtook its recalibration waits for it" {
  var network = new_network()
  network.hear("west", 7000, 900)
  expect network.hear("west", 7000, 910, start + 2s, calibration: 1) fails :wrong_calibration(0)
  network.turn_west(1, 10, start + 1s)
  network.hear("west", 7000, 910, start + 2s, calibration: 1)
  expect network.angles("west", 7000) == [910, 910]
}

test "a station that has lost count doesn't get its new bearings turned" {
  var network = new_network()
  network.hear("west", 7000, 900)
  network.turn_west(1, 10)
  expect network.hear("west", 7000, 910, start + 1s) fails :wrong_calibration(1)

  network.expire(start + 61s)
  network.hear("west", 7000, 910, start + 61s)
  expect network.angles("west", 7000) == [910]
}

test "a new server takes a station's word for its number" {
  var network = new_network()
  network.hear("west", 7000, 910, start + 1s, calibration: 5)
  network.turn_west(5, 10)
  expect network.angles("west", 7000) == [910]
  network.turn_west(6, 10, start + 2s)
  expect network.angles("west", 7000) == [920]
}

test "a recalibration with the number of the held bearings can't be newer than any of them" {
  var network = new_network()
  network.hear("south", 7000, 0, start - 1s)
  network.hear("west", 7000, 910, start + 1s, calibration: 5)
  for time in [start + 1s, start] { network.hear("west", 7001, 910, time, calibration: 5) }

  expect network.turn_west(5, 10, start + 1ms) fails :wrong_calibration(5)
  expect network.turn_west(5, 10, start) == :applied([])
}

test "a recalibration may skip numbers only while there's nothing to turn" {
  var network = new_network()
  network.turn_west(5, 10)
  network.hear("west", 7000, 900, calibration: 5)
  expect network.turn_west(7, 10, start + 1s) fails :wrong_calibration(5)
}

test "a late datagram can't take a quiet station's number back" {
  var network = new_network()
  network.turn_west(1, 10, start + 1s)
  network.turn_west(2, 10, start + 2s)
  expect network.turn_west(1, 10, start + 1s) fails :wrong_calibration(2)
  expect network.turn_west(1, 10, start + 3s) fails :wrong_calibration(2)
  expect network.hear("west", 7000, 900) fails :wrong_calibration(2)
}

test "a late repeat isn't taken for the recalibration that a restarted station's bearing overtook" {
  second_time = each(start + 1s, start + 2s)
  var network = new_network()
  network.turn_west(1, 10, start + 1s)
  network.turn_west(2, 20, second_time)

  // The station restarts and recalibrates, and its next bearing gets here first.
  network.hear("west", 7000, 900, start + 4s, calibration: 1)
  expect network.turn_west(1, 10, start + 1s) == :repeated

  // Otherwise this bearing from before the restart would be turned, and the real one refused.
  expect network.hear("west", 7000, 800, start) fails :wrong_calibration(1)
  expect network.turn_west(1, 30, start + 3s) == :applied([])
  expect network.angles("west", 7000) == [900]
}

test "a recalibration in turn may be as old as the one before it, and no older" {
  var network = new_network()
  network.hear("west", 7000, 900)
  time = each(start - 1h, Moment.epoch() - 1h)
  first = Proposal { number: 1, time, correction: 10 }
  _ = network.recalibrate("west", first, start)
  second = Proposal { number: 2, time, correction: 20 }
  earlier = Proposal { ..second, time: time - 1ms }
  expect network.recalibrate("west", earlier, start) fails :too_old

  _ = network.recalibrate("west", second, start)
  expect network.angles("west", 7000) == [930]
}

test "a recalibration in turn may be as old as the bearing that gave the number, and no older" {
  var network = new_network()
  network.hear("west", 7000, 900, start + 2s, calibration: 5)
  network.hear("west", 7000, 900, start + 3s, calibration: 5)

  // That holds even after the earlier recalibration that the bearing overtook.
  if each(true, false) { network.turn_west(5, 10) }
  expect network.turn_west(6, 10, start + 2s - 1ms) fails :too_old
  network.turn_west(6, 10, start + 2s)
  expect network.angles("west", 7000) == [910, 910]
}

test "an overtaken recalibration may have the same time as the one before it" {
  var network = new_network()
  network.turn_west(1, 10, start + 1s)
  network.hear("west", 7000, 900, start + 2s, calibration: 2)
  expect network.turn_west(2, 20, start + 1s) == :applied([])
  network.hear("west", 7000, 880, start + 1s, calibration: 1)
  expect network.angles("west", 7000) == [900, 900]
}

test "a recalibration from the future is refused" {
  var network = new_network()
  recalibration = Proposal { number: 1, time: start + 3s, correction: 10 }
  expect network.recalibrate("west", recalibration, start) fails :in_the_future
}

test "next takes the number after the server's, which is 1 for a station that it hasn't heard" {
  var network = new_network()
  expect network.turn_west_next(10) == (1, :applied([]))
  network.hear("west", 7000, 900, calibration: 1)
  network.turn_west(2, 20)
  expect network.turn_west_next(10, start + 1ms) == (3, :applied([]))
  expect network.angles("west", 7000) == [930]
}

test "a repeat of next turns nothing and keeps its number, until it's too old" {
  var network = new_network()
  network.hear("west", 7000, 900)
  network.turn_west_next(10)
  expect network.turn_west_next(10) == (1, :repeated)
  expect network.turn_west(1, 10) == :repeated

  network.turn_west_next(20, start + 1ms)
  expect network.turn_west_next(10) fails :too_old
  expect network.angles("west", 7000) == [930]
  expect remembered_by(network.members["west"]) == 1
}

test "recalibrations with the same time each keep their own number" {
  var network = new_network()
  network.hear("west", 7000, 900)
  expect network.turn_west_next(10) == (1, :applied([]))
  expect network.turn_west_next(20) == (2, :applied([]))
  expect network.turn_west(3, 10) fails :already_applied
  network.turn_west(3, 30)
  network.turn_west(4, 40)
  for (correction, number) in [(10, 1), (20, 2), (30, 3), (40, 4)] {
    expect network.turn_west_next(correction) == (number, :repeated)
  }

  expect network.angles("west", 7000) == [1000]
}

test "one station's next isn't a repeat of another's" {
  var network = new_network()
  network.hear("south", 7000, 0, calibration: 4)
  network.turn_west_next(10)
  expect network.recalibrate("south", Proposal { number: none, time: start, correction: 10 }, start)
    == Outcome { number: 5, effect: :applied([]) }

  expect network.angles("south", 7000) == [10]
}

test "a late repeat of next doesn't turn a restarted station's new bearings" {
  var network = new_network()
  network.turn_west_next(10)
  network.hear("west", 7000, 900, start + 1ms, calibration: each(0, 5))
  expect network.turn_west_next(10) fails :too_old
  expect network.angles("west", 7000) == [900]
}

test "the last number can be reached and repeated, and having no next one is the last reason" {
  last = 4_294_967_295
  var network = new_network()
  network.hear("west", 7000, 900, calibration: last - 1)
  expect network.turn_west_next(10) == (last, :applied([]))
  expect network.turn_west_next(10) == (last, :repeated)

  expect network.turn_west_next(20) fails :wrong_calibration(4_294_967_295)
  expect network.turn_west_next(20, start - 1ms) fails :too_old
  for time in [start - 1ms, start, start + 1ms] {
    proposal = Proposal { number: none, time, correction: 10 }
    expect network.recalibrate("west", proposal, start - 3s) fails :in_the_future
  }

  expect network.angles("west", 7000) == [910]
}

type FewNumbers = Int where 1 <= it <= 4
type Tick = Int where 0 <= it <= 1
type Nudge = Int where 1 <= it <= 2

// A step with no number says `next`.
test "each time and correction turns a bearing once, whatever numbers they're sent under" (
  steps: List<(FewNumbers?, Tick, Nudge)>,
) {
  var network = new_network(), accepted = Set<(Int, Int)>()
  network.hear("west", 7000, 900)
  for (number, tick, correction) in steps {
    time = start + 1ms * tick
    if number is some(given) {
      _ = network.turn_west(given, correction, time) catch _ { continue }
    } else {
      _ = network.turn_west_next(correction, time) catch _ { continue }
    }

    accepted.add((tick, correction))
    expect network.angles("west", 7000) == [900 + accepted.keys().sum(each => each.1)]
  }
}
