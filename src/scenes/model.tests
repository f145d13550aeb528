// Drawn steps go to the server and to a plain list of bearings, whose fixes have to agree.
import server/scenarios { wait }
import ../geodesy
import ../main { compass, with_server }
import ../sphere { Position }
import ./client { next_push, now_ms, recalibrate, recalibrate_next, report, send }
import ./replies { number_after, sequence_in, without_sequence }

with scenarios

// Every bearing stays within 20 degrees of `toward_origin`, so two lines always give a fix.
table Reporter | site: Position                                | toward_origin: Int {
  west         | Position { latitude: 0, longitude: -100_000 } | 900
  south        | Position { latitude: -100_000, longitude: 0 } | 0
}

type Frequency = Int where 7000 <= it <= 7001
type Offset = Int where -100 <= it <= 100

type Action =
  | hear(Reporter, Frequency, Offset)
  | hear_both(Frequency, Offset, Offset)
  | turn(Reporter)
  | turn_before_hearing(Reporter, Frequency, Offset)  // The recalibration overtakes the bearing.
  | turn_by_next(Reporter)
  | repeat_by_next(Reporter, u8)  // The number chooses one of the station's recalibrations.
  | repeat_in_turn(Reporter, u8)  // The same, but it's sent under the station's next number.
  | pause

type Actions = List<Action> where it.size <= 20

data Heard { reporter: Reporter, frequency: Int, time: Int, offset: Int }

data Turn { reporter: Reporter, number: Int, time: Int }

// A plain list of all that the stations have said.
type Model { heard: List<Heard> = [], calibrations: [Int; 2] = [0, 0], turns: List<Turn> = [] }

// Actions come on whole seconds, so no bearing leaves this window while the fixes are compared.
const model_window_ms = 4900

fn Model.hear(edit self, heard: Heard, calibration: Int) {
  Heard { reporter, frequency, time, offset } = heard
  angle = (reporter.toward_origin + offset).floor_mod(3600)
  report(reporter.name, frequency, angle, time, calibration)

  @heard.push(heard)
}

fn Model.hear_now(edit self, reporter: Reporter, frequency: Int, offset: Int) {
  @hear(Heard { reporter, frequency, time: now_ms(), offset }, @calibrations[Int(reporter)])
}

fn correction_numbered(number: Int) -> Int {
  if number % 2 == 1 { 73 } else { -73 }
}

fn Model.turn(edit self, reporter: Reporter, says_next: Bool = false) {
  @calibrations[Int(reporter)] += 1
  number = @calibrations[Int(reporter)]
  time = now_ms()
  if says_next {
    recalibrate_next(reporter.name, correction_numbered(number), time, gets: number)
  } else {
    recalibrate(reporter.name, number, correction_numbered(number))
  }

  @turns.push(Turn { reporter, number, time })
  for edit heard in @heard {
    if heard.reporter == reporter { heard.offset += correction_numbered(number) }
  }
}

// It turns nothing, so the model stays as it is.
fn Model.repeat_by_next(self, reporter: Reporter, choice: Int) {
  turns = @turns.filter(turn => turn.reporter == reporter)
  if turns.is_empty() { return }
  Turn { number, time, reporter: _ } = turns[choice % turns.size]
  if number == turns.size {
    recalibrate_next(reporter.name, correction_numbered(number), time, gets: number)
  } else {
    recalibrate_next(reporter.name, correction_numbered(number), time, refused: "too-old")
  }
}

fn Model.repeat_in_turn(self, reporter: Reporter, choice: Int) {
  turns = @turns.filter(turn => turn.reporter == reporter)
  if turns.is_empty() { return }
  Turn { number, time, reporter: _ } = turns[choice % turns.size]
  reason = if number == turns.size { "already-applied" } else { "too-old" }
  recalibrate(reporter.name, turns.size + 1, correction_numbered(number), time, refused: reason)
}

fn Model.take(edit self, action: Action) {
  match action {
    :hear(reporter, frequency, offset) => @hear_now(reporter, frequency, offset)
    :hear_both(frequency, west, south) => {
      @hear_now(:west, frequency, west)
      @hear_now(:south, frequency, south)
    }
    :turn(reporter) => @turn(reporter)
    :turn_before_hearing(reporter, frequency, offset) => {
      (time, before) = (now_ms(), @calibrations[Int(reporter)])
      @turn(reporter)
      @hear(Heard { reporter, frequency, time, offset }, before)
      @heard[@heard.size - 1].offset += correction_numbered(before + 1)
    }
    :turn_by_next(reporter) => @turn(reporter, says_next: true)
    :repeat_by_next(reporter, choice) => @repeat_by_next(reporter, choice)
    :repeat_in_turn(reporter, choice) => @repeat_in_turn(reporter, choice)
    :pause => {}
  }
}

// In degrees from true north.
fn Model.mean(self, reporter: Reporter, frequency: Int) -> F64? {
  now = now_ms()
  angles = @heard
    .filter(heard => heard.reporter == reporter and heard.frequency == frequency)
    .filter(heard => now - heard.time <= model_window_ms)
    .map(heard => (F64(reporter.toward_origin + heard.offset) / 10.0).to_radians())

  if angles.is_empty() { return none }
  angles.sum(angle => angle.sin()).atan2(angles.sum(angle => angle.cos())).to_degrees()
}

fn degrees_between(a: F64, b: F64) -> F64 { ((a - b + 180.0).floor_mod(360.0) - 180.0).abs() }

fn Model.expect_fix(self, frequency: Int, reply: Str) {
  if Reporter.all.any(reporter => @mean(reporter, frequency) is none) {
    expect without_sequence(reply) == "nofix {frequency}\n"
    return
  }

  expect reply.starts_with("fix {frequency} ")
  (latitude, longitude) = (number_after("lat=", reply), number_after("lon=", reply))
  expect latitude.abs() <= 90.0 and longitude.abs() <= 180.0
  position = Position.from_degrees(latitude, longitude)
  for reporter in Reporter.all {
    listed = number_after("{reporter.name}:", reply) / 10.0
    mean = @mean(reporter, frequency) else panic("there's no mean")
    expect degrees_between(listed, mean) < 0.0501  // It's rounded to a tenth.
    expect degrees_between(listed, geodesy.azimuth(reporter.site, position)) < 0.005
  }
}

test "queries and pushes agree with a plain list of bearings" (actions: Actions) {
  with_server(compass, ["--window", "{model_window_ms}ms"], () => {
    var model = Model {}, shown = Map<Text, Text>(), sequence = 0
    for frequency in ["7000", "7001"] { shown[frequency] = send("other-map", "watch", frequency) }

    began = Clock.now()
    for step, action in actions {
      wait(began + 1s * (step + 1) - Clock.now())
      model.take(action)
      loop {
        push = next_push("other-map")
        frequency = push.words().get(1) else break
        expect sequence_in(push) > sequence
        sequence = sequence_in(push)
        shown[frequency] = push
      }

      for frequency in [7000, 7001] {
        reply = send("map", "query", "{frequency}")
        model.expect_fix(frequency, reply)
        expect without_sequence(reply) == without_sequence(shown["{frequency}"])
        expect sequence_in(reply) > sequence
        sequence = sequence_in(reply)
      }
    }
  })
}
