// What a station or a mapping client sends to the server that `main.with_server` starts.
import server/scenarios { write_bytes }
import ./replies { without_sequence }

pub fn token_of(sender: Str) -> Text { "{sender}-0123456789abcdef" }

pub fn now_ms() -> Int { Clock.now().ms() }

// Sends a datagram, unless it's empty, and returns the next one that arrives.
pub fn exchange(socket: Str, datagram: Str) -> Text {
  write_bytes(socket, datagram, 200ms).bytes().utf8_lossy()
}

pub fn send(sender: Str, verb: Str, arguments: Str) -> Text {
  exchange(sender, "{verb} {sender} {token_of(sender)} {arguments}\n")
}

pub fn query(frequency: Int) -> Text { without_sequence(send("map", "query", "{frequency}")) }

pub fn next_push(client: Str = "map") -> Text { exchange(client, "") }

// The next three check the whole reply, which has to be `ok` unless `refused` gives a reason. A
// time is in milliseconds, and is the present if it's left out.
pub fn report(
  station: Str,
  frequency: Int,
  angle: Int,
  time: Int? = none,
  calibration: Int = 0,
  position: Str = "",
  refused: Str? = none,
) {
  subject = "{frequency} {time else now_ms()}"
  expect send(station, "bearing", "{subject} {angle} {calibration} {position}".trim())
    == reply_to("bearing {subject}", refused)
}

pub fn recalibrate(
  station: Str,
  number: Int,
  correction: Int,
  time: Int? = none,
  refused: Str? = none,
) {
  expect send(station, "recalibrate", "{number} {time else now_ms()} {correction}")
    == reply_to("recalibrate {number}", refused)
}

// `gets` is the number that the `ok` has to end with.
pub fn recalibrate_next(
  station: Str,
  correction: Int,
  time: Int? = none,
  gets: Int? = none,
  refused: Str? = none,
) {
  subject = "next {time else now_ms()}"
  ending = gets.map(number => " {number}") else ""
  expect send(station, "recalibrate", "{subject} {correction}")
    == reply_to("recalibrate {subject}{ending}", refused)
}

fn reply_to(request: Str, refused: Str?) -> Text {
  if refused is some(reason) { "refused {request} {reason}\n" } else { "ok {request}\n" }
}

pub fn report_hill_and_pier(time: Int? = none) {
  report("hill", 7000, 900, time)
  report("pier", 7000, 0, time)
}

// What those two bearings give by themselves.
pub const plain_fix =
  "fix 7000 lat=52.099831 lon=5.100000 major=951 minor=880 axis=911 lines=hill:900,pier:0\n"
