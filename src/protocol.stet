// The text of the datagrams, which README.md describes.
import ./angle { Angle, Correction }
import ./audience { Notice }
import ./calibration { Bearing, NewNumber, Number, Proposal }
import ./fix { Fix }
import ./line { Line }
import ./network { Frequency, Refusal }
import ./sphere { Position }
import ./stations { Latitude, Longitude }

pub const max_request_size = 512

// Nothing slows down a sender who guesses, so a short token is never accepted. That also makes
// every request longer than `denied`, so a forged sender can't use the server to amplify a flood.
const min_token_size = 16

pub const denied = "denied\n"
pub const malformed = "malformed\n"
pub const too_many_watches = "too-many-watches"

// No reply begins with one of these, so two servers can't keep answering each other.
type Verb = bearing | recalibrate | query | watch | unwatch

// A request is `VERB SENDER TOKEN ARGUMENTS…`.
pub type Envelope { verb: Verb, pub sender: Str, pub token: Str, arguments: List<Str> }

pub type Request =
  | bearing(Frequency, Bearing)
  | recalibrate(Proposal)
  | query(Frequency)
  | watch(Frequency)
  | unwatch(Frequency)

// Returns none if the datagram isn't meant for this server.
pub fn open(datagram: [u8]) -> Envelope? {
  words = (try datagram.utf8()).words().list()
  [verb, sender, token, ..] = words[..] else return none
  if token.size < min_token_size { return none }
  Envelope { verb: try Verb.from_name(verb), sender, token, arguments: copy words[3..] }
}

// Returns none if an argument is missing, extra or out of range.
pub fn Envelope.request(self) -> Request? {
  match (@verb, @arguments[..]) {
    (:bearing, [frequency, time, angle, number, ..]) => :bearing(
      try parse_frequency(frequency),
      Bearing {
        time: try parse_time(time),
        angle: try Angle.of(try angle.to_int()),
        calibration: try Number.of(try number.to_int()),
        site: if @arguments.size == 4 { none } else { try parse_position(@arguments[4..]) },
      },
    )
    (:recalibrate, [number, time, correction]) => :recalibrate(Proposal {
      number: if number == "next" { none } else { try NewNumber.of(try number.to_int()) },
      time: try parse_time(time),
      correction: try Correction.of(try correction.to_int()),
    })
    (:query, [frequency]) => :query(try parse_frequency(frequency))
    (:watch, [frequency]) => :watch(try parse_frequency(frequency))
    (:unwatch, [frequency]) => :unwatch(try parse_frequency(frequency))
    else => none
  }
}

fn parse_frequency(hertz: Str) -> Frequency? { Frequency.of(try hertz.to_int()) }

fn parse_time(milliseconds: Str) -> Moment? { Moment.checked_from_ms(try milliseconds.to_int()) }

fn parse_position(words: [Str]) -> Position? {
  [latitude, longitude] = words else return none
  Position.from_degrees(
    try Latitude.of(try parse_degrees(latitude)),
    try Longitude.of(try parse_degrees(longitude)),
  )
}

// `to_float` alone would also take a plus sign, an exponent or any number of decimals.
fn parse_degrees(text: Str) -> F64? {
  (whole, rest) = text.trim_prefix("-").cut('.')
  if not is_digits(whole) { return none }
  if rest is some(decimals) and not (is_digits(decimals) and decimals.size <= 6) { return none }
  text.to_float()
}

fn is_digits(text: Str) -> Bool { not text.is_empty() and text.bytes.all(c => c.is_digit()) }

// Replies can be lost or reordered, so each one says which request it answers.
fn Request.label(self) -> Text {
  match self {
    :bearing(frequency, bearing) => "bearing {frequency} {bearing.time.ms()}"
    :recalibrate(proposal) => match proposal.number {
      some(number) => "recalibrate {number}"
      none => "recalibrate next {proposal.time.ms()}"
    }
    :query(frequency) => "query {frequency}"
    :watch(frequency) => "watch {frequency}"
    :unwatch(frequency) => "unwatch {frequency}"
  }
}

pub fn Request.accepted(self) -> Text { "ok {@label()}\n" }

// A recalibration that gave no number is told the one that it was accepted under.
pub fn Request.accepted_as(self, number: NewNumber) -> Text {
  is_unnumbered = self is :recalibrate(proposal) and proposal.number is none
  if is_unnumbered { "ok {@label()} {number}\n" } else { @accepted() }
}

pub fn Request.refused(self, reason: Str) -> Text { "refused {@label()} {reason}\n" }

pub fn reason_for(refusal: Refusal) -> Text {
  match refusal {
    :not_a_station => "not-a-station"
    :needs_position => "needs-position"
    :not_mobile => "not-mobile"
    :too_old => "too-old"
    :in_the_future => "in-the-future"
    :too_many_frequencies => "too-many-frequencies"
    :already_applied => "already-applied"
    :wrong_calibration(current) => "wrong-calibration {current}"
  }
}

pub fn describe(notice: Notice) -> Text {
  subject = "{notice.frequency} seq={notice.sequence}"
  Fix { position, ellipse, lines, agreement: _ } = notice.fix else return "nofix {subject}\n"
  place = "lat={degrees(position.latitude)} lon={degrees(position.longitude)}"
  error = "major={ellipse.major} minor={ellipse.minor} axis={ellipse.direction}"
  sources = lines.map(describe_line).join(",")
  "fix {subject} {place} {error} lines={sources}\n"
}

// A map knows where a fixed station's line starts, but has to be told a mobile one's.
fn describe_line(line: Line) -> Text {
  if not line.is_mobile { return "{line.station}:{line.angle}" }
  "{line.station}:{line.angle}@{degrees(line.site.latitude)}/{degrees(line.site.longitude)}"
}

pub fn degrees(microdegrees: Int) -> Text { (F64(microdegrees) / 1e6).to_fixed(6) }
