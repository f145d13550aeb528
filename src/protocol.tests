import fake_net
import net { Peer }
import ./fit { Ellipse }

const token = "0123456789abcdef"

type Milliseconds = Int where 0 <= it < 1 << 45

fn read_request(text: Str) -> Request? { (try open(text)).request() }

test "a bearing is read as it was sent" (
  frequency: Frequency,
  ms: Milliseconds,
  angle: Angle,
  calibration: Number,
) {
  expect read_request("bearing hill {token} {frequency} {ms} {angle} {calibration}\n")
    == :bearing(frequency, Bearing { time: Moment.from_ms(ms), angle, calibration })
}

type Microlatitude = Int where -90_000_000 < it < 90_000_000

test "a bearing's position is read exactly" (latitude: Microlatitude, longitude: Microdegrees) {
  site = Position { latitude, longitude }
  expect read_request("bearing car {token} 7000 0 321 2 {degrees(latitude)} {degrees(longitude)}")
    == :bearing(7000, Bearing { time: Moment.epoch(), angle: 321, calibration: 2, site })
}

fn position_in(text: Str) -> (Int, Int)? {
  parse_position(text.words().list()).map(site => (site.latitude, site.longitude))
}

test position_in {
  "52 5.1"                              => (52_000_000, 5_100_000)
  "-0.5 -180"                           => (-500_000, -180_000_000)
  "-89.999999 180.000000"               => (-89_999_999, 180_000_000)
  "-0 0000000000000000000000005.000001" => (0, 5_000_001)
}

test "a coordinate is only a minus, digits and up to six decimals" {
  bad = each("+5", "--5", "-", ".5", "-.5", "5.", "5.-1", "5.1.1", "5.1000000", "5,1", "1_0", "inf")
  expect position_in("{bad} 5") is none and position_in("5 {bad}") is none
}

expect position_in(each("-90 5", "5 -180.000001", "5 {"9".repeat(400)}", "5 5 5")) is none

test "a recalibration is read as it was sent" (
  number: NewNumber,
  ms: Milliseconds,
  correction: Correction,
) {
  expect read_request("recalibrate hill {token} {number} {ms} {correction}\n")
    == :recalibrate(Proposal { number, time: Moment.from_ms(ms), correction })
}

test "a recalibration may say next in place of its number" (
  ms: Milliseconds,
  correction: Correction,
) {
  expect read_request("recalibrate hill {token} next {ms} {correction}\n")
    == :recalibrate(Proposal { number: none, time: Moment.from_ms(ms), correction })
}

expect open("query map {token} 1") is not none and open("query map {token[1..]} 1") is none

test reason_for {
  :not_a_station        => "not-a-station"
  :needs_position       => "needs-position"
  :not_mobile           => "not-mobile"
  :too_old              => "too-old"
  :in_the_future        => "in-the-future"
  :too_many_frequencies => "too-many-frequencies"
  :already_applied      => "already-applied"
  :wrong_calibration(7) => "wrong-calibration 7"
}

type Microdegrees = Int where -180_000_000 <= it <= 180_000_000

test "a coordinate is written exactly" (microdegrees: Microdegrees) {
  expect degrees(microdegrees).replace(".", "").to_int() == microdegrees
}

// Only a datagram's arrival can make a Peer.
fn some_peer() -> Peer {
  server = net.listen_udp("127.0.0.1", 8090)
  :ok(client) = Udp.connect("127.0.0.1", 8090) else panic("there's no socket")
  _ = Udp.write(client, "hello")
  var datagram = List<u8>()
  :ok(_, peer) = Udp.receive(server, edit datagram, 16) else panic("nothing arrived")
  peer
}

test "each part of a fix is written in its own place"
    with fake_net.Network = fake_net.new_fake_network(fake_net.Faults {}),
      Udp = fake_net.FakeUdp {} {
  site = Position { latitude: 1, longitude: 2 }
  fix = Fix {
    position: Position { latitude: -33_900_001, longitude: 151_000_020 },
    ellipse: Ellipse { major: 951, minor: 88, direction: 1234 },
    lines: [
      Line { station: "hill", site, angle: 3599, error: 20 },
      Line { station: "pier", site, angle: 7, error: 30 },
    ],
    agreement: :agreed(0),
  }

  expect describe(Notice { peer: some_peer(), sequence: 42, frequency: 7000, fix })
    == "fix 7000 seq=42 lat=-33.900001 lon=151.000020 major=951 minor=88 axis=1234 "
      + "lines=hill:3599,pier:7\n"
}

test "the longest fix is under 4,096 bytes"
    with fake_net.Network = fake_net.new_fake_network(fake_net.Faults {}),
      Udp = fake_net.FakeUdp {} {
  site = Position { latitude: -89_999_999, longitude: -180_000_000 }
  huge = Int.max_value()
  lines = List.filled_by(12 * 4 + 52, at => {
    Line { station: "n".repeat(16), site, angle: 3599, error: 20, is_mobile: at < 12 * 4 }
  })

  ellipse = Ellipse { major: huge, minor: huge, direction: 1799 }
  fix = Fix { position: site, ellipse, lines, agreement: :agreed(0) }
  expect describe(Notice { peer: some_peer(), sequence: huge, frequency: huge, fix }).size < 4096
}
