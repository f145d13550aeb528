// These tests run the real main on a simulated network and clock.
import server/scenarios { checkpoint, send_sigterm, move_clock, udp_connect_to, wait, write_bytes }

with scenarios

// Seen from 0°N 0°E, each station is a tenth of a degree away in the direction of its name.
const stations_file = """
  \{"stations": [
    \{"name": "west", "latitude": 0, "longitude": -0.1},
    \{"name": "south", "latitude": -0.1, "longitude": 0},
    \{"name": "east", "latitude": 0, "longitude": 0.1}
  ]}
  """

const senders: List<Text> = ["west", "south", "east", "map", "other-map"]

fn token_of(sender: Str) -> Text { "{sender}-0123456789abcdef" }

fn settings_with(options: [Str]) -> List<Text> {
  tokens = senders.map(sender => "{sender}:{token_of(sender)}").join(",")
  common: List<Text> = ["TOKENS={tokens}", "--listen", "127.0.0.1:8090", "--stations", "s.json"]
  common + options.map(option => copy option)
}

fn with_server(options: [Str] = [], scenario: fn()) {
  settings = settings_with(options)
  scenarios.run(
    main,
    settings: settings.map(setting => setting[..]),
    files: [("s.json", stations_file)],
    () => {
      for sender in senders { udp_connect_to(sender, 8090) }
      scenario()
    },
  )
}

// Sends a datagram, unless it's empty, and returns the next one that arrives.
fn exchange(sender: Str, datagram: Str) -> Text {
  write_bytes(sender, datagram, 200ms).bytes().utf8_lossy()
}

fn send(sender: Str, verb: Str, arguments: Str) -> Text {
  exchange(sender, "{verb} {sender} {token_of(sender)} {arguments}\n")
}

// Reports a bearing that was measured just now.
fn report(station: Str, frequency: Int, angle: Int) {
  now = Clock.now().ms()
  expect send(station, "bearing", "{frequency} {now} {angle}") == "ok bearing {frequency} {now}\n"
}

fn query(frequency: Int) -> Text { send("map", "query", "{frequency}") }

// The stations and bearings that a reply's fix comes from.
fn lines_in(reply: Str) -> Text {
  if reply.starts_with("nofix ") { return "none" }
  (_, lines) = reply.trim().cut_text(" lines=")
  lines else panic("that isn't a fix: {reply}")
}

test "two stations' bearings give a fix on their frequency" {
  with_server(() => {
    report("west", 7000, 900)
    report("south", 7001, 0)
    expect query(7000) == "nofix 7000\n"

    report("south", 7000, 0)
    expect query(7000)
      == "fix 7000 lat=0.000000 lon=0.000000 major=951 minor=944 axis=0 lines=south:0,west:900\n"

    expect query(7001) == "nofix 7001\n"
  })
}

test "the operator sets the crossing angle" {
  (min_angle, expected) = each(("29", "south:600,west:900"), ("30", "none"))
  with_server(["--min-angle", min_angle], () => {
    report("west", 7000, 900)
    report("south", 7000, 600)
    expect lines_in(query(7000)) == expected
  })
}

test "bearings stop counting as they leave the window" {
  with_server(["--window", "10s"], () => {
    report("west", 7000, 800)
    wait(4s)
    report("south", 7000, 0)
    report("west", 7000, 900)
    wait(5s)
    expect lines_in(query(7000)) == "south:0,west:850"
    wait(1s)
    expect lines_in(query(7000)) == "south:0,west:900"
    wait(4s)
    expect lines_in(query(7000)) == "none"
  })
}

test "a bearing from outside the window is refused" {
  (lead, reason) = each((-61s, "too-old"), (3s, "in-the-future"), (24h * 36_500, "in-the-future"))
  with_server(() => {
    report("south", 7000, 0)
    time = (Clock.now() + lead).ms()
    expect send("west", "bearing", "7000 {time} 900") == "refused bearing 7000 {time} {reason}\n"
    expect lines_in(query(7000)) == "none"
  })
}

test "no fix outlasts a jump of the clock" {
  with_server(() => {
    report("west", 7000, 900)
    report("south", 7000, 0)
    move_clock(each(1h, -1h))
    expect lines_in(query(7000)) == "none"
  })
}

test "a station's bearing is acknowledged" {
  with_server(() => {
    now = Clock.now().ms()
    expect send("west", "bearing", "7000 {now} 900") == "ok bearing 7000 {now}\n"
  })
}

test "nobody reports in another station's name" {
  with_server(() => {
    now = Clock.now().ms()
    expect exchange("east", "bearing west {token_of("east")} 7000 {now} 900") == "denied\n"
    expect exchange("east", "bearing west {token_of("nobody")} 7000 {now} 900") == "denied\n"
    expect send("map", "bearing", "7000 {now} 900") == "refused bearing 7000 {now} not-a-station\n"
  })
}

test "a request with a bad argument is malformed" {
  with_server(() => {
    now = Clock.now().ms()
    for arguments in [
      "7000 {now} 3600",
      "7000 {now} -1",
      "0 {now} 900",
      "7000 9223372036854775807 900",
      "7000 {now}",
      "7000 {now} 900 0 0",
      "7.1MHz {now} 900",
    ] {
      expect send("west", "bearing", arguments) == "malformed\n"
    }
  })
}

test "a datagram that isn't a request gets no reply" {
  with_server(() => {
    expect exchange("west", "denied\n") == ""
    expect exchange("west", "bearing west short 7000 0 900") == ""
    expect send("west", "ok", "") == ""
    expect send("west", "bearing", "0".repeat(600)) == ""
    expect write_bytes("west", [0xff, 0xfe], 200ms).bytes().is_empty()
  })
}

test "the server stops when it's told to" {
  with_server(() => {
    since = checkpoint()
    send_sigterm()
    expect since.exit_codes() == [0] and checkpoint().at - since.at < 1000
  })
}
