// A scene runs the real main on a simulated network and clock. Those here are about starting and
// stopping it, and scenes/ has the rest, by subject.
import server/scenarios { checkpoint, send_sigterm, udp_connect_to }
import ./scenes/client { query, token_of }

with scenarios

// Seen from 0°N 0°E, each station is a tenth of a degree away in the direction of its name.
pub const compass = """
  \{"stations": [
    \{"name": "west", "latitude": 0, "longitude": -0.1},
    \{"name": "south", "latitude": -0.1, "longitude": 0},
    \{"name": "east", "latitude": 0, "longitude": 0.1, "accuracy": 0.5}
  ]}
  """

// The first lists hill and pier, and the second adds car.
pub const example_stations: Str = embed "../example/stations.json"
pub const example_hunt: Str = embed "../example/hunt.json"

pub const large_hunt = """
  \{"stations": [
    \{"name": "hill", "latitude": 52.1, "longitude": 4.9, "accuracy": 1.5},
    \{"name": "pier", "latitude": 52.0, "longitude": 5.1},
    \{"name": "mill", "latitude": 52.17, "longitude": 5.2},
    \{"name": "car", "mobile": true},
    \{"name": "van", "mobile": true}
  ]}
  """

fn names_in(stations_file: Str) -> List<Text> {
  stations_file.split_text(`"name": "`).list()[1..].map(rest => copy rest.cut('"').0)
}

// Starts a new server, to which nobody has reported. Each station in the file has a token and a
// socket, and so have the clients map and other-map.
pub fn with_server(stations_file: Str, options: [Str] = [], scenario: fn()) {
  clients: List<Text> = ["map", "other-map"]
  senders = clients + names_in(stations_file)
  tokens = "TOKENS={senders.map(sender => "{sender}:{token_of(sender)}").join(",")}"
  var settings: List<Str> = [tokens, "--listen", "127.0.0.1:8090", "--stations", "s.json"]
  settings.extend(options)
  scenarios.run(main, settings: settings, files: [("s.json", stations_file)], () => {
    for sender in senders { udp_connect_to(sender, 8090) }
    scenario()
  })
}

test "the server stops when it's told to" {
  with_server(compass, () => {
    since = checkpoint()
    send_sigterm()
    expect since.exit_codes() == [0] and checkpoint().at - since.at < 1000
  })
}

// Expects the server to exit with 2 before it listens, and returns what it says is wrong.
fn refusal_to_start(stations_file: Str, options: Str = "") -> Text {
  var complaint = ""
  settings: List<Str> = ["TOKENS=map:map-0123456789abcdef"]
  scenarios.run(
    main,
    autostart: false,
    settings: settings,
    files: [("s.json", stations_file)],
    () => {
      ended = scenarios.run_command("--listen 127.0.0.1:8090 --stations s.json {options}")
      expect ended.exit_code == 2 and not ended.stdout.contains("listening")
      complaint = ended.stderr
    },
  )

  complaint
}

fn hunt_with_accuracy(hill_accuracy: Str) -> Text {
  example_hunt.replace(`"accuracy": 1.5`, "\"accuracy\": {hill_accuracy}")
}

test "the server won't start with a setting that's just out of range" {
  expect refusal_to_start(example_hunt, "--window 0s").contains("--window")
  expect refusal_to_start(example_hunt, "--min-angle 90").contains("--min-angle")
  for accuracy in ["0.09", "90.1"] {
    expect refusal_to_start(hunt_with_accuracy(accuracy)).contains("accuracy")
  }
}

test "the server listens with a setting that's just in range" {
  (min_angle, accuracy) = each(("0", "1.5"), ("89", "1.5"), ("15", "90"))
  with_server(hunt_with_accuracy(accuracy), ["--min-angle", min_angle], () => {
    expect query(7000) == "nofix 7000\n"
  })
}

test "the server won't start with a file that lists mobile stations wrongly" {
  (listings, reason) = each(
    (copy `{"name": "car", "mobile": true, "latitude": 52}`, "can't have a latitude"),
    (copy `{"name": "car", "mobile": false}`, "needs a latitude and a longitude"),
    (
      List.filled_by(13, at => "\{\"name\": \"car{at}\", \"mobile\": true}").join(","),
      "more than 12 mobile stations",
    ),
  )

  expect refusal_to_start("\{\"stations\": [{listings}]}").contains(reason)
}
