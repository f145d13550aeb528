// Mobile stations: their positions, their stops, their recalibrations and their strays.
import random
import server/scenarios { checkpoint, wait }
import ../main { example_hunt, large_hunt, with_server }
import ./client {
  next_push, now_ms, plain_fix, query, recalibrate, recalibrate_next, report, report_hill_and_pier,
  send,
}
import ./replies { lines_in, summary, without_sequence }

with scenarios

// Each bearing points at 52.09983°N 5.1°E.
table Place | latitude: F64 | longitude: F64 | bearing: Int {
  a         | 52.09         | 5.09           | 321
  b         | 52.09         | 5.1            | 0
  c         | 52.09         | 5.11           | 3279
  d         | 52.1          | 5.115          | 2690
  e         | 52.11         | 5.11           | 2112
}

fn Place.position(self) -> Text { "{@latitude} {@longitude}" }

// How car's lines from these places are listed, if each has its place's own bearing.
fn car_lines(places: [Place]) -> Text {
  places
    .map(place => "car:{place.bearing}@{place.latitude.to_fixed(6)}/{place.longitude.to_fixed(6)}")
    .join(",")
}

// car reports from each place a second apart, and from the last a second before `now`.
fn visit(now: Int, places: [Place], wrong: [(Place, Int)] = []) {
  angles = Map.of_pairs(wrong)
  for at, place in places {
    time = now - 1000 * (places.size - at)
    report("car", 7000, angles.get(place) else place.bearing, time, position: place.position())
  }
}

test "a mobile station's bearing needs a position, and a fixed station's can't have one" {
  with_server(large_hunt, () => {
    now = now_ms()
    for time in [now, now - 61_000, now + 60_000] {
      for (sender, position, reason) in [
        ("car", "", "needs-position"),
        ("car", "-0 00.0", "needs-position"),
        ("hill", "52.1 4.9", "not-mobile"),
        ("map", "52.1 4.9", "not-a-station"),
      ] {
        report(sender, 7000, 321, time, position: position, refused: reason)
      }
    }

    report("car", 7000, 321, time: now, position: "-0.5 -180")
    report("car", 7000, 321, time: now - 61_000, position: "52.09 5.09", refused: "too-old")
  })
}

test "a car whose GPS has no lock is refused, and doesn't spoil the fix" {
  position = each("0 0", "0.000000 -0.0")
  with_server(example_hunt, () => {
    now = now_ms()
    report("hill", 7000, 900, time: now - 5000)
    report("car", 7000, 321, time: now, position: position, refused: "needs-position")

    expect query(7000) == "nofix 7000\n"
    report("pier", 7000, 0, time: now)
    expect query(7000) == plain_fix
    report("pier", 7000, 0, time: now, position: position, refused: "not-mobile")
  })
}

test "a car may be on the equator or the prime meridian" {
  position = each("0 5.1", "52.1 0", "0.000001 0")
  with_server(example_hunt, () => report("car", 7000, 321, position: position))
}

test "a bearing that's refused over its position doesn't give the server a new number" {
  (station, wrong, reason, right) =
    each(("car", "", "needs-position", "52.09 5.09"), ("hill", "52.1 4.9", "not-mobile", ""))

  with_server(large_hunt, () => {
    now = now_ms()
    report(station, 7000, 321, time: now, calibration: 5, position: wrong, refused: reason)
    report(station, 7000, 321, time: now - 1000, position: right)
  })
}

test "a bearing with a bad position is malformed" {
  with_server(large_hunt, () => {
    now = now_ms()
    for position in ["90 5", "52 180.000001", "52.0900001 5", "5e1 5", "nan 5", "52. 5", "52.09"] {
      expect send("car", "bearing", "7000 {now} 321 0 {position}") == "malformed\n"
    }
  })
}

test "a start to the south and west is listed with its signs" {
  with_server(large_hunt, () => {
    now = now_ms()
    report("car", 7000, 900, time: now, position: "-0.5 -180")
    report("van", 7000, 0, time: now, position: "-0.6 -179.9")
    expect lines_in(query(7000)) == "car:900@-0.500000/-180.000000,van:0@-0.600000/-179.900000"
  })
}

const fix_from_d = "lat=52.099838 lon=5.100000 major=1005 minor=94"
  + " lines=car:2690@52.100000/5.115000,hill:900,pier:0"

test "a car's bearing narrows the fix, and one with the same time replaces it, position and all" {
  with_server(large_hunt, () => {
    now = now_ms()
    report_hill_and_pier(now)
    expect query(7000).contains(" major=951 minor=880 ")
    report("car", 7000, 321, time: now, position: "52.09 5.09")
    expect summary(send("other-map", "watch", "7000"))
      == "lat=52.099827 lon=5.100010 major=908 minor=112"
        + " lines=car:321@52.090000/5.090000,hill:900,pier:0"

    report("car", 7000, 2690, time: now, position: Place.d.position())
    expect summary(query(7000)) == fix_from_d and summary(next_push("other-map")) == fix_from_d
  })
}

test "a change in just a line's start is pushed" {
  with_server(large_hunt, () => {
    now = now_ms()
    report_hill_and_pier(now)
    report("car", 7000, 0, time: now, position: "52.09 5.1")
    before = without_sequence(send("map", "watch", "7000"))
    report("car", 7000, 0, time: now, position: "52.090001 5.1")
    expect without_sequence(next_push()) == before.replace("@52.090000/", "@52.090001/")
  })
}

const fix_from_four_stops = "lat=52.099834 lon=5.099996 major=76 minor=66"
  + " lines=car:2112@52.110000/5.110000,car:2690@52.100000/5.115000"
  + ",car:3279@52.090000/5.110000,car:0@52.090000/5.100000,hill:900,pier:0"

test "a car's newest four stops count, in whatever order their bearings arrive" (seed: u64) {
  var order = copy Place.all[..], rng = random.new(seed)
  rng.shuffle(edit order)
  with_server(large_hunt, () => {
    now = now_ms()
    report_hill_and_pier(now)
    for place in order {
      time = now - 5000 + 1000 * Int(place)
      report("car", 7000, place.bearing, time, position: place.position())
    }

    expect summary(query(7000)) == fix_from_four_stops
  })
}

test "an older bearing from 100 m beside a stop isn't used" {
  with_server(large_hunt, () => {
    now = now_ms()
    report_hill_and_pier(now)
    visit(now, Place.all)
    report("car", 7000, 1000, time: now - 9000, position: "52.0891 5.11")
    expect summary(query(7000)) == fix_from_four_stops
  })
}

test "an older bearing from 11 m beside a stop is averaged into its line" {
  with_server(large_hunt, () => {
    now = now_ms()
    report_hill_and_pier(now)
    visit(now, Place.all)
    report("car", 7000, 3299, time: now - 8000, position: "52.0901 5.11")
    expect summary(query(7000))
      == "lat=52.099878 lon=5.100085 major=77 minor=67"
        + " lines={car_lines([:e, :d])},car:3289@52.090000/5.110000,{car_lines([:b])},hill:900,pier:0"
  })
}

test "a newer bearing from 100 m beside a stop takes its place" {
  with_server(large_hunt, () => {
    now = now_ms()
    report_hill_and_pier(now)
    visit(now, Place.all)
    report("car", 7000, 2091, time: now, position: "52.1109 5.11")
    expect summary(query(7000))
      == "lat=52.099835 lon=5.099995 major=77 minor=67"
        + " lines=car:2091@52.110900/5.110000,{car_lines([:d, :c, :b])},hill:900,pier:0"
  })
}

test "a stop goes when its bearings leave the window" {
  with_server(large_hunt, ["--window", "5s"], () => {
    now = now_ms()
    report_hill_and_pier(now)
    report("car", 7000, 321, time: now - 3000, position: Place.a.position())
    report("car", 7000, 2690, time: now, position: Place.d.position())
    expect lines_in(send("other-map", "watch", "7000")) == "{car_lines([:d, :a])},hill:900,pier:0"
    wait(Moment.from_ms(now + 3000) - Clock.now())
    expect summary(next_push("other-map")) == fix_from_d and summary(query(7000)) == fix_from_d
  })
}

// These two lines cross at 21 degrees, and pier's crosses each at under 11.
fn report_narrow_pair(now: Int) -> Text {
  report("car", 7000, 106, time: now - 1000, position: "52.09 5.097")
  report("car", 7000, 3494, time: now, position: "52.09 5.103")
  "car:3494@52.090000/5.103000,car:106@52.090000/5.097000"
}

test "a car's own lines don't count as a crossing" {
  with_server(large_hunt, () => {
    now = now_ms()
    pair = report_narrow_pair(now)
    expect query(7000) == "nofix 7000\n"
    report("pier", 7000, 0, time: now)
    expect query(7000) == "nofix 7000\n"
    report("hill", 7000, 900, time: now)
    expect summary(query(7000))
      == "lat=52.099866 lon=5.100000 major=341 minor=70 lines={pair},hill:900,pier:0"
  })
}

test "two mobile stations give a fix with no fixed one" {
  with_server(large_hunt, () => {
    now = now_ms()
    pair = report_narrow_pair(now)
    report("van", 7000, 2690, time: now, position: Place.d.position())
    expect summary(query(7000))
      == "lat=52.099840 lon=5.100000 major=86 minor=69 lines={pair},van:2690@52.100000/5.115000"
  })
}

test "a car's recalibration turns every stop's line and a late bearing, and moves none" {
  with_server(large_hunt, () => {
    now = now_ms()
    report_hill_and_pier(now)
    visit(now, [:a, :b, :c], wrong: [(:a, 351), (:b, 30), (:c, 3309)])
    expect summary(query(7000)).starts_with("lat=52.099794 lon=5.100996 ")

    since = checkpoint()
    recalibrate("car", 1, -30, time: now)
    expect summary(query(7000))
      == "lat=52.099818 lon=5.100000 major=145 minor=66 lines={car_lines([:c, :b, :a])},hill:900,pier:0"

    expect since.log_lines() == [
      `info: recalibrated station="car" calibration=1 correction=-30 fixes_changed=1`,
      `info: fix changed station="car" from="52.099794,5.100996" to="52.099818,5.100000"`
        + " frequency=7000",
    ]

    report("car", 7000, 2720, time: now - 500, position: Place.d.position())
    expect summary(query(7000))
      == "lat=52.099832 lon=5.100000 major=76 minor=66 lines={car_lines([:d, :c, :b, :a])},hill:900,pier:0"
  })
}

test "a car may say next" {
  with_server(example_hunt, () => {
    now = now_ms()
    report("hill", 7000, 900, time: now - 5000)
    report("pier", 7000, 0, time: now - 5000)
    report("car", 7000, 351, time: now - 5000, position: "52.09 5.09")
    recalibrate_next("car", -30, time: now - 4000, gets: 1)
    expect lines_in(query(7000)) == "car:321@52.090000/5.090000,hill:900,pier:0"
  })
}

test "a stop that hears a reflection is left out, and the car's others stay" {
  with_server(large_hunt, () => {
    now = now_ms()
    report_hill_and_pier(now)
    visit(now, [:a, :b, :c, :d], wrong: [(:b, 400)])
    expect summary(query(7000))
      == "lat=52.099832 lon=5.100000 major=92 minor=76 lines={car_lines([:d, :c, :a])},hill:900,pier:0"
  })
}

test "a car with a twisted antenna is left out, and is back once it recalibrates" {
  with_server(large_hunt, () => {
    now = now_ms()
    report_hill_and_pier(now)
    report("mill", 7000, 2213, time: now)
    visit(now, [:a, :c, :d, :e], wrong: [(:a, 721), (:c, 79), (:d, 3090), (:e, 2512)])
    expect summary(query(7000))
      == "lat=52.099836 lon=5.099988 major=910 minor=638 lines=hill:900,mill:2213,pier:0"

    recalibrate("car", 1, -400, time: now)
    expect summary(query(7000))
      == "lat=52.099832 lon=5.100000 major=83 minor=67"
        + " lines={car_lines([:e, :d, :c, :a])},hill:900,mill:2213,pier:0"
  })
}
