// When bearings give a fix, and what its ellipse holds.
import server/scenarios { wait }
import ../main { compass, example_hunt, with_server }
import ./client { now_ms, query, report }
import ./replies { ellipse_holds, lines_in }

with scenarios

test "two stations' bearings give a fix on their frequency" {
  with_server(compass, () => {
    report("west", 7000, 900)
    report("south", 7001, 0)
    expect query(7000) == "nofix 7000\n"

    report("south", 7000, 0)
    expect query(7000)
      == "fix 7000 lat=0.000000 lon=0.000000 major=951 minor=944 axis=0 lines=south:0,west:900\n"

    expect query(7001) == "nofix 7001\n"
  })
}

test "the operator sets the crossing angle" {
  (min_angle, expected) = each(("29", "south:600,west:900"), ("30", "none"))
  with_server(compass, ["--min-angle", min_angle], () => {
    report("west", 7000, 900)
    report("south", 7000, 600)
    expect lines_in(query(7000)) == expected
  })
}

test "by default lines have to cross at more than 15 degrees, and bearings count for a minute" {
  with_server(compass, () => {
    for (frequency, angle) in [(7000, 749), (7001, 750)] {
      report("west", frequency, 900)
      report("south", frequency, angle)
    }

    wait(59.9s)
    expect lines_in(query(7000)) == "south:749,west:900" and lines_in(query(7001)) == "none"
    wait(0.2s)
    expect lines_in(query(7000)) == "none"
  })
}

test "a station's accuracy sets the width of the ellipse across its line" {
  with_server(compass, () => {
    report("east", 7000, 2700)
    report("south", 7000, 0)
    expect query(7000).contains(" major=944 minor=238 axis=900 ")  // 238 is a quarter of 951.
  })
}

test "a station's accuracy is rounded to a tenth, and names with capitals are listed first" {
  (accuracy, size) = each(
    ("0.1", "major=59 minor=48 axis=1797"),
    ("0.14", "major=59 minor=48 axis=1797"),
    ("0.16", "major=118 minor=95"),
  )

  file = """
    \{"stations": [
      \{"name": "hill", "latitude": 52.1, "longitude": 4.9, "accuracy": {accuracy}},
      \{"name": "Pier", "latitude": 52.0, "longitude": 5.1, "accuracy": {accuracy}}
    ]}
    """

  with_server(file, () => {
    report("hill", 7000, 900)
    report("Pier", 7000, 0)
    expect query(7000).starts_with("fix 7000 lat=52.099831 lon=5.100000 {size} ")
    expect lines_in(query(7000)) == "Pier:0,hill:900"
  })
}

test "the ellipse holds the transmitter that a car drives toward" {
  with_server(example_hunt, () => {
    now = now_ms()
    report("hill", 7000, 889, time: now - 5000)
    report("pier", 7000, 5, time: now)
    report("car", 7000, 1749, time: now - 3, position: "52.117957 5.098325")
    report("car", 7000, 1761, time: now - 2, position: "52.113478 5.098976")
    report("car", 7000, 1761, time: now - 1, position: "52.108992 5.099474")
    report("car", 7000, 1821, time: now, position: "52.104506 5.099972")
    reply = query(7000)
    expect reply.starts_with("fix 7000 lat=52.104311 lon=5.099963 ")
    expect lines_in(reply)
      == "car:1821@52.104506/5.099972,car:1761@52.108992/5.099474,"
        + "car:1761@52.113478/5.098976,car:1749@52.117957/5.098325,hill:889,pier:5"

    expect ellipse_holds(52.1, 5.1, reply)
  })
}

test "the ellipse holds a transmitter that's 500 m from a car's only stop" {
  with_server(example_hunt, () => {
    now = now_ms()
    report("hill", 7000, 882, time: now - 5000)
    report("pier", 7000, 0, time: now)
    report("car", 7000, 1820, time: now, position: "52.1045 5.1")
    reply = query(7000)
    expect reply.starts_with("fix 7000 lat=52.103701 lon=5.099955 major=1011 minor=35 axis=20 ")
    expect lines_in(reply) == "car:1820@52.104500/5.100000,hill:882,pier:0"
    expect ellipse_holds(52.1, 5.1, reply)
  })
}

test "the ellipse holds a transmitter that's 500 m from a fixed station" {
  farm = `{"name": "farm", "latitude": 52.1, "longitude": 5.1}`
  with_server(example_hunt.replace("[", "[{farm},"), () => {
    for (station, angle) in [("hill", 899), ("pier", 3595), ("farm", 2720)] {
      report(station, 7000, angle)
    }

    reply = query(7000)
    expect reply.starts_with("fix 7000 lat=52.100030 lon=5.098581 ")
    expect ellipse_holds(52.1, 5.0927, reply)
  })
}

test "the ellipse is enlarged far outside the network" {
  with_server(example_hunt, () => {
    report("hill", 7000, 693)
    report("pier", 7000, 516)
    expect query(7000)
      == "fix 7000 lat=52.276166 lon=5.670844 major=20341 minor=2966 axis=625"
        + " lines=hill:693,pier:516\n"
  })
}
