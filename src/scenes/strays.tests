// Which fixed station is left out of a fix. cars.tests has the strays of mobile ones.
import server/scenarios { checkpoint }
import ../main { with_server }
import ./client { next_push, query, recalibrate, report, send }
import ./replies { lines_in, without_sequence }

with scenarios

// Each bearing points at a transmitter at 51.90°N 4.89°E.
table Town | latitude: F64 | longitude: F64 | bearing: Int {
  ash      | 51.95         | 5.12           | 2507
  bay      | 51.94         | 5.07           | 2503
  cove     | 52.02         | 5.16           | 2344
  dune     | 51.99         | 4.93           | 1954
  elm      | 51.94         | 4.95           | 2229
}

// `twins` more stations stand where dune does, and are named twin-0 and so on.
fn towns_file(twins: Size = 0) -> Text {
  var towns = Map.of(Town.all, town => ("{town.name}", town))
  for at in 0..twins { towns["twin-{at}"] = :dune }
  listings = towns.map((name, town) => {
    "\{\"name\": \"{name}\", \"latitude\": {town.latitude}, \"longitude\": {town.longitude}}"
  })

  "\{\"stations\": [{listings.join(",")}]}"
}

// Each of these towns reports on 7000, and points at the transmitter unless it's in `wrong`.
fn report_towns(towns: [Town], wrong: [(Town, Int)]) {
  angles = Map.of_pairs(wrong)
  for town in towns { report(town.name, 7000, angles.get(town) else town.bearing) }
}

test "a station that's off by no more than its accuracy explains stays in the fix" {
  with_server(towns_file(), () => {
    report_towns(Town.all, wrong: [(:cove, 2394)])
    expect query(7000)
      == "fix 7000 lat=51.902088 lon=4.891529 major=1847 minor=560 axis=435"
        + " lines=ash:2507,bay:2503,cove:2394,dune:1954,elm:2229\n"
  })
}

test "four stations that agree don't lose to a fifth that spoils the fit" {
  with_server(towns_file(), () => {
    report_towns(Town.all, wrong: [(:ash, 3400)])
    expect query(7000)
      == "fix 7000 lat=51.899991 lon=4.889921 major=1505 minor=424 axis=412"
        + " lines=bay:2503,cove:2344,dune:1954,elm:2229\n"
  })
}

test "a stray station is left out even though all five give a fix together" {
  with_server(towns_file(), () => {
    report_towns(Town.all, wrong: [(:bay, 2950)])
    expect query(7000)
      == "fix 7000 lat=51.899973 lon=4.889901 major=1644 minor=433 axis=398"
        + " lines=ash:2507,cove:2344,dune:1954,elm:2229\n"
  })
}

test "a stray station's bearings are held and turned, and its line is back once it agrees" {
  with_server(towns_file(), () => {
    report_towns(Town.all, wrong: [(:cove, 2644)])
    expect without_sequence(send("other-map", "watch", "7000"))
      == "fix 7000 lat=51.899964 lon=4.889897 major=1361 minor=419 axis=429"
        + " lines=ash:2507,bay:2503,dune:1954,elm:2229\n"

    since = checkpoint()
    recalibrate("cove", 1, -300)
    mended = "fix 7000 lat=51.899972 lon=4.889901 major=1349 minor=410 axis=434"
      + " lines=ash:2507,bay:2503,cove:2344,dune:1954,elm:2229\n"

    expect query(7000) == mended and without_sequence(next_push("other-map")) == mended
    expect since.log_lines() == [
      `info: recalibrated station="cove" calibration=1 correction=-300 fixes_changed=1`,
      `info: fix changed station="cove" from="51.899964,4.889897" to="51.899972,4.889901"`
        + " frequency=7000",
    ]
  })
}

test "if several stations could be the stray one, it's the one whose rest agree best" {
  with_server(towns_file(), () => {
    report_towns([:ash, :cove, :dune, :elm], wrong: [(:dune, 1754)])
    expect query(7000)
      == "fix 7000 lat=51.899932 lon=4.889826 major=3491 minor=531 axis=462"
        + " lines=ash:2507,cove:2344,elm:2229\n"
  })
}

test "a stray station stays in a fix of three" {
  with_server(towns_file(), () => {
    report_towns([:ash, :cove, :dune], wrong: [(:cove, 2644)])
    expect query(7000).starts_with("fix 7000 lat=51.945362 lon=4.912187 ")
    expect lines_in(query(7000)) == "ash:2507,cove:2644,dune:1954"
  })
}

test "two stray stations both stay in the fix" {
  with_server(towns_file(), () => {
    report_towns(Town.all, wrong: [(:ash, 2107), (:cove, 2644)])
    expect query(7000).starts_with("fix 7000 lat=51.927429 lon=4.932366 ")
    expect lines_in(query(7000)) == "ash:2107,bay:2503,cove:2644,dune:1954,elm:2229"
  })
}

test "a stray station is left out of 16 lines, but not of 17" {
  (twins, expected) = each((11, 15), (12, 17))
  with_server(towns_file(twins), () => {
    report_towns(Town.all, wrong: [(:cove, 2644)])
    for at in 0..twins { report("twin-{at}", 7000, Town.dune.bearing) }
    lines = lines_in(query(7000))
    expect lines.split(',').count() == expected and lines.contains("cove:") == (expected == 17)
  })
}
