// Which bearings are accepted, and how long they count.
import server/scenarios { move_clock, wait }
import ../main { compass, example_hunt, with_server }
import ./client { now_ms, query, report, send }
import ./replies { lines_in }

with scenarios

test "a station's bearing is acknowledged" {
  with_server(compass, () => {
    now = now_ms()
    expect send("west", "bearing", "7000 {now} 900 0") == "ok bearing 7000 {now}\n"
  })
}

test "bearings stop counting as they leave the window" {
  with_server(compass, ["--window", "10s"], () => {
    report("west", 7000, 800)
    wait(4s)
    report("south", 7000, 0)
    report("west", 7000, 900)
    wait(5s)
    expect lines_in(query(7000)) == "south:0,west:850"
    wait(1s)
    expect lines_in(query(7000)) == "south:0,west:900"
    wait(4s)
    expect lines_in(query(7000)) == "none"
  })
}

test "a bearing from outside the window is refused" {
  (lead, reason) = each((-61s, "too-old"), (3s, "in-the-future"), (24h * 36_500, "in-the-future"))
  with_server(compass, () => {
    report("south", 7000, 0)
    time = (Clock.now() + lead).ms()
    report("west", 7000, 900, time, refused: reason)
    expect lines_in(query(7000)) == "none"
  })
}

test "no fix outlasts a jump of the clock" {
  with_server(compass, () => {
    report("west", 7000, 900)
    report("south", 7000, 0)
    move_clock(each(1h, -1h))
    expect lines_in(query(7000)) == "none"
  })
}

test "a station gets its frequencies back as they leave the window, though nobody asks for them" {
  with_server(compass, ["--window", "5s"], () => {
    for frequency in 1..=256 { report("west", frequency, 900) }
    report("west", 257, 900, refused: "too-many-frequencies")

    wait(6s)
    report("west", 257, 900)
  })
}

test "a bearing is refused for its time first, then for its frequency, then for its calibration" {
  with_server(example_hunt, () => {
    for frequency in 1..=256 { report("hill", frequency, 900) }
    now = now_ms()
    for (frequency, time, reason) in [
      (257, now - 61_000, "too-old"),
      (257, now + 9000, "in-the-future"),
      (257, now, "too-many-frequencies"),
      (256, now, "wrong-calibration 0"),
    ] {
      report("hill", frequency, 900, time, calibration: 3, refused: reason)
    }
  })
}
