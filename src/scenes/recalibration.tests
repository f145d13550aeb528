// Recalibrations with a number come first, then those that say `next`, then late copies, and last
// those that come out of turn.
import server/scenarios { checkpoint, wait }
import ../main { compass, example_hunt, example_stations, with_server }
import ./client {
  next_push, now_ms, plain_fix, query, recalibrate, recalibrate_next, report, report_hill_and_pier,
  send,
}
import ./replies { lines_in, without_sequence }

with scenarios

test "a recalibration moves every fix that its station is in, and its opposite moves them back" {
  with_server(compass, () => {
    for frequency in [7000, 7001] {
      report("west", frequency, 900)
      report("south", frequency, 3550)
      report("south", frequency, 3570)
    }

    before = [query(7000), query(7001)]
    recalibrate("south", 1, 40)
    for frequency in [7000, 7001] {
      expect query(frequency).contains(" lat=0.000000 lon=0.000000 ")
      expect lines_in(query(frequency)) == "south:0,west:900"
    }

    recalibrate("south", 2, -40)
    expect [query(7000), query(7001)] == before
  })
}

test "a recalibration is logged once, with each fix that it changed" {
  with_server(compass, () => {
    report("west", 7000, 900)
    report("south", 7000, 1800)
    report("south", 7001, 1800)

    since = checkpoint()
    now = now_ms()
    for _ in 0..2 { recalibrate("south", 1, -1800, time: now) }

    expect since.log_lines() == [
      `info: recalibrated station="south" calibration=1 correction=-1800 fixes_changed=1`,
      `info: fix changed station="south" from="nofix" to="0.000000,0.000000" frequency=7000`,
    ]
  })
}

test "a recalibration isn't logged as changing a fix that had left the window" {
  // The regular sweep may drop the bearings first, but not for all of these delays.
  delay = each(0ms, 30ms, 60ms)
  is_numbered = each(true, false)
  with_server(compass, ["--window", "10ms"], () => {
    since = checkpoint()
    wait(delay)
    report("west", 7000, 900)
    report("south", 7000, 0)
    wait(15ms)
    if is_numbered { recalibrate("south", 1, 50) } else { recalibrate_next("south", 50, gets: 1) }

    expect since.log_lines()
      == [`info: recalibrated station="south" calibration=1 correction=50 fixes_changed=0`]
  })
}

test "a recalibration from a clock that's ahead is refused, and drops nobody's bearings" {
  lead = each(2.1s, 1h)
  with_server(example_stations, () => {
    report_hill_and_pier()
    recalibrate("pier", 1, 50, time: (Clock.now() + lead).ms(), refused: "in-the-future")

    expect query(7000) == plain_fix
  })
}

test "a recalibration from before the window is accepted, and drops nobody's bearings" {
  with_server(example_stations, () => {
    report("hill", 7000, 900)
    report("pier", 7000, 3550)
    recalibrate("pier", 1, 50, time: (Clock.now() - 1h).ms())
    expect query(7000) == plain_fix
  })
}

test "a station that's out of step is told the server's number" {
  with_server(compass, () => {
    report("west", 7000, 900)
    recalibrate("west", 1, 10)
    report("west", 7000, 900, calibration: 2, refused: "wrong-calibration 1")
    recalibrate("west", 3, 10, refused: "wrong-calibration 1")
  })
}

test "a station that has lost count isn't told that its bearings were turned when they weren't" {
  with_server(compass, () => {
    // The server is new, so it takes the station's number from this bearing.
    report("west", 7000, 800, calibration: 1)
    report("south", 7000, 0)

    // The station restarts with its antenna mended, and counts from 1 again.
    wait(5s)
    recalibrate("west", 1, 100, refused: "wrong-calibration 1")

    recalibrate("west", 2, 100)
    report("west", 7000, 900, calibration: 2)
    expect lines_in(query(7000)) == "south:0,west:900"
  })
}

test "a recalibration that says next is given its number, and is pushed and logged once" {
  copies = each(1, 3)
  with_server(example_hunt, () => {
    now = now_ms()
    report("hill", 7000, 900, time: now - 5000)
    report("pier", 7000, 3550, time: now - 5000)
    expect send("other-map", "watch", "7000").contains(" lat=52.099854 lon=5.085815 ")

    since = checkpoint()
    for _ in 0..copies { recalibrate_next("pier", 50, time: now - 4000, gets: 1) }
    expect query(7000) == plain_fix and without_sequence(next_push("other-map")) == plain_fix
    expect next_push("other-map") == ""
    expect since.log_lines() == [
      `info: recalibrated station="pier" calibration=1 correction=50 fixes_changed=1`,
      `info: fix changed station="pier" from="52.099854,5.085815" to="52.099831,5.100000"`
        + " frequency=7000",
    ]
  })
}

test "a recalibration that ends a fix is pushed and logged" {
  with_server(example_hunt, () => {
    report_hill_and_pier()
    expect without_sequence(send("map", "watch", "7000")) == plain_fix

    since = checkpoint()
    recalibrate_next("pier", 1800, gets: 1)
    expect without_sequence(next_push()) == "nofix 7000\n"
    expect since.log_lines() == [
      `info: recalibrated station="pier" calibration=1 correction=1800 fixes_changed=1`,
      `info: fix changed station="pier" from="52.099831,5.100000" to="nofix" frequency=7000`,
    ]
  })
}

test "a station may mix next with numbers" {
  with_server(example_hunt, () => {
    now = now_ms()
    report("hill", 7000, 900, time: now - 5000)
    report("pier", 7000, 3550, time: now - 5000)
    recalibrate("pier", 1, 20, time: now - 4000)
    recalibrate_next("pier", 20, time: now - 3000, gets: 2)
    expect lines_in(query(7000)) == "hill:900,pier:3590"
    recalibrate("pier", 3, 10, time: now - 2000)
    before = query(7000)
    expect lines_in(before) == "hill:900,pier:0"

    recalibrate_next("hill", 0, time: now - 1000, gets: 1)
    expect query(7000) == before
  })
}

test "next follows a number that came from a bearing, and turns a bearing that it overtook" {
  with_server(example_hunt, () => {
    now = now_ms()
    report("hill", 7000, 900, time: now - 5000)
    report("pier", 7000, 3550, time: now - 5000, calibration: 7)
    recalibrate_next("pier", 50, time: now - 4000, gets: 8)
    report("pier", 7000, 3570, time: now - 4500, calibration: 7)
    expect lines_in(query(7000)) == "hill:900,pier:10"

    report("pier", 7000, 10, time: now, calibration: 8)
    report("pier", 7000, 10, time: now - 1000, calibration: 7, refused: "wrong-calibration 8")
  })
}

test "a next that's refused changes nothing, and uses no number up" {
  with_server(example_hunt, () => {
    now = now_ms()
    report("hill", 7000, 900, time: now - 5000)
    report("pier", 7000, 3550, time: now - 5000, calibration: 7)
    for (time, reason) in [(now + 9000, "in-the-future"), (now - 6000, "too-old")] {
      recalibrate_next("pier", 50, time, refused: reason)
    }

    expect lines_in(query(7000)) == "hill:900,pier:3550"
    recalibrate_next("pier", 50, time: now, gets: 8)
    for time in [now, now + 9000] { recalibrate_next("map", 50, time, refused: "not-a-station") }
  })
}

test "a station in the last calibration has no next one" {
  with_server(example_hunt, () => {
    now = now_ms()
    report("hill", 7000, 900, time: now - 5000)
    report("pier", 7000, 3550, time: now - 5000, calibration: 4_294_967_295)
    recalibrate_next("pier", 50, time: now, refused: "wrong-calibration 4294967295")

    expect lines_in(query(7000)) == "hill:900,pier:3550"
  })
}

test "a late repeat of a recalibration doesn't turn a restarted station's new bearings" {
  with_server(example_stations, () => {
    now = now_ms()
    recalibrate("pier", 1, 50, time: now - 9000)

    // The station restarts, and counts from 0 again.
    report("pier", 7000, 0, time: now - 3000)
    report("hill", 7000, 900)
    expect query(7000) == plain_fix

    since = checkpoint()
    recalibrate("pier", 1, 50, time: now - 9000, refused: "too-old")
    expect query(7000) == plain_fix
    expect since.log_lines().is_empty()
    report("pier", 7000, 0)

    for (number, correction, angle) in [(1, 50, 50), (2, -50, 0)] {
      recalibrate("pier", number, correction, time: now)
      expect lines_in(query(7000)) == "hill:900,pier:{angle}"
    }
  })
}

test "a late copy of a wrong guess at the number doesn't apply its correction again" {
  is_numbered = each(false, true)
  with_server(example_hunt, () => {
    now = now_ms()
    report("hill", 7000, 900, time: now - 5000)
    report("pier", 7000, 3550, time: now - 5000)
    recalibrate("pier", 2, 50, time: now, refused: "wrong-calibration 0")
    if is_numbered {
      recalibrate("pier", 1, 50, time: now)
    } else {
      recalibrate_next("pier", 50, time: now, gets: 1)
    }

    expect query(7000) == plain_fix
    since = checkpoint()
    recalibrate("pier", 2, 50, time: now, refused: "already-applied")
    expect query(7000) == plain_fix
    expect since.log_lines().is_empty()

    for (arguments, reply, angle) in [
      ("1 {now} 50", "ok recalibrate 1", 0),
      ("next {now} 50", "ok recalibrate next {now} 1", 0),
      ("3 {now} 50", "refused recalibrate 3 wrong-calibration 1", 0),
      ("2 {now} -20", "ok recalibrate 2", 3580),
      ("3 {now} 50", "refused recalibrate 3 already-applied", 3580),
      ("3 {now + 1} 50", "ok recalibrate 3", 30),
      ("4 {now} 50", "refused recalibrate 4 too-old", 30),
    ] {
      expect send("pier", "recalibrate", arguments) == "{reply}\n"
      expect lines_in(query(7000)) == "hill:900,pier:{angle}"
    }
  })
}

test "a recalibration whose number came from a bearing turns only the bearings that come late" {
  with_server(example_hunt, () => {
    now = now_ms()
    since = checkpoint()
    report("hill", 7000, 900, time: now)
    recalibrate("pier", 1, 50, time: now - 3000)
    report("pier", 7000, 0, time: now - 1000, calibration: 5)
    for _ in 0..2 {
      recalibrate("pier", 5, 50, time: now - 3000)
      expect query(7000) == plain_fix
    }

    recalibrate_next("pier", 50, time: now - 3000, refused: "too-old")
    recalibrate("pier", 6, 50, time: now - 3000, refused: "too-old")
    report("pier", 7000, 3550, time: now - 4000, calibration: 4)
    expect query(7000) == plain_fix

    recalibrate_next("pier", 0, time: now - 1000, gets: 6)
    expect since.log_lines() == [
      `info: recalibrated station="pier" calibration=1 correction=50 fixes_changed=0`,
      `info: recalibrated station="pier" calibration=5 correction=50 fixes_changed=0`,
      `info: recalibrated station="pier" calibration=6 correction=0 fixes_changed=0`,
    ]
  })
}

test "a silent station may skip to a number at a later time, and that correction is remembered" {
  with_server(example_hunt, () => {
    now = now_ms()
    recalibrate("pier", 1, 50, time: now - 1000)
    recalibrate("pier", 5, 20, time: now - 1000, refused: "wrong-calibration 1")
    recalibrate("pier", 5, 20, time: now)
    recalibrate_next("pier", 20, time: now, gets: 5)
    recalibrate("pier", 6, 20, time: now, refused: "already-applied")
    recalibrate("pier", 6, 20, time: now + 9000, refused: "in-the-future")

    report("hill", 7000, 900, time: now)
    report("pier", 7000, 3580, time: now - 500, calibration: 4)
    expect query(7000) == plain_fix
  })
}
