// What a watcher is pushed, and how long a watch lasts.
import server/scenarios { udp_connect_to, wait }
import ../main { compass, example_hunt, with_server }
import ./client {
  exchange, next_push, plain_fix, query, recalibrate, report, report_hill_and_pier, send, token_of,
}
import ./replies { lines_in, without_sequence }

with scenarios

test "a watcher is pushed each change to its frequency, and nothing else" {
  with_server(compass, () => {
    expect without_sequence(send("map", "watch", "7000")) == "nofix 7000\n"
    expect send("other-map", "watch", "7001").starts_with("nofix 7001 ")
    report("west", 7000, 900)
    expect next_push() == ""

    report("south", 7000, 0)
    expect without_sequence(next_push()) == query(7000)
    report("south", 7000, 0)
    expect next_push() == ""

    recalibrate("west", 1, -100)
    expect lines_in(next_push()) == "south:0,west:800"
    expect next_push() == "" and next_push("other-map") == ""
  })
}

test "a recalibration is pushed to every watcher of every frequency" {
  with_server(compass, () => {
    for frequency in 1..=10 {
      report("west", frequency, 900)
      report("south", frequency, frequency)
      for client in ["map", "other-map"] { _ = send(client, "watch", "{frequency}") }
    }

    recalibrate("west", 1, -100)
    expected =
      List.filled_by(10, at => without_sequence(send("east", "query", "{at + 1}"))).sorted()
    for client in ["map", "other-map"] {
      expect List.filled_by(10, _ => without_sequence(next_push(client))).sorted() == expected
      expect next_push(client) == ""
    }
  })
}

test "a watcher gets ten pushes a second, however fast the fix changes" {
  with_server(compass, () => {
    _ = send("map", "watch", "7000")
    report("west", 7000, 900)
    report("south", 7000, 0)
    until = Clock.now() + 1s
    var number = 0
    while Clock.now() < until {
      number += 1
      recalibrate("west", number, 1)
    }

    var count = 0
    while next_push() != "" { count += 1 }
    expect number > 100 and count is 10..=11  // The last change may be pushed after that second.
  })
}

test "a client can't end another's watch, even from the same address" {
  with_server(compass, () => {
    _ = send("map", "watch", "7000")
    expect exchange("map", "unwatch other-map {token_of("other-map")} 7000") == "ok unwatch 7000\n"
    report("west", 7000, 900)
    report("south", 7000, 0)
    expect lines_in(next_push()) == "south:0,west:900"
  })
}

test "two clients at one address each have their own watch, and share its pushes" {
  is_ended = each(true, false)
  with_server(compass, () => {
    other = "other-map {token_of("other-map")} 7000"
    _ = send("map", "watch", "7000")
    expect exchange("map", "watch {other}").starts_with("nofix 7000 ")
    if is_ended {
      expect exchange("map", "unwatch {other}") == "ok unwatch 7000\n"
    }

    report("west", 7000, 900)
    report("south", 7000, 0)
    expect next_push().ends_with(" lines=south:0,west:900\n") and next_push() == ""
  })
}

test "a watcher hears when a fix leaves the window" {
  with_server(compass, ["--window", "5s"], () => {
    report("west", 7000, 900)
    report("south", 7000, 0)
    expect lines_in(send("map", "watch", "7000")) == "south:0,west:900"
    wait(4s)
    expect next_push() == ""
    wait(1s)
    expect lines_in(next_push()) == "none"
  })
}

test "a watch lasts for a minute from when it was last renewed, or until it's ended" {
  with_server(compass, () => {
    for client in ["map", "other-map"] { _ = send(client, "watch", "7000") }
    wait(30s)
    _ = send("map", "watch", "7000")
    wait(31s)
    report("west", 7000, 900)
    report("south", 7000, 0)
    expect lines_in(next_push()) == "south:0,west:900" and next_push("other-map") == ""

    expect send("map", "unwatch", "7000") == "ok unwatch 7000\n"
    recalibrate("west", 1, -100)
    expect next_push() == ""
  })
}

test "a client that uses up its watches can renew them, and doesn't hold up another" {
  with_server(compass, () => {
    for frequency in 1..=256 {
      expect send("map", "watch", "{frequency}").starts_with("nofix ")
    }

    expect send("map", "watch", "257") == "refused watch 257 too-many-watches\n"
    expect send("map", "watch", "256").starts_with("nofix ")
    expect send("other-map", "watch", "257").starts_with("nofix ")
    _ = send("map", "unwatch", "1")
    expect send("map", "watch", "257").starts_with("nofix ")
  })
}

test "a watch belongs to its port, but counts toward its client's 256 on every port" {
  with_server(example_hunt, () => {
    udp_connect_to("second-port", 8090)
    map = "map {token_of("map")}"
    _ = send("map", "watch", "7000")
    expect exchange("second-port", "unwatch {map} 7000") == "ok unwatch 7000\n"
    report_hill_and_pier()
    expect without_sequence(next_push()) == plain_fix and next_push("second-port") == ""

    for frequency in 1..=255 {
      expect exchange("second-port", "watch {map} {frequency}").starts_with("nofix {frequency} ")
    }

    expect exchange("second-port", "watch {map} 7000") == "refused watch 7000 too-many-watches\n"
  })
}
