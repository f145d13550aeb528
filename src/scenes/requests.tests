// Datagrams that have the wrong token, or the wrong form.
import server/scenarios { checkpoint, write_bytes }
import ../main { compass, example_hunt, with_server }
import ./client { exchange, now_ms, query, recalibrate, report, send, token_of }
import ./replies { lines_in }

with scenarios

test "nobody reports in another station's name" {
  with_server(compass, () => {
    now = now_ms()
    expect exchange("east", "bearing west {token_of("east")} 7000 {now} 900 0") == "denied\n"
    expect exchange("east", "bearing west {token_of("nobody")} 7000 {now} 900 0") == "denied\n"
    report("map", 7000, 900, time: now, refused: "not-a-station")
  })
}

test "nobody recalibrates another station" {
  with_server(compass, () => {
    report("west", 7000, 900)
    report("south", 7000, 0)
    now = now_ms()
    expect exchange("east", "recalibrate west {token_of("east")} 1 {now} 50") == "denied\n"
    recalibrate("map", 1, 50, time: now, refused: "not-a-station")
    expect lines_in(query(7000)) == "south:0,west:900"
  })
}

test "without its own token a sender learns nothing, not even which names there are" {
  with_server(compass, () => {
    since = checkpoint()
    now = now_ms()
    for name in ["west", "map", "nobody"] {
      for token in [token_of("east"), token_of("nobody"), "{token_of(name)}0"] {
        for (verb, arguments) in [
          ("bearing", "7000 {now} 900 0"),
          ("bearing", "malformed"),
          ("recalibrate", "1 {now} 50"),
          ("recalibrate", "next {now} 50"),
          ("query", "7000"),
          ("watch", "7000"),
          ("unwatch", "7000"),
        ] {
          expect exchange("east", "{verb} {name} {token} {arguments}") == "denied\n"
        }
      }
    }

    expect since.log_lines().is_empty()
  })
}

test "a request with a bad argument is malformed" {
  with_server(compass, () => {
    now = now_ms()
    for arguments in [
      "7000 {now} 3600 0",
      "7000 {now} -1 0",
      "0 {now} 900 0",
      "7000 9223372036854775807 900 0",
      "7000 {now} 900",
      "7000 {now} 900 -1",
      "7000 {now} 900 0 0",
      "7.1MHz {now} 900 0",
    ] {
      expect send("west", "bearing", arguments) == "malformed\n"
    }

    for arguments in ["0 {now} 10", "4294967296 {now} 10", "1 {now} 3600", "1 {now} -3600"] {
      expect send("west", "recalibrate", arguments) == "malformed\n"
    }
  })
}

test "next is in lower case, is only for a recalibration's number, and needs the token" {
  with_server(example_hunt, () => {
    now = now_ms()
    for (verb, arguments) in [
      ("recalibrate", "Next {now} 50"),
      ("recalibrate", "next {now}"),
      ("recalibrate", "next {now} 3600"),
      ("recalibrate", "next {now} 50 1"),
      ("recalibrate", "1 next 50"),
      ("recalibrate", "next next 50"),
      ("recalibrate", "next {now} next"),
      ("bearing", "7000 {now} 0 next"),
      ("query", "next"),
    ] {
      expect send("pier", verb, arguments) == "malformed\n"
    }

    expect exchange("pier", "recalibrate pier {token_of("hill")} next {now} 50") == "denied\n"
  })
}

test "a request may have 512 bytes, and no more" {
  with_server(compass, () => {
    request = "query map {token_of("map")} 7000"
    expect exchange("map", request.pad_end(512)).starts_with("nofix 7000 ")
    expect exchange("map", request.pad_end(513)) == ""
  })
}

test "a datagram that isn't a request gets no reply" {
  with_server(compass, () => {
    expect exchange("west", "denied\n") == ""
    expect exchange("west", "bearing west short 7000 0 900 0") == ""
    expect send("west", "ok", "") == ""
    expect send("west", "bearing", "0".repeat(600)) == ""
    expect write_bytes("west", [0xff, 0xfe], 200ms).bytes().is_empty()
  })
}
