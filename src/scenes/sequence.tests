// The `seq` of replies and pushes, across restarts and changes of the clock.
import server/scenarios { move_clock, send_sigterm, start, wait }
import ../main { compass, with_server }
import ./client { next_push, report, send }
import ./replies { sequence_in }

with scenarios

test "the sequence rises, even across a restart" {
  with_server(compass, () => {
    first = sequence_in(send("map", "watch", "7000"))
    report("west", 7000, 900)
    report("south", 7000, 0)
    second = sequence_in(next_push())
    send_sigterm()
    start([])
    expect first < second < sequence_in(send("map", "query", "7000"))
  })
}

test "the sequence keeps up with the clock, in replies and in pushes" {
  with_server(compass, () => {
    for verb in ["query", "query", "watch"] {
      wait(5s)
      sent = Clock.now().micros()
      expect sequence_in(send("map", verb, "7000")) >= sent
    }

    wait(5s)
    report("west", 7000, 900)
    sent = Clock.now().micros()
    report("south", 7000, 0)
    expect sequence_in(next_push()) >= sent
  })
}

test "the sequence recovers as soon as a clock that was slow at a restart is put right" {
  is_pushed = each(false, true)
  with_server(compass, () => {
    before = sequence_in(send("map", "query", "7000"))
    send_sigterm()
    move_clock(-70s)
    start([])
    expect sequence_in(send("map", "watch", "7000")) < before

    move_clock(70s)
    report("west", 7000, 900)
    report("south", 7000, 0)
    expect sequence_in(if is_pushed { next_push() } else { send("east", "query", "7000") }) > before
  })
}

test "the sequence rises though the clock is set back" {
  with_server(compass, () => {
    wait(5s)
    first = sequence_in(send("map", "watch", "7000"))
    move_clock(-1h)
    report("west", 7000, 900)
    report("south", 7000, 0)
    second = sequence_in(next_push())
    expect first < second < sequence_in(send("map", "query", "7000"))
  })
}

type Seconds = Int where -100 <= it <= 100
type Upset = move_clock(Seconds) | restart | pause
type Upsets = List<Upset> where it.size <= 8

test "whatever the clock does, the sequence is never behind it, and rises until a restart" (
  upsets: Upsets,
) {
  with_server(compass, () => {
    var latest = 0
    for at, upset in upsets {
      match upset {
        :move_clock(seconds) => move_clock(1s * seconds)
        :restart => {
          start([])
          latest = 0
        }
        :pause => wait(3s)
      }

      sent = Clock.now().micros()
      reply = sequence_in(send("map", "watch", "{at + 1}"))
      expect reply >= sent and reply > latest

      report("west", at + 1, 900)
      changed = Clock.now().micros()
      report("south", at + 1, 0)
      latest = sequence_in(next_push())
      expect latest > reply and latest >= changed
      expect send("map", "unwatch", "{at + 1}") == "ok unwatch {at + 1}\n"
    }
  })
}
