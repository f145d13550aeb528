// Stations and mapping clients all talk to the server at once, over a network that loses, repeats
// and reorders their datagrams.
import fake_net
import sim { always }
import system { FakeEnv }
import server/config
import ./network { Rules }
import ./sphere { Position }
import ./stations { Station }

const host: Host = "127.0.0.1"
const server_port: net.Port = 8090
const frequencies = [7000, 7001]
const token = "0123456789abcdef"

const max_attempts = 2000  // enough to outlast a simulated outage, which can take ten minutes

const bad_weather = fake_net.Faults {
  losses_per_1000: 200,
  duplicates_per_1000: 200,
  max_datagram_delay_ms: 150,
}

// The transmitter stays put, so a station reads the same angle until it next recalibrates. The mean
// of a mixture of these would be none of them. The car's two stops are in line with south.
table Hunter | site: Position? | readings: [Int; 3] {
  west       | Position { latitude: 0, longitude: -100_000 } | [1103, 722, 900]
  south      | Position { latitude: -100_000, longitude: 0 } | [3389, 247, 0]
  car        | none            | [3421, 215, 0]
}

// One line in a fix that reached a client.
data ServedLine { sequence: Int, frequency: Int, hunter: Hunter, angle: Int }

fn ServedLine.calibration(self) -> Int? { @hunter.readings.find(@angle) }

type Inbox { lines: List<ServedLine> = [] }

shared port Served = Inbox { record, all }

fn Inbox.all(self) -> List<ServedLine> { @lines }

fn Inbox.record(edit self, reply: Str) {
  ["fix", frequency, sequence, .., lines] = reply.words().list()[..] else return
  for line in lines.trim_prefix("lines=").split(',') {
    (name, angle) = line.cut('@').0.cut(':')
    @lines.push(ServedLine {
      sequence: sequence.trim_prefix("seq=").to_int() else panic("no sequence"),
      frequency: frequency.to_int() else panic("no frequency"),
      hunter: Hunter.from_name(name) else panic("no station"),
      angle: angle?.to_int() else panic("no angle"),
    })
  }
}

fn no_fix_mixes_calibrations() -> Bool { Served.all().all(line => line.calibration() is not none) }

// Once any fix has shown a recalibration, no later one is without it, on any frequency.
fn fixes_change_together() -> Bool {
  lines = Served.all()
  lines.all(earlier => lines.all(later => {
    later.hunter != earlier.hunter
      or later.sequence < earlier.sequence
      or (later.calibration() else 0) >= (earlier.calibration() else 0)
  }))
}

fn connect() -> Socket {
  for _ in 0..max_attempts {
    if Udp.connect(host, server_port) is :ok(socket) { return socket }
  }

  panic("there's no socket")
}

fn receive(socket: Socket) -> Text? {
  var bytes = List<u8>()
  :ok(_, _) = tasks.limit_waits(400ms, () => Udp.receive(socket, edit bytes, 4096)) else return none
  bytes.utf8_lossy()
}

// Sends a request until it gets the reply that `is_done` wants.
fn insist(socket: Socket, request: Str, is_done: fn(Str) -> Bool) -> Text {
  for _ in 0..max_attempts {
    _ = Udp.write(socket, request)
    if receive(socket) is some(reply) and is_done(reply) { return reply }
    _ = tasks.sleep(50ms)
  }

  panic("no answer to {request}")
}

// Each calibration has five steps. All are bearings, but for the recalibration that begins it.
fn request_for(hunter: Hunter, step: Int) -> Text {
  sender = "{hunter.name} {hunter.name}{token}"
  number = step / 5
  now = Clock.now().ms()
  if step % 5 == 0 and number > 0 {
    "recalibrate {sender} {number} {now} {hunter.readings[number] - hunter.readings[number - 1]}"
  } else {
    // The car visits both stops in its last calibration, since a bearing that misses two is lost.
    position = if hunter.site is none { " -0.1{step / 2 % 2} 0" } else { "" }
    "bearing {sender} {frequencies[step % 2]} {now} {hunter.readings[number]} {number}{position}"
  }
}

// The stations whose recalibration was too old, because the clock had been set back since the one
// before. They can't get into the next calibration until it has caught up.
type Latecomers { hunters: Set<Hunter> = Set() }

shared port Stuck = Latecomers { add, has }

fn Latecomers.add(edit self, hunter: Hunter) { @hunters.add(hunter) }

fn Latecomers.has(self, hunter: Hunter) -> Bool { @hunters.has(hunter) }

// A station doesn't wait for one datagram to be acknowledged before it sends the next.
fn hunt_with_numbers(hunter: Hunter) {
  tasks.each_index(15, step => {
    _ = tasks.sleep(60ms * step)
    var request = request_for(hunter, step)  // Its time is the step's, however slow the socket is.
    socket = connect()
    loop {
      last_reply = insist(socket, request, reply => {
        not is_ahead_of_server(step / 5, reply) or Stuck.has(hunter)
      })

      if last_reply == "refused recalibrate {step / 5} too-old\n" { Stuck.add(hunter) }

      // If the clock was set back meanwhile, a recalibration needs a new time. A bearing is lost.
      if last_reply != "refused recalibrate {step / 5} in-the-future\n" { break }
      request = request_for(hunter, step)
    }
  })
}

// Any other reply is final.
fn is_ahead_of_server(number: Int, reply: Str) -> Bool {
  (_, current) = reply.trim().cut_text(" wrong-calibration ")
  current?.to_int() is some(server_number) and server_number < number
}

// A station that says `next` waits for each number, but not for its earlier bearings to arrive.
fn hunt_with_next(hunter: Hunter) {
  for number in 0..3 {
    bearings = [request_for(hunter, number * 5 + 1), request_for(hunter, number * 5 + 2)]
    _ = tasks.all(
      () => tasks.each_index(2, at => { _ = insist(connect(), bearings[at], _ => true) }),
      () => if number < 2 { recalibrate_to(number + 1, hunter) },
    )
  }
}

fn recalibrate_to(number: Int, hunter: Hunter) {
  _ = tasks.sleep(60ms)
  time = Clock.now().ms()
  correction = hunter.readings[number] - hunter.readings[number - 1]
  request = "recalibrate {hunter.name} {hunter.name}{token} next {time} {correction}"
  expect insist(connect(), request, _ => true) == "ok recalibrate next {time} {number}\n"
}

fn ask(verb: Str, frequency: Int, socket: Socket) -> Text {
  insist(socket, "{verb} map map{token} {frequency}", reply => reply.contains("fix {frequency} "))
}

fn follow(verb: Str) {
  socket = connect()
  for round in 0..12 {
    Served.record(ask(verb, frequencies[round % 2], socket))
    while verb == "watch" and receive(socket) is some(push) { Served.record(push) }
  }
}

fn new_network() -> Network {
  stations =
    Hunter.all.map(hunter => Station { name: hunter.name, site: hunter.site, accuracy: 20 })
  Network(stations, Rules { window: 1h, min_crossing: 150 })
}

fn tokens() -> Tokens {
  var env = FakeEnv {}
  env.vars["TOKENS"] = "west:west{token},south:south{token},car:car{token},map:map{token}"
  with Env = env { config.tokens_from_env("TOKENS") }
}

// Each test gets new ones.
with fake_net.Network = fake_net.new_fake_network(bad_weather),
  Udp = fake_net.FakeUdp {},
  Fusion = new_network(),
  Watchers = Audience(Moment.epoch()),
  Served = Inbox {},
  Stuck = Latecomers {}

fn with_server(scenario: fn()) {
  socket = net.listen_udp(host, server_port)
  known = tokens()
  tasks.cancel_when(
    () => always(() => no_fix_mixes_calibrations() and fixes_change_together(), scenario),
    () => serve(socket, known),
  )
}

// Two stations each `take_part`, while one client watches and another queries.
fn hunt_and_follow(hunters: [Hunter; 2], take_part: concurrent fn(Hunter)) {
  _ = tasks.all(
    () => tasks.each_index(2, at => take_part(hunters[at])),
    () => tasks.each_index(2, at => follow(["watch", "query"][at])),
  )
}

// A jump of the clock rightly empties the window, so it has a test of its own.
test "no served fix mixes calibrations, and each correction is applied once" {
  with_server(() => {
    simulate(except: [:clock_jump], () => hunt_and_follow([:west, :south], hunt_with_numbers))
    expect not Served.all().is_empty() and not Hunter.all.any(hunter => Stuck.has(hunter))
    for frequency in frequencies {
      expect ask("query", frequency, connect()).ends_with(" lines=south:0,west:900\n")
    }
  })
}

test "a car's lines all change calibration together, and each correction is applied once" {
  with_server(() => {
    simulate(except: [:clock_jump], () => hunt_and_follow([:west, :car], hunt_with_numbers))
    expect not Stuck.has(:car) and not Stuck.has(:west)
    for frequency in frequencies {
      (_, lines) = ask("query", frequency, connect()).trim().cut_text(" lines=")
      expect lines?.split(',').list().sorted() == [
        "car:0@-0.100000/0.000000", "car:0@-0.110000/0.000000",
        "west:900",
      ]
    }
  })
}

test "each correction that says next is applied once, and is told the number that it led to" {
  with_server(() => {
    simulate(except: [:clock_jump], () => hunt_and_follow([:west, :south], hunt_with_next))
    for frequency in frequencies {
      expect ask("query", frequency, connect()).ends_with(" lines=south:0,west:900\n")
    }
  })
}

test "no served fix mixes calibrations when the clock jumps" {
  with_server(
    () => simulate(only: [:clock_jump], () => hunt_and_follow([:west, :south], hunt_with_numbers))
  )
}

test "replies that can't be sent don't hold up the server" {
  stuck = "lost_request(Udp.reply, 1), lost_request(Udp.reply, 2), lost_request(Udp.reply, 3)"
  began = Clock.monotonic()
  with_server(() => simulate(replay: stuck, () => hunt_with_numbers(:west)))
  expect Clock.monotonic() - began < 10s
}

test "the server hears its stations again after an outage" {
  with_server(
    () => simulate(
      replay: "outage(Udp.write, 3, 50s)",
      () => hunt_and_follow([:west, :south], hunt_with_numbers),
    )
  )
}
