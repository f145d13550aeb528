// The mapping clients that watch each frequency, and what each was last told.
import net { Peer }
import ./fix { Fix }
import ./network { Frequency }

// UDP doesn't say when a client has gone, so a watch ends unless it's renewed.
const lease = 60s

const max_watches_per_client = 256

pub data TooManyWatches {}

// A fix to send, or the news that there's none. Datagrams can overtake each other, so a later
// notice has a higher `sequence`.
pub data Notice { peer: Peer, sequence: Int, frequency: Frequency, fix: Fix? }

// Clients can share an address, and then they share its pushes. Each has its own end time.
type Watch { ends: Map<Text, MonotonicTime> = Map(), told: Fix? = none }

pub type Audience { sequence: Int, watches: Map<(Peer, Frequency), Watch> = Map() }
  // Nothing is pushed to an address once its last client has gone.
  claim every _, watch in @watches { not watch.ends.is_empty() }
  // No number is used twice, since `tell` gives out each one as it's reached.
  claim every method { @sequence >= old @sequence }

// Keeping up with the time in microseconds keeps the sequence rising across a restart.
pub fn Audience.new(now: Moment) -> Audience { Audience { sequence: now.micros() } }

// When a client's watch of a frequency from an address ends, if it has one.
spec fn Audience.end_of(self, client: Text, key: (Peer, Frequency)) -> MonotonicTime? {
  (try @watches.get(key)).ends.get(client)
}

// Whether every watch but this one ends just when it did before.
spec fn Audience.keeps_others_of(
  self,
  before: Audience,
  client: Text,
  key: (Peer, Frequency),
) -> Bool {
  every name: Text, elsewhere: (Peer, Frequency) {
    (name == client and elsewhere == key)
      or @end_of(name, elsewhere) == before.end_of(name, elsewhere)
  }
}

fn Audience.is_watching(self, client: Str, peer: Peer, frequency: Frequency) -> Bool {
  @watches.get((peer, frequency)) is some(watch) and watch.ends.has(client)
}

fn Audience.has_room(self, client: Str) -> Bool {
  @watches.count((_, watch) => watch.ends.has(client)) < max_watches_per_client
}

// Begins a watch, or renews it.
pub fn Audience.watch(edit self, client: Str, peer: Peer, frequency: Frequency, now: MonotonicTime)
    fails TooManyWatches {
  claim if succeeds { @end_of(client, (peer, frequency)) == now + 60s }
  claim @keeps_others_of(old self, client, (peer, frequency))

  if not (@is_watching(client, peer, frequency) or @has_room(client)) { fail TooManyWatches {} }
  @watches.get_or_insert((peer, frequency), Watch {}).ends[client] = now + lease
}

pub fn Audience.unwatch(edit self, client: Str, peer: Peer, frequency: Frequency) {
  claim @end_of(client, (peer, frequency)) is none
  claim @keeps_others_of(old self, client, (peer, frequency))

  edit watch = @watches.get((peer, frequency)) else return
  watch.ends.swap_remove(client)
  if watch.ends.is_empty() { @watches.swap_remove((peer, frequency)) }
}

pub fn Audience.expire(edit self, now: MonotonicTime) {
  // A watch ends when its own time is up, and no sooner.
  claim every client: Text, key: (Peer, Frequency) {
    @end_of(client, key)
      == if (old self).end_of(client, key) is some(end) and now < end { end } else { none }
  }

  for _, edit watch in @watches { watch.ends.retain((_, end) => now < end) }
  @watches.retain((_, watch) => not watch.ends.is_empty())
}

pub fn Audience.frequencies(self) -> List<Frequency> {
  claim every key, _ in @watches { result.has(key.1) }

  Set.of(@watches.map(((_, frequency), _) => frequency)).keys()
}

// Makes a notice for one peer, who may or may not be watching.
pub fn Audience.tell(
  edit self,
  peer: Peer,
  frequency: Frequency,
  fix: Fix?,
  now: Moment,
) -> Notice {
  claim result.peer == peer and result.frequency == frequency and result.fix == fix
  claim old @sequence < result.sequence and result.sequence == @sequence
  claim result.sequence >= now.micros()
  claim every key: (Peer, Frequency) {
    if key == (peer, frequency) and (old @watches).get(key) is some(watch) {
      @watches.get(key) == Watch { ..watch, told: fix }
    } else {
      @watches.get(key) == (old @watches).get(key)
    }
  }

  if edit @watches.get((peer, frequency)) is some(watch) { watch.told = fix }
  next = @sequence.checked_add(1) else panic("the sequence takes thousands of years to overflow")
  @sequence = max(next, now.micros())
  Notice { peer, sequence: @sequence, frequency, fix }
}

spec fn Audience.is_due(self, key: (Peer, Frequency), fixes: Map<Frequency, Fix?>) -> Bool {
  @watches.get(key) is some(watch) and fixes.get(key.1) is some(fix) and watch.told != fix
}

// Makes a notice for each watcher of these frequencies who was last told something else.
pub fn Audience.announce(edit self, fixes: Map<Frequency, Fix?>, now: Moment) -> List<Notice> {
  // Each notice goes to a watcher of its frequency, and has that frequency's fix.
  claim every notice in result {
    (old @watches).has((notice.peer, notice.frequency))
      and fixes.get(notice.frequency) is some(fix)
      and notice.fix == fix
  }

  // Their numbers rise, from above all earlier ones.
  claim every at, notice in result {
    old @sequence < notice.sequence <= @sequence
      and every earlier in result[..at] { earlier.sequence < notice.sequence }
  }

  claim every notice in result { notice.sequence >= now.micros() }

  // No watcher misses a change, or is told of it again next time.
  claim every key, _ in old @watches { @watches.has(key) and not @is_due(key, fixes) }
  claim every key, _ in old @watches {
    if (old self).is_due(key, fixes) {
      any notice in result { (notice.peer, notice.frequency) == key }
    }
  }

  var notices = List<Notice>()
  keys = @watches.keys()
  for at, (peer, frequency) in keys {
    invariant every key in keys[at..] { @watches.get(key) == (old @watches).get(key) }
    invariant every key in keys[..at] { @watches.has(key) and not @is_due(key, fixes) }
    invariant every key in keys[..at] {
      if (old self).is_due(key, fixes) {
        any notice in notices { (notice.peer, notice.frequency) == key }
      }
    }

    if fixes.get(frequency) is some(fix) and not @was_told(peer, frequency, fix) {
      notices.push(@tell(peer, frequency, fix, now))
    }
  }

  notices
}

fn Audience.was_told(self, peer: Peer, frequency: Frequency, fix: Fix?) -> Bool {
  @watches.get((peer, frequency)) is some(watch) and watch.told == fix
}
