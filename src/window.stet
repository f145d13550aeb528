// The span of time whose bearings count.

// Stations stamp their own bearings, and their clocks may be a little ahead of the server's.
const max_clock_lead = 2s

// A bearing from the future would outstay the window, so there's a latest time too. That also
// drops what was held before the server's clock was set back.
pub data Window { earliest: Moment, latest: Moment }

pub fn Window.ending_at(now: Moment, length: Duration) -> Window {
  // Nothing in the window is older than its length, and it has everything that's newer.
  claim every time: Moment {
    if time <= now {
      result.has(time) == (now.micros() - time.micros() <= length.micros())
    }
  }

  require length >= 0s

  Window { earliest: now - length, latest: now + max_clock_lead }
}

pub fn Window.has(self, time: Moment) -> Bool { @earliest <= time <= @latest }
