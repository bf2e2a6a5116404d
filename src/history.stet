// The readings that have been written, and the choice of a base among them. A base is the earlier
// of the two readings that a rate comes from.
import ./conversion { Station }
import ./reading { Reading }

pub type History {
  pub readonly station: Station,

  // The end of the current stretch, oldest first. No reading before these can be a base again.
  recent: Deque<Reading>,
}

pub fn History.new(station: Station) -> History { History { station, recent: Deque() } }

// Adds the next reading, and returns its base if it has one.
pub fn History.add(edit self, reading: Reading) -> Reading? {
  if @recent.last() is some(previous) and not @station.is_same_stretch(previous, reading) {
    @recent.clear()
  }

  // With no window, the base is the row before, which is the one that's nearest to 0 back.
  window = @station.window else 0s

  // Of the readings that are a whole window back or more, the newest is always the nearest to it.
  while @recent.get(1) is some(second) and reading.time - second.time >= window {
    @recent.pop_front()
  }

  // All but the first are now less than a window back, so the nearest is the first or the second.
  var base: Reading? = none
  for i in 0..min(@recent.size, 2) {
    back = reading.time - @recent[i].time
    if back * 2 < window or back > @station.gap_limit { continue }
    if base is some(older) and (reading.time - older.time - window).abs() <= (back - window).abs() {
      continue
    }

    base = @recent[i]
  }

  @recent.push_back(reading)
  base
}
