// The readings that have been written, and the choice of a base among them. A base is the earlier
// of the two readings that a rate comes from, and both are in one stretch: a series of readings in
// range, with no gap or jump between them. Missing rows play no part here.
import ./conversion { Base, NoBase, Station, to_four_places }
import ./reading { Reading }

pub type History {
  pub readonly station: Station,

  // Every reading so far. It's only for the claims, and isn't stored.
  pub readonly all: ProofOnly<List<Reading>>,

  // The end of the current stretch, oldest first. No reading before these can be a base again.
  recent: Deque<Reading>,
}
  claim is_in_order(@all)

  // `recent` is the end of `all`. It goes back a whole window, or to the start of the stretch.
  claim @recent.size <= @all.size and (@recent.size == 0) == (@all.size == 0)
  claim every i in 0..@recent.size { identical(@recent[i], @all[@all.size - @recent.size + i]) }
  claim is_unbroken(@station, @all, @all.size - @recent.size)
  claim if @recent.size < @all.size {
    first = @all.size - @recent.size
    not are_joined(@station, @all[first - 1], @all[first])
      or micros_apart(@all[first], @all[@all.size - 1]) >= window_micros(@station)
  }

  // However long the feed is, all that's kept is the readings within a window of the last, and one
  // more.
  claim every i in 1..@recent.size - 1 {
    micros_apart(@recent[i], @recent[@recent.size - 1]) < window_micros(@station)
  }

pub fn History.new(station: Station) -> History {
  claim identical(result.station, station) and result.all.size == 0

  History { station, all: proof_only([]), recent: Deque() }
}

// Adds the next reading, and returns its base, or why it has none.
pub fn History.add(edit self, reading: Reading) -> Base {
  proved require if @all.last() is some(previous) { previous.time < reading.time }
  claim never panics
  claim identical(@all, old @all + [reading]) and identical(@station, old @station)
  claim is_base(@station, old @all, result.reading(), reading)
  claim if result is :lacking(why) and @station.covers(reading.stage) {
    is_true_reason(@station, (old @all).last(), reading, why)
  }

  // With no window, the base is the row before, if that's in the same stretch.
  claim if @station.window is none {
    if (old @all).last() is some(previous) and are_joined(@station, previous, reading) {
      result is :found(base) and identical(base, previous)
    } else {
      result is :lacking(_)
    }
  }

  new_stretch = break_between(@station, @recent.last(), reading)
  if new_stretch is not none { @recent.clear() }

  // With no window, the base is the row before, which is the one that's nearest to 0 back.
  window = @station.window else 0s

  // Of the readings that are a whole window back or more, the newest is always the nearest to it.
  while @recent.get(1) is some(second) and reading.time - second.time >= window {
    invariant @recent.size <= old @recent.size
    invariant every i in 0..@recent.size {
      identical(@recent[i], @all[@all.size - @recent.size + i])
    }

    invariant if @recent.size == 0 {
      @all.size == 0 or not are_joined(@station, @all[@all.size - 1], reading)
    } else {
      are_joined(@station, @all[@all.size - 1], reading)
        and (@recent.size == old @recent.size or reading.time - @recent[0].time >= window)
    }

    @recent.pop_front()
  }

  // All but the first are now less than a window back, so the nearest is the first or the second.
  older = usable(@recent.get(0), reading, window, @station.gap_limit)
  newer = usable(@recent.get(1), reading, window, @station.gap_limit)
  base = nearer(older, newer, reading, window)
  proof first_two_suffice(@station, @all, @all.size - @recent.size, reading, base)

  @recent.push_back(reading)
  @all = proof_only(@all + [reading])
  if base is some(earlier) { :found(earlier) } else { :lacking(new_stretch else :short_span) }
}

// Returns why `reading` doesn't carry on the stretch of `previous`, or none if it does.
fn break_between(station: Station, previous: Reading?, reading: Reading) -> NoBase? {
  claim (result is none) == (previous is some(earlier) and are_joined(station, earlier, reading))

  before = previous else return :first_reading
  if reading.time - before.time > station.gap_limit { return :after_gap }

  // A failing sensor reports stages such as -9999, and a rate from one would be absurd. If it's
  // `reading` that is out of range, its row has no flow, and doesn't show this reason.
  if not (station.covers(before.stage) and station.covers(reading.stage)) {
    return :after_out_of_range
  }

  change = (reading.stage - before.stage).abs()
  if station.max_jump is some(limit) and to_four_places(change) > limit { return :jump }
  none
}

// Returns `earlier` if it's from half the window to the gap limit before the reading.
fn usable(earlier: Reading?, reading: Reading, window: Duration, gap_limit: Duration) -> Reading? {
  back = reading.time - (try earlier).time
  if back * 2 >= window and back <= gap_limit { earlier } else { none }
}

// Returns the one that's nearer to a window before the reading, or the older on a tie.
fn nearer(older: Reading?, newer: Reading?, reading: Reading, window: Duration) -> Reading? {
  (some(first), some(second)) = (older, newer) else return older else newer
  is_newer_nearer =
    (reading.time - second.time - window).abs() < (reading.time - first.time - window).abs()
  if is_newer_nearer { newer } else { older }
}

pub spec fn differ_too_much(station: Station, earlier: Reading, later: Reading) -> Bool {
  station.max_jump is some(limit) and to_four_places((later.stage - earlier.stage).abs()) > limit
}

// Both stages are in range, and there's no gap or jump between them.
pub spec fn are_joined(station: Station, earlier: Reading, later: Reading) -> Bool {
  station.range.lowest <= earlier.stage <= station.range.highest
    and station.range.lowest <= later.stage <= station.range.highest
    and later.time - earlier.time <= station.gap_limit
    and not differ_too_much(station, earlier, later)
}

// `why` is true of a reading in range that follows `previous`, and no reason before it is.
pub spec fn is_true_reason(
  station: Station,
  previous: Reading?,
  reading: Reading,
  why: NoBase,
) -> Bool {
  earlier = previous else return why is :first_reading
  is_gap = reading.time - earlier.time > station.gap_limit
  was_in_range = station.range.lowest <= earlier.stage <= station.range.highest
  match why {
    :first_reading => false
    :after_gap => is_gap
    :after_out_of_range => not is_gap and not was_in_range
    :jump => not is_gap and was_in_range and differ_too_much(station, earlier, reading)
    :short_span => are_joined(station, earlier, reading)
  }
}

spec fn is_in_order(readings: [Reading]) -> Bool {
  every i in 0..readings.size {
    every j in i + 1..readings.size { readings[i].time < readings[j].time }
  }
}

spec fn micros_apart(earlier: Reading, later: Reading) -> Int {
  (later.time - earlier.time).micros()
}

spec fn window_micros(station: Station) -> Int {
  if station.window is some(window) { window.micros() } else { 0 }
}

// There's no gap, stage out of range or jump from `readings[first]` to the last of them.
spec fn is_unbroken(station: Station, readings: [Reading], first: Int) -> Bool {
  every i in 1..readings.size {
    if i > first { are_joined(station, readings[i - 1], readings[i]) }
  }
}

// `earlier[i]` is in the same stretch as `reading`, and from half the window to the gap limit
// before it.
spec fn is_candidate(station: Station, earlier: [Reading], i: Int, reading: Reading) -> Bool {
  0 <= i < earlier.size
    and is_unbroken(station, earlier, i)
    and are_joined(station, earlier[earlier.size - 1], reading)
    and 2 * micros_apart(earlier[i], reading) >= window_micros(station)
    and reading.time - earlier[i].time <= station.gap_limit
}

// How far the base is from being exactly a window back.
spec fn miss(station: Station, base: Reading, reading: Reading) -> Int {
  (micros_apart(base, reading) - window_micros(station)).abs()
}

// The base is the candidate that's nearest to a window back, or the older on a tie.
pub spec fn is_base(
  station: Station,
  earlier: [Reading],
  base: Reading?,
  reading: Reading,
) -> Bool {
  match base {
    none => every i in 0..earlier.size { not is_candidate(station, earlier, i, reading) }
    some(chosen) => (any i in 0..earlier.size {
      is_candidate(station, earlier, i, reading) and identical(earlier[i], chosen)
    })
      and every i in 0..earlier.size {
        if is_candidate(station, earlier, i, reading) {
          miss(station, chosen, reading) < miss(station, earlier[i], reading)
            or (miss(station, chosen, reading) == miss(station, earlier[i], reading)
              and chosen.time <= earlier[i].time)
        }
      }
  }
}

// No reading before `earlier[first]`, or after the one that follows it, is a better base.
proof fn first_two_suffice(
  station: Station,
  earlier: [Reading],
  first: Int,
  reading: Reading,
  base: Reading?,
) {
  spec window = station.window else 0s

  require 0 <= first <= earlier.size and is_in_order(earlier)
  require if first == earlier.size {
    first == 0 or not are_joined(station, earlier[first - 1], reading)
  } else {
    is_unbroken(station, earlier, first)
      and are_joined(station, earlier[earlier.size - 1], reading)
      and (first == 0
        or not are_joined(station, earlier[first - 1], earlier[first])
        or reading.time - earlier[first].time >= window)
  }

  require if first + 1 < earlier.size { reading.time - earlier[first + 1].time < window }
  require earlier.size == 0 or earlier[earlier.size - 1].time < reading.time

  spec older = usable(earlier.get(first), reading, window, station.gap_limit)
  spec newer = usable(earlier.get(first + 1), reading, window, station.gap_limit)

  require identical(base, nearer(older, newer, reading, window))

  claim is_base(station, earlier, base, reading)
}
