import ./model { StageRange }

const station = Station {
  gap_limit: 30s,
  range: StageRange { lowest: 1.0, highest: 5.0 },
  max_jump: 1.0,
}

fn at(since_start: Duration, stage: F64 = 3.0) -> Reading {
  Reading { time: Moment.epoch() + since_start, stage }
}

// Adds the readings in turn, and returns the base of the last.
fn last_base(window: Duration?, readings: [Reading]) -> Reading? {
  var history = History(Station { ..station, window }), base: Reading? = none
  for reading in readings { base = history.add(reading).reading() }
  base
}

test "with no window, the base is the row before" {
  expect last_base(none, [at(0s)]) is none
  expect last_base(none, [at(0s), at(1s), at(2s), at(2s + 1us)]) == at(2s)
}

test "the base is the reading that's nearest to a window back, or the older on a tie" {
  expect last_base(10s, [at(0s), at(1s), at(5s), at(13s - 1us)]) == at(1s)
  expect last_base(10s, [at(0s), at(1s), at(5s), at(13s)]) == at(1s)
  expect last_base(10s, [at(0s), at(1s), at(5s), at(13s + 1us)]) == at(5s)
}

test "a base is at least half the window back, to the microsecond" {
  expect last_base(10s, [at(0s), at(5s)]) == at(0s)
  expect last_base(10s, [at(0s), at(5s - 1us)]) is none
  expect last_base(10s + 1us, [at(0s), at(5s)]) is none
}

test "a base is at most the gap limit back, even in an unbroken stretch" {
  expect last_base(10s, [at(0s), at(28s), at(30s)]) == at(0s)
  expect last_base(10s, [at(0s), at(28s), at(30s + 1us)]) is none
  expect last_base(30s, [at(0s), at(16s), at(31s)]) == at(16s)
}

test "no base is from before a stage out of range or a jump" {
  expect last_base(10s, [at(0s), at(1s, 5.5), at(2s), at(10s)]) == at(2s)
  expect last_base(10s, [at(0s), at(1s, 4.5), at(2s), at(10s)]) == at(2s)
  expect last_base(10s, [at(0s), at(1s, 4.5), at(10s, 4.5)]) == at(1s, 4.5)
}

test "a slow change may add up to more than a jump" {
  expect last_base(10s, [at(0s, 2.0), at(5s, 3.0), at(10s, 4.0)]) == at(0s, 2.0)
}

test "only a window of readings is kept, however long the stretch and the gap limit are" {
  (window, most_kept) = each((none, 2), (some(1m), 61))
  var history = History(Station { ..station, gap_limit: 24h, window })
  for second in 0..1000 {
    _ = history.add(at(second * 1s))
    expect history.recent.size <= most_kept
  }
}
