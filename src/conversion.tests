import ./history { History }

const station = Station { gap_limit: 30m, range: StageRange { lowest: 1.0, highest: 5.0 } }
const steady = Steady { flow: 100.0, sensitivity: 0.75 }

// Converts the second of two readings, with the base that a history gives it.
fn Station.convert_second(self, from: F64, to: F64, apart: Duration) -> Outcome {
  var history = History(self)
  _ = history.add(Reading { time: Moment.epoch(), stage: from })
  second = Reading { time: Moment.epoch() + apart, stage: to }
  @convert(history.add(second), second, steady)
}

fn change(from: F64, to: F64, apart: Duration) -> Outcome {
  station.convert_second(from, to, apart)
}

// Converts a change in stage over an hour, so that the change is also the rate.
fn hourly(rate: F64, level_band: F64?) -> Outcome {
  wide = Station { gap_limit: 1h, range: StageRange { lowest: -1e308, highest: 1e308 }, level_band }
  wide.convert_second(0.0, rate, 1h)
}

// Converts the second of two readings, with a limit of 0.1 m on the change between them.
fn step(from: F64, to: F64, apart: Duration = 15m) -> Outcome {
  Station { ..station, max_jump: 0.1 }.convert_second(from, to, apart)
}

fn corrected(flow: F64, rate: F64, factor: F64) -> Outcome {
  :corrected(flow, Correction { steady_flow: 100.0, rate, factor })
}

test "one stage carries more water on the rise than on the fall" {
  expect change(2.0, 3.0, 15m) == corrected(200.0, rate: 4.0, factor: 2.0)
  expect change(3.0, 3.0, 15m) == corrected(100.0, rate: 0.0, factor: 1.0)
  expect change(3.25, 3.0, 15m) == corrected(50.0, rate: -1.0, factor: 0.5)
}

test "readings that are exactly the gap limit apart give a rate, and no others further apart" {
  expect change(1.0, 3.0, 30m) == corrected(200.0, rate: 4.0, factor: 2.0)
  expect change(1.0, 3.0, each(30m + 1us, 24h * 365 * 7000)) == :uncorrected(100.0, :after_gap)
}

test "the first reading has no rate, and may have no answer from the model" {
  first = Reading { time: Moment.epoch(), stage: 2.0 }
  var history = History(station)
  base = history.add(first)
  expect station.convert(base, first, steady) == :uncorrected(100.0, :first_reading)
  expect station.convert(base, first, none) == :no_flow(:model_failed)
}

test "the range includes its ends" {
  expect change(1.0, 1.0, 1m) is :corrected(_, _) and change(5.0, 5.0, 1m) is :corrected(_, _)
  expect change(2.0, each(0.999, 5.001), each(1m, 1h)) == :no_flow(:out_of_range)
}

test "no rate is taken from a stage that's out of range" {
  expect change(each(-9999.0, 5.001), 3.0, 1m) == :uncorrected(100.0, :after_out_of_range)
}

test "a fall that's too fast for the formula gets the steady flow" {
  expect change(4.0, 3.0, 15m) == :too_fast(100.0, -4.0)
}

test "a factor that only rounds to 0.5 or 2 isn't applied" {
  rate = each(-1.000_000_001, 4.000_000_001)
  expect correct(steady, rate) == :too_fast(100.0, rate)
}

test "a correction that overflows gets the steady flow" {
  rate = each(3.0, 8.0)
  expect correct(Steady { flow: 1e308, sensitivity: 1.0 }, rate) == :too_fast(1e308, rate)
}

test "the level band goes by the rate as it's printed" {
  sign = each(1.0, -1.0)
  expect hourly(sign * 0.02004, level_band: 0.02) is :in_level_band(_, _)
  expect hourly(sign * 0.02006, level_band: 0.02) is :corrected(_, _)
  expect hourly(sign * 0.01996, level_band: 0.01999) is :corrected(_, _)

  // This float is just under the tie, and `round_to` would take it up.
  expect 0.00035.to_fixed(4) == "0.0003" and 0.00035.round_to(4) == 0.0004
  expect hourly(sign * 0.00035, level_band: 0.0003) is :in_level_band(_, _)
}

test "a band of 0 takes in a rate that prints as 0, unlike no band" {
  rate = each(0.00004, -0.00004)
  expect hourly(rate, level_band: 0.0) is :in_level_band(_, _)
  expect hourly(rate, level_band: none) is :corrected(_, _)
}

test "a rate in the level band is never too fast, and one outside it is used whole" {
  rate = each(8.0, -8.0)
  expect hourly(rate, level_band: 8.0) == :in_level_band(100.0, rate)
  expect hourly(rate, level_band: 7.0) == :too_fast(100.0, rate)
  expect hourly(4.0, level_band: 3.0) == corrected(200.0, rate: 4.0, factor: 2.0)
}

test "a rate that overflows is outside any level band" {
  expect hourly(each(1e308, -1e308), level_band: F64.max_value()) is :too_fast(_, _)
}

test "a change is rounded to four places before it's called a jump, up or down" {
  near = each(3.1, 3.10004, 2.9, 2.89996)
  expect step(3.0, near) is :corrected(_, _) and step(near, 3.0) is :corrected(_, _)
  far = each(3.10006, 2.89994)
  expect step(3.0, far) == :uncorrected(100.0, :jump) and step(far, 3.0) == step(3.0, far)
}

test "a gap or a stage out of range comes before a jump, and a jump before too_fast" {
  expect step(2.0, 4.0, 30m + 1us) == :uncorrected(100.0, :after_gap)
  expect step(2.0, 5.5) == :no_flow(:out_of_range)
  expect step(5.5, 2.0) == :uncorrected(100.0, :after_out_of_range)
  expect step(2.0, 4.0, each(1s, 30m)) == :uncorrected(100.0, :jump)
}
