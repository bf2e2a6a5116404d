// Compares whole records with `Gauge`, a plain version of the spec that shares no code with the
// program.
import time
import server/scenarios { run_command }
import ./harness { with_rating }

// The river in the tests below is rated for depths of 1 to 5 m. Its steady flow is 10 * depth, and
// k is 0.5. A stage is the depth plus `bed`, so it's negative if the gauge's datum is high enough.
type Gauge {
  gap_limit: Duration = 30m,
  bed: F64 = 0.0,
  window: Duration? = none,
  level_band: F64? = none,
  max_jump: F64? = none,
  missing_depth: F64? = none,
}

// `after` is the time since the line before, and `padding` is the number of spaces in the line.
type Sample { after: Duration, depth: F64, padding: Size = 0 }

// The time and the depth of a reading that gets a row.
type Kept = (Moment, F64)

fn Gauge.rating(self) -> Text {
  (low, high) = (@bed + 1.0, @bed + 5.0)
  "rising,{low},12.5,1.125\nrising,{high},62.5,1.125\n"
    + "falling,{low},6.25,-1.21875\nfalling,{high},31.25,-1.21875\n"
}

fn Gauge.options(self) -> Text {
  var options = "--gap-limit {@gap_limit}"
  if @window is some(window) { options.add(" --window {window}") }
  if @level_band is some(band) { options.add(" --level-band {band}") }
  if @max_jump is some(jump) { options.add(" --max-jump {jump}") }
  if @missing_depth is some(depth) { options.add(" --missing {@bed + depth}") }
  options
}

// Runs the command, and compares every field of its record with a plain version of the spec.
fn Gauge.expect_record(self, samples: [Sample]) {
  var feed = "", now = Moment.epoch(), kept = List<Kept>()
  for sample in samples {
    now += sample.after
    line = "{time.Timestamp.of(now)},{" ".repeat(sample.padding)}{@bed + sample.depth}"
    feed.add("{line}\n")
    if line.size <= 4096 and kept.all(earlier => earlier.0 < now) { kept.push((now, sample.depth)) }
  }

  with_rating(@rating(), () => {
    run = run_command("{@options()} rating", input: feed)
    expect run.exit_code == if kept.size == samples.size { 0 } else { 1 }
    expect run.stderr.lines().size == samples.size - kept.size
    rows = run.stdout.lines()
    expect rows.size == kept.size + 1
    for i, reading in kept {
      if reading.1 == @missing_depth {
        last_column = if @window is none { "" } else { "," }
        expect rows[i + 1] == "{time.Timestamp.of(reading.0)},,,,,,,no_flow,missing{last_column}"
      } else {
        with_stage = kept[..i].filter(earlier => earlier.1 != @missing_depth)
        @expect_row(rows[i + 1], with_stage, reading)
      }
    }
  })
}

// Returns why a reading doesn't carry on the stretch of the one before, if it doesn't.
fn Gauge.break_before(self, previous: Kept?, reading: Kept) -> Str? {
  (at, depth) = reading
  if depth < 1.0 or depth > 5.0 { return "out_of_range" }
  (then, was) = previous else return "first_reading"
  if at - then > @gap_limit { return "after_gap" }
  if was < 1.0 or was > 5.0 { return "after_out_of_range" }
  if @max_jump is some(jump) and (depth - was).abs() > jump { "jump" } else { none }
}

// Looks through every earlier row of the reading's stretch.
fn Gauge.base(self, earlier: [Kept], reading: Kept) -> Kept? {
  all = earlier + [reading]
  var start = earlier.size
  while @break_before(all.get(start - 1), all[start]) is none { start -= 1 }

  stretch = earlier[start..]
  window = @window else return stretch.last()
  stretch
    .filter(((then, _)) => window <= 2 * (reading.0 - then) and reading.0 - then <= @gap_limit)
    .min_by(((then, _)) => ((reading.0 - then - window).abs(), then))
}

fn Gauge.expect_row(self, row: Str, earlier: [Kept], reading: Kept) {
  (at, depth) = reading
  base = @base(earlier, reading)
  var fields = row.split(',').list()
  if @window is not none {
    rate_from = fields.pop() else panic("not a row")
    expect if base is some((then, _)) { time.parse(rate_from) == then } else { rate_from == "" }
  }

  [when, stage, flow, limb, factor, steady, rate, status, reason] = fields else panic("not a row")
  expect time.parse(when) == at and number(stage) == @bed + depth
  if depth < 1.0 or depth > 5.0 {
    expect fields[2..].join(",") == ",,,,,no_flow,out_of_range"
    return
  }

  expect number(steady) == 10.0 * depth
  (then, was) = base else {
    why = @break_before(earlier.last(), reading) else "short_span"
    expect fields[2..].join(",") == "{steady},,,{steady},,uncorrected,{why}"
    return
  }

  speed = (depth - was) * 3.6e9 / F64((at - then).micros())
  expect number(rate).is_near(speed, 0.0001)
  if @level_band is some(band) and -band <= number(rate) <= band {
    expect fields[2..].join(",") == "{steady},level,1.0000,{steady},{rate},corrected,"
    return
  }

  expect limb == if depth > was { "rising" } else if depth < was { "falling" } else { "level" }
  if -1.5 <= speed <= 6.0 {  // These rates give factors of 0.5 and 2.
    expect number(factor).is_near((1.0 + speed / 2.0).sqrt(), 0.0001)
    expect number(flow).is_near(10.0 * depth * (1.0 + speed / 2.0).sqrt(), 0.001)
    expect status == "corrected" and reason == ""
  } else {
    expect flow == steady and factor == "" and status == "uncorrected" and reason == "too_fast"
  }
}

fn number(field: Str) -> F64 { field.to_float() else panic("the field isn't a number") }

// Few values, so that readings often tie, come late, or fall right on the gap limit, which is 30
// ticks.
type Ticks = Int where -10 <= it <= 35
type HalfMeters = Int where 1 <= it <= 11
type Bed = Int where -6 <= it <= 1
type Steps = List<(Ticks, HalfMeters, u8)>
type FewMinutes = Int where -1 <= it <= 12
type WindowMinutes = Int where 1 <= it <= 10
type ShortStep = Int where 1 <= it <= 4

table Tick | length: Duration {
  minute   | 1m
  second   | 1s
  hour     | 1h
}

// With readings half a meter and a few minutes apart, rates often fall right on these bands.
table LevelBand | rate: F64? {
  no_band       | none
  zero          | 0.0
  narrow        | 3.0
  wide          | 15.0
}

table MaxJump | meters: F64? {
  no_limit    | none
  small       | 1.0
  large       | 2.5
}

test "the gap limit is the declared one, however short or long" with scenarios {
  gap_limit = each(1ms, 1s, 90s, 29m, 6h, 24h * 400)
  Gauge { gap_limit }.expect_record([
    Sample { after: 0s, depth: 2.0 },
    Sample { after: gap_limit, depth: 3.0 },
    Sample { after: gap_limit + 1us, depth: 4.0 },
  ])
}

test "after a gap of any length, a reading gets its own steady flow" with scenarios {
  Gauge {}.expect_record([
    Sample { after: 0s, depth: 2.0 },
    Sample { after: each(31m, 25h, 24h * 40, 24h * 365 * 50), depth: 4.0 },
    Sample { after: 15m, depth: 4.5 },
  ])
}

test "a stage at or below the gauge's datum, or far above it, gets its flow" with scenarios {
  samples = List.filled_by(11, i => Sample { after: 20m, depth: F64(i + 1) / 2.0 })
  Gauge { bed: each(-430.0, -5.0, -3.0, -1.0, 3800.0) }.expect_record(samples)
}

test "a long line is converted, unless it's over the limit" with scenarios {
  Gauge {}.expect_record([
    Sample { after: 0s, depth: 2.0, padding: each(60, 4000, 5000, 200_000) },
    Sample { after: 15m, depth: 3.0 },
  ])
}

test "any feed gives the record that the spec describes" (tick: Tick, bed: Bed, steps: Steps)
    with scenarios {
  samples = steps.map(((ticks, half_meters, padding)) => {
    Sample { after: ticks * tick.length, depth: F64(half_meters) / 2.0, padding }
  })

  Gauge { gap_limit: 30 * tick.length, bed: F64(bed) }.expect_record(samples)
}

test "any feed and options give the record that the spec describes" (
  minutes_back: WindowMinutes?,
  band: LevelBand,
  jump: MaxJump,
  steps: List<(FewMinutes, HalfMeters)>,
) with scenarios {
  samples = steps.map(((minutes, half_meters)) => {
    Sample { after: minutes * 1m, depth: F64(half_meters) / 2.0 }
  })

  window = minutes_back.map(minutes => minutes * 1m)
  gauge = Gauge { gap_limit: 10m, window, level_band: band.rate, max_jump: jump.meters }
  gauge.expect_record(samples)
}

// The feeds above seldom go far without a break, so few of their rows have many bases to choose
// from.
test "a long stretch gives the record that the spec describes" (
  minutes_back: WindowMinutes,
  steps: List<(ShortStep, Bool)>,
) with scenarios {
  samples = steps.map(((half_minutes, is_high)) => {
    Sample { after: half_minutes * 30s, depth: if is_high { 3.125 } else { 3.0 } }
  })

  Gauge { gap_limit: 10m, window: minutes_back * 1m }.expect_record(samples)
}

// Every line may be the code, so runs of them often last up to the gap limit and beyond it. The
// code may be in range or out of it.
test "any feed with missing rows gives the record that the spec describes" (
  code: HalfMeters,
  minutes_back: WindowMinutes?,
  jump: MaxJump,
  steps: List<(FewMinutes, Bool, HalfMeters)>,
) with scenarios {
  samples = steps.map(((minutes, is_missing, half_meters)) => {
    Sample { after: minutes * 30s, depth: F64(if is_missing { code } else { half_meters }) / 2.0 }
  })

  window = minutes_back.map(minutes => minutes * 1m)
  gauge = Gauge { gap_limit: 10m, window, max_jump: jump.meters, missing_depth: F64(code) / 2.0 }
  gauge.expect_record(samples)
}
