// Turns a reading into a row of the record. Nothing here uses a port.
import ./model { StageRange, Steady }
import ./reading { Entry, Reading }

pub type Window = Duration where it > 0s, "has to be more than 0"

// What stays the same for a whole flood.
pub data Station {
  gap_limit: Duration,
  range: StageRange,
  window: Window? = none,
  level_band: F64? = none,
  max_jump: F64? = none,
  missing: F64? = none,  // The logger's code for a sensor that gave no answer.
} where if window is some(span) { span <= gap_limit }

// A missing row has no stage. Any rate in the outcome comes from this row and `base`.
pub data Row { time: Moment, stage: F64?, base: Reading? = none, outcome: Outcome }

// The earlier reading that a rate comes from, or why there isn't one.
pub type Base = found(Reading) | lacking(NoBase)

pub type NoBase = first_reading | after_gap | after_out_of_range | jump | short_span

// Flows are in cubic meters a second, and rates in meters an hour.
pub type Outcome =
  | corrected(flow: F64, Correction)
  | in_level_band(flow: F64, rate: F64)
  | too_fast(flow: F64, rate: F64)
  | uncorrected(flow: F64, NoBase)
  | no_flow(NoFlow)

pub data Correction { steady_flow: F64, rate: F64, factor: F64 }

pub type NoFlow = missing | out_of_range | model_failed

// Returns none if the entry has the missing-value code in place of a stage.
pub fn Station.reading_in(self, entry: Entry) -> Reading? {
  claim (result is none) == is_code(self, entry.value)
  claim if result is some(reading) {
    reading.time == entry.time and identical(reading.stage, entry.value)
  }

  if @missing is some(code) and entry.value == code { return none }
  Reading { time: entry.time, stage: entry.value }
}

pub spec fn is_code(station: Station, number: F64) -> Bool { station.missing == some(number) }

pub fn Station.covers(self, stage: F64) -> Bool { @range.lowest <= stage <= @range.highest }

pub fn Base.reading(self) -> Reading? {
  match self {
    :found(reading) => reading
    :lacking(_) => none
  }
}

pub spec fn is_row_of(row: Row, reading: Reading) -> Bool {
  row.time == reading.time and identical(row.stage, some(reading.stage))
}

pub spec fn flow_of(outcome: Outcome) -> F64? {
  match outcome {
    :corrected(flow, _) | :in_level_band(flow, _) | :too_fast(flow, _) | :uncorrected(flow, _) =>
      flow
    :no_flow(_) => none
  }
}

pub spec fn rate_of(outcome: Outcome) -> F64? {
  match outcome {
    :corrected(_, correction) => correction.rate
    :in_level_band(_, rate) | :too_fast(_, rate) => rate
    :uncorrected(_, _) | :no_flow(_) => none
  }
}

pub spec fn is_sound(steady: Steady) -> Bool {
  steady.flow.is_finite()
    and steady.flow >= 0.0
    and steady.sensitivity.is_finite()
    and steady.sensitivity >= 0.0
}

pub spec fn meters_an_hour(earlier: Reading, later: Reading) -> F64 {
  (later.stage - earlier.stage) * 3600.0 / (later.time - earlier.time).float_seconds()
}

// Any flow in this outcome is the steady flow, or that flow corrected by the Jones formula. A rate
// is only too fast if the formula has no answer for it, or its factor isn't from 0.5 to 2.
pub spec fn rests_on(outcome: Outcome, steady: Steady) -> Bool {
  match outcome {
    :corrected(flow, by) => identical(by.steady_flow, steady.flow)
      and identical(by.factor, (1.0 + steady.sensitivity * by.rate).sqrt())
      and identical(flow, steady.flow * by.factor)
      and 0.5 <= by.factor <= 2.0
    :too_fast(flow, rate) => {
      factor = (1.0 + steady.sensitivity * rate).sqrt()
      identical(flow, steady.flow)
        and not (0.5 <= factor <= 2.0 and (steady.flow * factor).is_finite())
    }
    :in_level_band(flow, _) | :uncorrected(flow, _) => identical(flow, steady.flow)
    :no_flow(_) => true
  }
}

// `steady` is the model's answer for this reading's stage, or none if it gave none.
pub fn Station.convert(self, base: Base, reading: Reading, steady: Steady?) -> Outcome {
  proved require if base is :found(earlier) { earlier.time < reading.time }
  proved require if steady is some(given) { is_sound(given) }
  claim never panics

  // There's a flow exactly when the stage is in range and the model answered, and it isn't
  // negative.
  claim (flow_of(result) is not none)
    == (@range.lowest <= reading.stage <= @range.highest and steady is not none)
  claim if flow_of(result) is some(flow) { flow.is_finite() and flow >= 0.0 }

  // A rising river is never given less than the steady flow, nor a falling one more.
  claim if flow_of(result) is some(flow) and steady is some(given) and base is :found(earlier) {
    (if reading.stage >= earlier.stage { flow >= given.flow })
      and (if reading.stage <= earlier.stage { flow <= given.flow })
  }

  // A flow is never more than twice the steady flow, nor less than half of it.
  claim if flow_of(result) is some(flow) and steady is some(given) {
    given.flow * 0.5 <= flow <= given.flow * 2.0
  }

  // A flow has a rate exactly when there's a base, and it comes from those two readings alone. With
  // no base, as after a gap, the flow is the steady one, and is marked uncorrected for that reason.
  claim if flow_of(result) is some(flow) and steady is some(given) {
    match base {
      :found(earlier) => identical(rate_of(result), some(meters_an_hour(earlier, reading)))
      :lacking(why) => result is :uncorrected(_, shown) and shown == why and flow == given.flow
    }
  }

  // Each flow is the model's steady flow, corrected whenever there's a rate that allows it.
  claim if steady is some(given) { rests_on(result, given) }

  // A rate is taken as level exactly when it's printed as one that's within the band.
  claim if rate_of(result) is some(rate) {
    (result is :in_level_band(_, _))
      == (@level_band is some(band) and -band <= to_four_places(rate) <= band)
  }

  // A lack of flow is only blamed on the range if the stage is outside it.
  claim (result is :no_flow(:out_of_range))
    == not (@range.lowest <= reading.stage <= @range.highest)

  if not @covers(reading.stage) { return :no_flow(:out_of_range) }
  answer = steady else return :no_flow(:model_failed)
  match base {
    :lacking(why) => :uncorrected(answer.flow, why)
    :found(earlier) => {
      rate = rate_of_rise(earlier, reading)
      if @is_level(rate) { :in_level_band(answer.flow, rate) } else { correct(answer, rate) }
    }
  }
}

fn Station.is_level(self, rate: F64) -> Bool {
  @level_band is some(band) and to_four_places(rate).abs() <= band
}

// Rounds a number as a rate is printed, which `round_to` doesn't always do near a tie. One that
// isn't finite has no places to round.
pub fn to_four_places(number: F64) -> F64 { number.to_fixed(4).to_float() else number }

fn rate_of_rise(before: Reading, after: Reading) -> F64 {
  proved require before.time < after.time
  claim if after.stage >= before.stage { not (result < 0.0) }
  claim if after.stage <= before.stage { not (result > 0.0) }

  (after.stage - before.stage) * 3600.0 / (after.time - before.time).float_seconds()
}

// Applies the Jones formula.
fn correct(steady: Steady, rate: F64) -> Outcome {
  proved require is_sound(steady)
  claim if flow_of(result) is some(given) and not (rate < 0.0) { given >= steady.flow }
  claim if flow_of(result) is some(given) and not (rate > 0.0) { given <= steady.flow }
  claim if flow_of(result) is some(given) { steady.flow * 0.5 <= given <= steady.flow * 2.0 }
  claim rests_on(result, steady)

  factor = (1.0 + steady.sensitivity * rate).sqrt()
  flow = steady.flow * factor

  // A factor beyond these limits is likelier to come from noise than from the river. For a very
  // fast fall it's NaN, which fails this test too.
  if not (0.5 <= factor <= 2.0 and flow.is_finite()) { return :too_fast(steady.flow, rate) }

  :corrected(flow, Correction { steady_flow: steady.flow, rate, factor })
}
