// A proof stops at the Row, so these tests read its text back.
import ./conversion { Correction, Outcome }
import ./model { StageRange }
import ./reading { Reading }

const station = Station { gap_limit: 30m, range: StageRange { lowest: 1.0, highest: 5.0 } }

// Returns the row's fields by the names in the header.
fn fields_of(row: Row, window: Duration? = none) -> Map<Text, Text> {
  windowed = Station { ..station, window }
  (text, some(after)) = line(windowed, row).cut('\n') else panic("the row has no line ending")
  heading = header(windowed)
  names = heading.trim().split(',').list()
  values = text.split(',').list()
  expect after == "" and values.size == names.size

  var fields = Map<Text, Text>()
  for i, name in names { fields[name] = values[i] }
  fields
}

// The two sides of the point are read apart, since a large number would be rounded again if it were
// read as one float.
fn shows(field: Str, number: F64, tolerance: F64) -> Bool {
  (before, some(digits)) = field.cut('.') else return false
  sign = if field.starts_with("-") { "-" } else { "" }
  before.to_float() is some(whole)
    and "{sign}0.{digits}".to_float() is some(fraction)
    and fraction.is_near(number - whole, tolerance)
}

fn shows_flow(field: Str, flow: F64) -> Bool {
  not field.starts_with("-") and shows(field, flow, 0.00051)
}

type Finite = F64 where it.is_finite()
type Amount = Finite where it >= 0.0

const noon = Moment.epoch() + 12h

test "a row's time and stage aren't rounded" (hours: u16, micros: u32, stage: Finite) {
  at = Moment.epoch() + hours * 24h + micros * 1us
  fields = fields_of(Row { time: at, stage, outcome: :no_flow(:out_of_range) })
  expect time.parse(fields["time"]) == at and fields["stage"].to_float() == stage
  expect fields["flow"] == "" and fields["steady_flow"] == ""
}

test "a corrected row shows its own numbers, of any size" (
  flow: Amount,
  steady_flow: Amount,
  rate: Finite,
  factor: Amount,
) {
  outcome: Outcome = :corrected(flow, Correction { steady_flow, rate, factor })
  fields = fields_of(Row { time: noon, stage: 2.0, outcome })
  expect shows_flow(fields["flow"], flow) and shows_flow(fields["steady_flow"], steady_flow)
  expect shows(fields["rate"], rate, 0.000051) and shows(fields["correction"], factor, 0.000051)
  expect (fields["limb"] == "rising") == (rate > 0.0)
  expect (fields["limb"] == "falling") == (rate < 0.0)
  expect fields["status"] == "corrected" and fields["reason"] == ""
}

test "a rate whose last place is finer than a float's is rounded correctly" {
  fields = fields_of(Row { time: noon, stage: 2.0, outcome: :too_fast(1.0, -522734953502.39624) })
  expect fields["rate"] == "-522734953502.3962"
  expect shows(fields["rate"], -522734953502.39624, 0.000051)
  expect not shows("-522734953502.3963", -522734953502.39624, 0.000051)
}

test "a row after a gap shows the steady flow, of any size, and no rate" (flow: Amount) {
  fields = fields_of(Row { time: noon, stage: 2.0, outcome: :uncorrected(flow, :after_gap) })
  expect shows_flow(fields["flow"], flow) and fields["steady_flow"] == fields["flow"]
  expect fields["rate"] == "" and fields["limb"] == "" and fields["correction"] == ""
  expect fields["status"] == "uncorrected" and fields["reason"] == "after_gap"
}

test "a base's time is written like a row's own" (hours: u16, micros: u32) {
  base = Reading { time: Moment.epoch() + hours * 24h + micros * 1us, stage: 2.0 }
  own = fields_of(Row { time: base.time, stage: base.stage, outcome: :no_flow(:out_of_range) })
  row = Row { time: noon, stage: 2.0, base, outcome: :in_level_band(1.0, 0.0) }
  expect fields_of(row, window: 15m)["rate_from"] == own["time"]
}
