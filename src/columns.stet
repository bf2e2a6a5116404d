// Writes a row of the record as CSV.
import time
import ./conversion { Outcome, Row, Station }

const usual_line_bytes = 128

// The header is these names, in this order.
type Column =
  | time
  | stage
  | flow
  | limb
  | correction
  | steady_flow
  | rate
  | status
  | reason
  | rate_from

// What an outcome has to show. A column is empty if its value is left out.
type Values {
  flow: F64? = none,
  limb: Str = "",
  correction: F64? = none,
  steady_flow: F64? = none,
  rate: F64? = none,
  status: Str,
  reason: Str = "",
}

pub fn header(station: Station) -> Text {
  join(station, (edit text, column) => text.add(column.name))
}

pub fn line(station: Station, row: Row) -> Text {
  claim never panics

  values = values_of(row.outcome)
  join(station, (edit text, column) => add_field(edit text, column, row, values))
}

// Only a station with a window has the last column. The fields are added in place, since a Text for
// each makes a row measurably slower.
fn join(station: Station, add: fn(edit Text, Column)) -> Text {
  var text = ""
  text.reserve(usual_line_bytes)
  for i, column in Column.all {
    if column is :rate_from and station.window is none { continue }
    if i > 0 { text.push(',') }
    add(edit text, column)
  }

  text.push('\n')
  text
}

fn values_of(outcome: Outcome) -> Values {
  match outcome {
    :corrected(flow, by) => Values {
      flow,
      limb: limb(by.rate),
      correction: by.factor,
      steady_flow: by.steady_flow,
      rate: by.rate,
      status: "corrected",
    }
    :in_level_band(flow, rate) => Values {
      flow,
      limb: "level",
      correction: 1.0,
      steady_flow: flow,
      rate,
      status: "corrected",
    }
    :too_fast(flow, rate) => Values { ..uncorrected(flow, "too_fast"), limb: limb(rate), rate }
    :uncorrected(flow, why) => uncorrected(flow, why.name)
    :no_flow(why) => Values { status: "no_flow", reason: why.name }
  }
}

fn uncorrected(flow: F64, reason: Str) -> Values {
  Values { flow, steady_flow: flow, status: "uncorrected", reason }
}

fn add_field(edit text: Text, column: Column, row: Row, values: Values) {
  match column {
    :time => text.add("{time.Timestamp.of(row.time)}")
    :stage => if row.stage is some(stage) { text.add("{stage}") }
    :flow => if values.flow is some(flow) { text.add(flow_text(flow)) }
    :limb => text.add(values.limb)
    :correction => if values.correction is some(factor) { text.add(factor.to_fixed(4)) }
    :steady_flow => if values.steady_flow is some(flow) { text.add(flow_text(flow)) }
    :rate => if values.rate is some(rate) { text.add(rate.to_fixed(4)) }
    :status => text.add(values.status)
    :reason => text.add(values.reason)

    // A reading that the model failed on may have a base, but its row has no rate.
    :rate_from => if values.rate is not none and row.base is some(base) {
      text.add("{time.Timestamp.of(base.time)}")
    }
  }
}

// The float -0 isn't below 0, but it would print with a sign.
fn flow_text(flow: F64) -> Text {
  (if flow == 0.0 { 0.0 } else { flow }).to_fixed(3)
}

fn limb(rate: F64) -> Str {
  if rate > 0.0 { "rising" } else if rate < 0.0 { "falling" } else { "level" }
}

expect flow_text(-0.0) == "0.000"
