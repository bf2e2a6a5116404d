// Writes a row of the record as CSV.
import time
import ./conversion { Row, Station }

pub fn header(station: Station) -> Text {
  last_column = if station.window is none { "" } else { ",rate_from" }
  "time,stage,flow,limb,correction,steady_flow,rate,status,reason{last_column}\n"
}

pub fn line(station: Station, row: Row) -> Text {
  claim never panics

  rest = match row.outcome {
    :corrected(flow, by) => {
      correction = "{by.factor.to_fixed(4)},{flow_text(by.steady_flow)},{by.rate.to_fixed(4)}"
      "{flow_text(flow)},{limb(by.rate)},{correction},corrected,"
    }
    :in_level_band(flow, rate) =>
      "{flow_text(flow)},level,1.0000,{flow_text(flow)},{rate.to_fixed(4)},corrected,"
    :too_fast(flow, rate) =>
      "{flow_text(flow)},{limb(rate)},,{flow_text(flow)},{rate.to_fixed(4)},uncorrected,too_fast"
    :uncorrected(flow, why) => "{flow_text(flow)},,,{flow_text(flow)},,uncorrected,{why.name}"
    :no_flow(why) => ",,,,,no_flow,{why.name}"
  }

  stage = if row.stage is some(meters) { "{meters}" } else { "" }
  last_column = if station.window is none { "" } else { ",{rate_from(row)}" }
  "{time.Timestamp.of(row.time)},{stage},{rest}{last_column}\n"
}

// A reading that the model failed on may have a base, but its row has no rate.
fn rate_from(row: Row) -> Text {
  if row.outcome is :no_flow(_) { return "" }
  base = row.base else return ""
  "{time.Timestamp.of(base.time)}"
}

// The float -0 isn't below 0, but it would print with a sign.
fn flow_text(flow: F64) -> Text {
  (if flow == 0.0 { 0.0 } else { flow }).to_fixed(3)
}

fn limb(rate: F64) -> Str {
  if rate > 0.0 { "rising" } else if rate < 0.0 { "falling" } else { "level" }
}

expect flow_text(-0.0) == "0.000"
