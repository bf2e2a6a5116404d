// A stage reading, and the line of the feed that it comes from.
import time

// `stage` is in meters.
pub data Reading { time: Moment, stage: F64 }

pub table BadLine | message: Str {
  bad_shape       | "expected time,stage"
  bad_time        | "the time isn't like 2027-01-07T06:00:00Z"
  bad_stage       | "the stage isn't a number"
}

spec fn is_remark(line: [u8]) -> Bool {
  text = line.trim()
  text.size == 0 or text[0] == '#' or text == "time,stage".bytes
}

// Returns none for a line that isn't meant as a reading: a blank one, a comment or the header.
pub fn parse(line: [u8]) -> Reading? {
  claim never panics

  // No other line is passed over in silence.
  claim (succeeds and result is none) == is_remark(line)

  // A time, a comma and a number always give that reading, and nothing else gives one.
  claim if not is_remark(line) {
    if line.trim().cut(',') is (first, some(second))
        and not second.has(',')
        and time.parse(first.trim()) is some(moment)
        and second.trim().to_float() is some(stage) {
      succeeds and identical(result, some(Reading { time: moment, stage }))
    } else {
      fails
    }
  }

  trimmed = line.trim()
  if trimmed.is_empty() or trimmed.starts_with("#") or trimmed == "time,stage".bytes { return none }

  (time_field, some(stage_field)) = trimmed.cut(',') else fail BadLine.bad_shape
  if stage_field.has(',') { fail BadLine.bad_shape }

  Reading {
    time: time.parse(time_field.trim()) else fail BadLine.bad_time,
    stage: stage_field.trim().to_float() else fail BadLine.bad_stage,
  }
}

expect parse("1970-01-01T00:00:09Z,1.5") == Reading { time: Moment.from_seconds(9), stage: 1.5 }

expect parse(" 1970-01-01T02:00:00+02:00 , -0.25 ")
  == Reading { time: Moment.epoch(), stage: -0.25 }

expect parse(each("", " ", "# gauge 4", "time,stage")) is none
expect parse(each("1.5", "1970-01-01T00:00:00Z,1,5")) fails :bad_shape
expect parse(each(",1", "1970-01-01T00:00:00,1", "2027-02-30T00:00:00Z,1")) fails :bad_time
expect parse("1970-01-01T00:00:00Z,{each("", "NaN", "inf", "1e999", "2m")}") fails :bad_stage

test "a reading reads back, whatever its size and the spaces around it" (
  micros: u32,
  hours: i32,
  stage: F64,
  spaces: u8,
) {
  if not stage.is_finite() { return }
  moment = Moment.epoch() + (hours % 10_000_000) * 1h + micros * 1us
  gap = " ".repeat(spaces)
  expect parse("{gap}{time.Timestamp.of(moment)}{gap},{gap}{stage}{gap}")
    == Reading { time: moment, stage }
}
