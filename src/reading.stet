// A stage reading, and the line of the feed that it comes from.
import time

// `stage` is in meters.
pub data Reading { time: Moment, stage: F64 }

pub table BadLine | message: Str {
  bad_shape       | "expected time,stage"
  bad_time        | "the time isn't like 2027-01-07T06:00:00Z"
  bad_stage       | "the stage isn't a number"
}

// Returns none for a line that isn't meant as a reading: a blank one, a comment or the header.
pub fn parse(line: [u8]) -> Reading? {
  trimmed = line.trim()
  if trimmed.is_empty() or trimmed.starts_with("#") or trimmed == "time,stage".bytes { return none }

  (time_field, some(stage_field)) = trimmed.cut(',') else fail BadLine.bad_shape
  if stage_field.has(',') { fail BadLine.bad_shape }

  Reading {
    time: time.parse(time_field.trim()) else fail BadLine.bad_time,
    stage: stage_field.trim().to_float() else fail BadLine.bad_stage,
  }
}

expect parse("1970-01-01T00:00:09Z,1.5") == Reading { time: Moment.from_seconds(9), stage: 1.5 }

expect parse(" 1970-01-01T02:00:00+02:00 , -0.25 ")
  == Reading { time: Moment.epoch(), stage: -0.25 }

expect parse(each("", " ", "# gauge 4", "time,stage")) is none
expect parse(each("1.5", "1970-01-01T00:00:00Z,1,5")) fails :bad_shape
expect parse(each(",1", "1970-01-01T00:00:00,1", "2027-02-30T00:00:00Z,1")) fails :bad_time
expect parse("1970-01-01T00:00:00Z,{each("", "NaN", "inf", "1e999", "2m")}") fails :bad_stage
