// A stage reading, and the entry in the feed that it comes from.
import time
import ./lines { Line }

// What a line of the feed says. `value` is a stage, or the logger's missing-value code.
pub data Entry { time: Moment, value: F64 }

// `stage` is in meters, and is never the missing-value code.
pub data Reading { time: Moment, stage: F64 }

pub table BadEntry | message: Str {
  bad_shape        | "expected time,stage"
  bad_time         | "the time isn't like 2027-01-07T06:00:00Z"
  bad_stage        | "the stage isn't a number"
}

// Returns none for a line that isn't meant as a reading: a blank one, a comment or the header.
pub fn parse(line: Line) -> Entry? {
  claim never panics

  // It passes over a line, or fails for one of its faults, exactly when `content` does.
  claim (succeeds and result is none) == (line.content() returns none)
  claim every fault: lines.Fault { (fails lines.Fault(fault)) == (line.content() fails fault) }

  // A time, a comma and a number always give that entry, and nothing else gives one.
  claim if line.content() returns some(text) {
    if text.cut(',') is (first, some(second))
        and not second.has(',')
        and time.parse(first.trim()) is some(moment)
        and second.trim().to_float() is some(value) {
      succeeds and identical(result, some(Entry { time: moment, value }))
    } else {
      fails
    }
  }

  (time_field, some(stage_field)) = (try line.content()).cut(',') else fail BadEntry.bad_shape
  if stage_field.has(',') { fail BadEntry.bad_shape }

  Entry {
    time: time.parse(time_field.trim()) else fail BadEntry.bad_time,
    value: stage_field.trim().to_float() else fail BadEntry.bad_stage,
  }
}
