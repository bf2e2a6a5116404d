// A stage reading, and the line of the feed that it comes from.
import time

// `stage` is in meters.
pub data Reading { time: Moment, stage: F64 }

// `text` is without its ending. Only the feed's last line can lack one.
pub data Line { text: List<u8>, is_ended: Bool }

pub table BadLine | message: Str {
  not_ended       | "it has no line ending"
  bad_shape       | "expected time,stage"
  bad_time        | "the time isn't like 2027-01-07T06:00:00Z"
  bad_stage       | "the stage isn't a number"
}

spec fn is_remark(line: [u8]) -> Bool {
  text = line.trim()
  text.size == 0 or text[0] == '#' or text == "time,stage".bytes
}

spec fn has_cr_inside(line: [u8]) -> Bool {
  any cr in 0..line.size {
    line[cr] == '\r'
      and (any i in 0..cr { not line[i].is_space() })
      and (any i in cr + 1..line.size { not line[i].is_space() })
  }
}

// Returns none for a line that isn't meant as a reading: a blank one, a comment or the header.
pub fn parse(line: Line) -> Reading? {
  claim never panics

  // What a logger may have meant as two lines is always reported, so neither can hide the other.
  claim if has_cr_inside(line.text) { fails }

  // No other line is passed over in silence.
  claim (succeeds and result is none) == is_remark(line.text)

  // A line that wasn't ended may have lost anything, so that's the reason that's given for it.
  claim (fails BadLine.not_ended) == (not line.is_ended and not is_remark(line.text))

  // A time, a comma, a number and an ending always give that reading, and nothing else gives one.
  claim if not is_remark(line.text) {
    if line.is_ended
        and line.text.trim().cut(',') is (first, some(second))
        and not second.has(',')
        and time.parse(first.trim()) is some(moment)
        and second.trim().to_float() is some(stage) {
      succeeds and identical(result, some(Reading { time: moment, stage }))
    } else {
      fails
    }
  }

  trimmed = line.text.trim()
  if trimmed.is_empty() or trimmed.starts_with("#") or trimmed == "time,stage".bytes { return none }
  if not line.is_ended { fail BadLine.not_ended }

  (time_field, some(stage_field)) = trimmed.cut(',') else fail BadLine.bad_shape
  if stage_field.has(',') { fail BadLine.bad_shape }

  Reading {
    time: time.parse(time_field.trim()) else fail BadLine.bad_time,
    stage: stage_field.trim().to_float() else fail BadLine.bad_stage,
  }
}
