// A stage reading, and the line of the feed that it comes from.
import time

const max_line_bytes = 4096

// What a line of the feed says. `value` is a stage, or the logger's missing-value code.
pub data Entry { time: Moment, value: F64 }

// `stage` is in meters, and is never the missing-value code.
pub data Reading { time: Moment, stage: F64 }

// `text` is without its ending or a byte-order mark. If it has a flaw, it may be just the line's
// start. Otherwise only the feed's last line can lack an ending.
pub data Line { text: List<u8>, is_ended: Bool }

pub table BadLine | message: Str {
  cr_inside       | "it has a CR inside it"
  too_long        | "it's too long"
  not_ended       | "it has no line ending"
  bad_shape       | "expected time,stage"
  bad_time        | "the time isn't like 2027-01-07T06:00:00Z"
  bad_stage       | "the stage isn't a number"
}

spec fn is_remark(line: [u8]) -> Bool {
  text = line.trim()
  text.size == 0 or text[0] == '#' or text == "time,stage".bytes
}

spec fn has_cr_inside(line: [u8]) -> Bool {
  any cr in 0..line.size {
    line[cr] == '\r'
      and (any i in 0..cr { not line[i].is_space() })
      and (any i in cr + 1..line.size { not line[i].is_space() })
  }
}

pub spec fn is_flawed(line: [u8]) -> Bool { has_cr_inside(line) or line.size > 4096 }

// A flaw is a fault that can show before a line has ended, and that no later bytes can mend.
pub fn flaw_of(text: [u8]) -> BadLine? {
  claim (result is not none) == is_flawed(text)

  // Past the limit, the line was too long before any CR in it could show.
  if text.first_items(max_line_bytes).trim().has('\r') { return :cr_inside }
  if text.size > max_line_bytes { :too_long } else { none }
}

// Returns none for a line that isn't meant as a reading: a blank one, a comment or the header.
pub fn parse(line: Line) -> Entry? {
  claim never panics

  // What a logger may have meant as two lines is always reported, so neither can hide the other.
  claim if has_cr_inside(line.text) { fails }

  // A flawed line is reported for the flaw that shows first, whatever else it holds.
  spec shows_cr = has_cr_inside(line.text[..min(line.text.size, 4096)])
  claim (fails BadLine.cr_inside) == shows_cr
  claim (fails BadLine.too_long) == (line.text.size > 4096 and not shows_cr)

  // No other line is passed over in silence.
  claim (succeeds and result is none) == (is_remark(line.text) and not is_flawed(line.text))

  // A line that wasn't ended may have lost anything, so that's the reason that's given for it.
  claim (fails BadLine.not_ended)
    == (not line.is_ended and not is_remark(line.text) and not is_flawed(line.text))

  // A time, a comma, a number and an ending always give that entry, and nothing else gives one.
  claim if not is_remark(line.text) {
    if line.is_ended
        and not is_flawed(line.text)
        and line.text.trim().cut(',') is (first, some(second))
        and not second.has(',')
        and time.parse(first.trim()) is some(moment)
        and second.trim().to_float() is some(value) {
      succeeds and identical(result, some(Entry { time: moment, value }))
    } else {
      fails
    }
  }

  if flaw_of(line.text) is some(flaw) { fail flaw }

  trimmed = line.text.trim()
  if trimmed.is_empty() or trimmed.starts_with("#") or trimmed == "time,stage".bytes { return none }
  if not line.is_ended { fail BadLine.not_ended }

  (time_field, some(stage_field)) = trimmed.cut(',') else fail BadLine.bad_shape
  if stage_field.has(',') { fail BadLine.bad_shape }

  Entry {
    time: time.parse(time_field.trim()) else fail BadLine.bad_time,
    value: stage_field.trim().to_float() else fail BadLine.bad_stage,
  }
}
