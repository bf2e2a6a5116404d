fn parse_ended(text: [u8]) -> Entry? { parse(Line(text, has_lf: true)) }

expect parse_ended("1970-01-01T00:00:09Z,1.5") == Entry { time: Moment.from_seconds(9), value: 1.5 }

expect parse_ended(" 1970-01-01T02:00:00+02:00 , -0.25 ")
  == Entry { time: Moment.epoch(), value: -0.25 }

expect parse_ended(each("", " ", "# gauge 4", "time,stage")) is none
expect parse_ended(each("1.5", "1970-01-01T00:00:00Z,1,5")) fails :bad_shape
expect parse_ended(each(",1", "1970-01-01T00:00:00,1", "2027-02-30T00:00:00Z,1")) fails :bad_time
expect parse_ended("1970-01-01T00:00:00Z,{each("", "NaN", "inf", "1e999", "2m")}") fails :bad_stage

test "a reading reads back, whatever its size and the spaces around it" (
  micros: u32,
  hours: i32,
  stage: F64,
  spaces: u8,
) {
  if not stage.is_finite() { return }
  moment = Moment.epoch() + (hours % 10_000_000) * 1h + micros * 1us
  gap = " ".repeat(spaces)
  expect parse_ended("{gap}{time.Timestamp.of(moment)}{gap},{gap}{stage}{gap}")
    == Entry { time: moment, value: stage }
}
