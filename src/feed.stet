// The feed's loop, which gives each line its row or its report.
import io
import system
import ./conversion { Row, Station, is_code, is_row_of }
import ./failure { Failure }
import ./lines { Line, Lines }
import ./model { Limbs, Model }
import ./options { Lead }
import ./reading { Reading }
import ./record { Record, Refusal }

// Returns whether every line was converted. A bad line doesn't stop the ones after it.
pub fn convert_feed(
  station: Station,
  limbs: Limbs,
  take input: io.Reader,
  max_ahead: Lead,
) -> Bool {
  // LINES. They come from the input that it was given, and every one is tried. It only stops at the
  // end of the feed, or when the feed or the record can't be used. The record is called complete
  // exactly when no line had a problem.
  claim before Lines.new(given) { identical(given, old input) }
  claim after next_line returned some(given) { convert_line(line: given) called }
  claim if succeeds {
    last next_line returned none
  } else {
    next_line failed _ or io.write_stdout failed _
  }

  claim if succeeds { result == (convert_line never returned some(_)) }

  // ROWS. Each is for the line that has just been read, which was ended, and is later than every
  // row before it. No reading is passed over, so one that's later than the last row, and not from
  // the future, has its own row before the next line is read.
  claim before record.write_row(row, _) { is_for_last_line(station, row, max_ahead) }
  claim before record.write_row { last next_line returned some(line) and line.status is :ended }
  claim before record.write_row(row, _) {
    every record.write_row(earlier, _) returned _ { earlier.time < row.time }
  }

  claim before next_line { is_up_to_date(max_ahead) }

  // FLOWS AND RATES. Each reading is judged against the rows that were really written, so all that
  // `Record.add` claims is true of the run. A missing-value code never gets a flow, and no rate
  // comes from one or spans a gap.
  claim before Record.add(record) { is_in_step(station, record) }
  claim before record.write_row(row, _) {
    if conversion.flow_of(row.outcome) is not none {
      row.stage is some(stage) and not is_code(station, stage)
    }
  }

  claim before record.write_row(row, _) { has_true_rate(station, row) }

  // NO OTHER ROUTE. Any other call of the model could end the run by crashing. The header and the
  // rows are all that's written, and by the one call that their claims count.
  claim never uses Model except [record.ask_once]
  claim never uses Stdout except [Record.start, record.write_row]
  claim never uses Stdout except [io.write_stdout]
  claim never uses record.write_row except [Record.add]

  var lines = Lines(input), record = Record.start(station), line_number = 0, is_complete = true
  while next_line(edit lines) is some(line) {
    invariant is_in_step(station, record)
    invariant is_up_to_date(max_ahead)

    proof unfold convert_line
    proof unfold Record.add
    line_number += 1
    if convert_line(edit record, limbs, line, Clock.now() + max_ahead) is some(problem) {
      text = line.text.utf8_lossy()
      Log.line("loopflow: line {line_number}: {system.unquoted_line(problem)}: {text}")
      is_complete = false
    }
  }

  is_complete
}

fn next_line(edit lines: Lines) -> Line? {
  // It hands on each line that it reads, as it was read.
  claim Lines.next.calls.size == 1
  claim if succeeds {
    last Lines.next returned line and line == result
  } else {
    Lines.next failed _
  }

  lines.next() catch e { fail Failure.bad_input("{e}") }
}

// Returns what went wrong with this line, if anything did.
fn convert_line(edit record: Record, limbs: Limbs, line: Line, horizon: Moment) -> Text? {
  // It's silent only about a line that isn't meant as a reading, or whose row lost nothing.
  claim if succeeds {
    (result is none) == (reading.parse(line) returns none or has_sound_row())
  }

  entry = reading.parse(line) catch e {
    return match e {
      lines.Fault(fault) => "left out: {fault.message}"
      reading.BadEntry(bad) => "left out: {bad.message}"
    }
  }

  row = record.add(limbs, try entry, horizon) catch Refusal(refusal) {
    return "left out: {refusal.message}"
  }

  if row.outcome is :no_flow(:model_failed) { "no flow: the model failed" } else { none }
}

// A row has been written whose flow wasn't lost to the model.
spec fn has_sound_row() -> Bool {
  any record.write_row(row, _) returned _ { row.outcome is not :no_flow(:model_failed) }
}

// The row is for the line that was read last, and isn't from the future. It has that line's stage,
// or none if the line has the code.
spec fn is_for_last_line(station: Station, row: Row, max_ahead: Lead) -> Bool {
  last next_line returned some(line)
    and reading.parse(line) returns some(entry)
    and row.time == entry.time
    and identical(row.stage, if is_code(station, entry.value) { none } else { some(entry.value) })
    and last Clock.now returned now
    and entry.time <= now + max_ahead
}

// The entry on the line that was read last, if it has one, needs nothing more: the record has
// reached its time, or it's too far ahead of the clock as it stood once that line had arrived.
spec fn is_up_to_date(max_ahead: Lead) -> Bool {
  if last next_line returned some(line) and reading.parse(line) returns some(entry) {
    (last record.write_row(row, _) returned _ and entry.time <= row.time)
      or (last Clock.now returned now
        and entry.time > now + max_ahead
        and after next_line returned _ { Clock.now called })
  }
}

// The record has this station's limits, and what it remembers is what has been written.
spec fn is_in_step(station: Station, record: Record) -> Bool {
  identical(record.history.station, station)
    and is_last_time_written(record.last_row_time)
    and is_last_stage_written(station, record.history.all.last())
    and is_every_stage_written(record.history.all)
}

// `latest` is the time of the last row, and no row is later. It's none if there's no row.
spec fn is_last_time_written(latest: Moment?) -> Bool {
  match latest {
    some(time) => last record.write_row(row, _) returned _
      and row.time == time
      and every record.write_row(earlier, _) returned _ { earlier.time <= time }
    none => record.write_row never called
  }
}

// `latest` is from the last row that has a stage, or is none if there's no such row.
spec fn is_last_stage_written(station: Station, latest: Reading?) -> Bool {
  (every record.write_row(row, _) returned _ {
    row.stage is none or (latest is some(kept) and row.time <= kept.time)
  })
    and if latest is some(kept) {
      not is_code(station, kept.stage)
        and any record.write_row(row, _) returned _ { is_row_of(row, kept) }
    }
}

// `readings` are from all the rows that have been written with a stage, and from nothing else.
spec fn is_every_stage_written(readings: [Reading]) -> Bool {
  (every record.write_row(row, _) returned _ {
    row.stage is none or any kept in readings { is_row_of(row, kept) }
  })
    and every kept in readings {
      any record.write_row(row, _) returned _ { is_row_of(row, kept) }
    }
}

// Any rate comes from this row and an earlier one, which both have a stage and are at most the gap
// limit apart, however many missing rows are between them.
spec fn has_true_rate(station: Station, row: Row) -> Bool {
  if conversion.rate_of(row.outcome) is some(rate) {
    row.base is some(base)
      and row.stage is some(stage)
      and (any record.write_row(earlier, _) returned _ { is_row_of(earlier, base) })
      and identical(rate, conversion.meters_an_hour(base, Reading { time: row.time, stage }))
      and not is_code(station, base.stage)
      and not is_code(station, stage)
      and row.time - base.time <= station.gap_limit
  }
}
