// The feed's loop, which gives each line its row or its report.
import io
import system
import ./conversion { Station, is_code }
import ./failure { Failure }
import ./lines { Lines }
import ./model { Limbs, Model }
import ./options { Lead }
import ./reading { Line, Reading }
import ./record { Record }

fn next_line(edit feed: Lines) -> Line? {
  // It hands on each line that it reads, as it was read.
  claim Lines.next.calls.size == 1
  claim if succeeds {
    last Lines.next returned line and line == result
  } else {
    Lines.next failed _
  }

  feed.next() catch e { fail Failure.bad_input("{e}") }
}

// Returns what went wrong with this line, if anything did.
fn convert_line(edit log: Record, limbs: Limbs, line: Line, horizon: Moment) -> Text? {
  // It's silent only about a line that isn't meant as a reading, or whose row lost nothing.
  claim if succeeds {
    (result is none)
      == (reading.parse(line) returns none
        or any record.write_row(row, _) returned _ { row.outcome is not :no_flow(:model_failed) })
  }

  parsed = reading.parse(line) catch bad { return "left out: {bad.message}" }
  row = log.add(limbs, try parsed, horizon) catch record.Refusal(refusal) {
    return "left out: {refusal.message}"
  }

  if row.outcome is :no_flow(:model_failed) { "no flow: the model failed" } else { none }
}

// The reading on the line that was read last, if it has one, needs nothing more: the record has
// reached its time, or it's too far ahead of the clock as it stood once that line had arrived.
spec fn is_up_to_date(max_ahead: Lead) -> Bool {
  if last next_line returned some(line) and reading.parse(line) returns some(parsed) {
    (last record.write_row(row, _) returned _ and parsed.time <= row.reading.time)
      or (last Clock.now returned now
        and parsed.time > now + max_ahead
        and after next_line returned _ { Clock.now called })
  }
}

spec fn is_every_stage_written(station: Station, readings: [Reading]) -> Bool {
  (every record.write_row(row, _) returned _ {
    is_code(station, row.reading.stage) or any kept in readings { identical(kept, row.reading) }
  })
    and every kept in readings {
      any record.write_row(row, _) returned _ { identical(kept, row.reading) }
    }
}

// `latest` is from the last row that has a stage, or is none if there's no such row.
spec fn is_last_stage_written(station: Station, latest: Reading?) -> Bool {
  (every record.write_row(row, _) returned _ {
    is_code(station, row.reading.stage) or (latest is some(kept) and row.reading.time <= kept.time)
  })
    and if latest is some(kept) {
      not is_code(station, kept.stage)
        and any record.write_row(row, _) returned _ { identical(kept, row.reading) }
    }
}

// Returns whether every line was converted. A bad line doesn't stop the ones after it.
pub fn convert_feed(station: Station, limbs: Limbs, take feed: io.Reader, max_ahead: Lead) -> Bool {
  // Each row is later than every row before it, so none is repeated or out of order.
  claim before record.write_row(row, _) {
    every record.write_row(earlier, _) returned _ { earlier.reading.time < row.reading.time }
  }

  // Each row is for the reading on the line that has just been read, and isn't from the future.
  claim before record.write_row(row, _) {
    last next_line returned some(line)
      and reading.parse(line) returns some(parsed)
      and identical(row.reading, parsed)
      and last Clock.now returned now
      and parsed.time <= now + max_ahead
  }

  // No row comes from a line that wasn't ended.
  claim before record.write_row { last next_line returned some(line) and line.is_ended }

  // No reading is passed over. With the claims above, one that's later than the last row, and not
  // from the future, has its own row before the next line is read.
  claim before next_line { is_up_to_date(max_ahead) }

  // Each reading is judged by this station's limits, against the time of the last row and the last
  // stage that was written. So all that `Record.add` claims is true of the record.
  claim before Record.add(log) {
    identical(log.station, station) and match log.last_time {
      some(time) => last record.write_row(row, _) returned _ and row.reading.time == time
      none => record.write_row never called
    }
  }

  claim before Record.add(log) { is_last_stage_written(station, log.last) }

  // Bases are chosen from all the rows that have been written with a stage, and from nothing else.
  claim before Record.add(log) { is_every_stage_written(station, log.history.all) }

  // A missing-value code never gets a flow.
  claim before record.write_row(row, _) {
    if is_code(station, row.reading.stage) { conversion.flow_of(row.outcome) is none }
  }

  // No rate is worked out from a code, and no run of codes carries a rate past the gap limit.
  claim before record.write_row(row, _) {
    if conversion.rate_of(row.outcome) is some(rate) {
      row.base is some(base)
        and identical(rate, conversion.meters_an_hour(base, row.reading))
        and not is_code(station, base.stage)
        and not is_code(station, row.reading.stage)
        and row.reading.time - base.time <= station.gap_limit
    }
  }

  // A rate of rise never spans a gap between two rows.
  claim before record.write_row(row, _) {
    if conversion.rate_of(row.outcome) is not none {
      last record.write_row(earlier, _) returned _
        and row.reading.time - earlier.reading.time <= station.gap_limit
    }
  }

  // The lines are those of the feed that it was given.
  claim before Lines.new(input) { identical(input, old feed) }

  // It only stops at the end of the feed, or when the feed or the record can't be used.
  claim if succeeds {
    last next_line returned none
  } else {
    next_line failed _ or io.write_stdout failed _
  }

  // Every line is tried, and the record is called complete exactly when none had a problem.
  claim after next_line returned some(given) { convert_line(line: given) called }
  claim if succeeds { result == (convert_line never returned some(_)) }

  // Any other call of the model could end the run by crashing.
  claim never uses Model except [record.ask_once]

  // The header and the rows are all that's written, and by the one call that their claims count.
  claim never uses Stdout except [Record.start, record.write_row]
  claim never uses Stdout except [io.write_stdout]
  claim never uses record.write_row except [Record.add]

  var feed_lines = Lines(feed), log = Record.start(station), line_number = 0, is_complete = true
  while next_line(edit feed_lines) is some(line) {
    invariant every record.write_row(row, _) returned _ {
      log.last_time is some(time) and row.reading.time <= time
    }

    invariant if log.last_time is some(time) {
      last record.write_row(row, _) returned _ and row.reading.time == time
    }

    invariant if log.last_time is none { record.write_row never called }
    invariant is_last_stage_written(station, log.last)
    invariant is_every_stage_written(station, log.history.all)

    // Each line is dealt with before the next is read.
    invariant is_up_to_date(max_ahead)

    line_number += 1
    if convert_line(edit log, limbs, line, Clock.now() + max_ahead) is some(problem) {
      text = line.text.utf8_lossy()
      Log.line("loopflow: line {line_number}: {system.unquoted_line(problem)}: {text}")
      is_complete = false
    }
  }

  is_complete
}
