// The station's record: which readings go into it, and writing them.
import io
import tasks
import ./columns
import ./conversion { Row, Station, is_code }
import ./history { History }
import ./model { Limbs, Model, Steady }
import ./reading { Entry, Reading }

const max_attempts = 3

pub type Record {
  pub readonly history: History,
  pub readonly last_row_time: Moment?,  // Unlike the history, this counts missing rows too.
}
  claim if @history.all.last() is some(last) { @last_row_time is some(time) and last.time <= time }

  // A missing-value code is never kept, so it can't be a base or one side of a jump.
  claim every i in 0..@history.all.size { not is_code(@history.station, @history.all[i].stage) }

pub table Refusal | message: Str {
  repeated        | "a reading with this time has been written"
  late            | "a later reading has been written"
  in_future       | "the time is further ahead of this machine's clock than --max-ahead"
}

pub fn Record.start(station: Station) -> Record {
  claim before io.write_stdout(text) {
    text == columns.header(station).bytes and io.write_stdout never called
  }

  claim if succeeds { io.write_stdout returned _ }

  io.write_stdout(columns.header(station))
  Record { history: History(station), last_row_time: none }
}

// The record only moves forward, so one reading with the wrong year would shut out all the rest.
// `horizon` is the latest time that a reading can plausibly have.
fn Record.refusal(self, time: Moment, horizon: Moment) -> Refusal? {
  if time > horizon { return :in_future }
  last_row_time = try @last_row_time
  if time == last_row_time { return :repeated }
  if time < last_row_time { :late } else { none }
}

// Writes the entry's row, or fails with a Refusal.
pub fn Record.add(edit self, limbs: Limbs, entry: Entry, horizon: Moment) -> Row {
  spec station = old @history.station
  spec earlier = old @history.all
  spec previous = earlier.last()
  spec is_next =
    entry.time <= horizon and (if old @last_row_time is some(time) { time < entry.time })
  spec has_stage = not is_code(station, entry.value)
  spec reading = Reading { time: entry.time, stage: entry.value }  // It only counts if `has_stage`.

  // The next entry is written once, whatever the model does, and any other changes nothing.
  claim if is_next {
    write_row.calls.size == 1 and not (fails Refusal(_)) and @last_row_time == some(entry.time)
  } else {
    write_row never called and (fails Refusal(_)) and identical(self, old self)
  }

  claim before write_row(row, _) {
    if has_stage {
      conversion.is_row_of(row, reading)
    } else {
      row.time == entry.time and row.stage is none
    }
  }

  // It returns the row that it wrote.
  claim if succeeds {
    write_row returned _ and every write_row(row, _) returned _ { identical(row, result) }
  }

  // A row is missing exactly when its line has the code. It doesn't wait for the model, and nothing
  // but its time can affect a later row.
  claim before write_row(row, _) { (row.outcome is :no_flow(:missing)) == not has_stage }
  claim before write_row(row, _) { has_stage or row.base is none }
  claim if not has_stage { ask_once never called and identical(@history, old @history) }

  // The base is chosen from the earlier readings alone, whatever the model does.
  claim before write_row(row, _) {
    if has_stage { history.is_base(station, earlier, row.base, reading) }
  }

  claim if is_next and has_stage { identical(@history.all, earlier + [reading]) }

  // A rate comes from this reading and its base, which are at most the gap limit apart, and at
  // least half of any window.
  claim before write_row(row, _) {
    if conversion.rate_of(row.outcome) is some(rate) {
      row.base is some(base)
        and identical(rate, conversion.meters_an_hour(base, reading))
        and reading.time - base.time <= station.gap_limit
        and (if station.window is some(window) { 2 * (reading.time - base.time) >= window })
    }
  }

  // No rate reaches across a gap, a stage out of range or a jump.
  claim before write_row(row, _) {
    if row.base is some(base) {
      all = earlier + [reading]
      every i in 1..all.size {
        if all[i].time > base.time { history.are_joined(station, all[i - 1], all[i]) }
      }
    }
  }

  // With no window, the base is the last row that has a stage, if that's in the same stretch.
  claim before write_row(row, _) {
    if has_stage and station.window is none {
      if previous is some(last) and history.are_joined(station, last, reading) {
        identical(row.base, previous)
      } else {
        row.base is none
      }
    }
  }

  // The row that's written keeps the rules, judged against the last row that has a stage.
  claim before write_row(row, _) {
    if conversion.flow_of(row.outcome) is some(flow) {
      flow >= 0.0 and station.range.lowest <= reading.stage <= station.range.highest
    }
  }

  claim before write_row(row, _) {
    if previous is some(last) and reading.time - last.time > station.gap_limit {
      row.outcome is :uncorrected(_, :after_gap) | :no_flow(_)
    }
  }

  claim before write_row(row, _) {
    if previous is some(last) and history.differ_too_much(station, last, reading) {
      row.outcome is :no_flow(_) | :uncorrected(_, :after_gap | :after_out_of_range | :jump)
    }
  }

  claim before write_row(row, _) {
    if row.outcome is :uncorrected(_, why) {
      row.base is none and history.is_true_reason(station, previous, reading, why)
    }
  }

  // A flow is worked out from the row's base and the model's answer for its own stage. So all that
  // `convert` claims is true of the row that's written.
  claim before write_row(row, _) {
    if conversion.flow_of(row.outcome) is not none {
      last History.add returned base
        and identical(row.base, base.reading())
        and any Model.steady(_, stage) returned :ok(steady) {
          identical(stage, reading.stage)
            and conversion.is_sound(steady)
            and identical(row.outcome, station.convert(base, reading, steady))
        }
    }
  }

  // A stage in range only goes without a flow once three attempts to ask the model have failed.
  claim before write_row(row, _) {
    if has_stage and row.outcome is :no_flow(why) {
      if station.range.lowest <= reading.stage <= station.range.highest {
        why is :model_failed and has_given_up(reading.stage)
      } else {
        why is :out_of_range
      }
    }
  }

  // Any other stage would crash the model.
  claim before Model.steady(_, stage) {
    identical(stage, reading.stage) and station.range.lowest <= stage <= station.range.highest
  }

  if @refusal(entry.time, horizon) is some(refusal) { fail refusal }
  @last_row_time = entry.time

  // A missing row only takes up its time. So the next reading is judged against the last one in the
  // history, and follows a gap if that's too far back.
  row = match @history.station.reading_in(entry) {
    some(measured) => row_for(edit @history, limbs, measured)
    none => Row { time: entry.time, stage: none, outcome: :no_flow(:missing) }
  }

  write_row(row, @history.station)
  row
}

// Converts the reading, and adds it to the history.
fn row_for(edit history: History, limbs: Limbs, reading: Reading) -> Row {
  proved require if history.all.last() is some(previous) { previous.time < reading.time }
  claim conversion.is_row_of(result, reading)
  claim identical(history.all, old history.all + [reading])
  claim identical(history.station, old history.station)

  steady = if history.station.covers(reading.stage) { ask(limbs, reading.stage) } else { none }
  base = history.add(reading)
  outcome = history.station.convert(base, reading, steady)
  Row { time: reading.time, stage: reading.stage, base: base.reading(), outcome }
}

spec fn has_given_up(stage: F64) -> Bool {
  ask_once(stage: stage).calls.size == 3 and ask_once never returned :ok(_)
}

// Returns none if the model keeps failing, so that a stage that always crashes it costs only that
// reading's flow.
fn ask(limbs: Limbs, stage: F64) -> Steady? {
  claim if result is some(steady) { conversion.is_sound(steady) }
  claim (result is none) == has_given_up(stage)

  for attempt in 1..=max_attempts {
    answer = ask_once(limbs, stage) catch _ { :malformed }
    if answer is :ok(steady) { return steady }
    Log.line("loopflow: the model failed at stage {stage} (attempt {attempt} of {max_attempts})")
  }

  none
}

// A crash panics the call, as does an answer that breaks the port's claims, and then this fails.
// The next call starts the model again, since main made `limbs` with `reopen.after_crash`.
fn ask_once(limbs: Limbs, stage: F64) -> Model.steady fails tasks.StopReport {
  claim if succeeds {
    any Model.steady(_, asked) returned answer {
      identical(asked, stage) and identical(answer, result)
    }
  }

  tasks.isolated(() => limbs.steady(stage))
}

// A row isn't buffered, so it's there at once for whoever is watching the flood.
fn write_row(row: Row, station: Station) {
  claim if succeeds {
    io.write_stdout.calls.size == 1
      and any io.write_stdout(text) returned _ { text == columns.line(station, row).bytes }
  }

  io.write_stdout(columns.line(station, row))
}
