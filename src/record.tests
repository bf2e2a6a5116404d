// These tests use the real Go model, and put failures in front of its answers. test/crash.py kills
// its process.
import sim
import system { FakeLog, FakeStdout }

with Log = FakeLog.new(), Stdout, Console = FakeStdout.new()

// The steady flow is 10 * stage, and k is 0.75.
const rating =
  "rising,1,12.5,0.75\nrising,5,62.5,0.75\n" + "falling,1,6.25,-0.8125\nfalling,5,31.25,-0.8125\n"

const horizon = Moment.epoch() + 24h * 365

fn at(minute: Int, value: F64) -> Entry { Entry { time: Moment.epoch() + minute * 1m, value } }

fn start(limbs: Limbs) -> Record {
  Record.start(Station { gap_limit: 30m, range: limbs.stage_range() })
}

type Fault = hang | garbled | negative_flow | infinite_flow | nan_flow | negative_sensitivity

fn fail_next(fault: Fault) {
  model.Model.steady.answer_next(match fault {
    :hang => :timed_out
    :garbled => :malformed
    :negative_flow => :ok(Steady { flow: -1.0, sensitivity: 0.0 })
    :infinite_flow => :ok(Steady { flow: F64.infinity(), sensitivity: 0.0 })
    :nan_flow => :ok(Steady { flow: F64.nan(), sensitivity: 0.0 })
    :negative_sensitivity => :ok(Steady { flow: 1.0, sensitivity: -1.0 })
  })
}

test "a model that fails is asked again" {
  sim.allow_panics(2)
  limbs = Limbs.fit(rating)
  var record = start(limbs)
  fail_next(each(Fault.all))
  fail_next(each(Fault.all))
  expect record.add(limbs, at(0, 1.0), horizon).outcome == :uncorrected(10.0, :first_reading)
  expect Log.lines.size == 2
}

test "a model that keeps failing costs one flow, and not the next reading's rate" {
  sim.allow_panics(3)
  limbs = Limbs.fit(rating)
  var record = start(limbs)
  fault = each(Fault.all)
  for _ in 0..3 { fail_next(fault) }
  _ = record.add(limbs, at(0, 3.0), horizon)
  _ = record.add(limbs, at(30, 5.0), horizon)
  expect Stdout.out
    == columns.header(record.history.station)
      + "1970-01-01T00:00:00Z,3,,,,,,no_flow,model_failed\n"
      + "1970-01-01T00:30:00Z,5,100.000,rising,2.0000,50.000,4.0000,corrected,\n"
}

test "the model is asked once for each reading that's written and in range" {
  limbs = Limbs.fit(rating)
  var record = start(limbs)
  _ = record.add(limbs, at(0, 1.0), horizon)
  _ = record.add(limbs, at(10, 5.5), horizon)
  expect record.add(limbs, at(5, 2.0), horizon) fails :late
  _ = record.add(limbs, at(20, 3.0), horizon)
  _ = record.add(limbs, at(5000, 5.0), horizon)
  expect Model.steady.calls.map(call => call.args.stage) == [1.0, 3.0, 5.0]
}

test "a reading that the model failed on has a stage, unlike a missing one" {
  limbs = Limbs.fit(rating)
  var record = Record.start(Station { gap_limit: 30m, range: limbs.stage_range(), missing: 4.0 })
  for _ in 0..3 { fail_next(:hang) }
  expect record.add(limbs, at(0, 3.0), horizon).outcome == :no_flow(:model_failed)
  expect record.add(limbs, at(10, 4.0), horizon).outcome == :no_flow(:missing)
  expect record.add(limbs, at(30, 5.0), horizon).base
    == Reading { time: Moment.epoch(), stage: 3.0 }
  expect Model.steady.calls.map(call => call.args.stage) == [3.0, 3.0, 3.0, 5.0]
}

test "a reading that the model failed on can be a jump and a base" {
  limbs = Limbs.fit(rating)
  station = Station { gap_limit: 30m, range: limbs.stage_range(), window: 20m, max_jump: 1.0 }
  var record = Record.start(station)
  for (minute, stage, is_lost) in [
    (0, 1.0, false),
    (5, 3.0, true),
    (10, 3.0, false),
    (15, 3.0, true),
    (20, 3.0, false),
  ] {
    if is_lost {
      for _ in 0..3 { fail_next(:hang) }
    }

    _ = record.add(limbs, at(minute, stage), horizon)
  }

  expect Stdout.out
    == columns.header(station)
      + "1970-01-01T00:00:00Z,1,10.000,,,10.000,,uncorrected,first_reading,\n"
      + "1970-01-01T00:05:00Z,3,,,,,,no_flow,model_failed,\n"
      + "1970-01-01T00:10:00Z,3,30.000,,,30.000,,uncorrected,short_span,\n"
      + "1970-01-01T00:15:00Z,3,,,,,,no_flow,model_failed,\n"
      + "1970-01-01T00:20:00Z,3,30.000,level,1.0000,30.000,0.0000,corrected,,1970-01-01T00:05:00Z\n"
}
