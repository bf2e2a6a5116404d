// These tests run the real main, with the real Go model, on a simulated machine.
import server/scenarios { CommandResult, becomes_true, run_command, start_command }
import ./runs/harness {
  dated, day, example_rating, header, round_rating, run_feed, usual, with_rating,
}

test "each kind of row" with scenarios {
  feed = dated([
    "06:00:00Z,3", "06:30:00Z,5", "06:45:00Z,5.1", "07:00:00Z,5", "07:15:00Z,3", "07:30:00Z,3",
    "08:00:01Z,5", "09:00:00Z,1", "09:30:00Z,3",
  ])
  rows = dated([
    "06:00:00Z,3,100.000,,,100.000,,uncorrected,first_reading",
    "06:30:00Z,5,400.000,rising,2.0000,200.000,4.0000,corrected,",
    "06:45:00Z,5.1,,,,,,no_flow,out_of_range",
    "07:00:00Z,5,200.000,,,200.000,,uncorrected,after_out_of_range",
    "07:15:00Z,3,100.000,falling,,100.000,-8.0000,uncorrected,too_fast",
    "07:30:00Z,3,100.000,level,1.0000,100.000,0.0000,corrected,",
    "08:00:01Z,5,200.000,,,200.000,,uncorrected,after_gap",
    "09:00:00Z,1,10.000,,,10.000,,uncorrected,after_gap",
    "09:30:00Z,3,200.000,rising,2.0000,100.000,4.0000,corrected,",
  ])
  with_rating(round_rating, () => {
    expect run_feed(feed) == CommandResult { stdout: header + rows }
  })
}

test "a bad, repeated or late line is reported, and has no effect on the rest" with scenarios {
  feed = dated(["06:00:00Z,5", "06:00:00Z,4", "05:00:00Z,2", "06:10:00Z,", "08:00:00Z,3"])
  with_rating(round_rating, () => {
    expect run_command("--gap-limit 2h rating", input: feed) == CommandResult {
      exit_code: 1,
      stdout: header + dated([
        "06:00:00Z,5,200.000,,,200.000,,uncorrected,first_reading",
        "08:00:00Z,3,50.000,falling,0.5000,100.000,-1.0000,corrected,",
      ]),
      stderr: """
        loopflow: line 2: left out: a reading with this time has been written: "{day}T06:00:00Z,4"
        loopflow: line 3: left out: a later reading has been written: "{day}T05:00:00Z,2"
        loopflow: line 4: left out: the stage isn't a number: "{day}T06:10:00Z,"

        """,
    }
  })
}

test "a reading from the future doesn't shut out the ones after it" with scenarios {
  with_rating(round_rating, () => {
    now = Clock.now()
    feed = "{now},3\n9999-01-01T00:00:00Z,3\n{now + 2h},3\n{now + 50m},3\n"
    usually = run_feed(feed)
    expect usually.exit_code == 1 and usually.stdout.lines().size == 3
    for number in [2, 3] {
      expect usually.stderr.contains("line {number}: left out: the time is further ahead")
    }

    lenient = run_feed("{now},3\n{now + 2h},3\n", "--max-ahead 3h")
    expect lenient.exit_code == 0 and lenient.stdout.lines().size == 3
  })
}

test "a flow that's lost to the model is reported, and the run goes on" with scenarios {
  for _ in 0..3 { model.Model.steady.answer_next(:timed_out) }
  with_rating(round_rating, () => {
    expect run_feed(dated(["06:00:00Z,3", "06:30:00Z,5"])) == CommandResult {
      exit_code: 1,
      stdout: header + dated([
        "06:00:00Z,3,,,,,,no_flow,model_failed",
        "06:30:00Z,5,400.000,rising,2.0000,200.000,4.0000,corrected,",
      ]),
      stderr: """
        loopflow: the model failed at stage 3 (attempt 1 of 3)
        loopflow: the model failed at stage 3 (attempt 2 of 3)
        loopflow: the model failed at stage 3 (attempt 3 of 3)
        loopflow: line 1: no flow: the model failed: "{day}T06:00:00Z,3"

        """,
    }
  })
}

test "a row is written while the feed is still open" with scenarios {
  with_rating(round_rating, () => {
    process = start_command(usual)
    process.type_text(dated(["06:00:00Z,3"]))
    expect becomes_true(1s, () => process.stdout().contains("first_reading"))
    expect process.wait_for_exit(48h) is none

    process.close_input()
    expect process.wait_for_exit(1s) == 0
  })
}

test "a live feed is judged by the clock as each reading arrives" with scenarios {
  with_rating(round_rating, () => {
    process = start_command(usual)
    for _ in 0..3 {
      expect process.wait_for_exit(48h) is none
      process.type_text("{Clock.now()},3\n")
    }

    process.close_input()
    expect process.wait_for_exit(1s) == 0 and process.stdout().lines().size == 4
  })
}

test "noise between close readings isn't a correction, and still feeds the next rate"
    with scenarios {
  feed = dated(["06:00:00Z,3", "06:00:01Z,3.01", "06:15:01Z,3.11"])
  rows = dated([
    "06:00:00Z,3,64.722,,,64.722,,uncorrected,first_reading",
    "06:00:01Z,3.01,65.087,rising,,65.087,36.0000,uncorrected,too_fast",
    "06:15:01Z,3.11,74.059,rising,1.0765,68.794,0.4000,corrected,",
  ])
  with_rating(example_rating, () => {
    expect run_feed(feed) == CommandResult { stdout: header + rows }
  })
}

test "a correction is applied just inside its limits, and not just outside" with scenarios {
  feed = dated([
    "06:00:00Z,1.15", "06:15:00Z,3", "07:00:00Z,1.1", "07:15:00Z,3",
    "08:00:00Z,3.46", "08:15:00Z,3", "09:00:00Z,3.48", "09:15:00Z,3",
  ])
  rows = dated([
    "06:00:00Z,1.15,12.653,,,12.653,,uncorrected,first_reading",
    "06:15:00Z,3,128.802,rising,1.9901,64.722,7.4000,corrected,",
    "07:00:00Z,1.1,11.736,,,11.736,,uncorrected,after_gap",
    "07:15:00Z,3,64.722,rising,,64.722,7.6000,uncorrected,too_fast",
    "08:00:00Z,3.46,82.520,,,82.520,,uncorrected,after_gap",
    "08:15:00Z,3,33.248,falling,0.5137,64.722,-1.8400,corrected,",
    "09:00:00Z,3.48,83.337,,,83.337,,uncorrected,after_gap",
    "09:15:00Z,3,64.722,falling,,64.722,-1.9200,uncorrected,too_fast",
  ])
  with_rating(example_rating, () => {
    expect run_feed(feed) == CommandResult { stdout: header + rows }
  })
}

test "it stops when the record can't be written" with scenarios {
  with_rating(round_rating, () => {
    process = start_command(usual)
    process.close_output()
    process.type_text(dated(["06:00:00Z,3"]))
    expect process.wait_for_exit(1m) == 3
  })
}
