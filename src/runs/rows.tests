// The flow that each reading gets, and when its row is written.
import server/scenarios { CommandResult, becomes_true, start_command }
import /src/model
import ./harness {
  dated, day, example_rating, header, round_rating, run_feed, run_feed_file, usual, with_rating,
}

test "each kind of row" with scenarios {
  feed = dated([
    "06:00:00Z,3", "06:30:00Z,5", "06:45:00Z,5.1", "07:00:00Z,5", "07:15:00Z,3", "07:30:00Z,3",
    "08:00:01Z,5", "09:00:00Z,1", "09:30:00Z,3",
  ])
  rows = dated([
    "06:00:00Z,3,100.000,,,100.000,,uncorrected,first_reading",
    "06:30:00Z,5,400.000,rising,2.0000,200.000,4.0000,corrected,",
    "06:45:00Z,5.1,,,,,,no_flow,out_of_range",
    "07:00:00Z,5,200.000,,,200.000,,uncorrected,after_out_of_range",
    "07:15:00Z,3,100.000,falling,,100.000,-8.0000,uncorrected,too_fast",
    "07:30:00Z,3,100.000,level,1.0000,100.000,0.0000,corrected,",
    "08:00:01Z,5,200.000,,,200.000,,uncorrected,after_gap",
    "09:00:00Z,1,10.000,,,10.000,,uncorrected,after_gap",
    "09:30:00Z,3,200.000,rising,2.0000,100.000,4.0000,corrected,",
  ])
  with_rating(round_rating, () => {
    expect run_feed(feed) == CommandResult { stdout: header + rows }
  })
}

test "a stage at either end of the range gets a flow, and none beyond it" with scenarios {
  feed = dated([
    "06:00:00Z,0.499", "06:15:00Z,0.5", "06:30:00Z,0.5", "08:00:00Z,5",
    "08:15:00Z,5.001",
  ])
  rows = dated([
    "06:00:00Z,0.499,,,,,,no_flow,out_of_range",
    "06:15:00Z,0.5,3.064,,,3.064,,uncorrected,after_out_of_range",
    "06:30:00Z,0.5,3.064,level,1.0000,3.064,0.0000,corrected,",
    "08:00:00Z,5,154.231,,,154.231,,uncorrected,after_gap",
    "08:15:00Z,5.001,,,,,,no_flow,out_of_range",
  ])
  with_rating(example_rating, () => {
    expect run_feed_file(feed) == CommandResult { stdout: header + rows }
  })
}

test "noise between close readings isn't a correction, and still feeds the next rate"
    with scenarios {
  feed = dated(["06:00:00Z,3", "06:00:01Z,3.01", "06:15:01Z,3.11"])
  rows = dated([
    "06:00:00Z,3,64.722,,,64.722,,uncorrected,first_reading",
    "06:00:01Z,3.01,65.087,rising,,65.087,36.0000,uncorrected,too_fast",
    "06:15:01Z,3.11,74.059,rising,1.0765,68.794,0.4000,corrected,",
  ])
  with_rating(example_rating, () => {
    expect run_feed(feed) == CommandResult { stdout: header + rows }
  })
}

test "a correction is applied just inside its limits, and not just outside" with scenarios {
  feed = dated([
    "06:00:00Z,1.15", "06:15:00Z,3", "07:00:00Z,1.1", "07:15:00Z,3",
    "08:00:00Z,3.46", "08:15:00Z,3", "09:00:00Z,3.48", "09:15:00Z,3",
  ])
  rows = dated([
    "06:00:00Z,1.15,12.653,,,12.653,,uncorrected,first_reading",
    "06:15:00Z,3,128.802,rising,1.9901,64.722,7.4000,corrected,",
    "07:00:00Z,1.1,11.736,,,11.736,,uncorrected,after_gap",
    "07:15:00Z,3,64.722,rising,,64.722,7.6000,uncorrected,too_fast",
    "08:00:00Z,3.46,82.520,,,82.520,,uncorrected,after_gap",
    "08:15:00Z,3,33.248,falling,0.5137,64.722,-1.8400,corrected,",
    "09:00:00Z,3.48,83.337,,,83.337,,uncorrected,after_gap",
    "09:15:00Z,3,64.722,falling,,64.722,-1.9200,uncorrected,too_fast",
  ])
  with_rating(example_rating, () => {
    expect run_feed(feed) == CommandResult { stdout: header + rows }
  })
}

test "a flow that's lost to the model is reported, and the run goes on" with scenarios {
  for _ in 0..3 { model.Model.steady.answer_next(:timed_out) }
  with_rating(round_rating, () => {
    expect run_feed(dated(["06:00:00Z,3", "06:30:00Z,5"])) == CommandResult {
      exit_code: 1,
      stdout: header + dated([
        "06:00:00Z,3,,,,,,no_flow,model_failed",
        "06:30:00Z,5,400.000,rising,2.0000,200.000,4.0000,corrected,",
      ]),
      stderr: """
        loopflow: the model failed at stage 3 (attempt 1 of 3)
        loopflow: the model failed at stage 3 (attempt 2 of 3)
        loopflow: the model failed at stage 3 (attempt 3 of 3)
        loopflow: line 1: no flow: the model failed: "{day}T06:00:00Z,3"

        """,
    }
  })
}

test "a row is written while the feed is still open" with scenarios {
  with_rating(round_rating, () => {
    process = start_command(usual)
    process.type_text(dated(["06:00:00Z,3"]))
    expect becomes_true(1s, () => process.stdout().contains("first_reading"))
    expect process.wait_for_exit(48h) is none

    process.close_input()
    expect process.wait_for_exit(1s) == 0
  })
}

test "it stops when the record can't be written" with scenarios {
  with_rating(round_rating, () => {
    process = start_command(usual)
    process.close_output()
    process.type_text(dated(["06:00:00Z,3"]))
    expect process.wait_for_exit(1m) == 3
  })
}
