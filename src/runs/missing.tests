// A logger's missing-value code, with --missing and without it.
import server/scenarios { CommandResult, becomes_true, start_command }
import /src/model
import ./harness {
  dated, day, example_rating, header, round_rating, run_feed, usual, window_header, with_rating,
}

test "the reading after missing rows keeps its correction" with scenarios {
  feed = dated([
    "06:00:00Z,3", "06:05:00Z,-9999", "06:10:00Z,3.06", "06:15:00Z,-9999.0",
    "06:20:00Z,-9999", "06:25:00Z,3.01",
  ])
  rows = dated([
    "06:00:00Z,3,64.722,,,64.722,,uncorrected,first_reading",
    "06:05:00Z,,,,,,,no_flow,missing",
    "06:10:00Z,3.06,71.564,rising,1.0693,66.927,0.3600,corrected,",
    "06:15:00Z,,,,,,,no_flow,missing",
    "06:20:00Z,,,,,,,no_flow,missing",
    "06:25:00Z,3.01,62.431,falling,0.9592,65.087,-0.2000,corrected,",
  ])
  with_rating(example_rating, () => {
    expect run_feed(feed, "--missing -9999") == CommandResult { stdout: header + rows }
  })
}

test "a window takes its base from the rows that have a stage" with scenarios {
  feed = dated([
    "06:00:00Z,3", "06:01:00Z,3.01", "06:02:00Z,3.02", "06:03:00Z,-9999",
    "06:04:00Z,3.03", "06:05:00Z,3.04", "06:06:00Z,-9999", "06:07:00Z,3.05",
    "06:08:00Z,3.07",
  ])
  rows = dated([
    "06:00:00Z,3,64.722,,,64.722,,uncorrected,first_reading,",
    "06:01:00Z,3.01,65.087,,,65.087,,uncorrected,short_span,",
    "06:02:00Z,3.02,72.873,rising,1.1134,65.453,0.6000,corrected,,{day}T06:00:00Z",
    "06:03:00Z,,,,,,,no_flow,missing,",
    "06:04:00Z,3.03,71.485,rising,1.0861,65.820,0.4500,corrected,,{day}T06:00:00Z",
    "06:05:00Z,3.04,71.881,rising,1.0860,66.188,0.4500,corrected,,{day}T06:01:00Z",
    "06:06:00Z,,,,,,,no_flow,missing,",
    "06:07:00Z,3.05,71.171,rising,1.0693,66.557,0.3600,corrected,,{day}T06:02:00Z",
    "06:08:00Z,3.07,74.904,rising,1.1130,67.299,0.6000,corrected,,{day}T06:04:00Z",
  ])
  with_rating(example_rating, () => {
    expect run_feed(feed, "--window 4m --missing -9999")
      == CommandResult { stdout: window_header + rows }
  })
}

test "a jump is judged against the last row that has a stage" with scenarios {
  feed = dated([
    "06:00:00Z,3", "06:01:00Z,-9999", "06:02:00Z,3.01", "06:03:00Z,-9999",
    "06:04:00Z,3.3", "06:05:00Z,-9999", "06:06:00Z,3.31",
  ])
  rows = dated([
    "06:00:00Z,3,64.722,,,64.722,,uncorrected,first_reading",
    "06:01:00Z,,,,,,,no_flow,missing",
    "06:02:00Z,3.01,68.878,rising,1.0583,65.087,0.3000,corrected,",
    "06:03:00Z,,,,,,,no_flow,missing",
    "06:04:00Z,3.3,76.109,,,76.109,,uncorrected,jump",
    "06:05:00Z,,,,,,,no_flow,missing",
    "06:06:00Z,3.31,80.939,rising,1.0580,76.503,0.3000,corrected,",
  ])
  with_rating(example_rating, () => {
    expect run_feed(feed, "--max-jump 0.1 --missing -9999")
      == CommandResult { stdout: header + rows }
  })
}

test "a missing row doesn't hide the feed's start, or a stage out of range" with scenarios {
  feed = dated([
    "06:00:00Z,-9999", "06:05:00Z,3", "06:10:00Z,-6999", "06:15:00Z,-9999",
    "06:20:00Z,3.1", "06:25:00Z,3.12",
  ])
  rows = dated([
    "06:00:00Z,,,,,,,no_flow,missing",
    "06:05:00Z,3,64.722,,,64.722,,uncorrected,first_reading",
    "06:10:00Z,-6999,,,,,,no_flow,out_of_range",
    "06:15:00Z,,,,,,,no_flow,missing",
    "06:20:00Z,3.1,68.418,,,68.418,,uncorrected,after_out_of_range",
    "06:25:00Z,3.12,72.392,rising,1.0466,69.170,0.2400,corrected,",
  ])
  with_rating(example_rating, () => {
    expect run_feed(feed, "--missing -9999") == CommandResult { stdout: header + rows }
  })
}

test "a code isn't a stage, even if it would be in range" with scenarios {
  feed = dated([
    "06:00:00Z,2.96", "06:05:00Z,3", "06:10:00Z,3.02", "06:15:00Z,3.000",
    "06:20:00Z,3.02",
  ])
  rows = dated([
    "06:00:00Z,2.96,63.269,,,63.269,,uncorrected,first_reading",
    "06:05:00Z,,,,,,,no_flow,missing",
    "06:10:00Z,3.02,70.000,rising,1.0695,65.453,0.3600,corrected,",
    "06:15:00Z,,,,,,,no_flow,missing",
    "06:20:00Z,3.02,65.453,level,1.0000,65.453,0.0000,corrected,",
  ])
  with_rating(example_rating, () => {
    expect run_feed(feed, "--missing 3") == CommandResult { stdout: header + rows }
  })
}

test "a missing row's time counts like any row's" with scenarios {
  feed = dated([
    "06:00:00Z,3", "06:00:00Z,-9999", "06:10:00Z,-9999", "06:10:00Z,3.05",
    "06:05:00Z,3.02", "06:15:00Z,3.06",
  ])
  rows = dated([
    "06:00:00Z,3,64.722,,,64.722,,uncorrected,first_reading",
    "06:10:00Z,,,,,,,no_flow,missing",
    "06:15:00Z,3.06,70.053,rising,1.0467,66.927,0.2400,corrected,",
  ])
  with_rating(example_rating, () => {
    expect run_feed(feed, "--missing -9999") == CommandResult {
      exit_code: 1,
      stdout: header + rows,
      stderr: """
        loopflow: line 2: left out: a reading with this time has been written: "{day}T06:00:00Z,-9999"
        loopflow: line 4: left out: a reading with this time has been written: "{day}T06:10:00Z,3.05"
        loopflow: line 5: left out: a later reading has been written: "{day}T06:05:00Z,3.02"

        """,
    }
  })
}

test "without --missing, a code is a stage out of range" with scenarios {
  feed = dated(["06:00:00Z,3", "06:05:00Z,-9999", "06:10:00Z,3.06", "06:15:00Z,3.08"])
  rows = dated([
    "06:00:00Z,3,64.722,,,64.722,,uncorrected,first_reading",
    "06:05:00Z,-9999,,,,,,no_flow,out_of_range",
    "06:10:00Z,3.06,66.927,,,66.927,,uncorrected,after_out_of_range",
    "06:15:00Z,3.08,70.828,rising,1.0466,67.671,0.2400,corrected,",
  ])
  with_rating(example_rating, () => {
    expect run_feed(feed) == CommandResult { stdout: header + rows }
  })
}

test "missing rows don't fill a gap" with scenarios {
  feed = dated([
    "06:00:00Z,1", "06:15:00Z,-9999", "06:30:00Z,3", "06:45:00Z,-9999", "07:00:00Z,-9999",
    "07:00:00.000001Z,5", "07:15:00Z,5.1", "07:35:00Z,-9999", "07:55:00Z,3",
  ])
  rows = dated([
    "06:00:00Z,1,10.000,,,10.000,,uncorrected,first_reading",
    "06:15:00Z,,,,,,,no_flow,missing",
    "06:30:00Z,3,200.000,rising,2.0000,100.000,4.0000,corrected,",
    "06:45:00Z,,,,,,,no_flow,missing",
    "07:00:00Z,,,,,,,no_flow,missing",
    "07:00:00.000001Z,5,200.000,,,200.000,,uncorrected,after_gap",
    "07:15:00Z,5.1,,,,,,no_flow,out_of_range",
    "07:35:00Z,,,,,,,no_flow,missing",
    "07:55:00Z,3,100.000,,,100.000,,uncorrected,after_gap",
  ])
  with_rating(round_rating, () => {
    expect run_feed(feed, "--missing -9999") == CommandResult { stdout: header + rows }
  })
}

test "a gap behind missing rows comes before a jump or a stage out of range" with scenarios {
  feed = dated([
    "06:00:00Z,3", "06:15:00Z,-9999", "06:30:00Z,3.1", "06:45:00Z,-9999",
    "07:00:00Z,-9999", "07:00:01Z,3.6", "07:10:00Z,5.2", "07:30:00Z,-9999",
    "07:45:00Z,3.7",
  ])
  rows = dated([
    "06:00:00Z,3,64.722,,,64.722,,uncorrected,first_reading",
    "06:15:00Z,,,,,,,no_flow,missing",
    "06:30:00Z,3.1,71.086,rising,1.0390,68.418,0.2000,corrected,",
    "06:45:00Z,,,,,,,no_flow,missing",
    "07:00:00Z,,,,,,,no_flow,missing",
    "07:00:01Z,3.6,88.302,,,88.302,,uncorrected,after_gap",
    "07:10:00Z,5.2,,,,,,no_flow,out_of_range",
    "07:30:00Z,,,,,,,no_flow,missing",
    "07:45:00Z,3.7,92.522,,,92.522,,uncorrected,after_gap",
  ])
  with_rating(example_rating, () => {
    expect run_feed(feed, "--max-jump 0.1 --missing -9999")
      == CommandResult { stdout: header + rows }
  })
}

test "a code matches the same number however it's written, and no other" with scenarios {
  (code, stage, row) = each(
    ("-9999.0", " -9.999e3 ", ",,,,,,no_flow,missing"),
    ("0", "-0.000", ",,,,,,no_flow,missing"),
    ("999.9", "+999.90", ",,,,,,no_flow,missing"),
    ("-9999", "-9999.00001", "-9999.00001,,,,,,no_flow,out_of_range"),
    ("-9999", "9999", "9999,,,,,,no_flow,out_of_range"),
  )

  with_rating(example_rating, () => {
    expect run_feed(dated(["06:00:00Z,{stage}"]), "--missing {code}")
      == CommandResult { stdout: header + dated(["06:00:00Z,{row}"]) }
  })
}

test "a code that's from the future or torn is left out, and shuts nothing out" with scenarios {
  feed = "9999-01-01T00:00:00Z,-9999\n" + dated(["06:00:00Z,3"]) + "{day}T06:05:00Z,-9999"
  with_rating(round_rating, () => {
    run = run_feed(feed, "--missing -9999")
    expect run.exit_code == 1 and run.stderr.lines().size == 2
    expect run.stdout
      == header + dated(["06:00:00Z,3,100.000,,,100.000,,uncorrected,first_reading"])
    expect run.stderr.contains("line 1: left out: the time is further ahead")
    expect run.stderr.contains("line 3: left out: it has no line ending")
  })
}

test "a missing row is written at once, without the model" with scenarios {
  with_rating(round_rating, () => {
    process = start_command("--missing 3 {usual}")
    process.type_text(dated(["06:00:00Z,3"]))
    expect becomes_true(1s, () => process.stdout().ends_with("no_flow,missing\n"))
    process.close_input()
    expect process.wait_for_exit(1s) == 0
  })

  expect model.Model.steady never called
}
