// The options for a noisy sensor: --level-band, --max-jump and --window.
import server/scenarios { CommandResult }
import ./harness {
  dated, day, example_rating, header, run_feed, run_feed_file, window_header, with_rating,
}

test "a rate in the level band gets the steady flow" with scenarios {
  feed = dated([
    "06:00:00Z,1.005", "06:15:00Z,1.01", "06:30:00Z,1.016", "06:45:00Z,1.011",
    "07:00:00Z,1.005", "07:15:00Z,1.005",
  ])
  rows = dated([
    "06:00:00Z,1.005,10.086,,,10.086,,uncorrected,first_reading",
    "06:15:00Z,1.01,10.169,level,1.0000,10.169,0.0200,corrected,",
    "06:30:00Z,1.016,10.321,rising,1.0049,10.271,0.0240,corrected,",
    "06:45:00Z,1.011,10.186,level,1.0000,10.186,-0.0200,corrected,",
    "07:00:00Z,1.005,10.036,falling,0.9951,10.086,-0.0240,corrected,",
    "07:15:00Z,1.005,10.086,level,1.0000,10.086,0.0000,corrected,",
  ])
  with_rating(example_rating, () => {
    expect run_feed(feed, "--level-band 0.02") == CommandResult { stdout: header + rows }
  })
}

test "a level band of 0 takes in a fall that prints as -0.0000" with scenarios {
  feed = dated(["06:00:00Z,3", "06:30:00Z,2.99998", "07:00:00Z,3.00002"])
  rows = dated([
    "06:00:00Z,3,64.722,,,64.722,,uncorrected,first_reading",
    "06:30:00Z,2.99998,64.721,level,1.0000,64.721,-0.0000,corrected,",
    "07:00:00Z,3.00002,64.724,rising,1.0000,64.723,0.0001,corrected,",
  ])
  with_rating(example_rating, () => {
    expect run_feed(feed, "--level-band 0") == CommandResult { stdout: header + rows }
  })
}

test "a spike and its return are both jumps, and a lasting step is one" with scenarios {
  feed = dated([
    "06:00:00Z,3", "06:15:00Z,3.1", "06:30:00Z,3.6", "06:45:00Z,3.15",
    "07:00:00Z,3.2", "07:15:00Z,3.301", "07:30:00Z,3.35", "08:15:00Z,4",
    "08:30:00Z,5.2", "08:45:00Z,4.5", "09:00:00Z,4.4",
  ])
  rows = dated([
    "06:00:00Z,3,64.722,,,64.722,,uncorrected,first_reading",
    "06:15:00Z,3.1,73.657,rising,1.0766,68.418,0.4000,corrected,",
    "06:30:00Z,3.6,88.302,,,88.302,,uncorrected,jump",
    "06:45:00Z,3.15,70.305,,,70.305,,uncorrected,jump",
    "07:00:00Z,3.2,75.028,rising,1.0389,72.216,0.2000,corrected,",
    "07:15:00Z,3.301,76.148,,,76.148,,uncorrected,jump",
    "07:30:00Z,3.35,81.080,rising,1.0383,78.089,0.1960,corrected,",
    "08:15:00Z,4,105.595,,,105.595,,uncorrected,after_gap",
    "08:30:00Z,5.2,,,,,,no_flow,out_of_range",
    "08:45:00Z,4.5,128.842,,,128.842,,uncorrected,after_out_of_range",
    "09:00:00Z,4.4,114.154,falling,0.9204,124.033,-0.4000,corrected,",
  ])
  with_rating(example_rating, () => {
    expect run_feed(feed, "--max-jump 0.1") == CommandResult { stdout: header + rows }
  })
}

test "a rate is taken over the window, once half of it has passed" with scenarios {
  feed = dated([
    "06:00:00Z,3", "06:01:00Z,3.013", "06:02:00Z,3.011", "06:03:00Z,3.024",
    "06:04:00Z,3.021", "06:05:00Z,3.035", "06:06:00Z,3.033",
  ])
  rows = dated([
    "06:00:00Z,3,64.722,,,64.722,,uncorrected,first_reading,",
    "06:01:00Z,3.013,65.196,,,65.196,,uncorrected,short_span,",
    "06:02:00Z,3.011,69.285,rising,1.0639,65.123,0.3300,corrected,,{day}T06:00:00Z",
    "06:03:00Z,3.024,71.609,rising,1.0916,65.599,0.4800,corrected,,{day}T06:00:00Z",
    "06:04:00Z,3.021,69.486,rising,1.0610,65.489,0.3150,corrected,,{day}T06:00:00Z",
    "06:05:00Z,3.035,70.214,rising,1.0638,66.004,0.3300,corrected,,{day}T06:01:00Z",
    "06:06:00Z,3.033,70.136,rising,1.0638,65.930,0.3300,corrected,,{day}T06:02:00Z",
  ])
  with_rating(example_rating, () => {
    expect run_feed(feed, "--window 4m") == CommandResult { stdout: window_header + rows }
  })
}

test "a window takes the nearest base among uneven readings" with scenarios {
  feed = dated([
    "06:00:00Z,2", "06:10:00Z,2.06", "06:25:00Z,2.2", "06:30:00Z,2.25",
    "06:56:00Z,2.4", "07:00:00Z,2.43", "07:00:01Z,2.44", "08:00:00Z,2.8",
    "08:09:59Z,2.85",
  ])
  rows = dated([
    "06:00:00Z,2,32.492,,,32.492,,uncorrected,first_reading,",
    "06:10:00Z,2.06,36.530,rising,1.0698,34.146,0.3600,corrected,,{day}T06:00:00Z",
    "06:25:00Z,2.2,41.705,rising,1.0931,38.154,0.4800,corrected,,{day}T06:00:00Z",
    "06:30:00Z,2.25,43.999,rising,1.1101,39.636,0.5700,corrected,,{day}T06:10:00Z",
    "06:56:00Z,2.4,47.282,rising,1.0688,44.238,0.3462,corrected,,{day}T06:30:00Z",
    "07:00:00Z,2.43,48.419,rising,1.0716,45.185,0.3600,corrected,,{day}T06:30:00Z",
    "07:00:01Z,2.44,45.503,,,45.503,,uncorrected,short_span,",
    "08:00:00Z,2.8,57.568,,,57.568,,uncorrected,after_gap,",
    "08:09:59Z,2.85,59.329,,,59.329,,uncorrected,short_span,",
  ])
  with_rating(example_rating, () => {
    expect run_feed(feed, "--window 20m") == CommandResult { stdout: window_header + rows }
  })
}

test "a window passes over lines that are left out, and stops at a stretch's start" with scenarios {
  feed = dated([
    "06:00:00Z,4", "06:05:00Z,3.98", "06:05:00Z,3.5", "06:07:00Z,oops",
    "06:10:00Z,3.95", "06:12:00Z,-9999", "06:15:00Z,3.93", "06:18:00Z,3.92",
    "06:20:00Z,3.9", "06:50:01Z,3.8", "06:52:00Z,3.79", "06:55:01Z,3.77",
  ])
  rows = dated([
    "06:00:00Z,4,105.595,,,105.595,,uncorrected,first_reading,",
    "06:05:00Z,3.98,99.562,falling,0.9509,104.706,-0.2400,corrected,,{day}T06:00:00Z",
    "06:10:00Z,3.95,96.969,falling,0.9380,103.376,-0.3000,corrected,,{day}T06:00:00Z",
    "06:12:00Z,-9999,,,,,,no_flow,out_of_range,",
    "06:15:00Z,3.93,102.493,,,102.493,,uncorrected,after_out_of_range,",
    "06:18:00Z,3.92,102.052,,,102.052,,uncorrected,short_span,",
    "06:20:00Z,3.9,93.570,falling,0.9249,101.172,-0.3600,corrected,,{day}T06:15:00Z",
    "06:50:01Z,3.8,96.813,,,96.813,,uncorrected,after_gap,",
    "06:52:00Z,3.79,96.381,,,96.381,,uncorrected,short_span,",
    "06:55:01Z,3.77,88.313,falling,0.9246,95.519,-0.3600,corrected,,{day}T06:50:01Z",
  ])
  with_rating(example_rating, () => {
    run = run_feed(feed, "--window 10m")
    expect run.exit_code == 1 and run.stdout == window_header + rows
    expect run.stderr.lines().size == 2 and run.stderr.contains("line 4")
  })
}

test "a row that's too fast shows its base, and can be one" with scenarios {
  feed = dated([
    "06:00:00Z,3", "06:02:00Z,3.01", "06:04:00Z,3.7", "06:06:00Z,3.71",
    "06:08:00Z,3.72",
  ])
  rows = dated([
    "06:00:00Z,3,64.722,,,64.722,,uncorrected,first_reading,",
    "06:02:00Z,3.01,68.878,rising,1.0583,65.087,0.3000,corrected,,{day}T06:00:00Z",
    "06:04:00Z,3.7,92.522,rising,,92.522,10.5000,uncorrected,too_fast,{day}T06:00:00Z",
    "06:06:00Z,3.71,92.948,rising,,92.948,10.5000,uncorrected,too_fast,{day}T06:02:00Z",
    "06:08:00Z,3.72,98.862,rising,1.0588,93.375,0.3000,corrected,,{day}T06:04:00Z",
  ])
  with_rating(example_rating, () => {
    expect run_feed(feed, "--window 4m") == CommandResult { stdout: window_header + rows }
  })
}

test "a window, a level band and a limit on jumps work together" with scenarios {
  feed = dated([
    "06:00:00Z,3", "06:01:00Z,3.004", "06:02:00Z,3.001", "06:03:00Z,3.002",
    "06:04:00Z,3.012", "06:05:00Z,3.32", "06:06:00Z,3.025", "06:07:00Z,3.03",
    "06:08:00Z,3.041", "06:09:00Z,3.046", "06:10:00Z,3.055",
  ])
  rows = dated([
    "06:00:00Z,3,64.722,,,64.722,,uncorrected,first_reading,",
    "06:01:00Z,3.004,64.868,,,64.868,,uncorrected,short_span,",
    "06:02:00Z,3.001,64.758,level,1.0000,64.758,0.0300,corrected,,{day}T06:00:00Z",
    "06:03:00Z,3.002,64.795,level,1.0000,64.795,0.0400,corrected,,{day}T06:00:00Z",
    "06:04:00Z,3.012,67.211,rising,1.0315,65.160,0.1600,corrected,,{day}T06:01:00Z",
    "06:05:00Z,3.32,76.898,,,76.898,,uncorrected,jump,",
    "06:06:00Z,3.025,65.636,,,65.636,,uncorrected,jump,",
    "06:07:00Z,3.03,65.820,,,65.820,,uncorrected,short_span,",
    "06:08:00Z,3.041,72.285,rising,1.0915,66.225,0.4800,corrected,,{day}T06:06:00Z",
    "06:09:00Z,3.046,71.753,rising,1.0805,66.409,0.4200,corrected,,{day}T06:06:00Z",
    "06:10:00Z,3.055,73.087,rising,1.0951,66.742,0.5000,corrected,,{day}T06:07:00Z",
  ])
  with_rating(example_rating, () => {
    expect run_feed_file("time,stage\n{feed}", "--window 3m --level-band 0.05 --max-jump 0.1")
      == CommandResult { stdout: window_header + rows }
  })
}
