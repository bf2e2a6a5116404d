// Which readings are left out for their times, and how a time is written.
import server/scenarios { CommandResult, run_command, start_command }
import ./harness { dated, day, example_rating, header, round_rating, run_feed, usual, with_rating }

test "a bad, repeated or late line is reported, and has no effect on the rest" with scenarios {
  feed = dated(["06:00:00Z,5", "06:00:00Z,4", "05:00:00Z,2", "06:10:00Z,", "08:00:00Z,3"])
  with_rating(round_rating, () => {
    expect run_command("--gap-limit 2h rating", input: feed) == CommandResult {
      exit_code: 1,
      stdout: header + dated([
        "06:00:00Z,5,200.000,,,200.000,,uncorrected,first_reading",
        "08:00:00Z,3,50.000,falling,0.5000,100.000,-1.0000,corrected,",
      ]),
      stderr: """
        loopflow: line 2: left out: a reading with this time has been written: "{day}T06:00:00Z,4"
        loopflow: line 3: left out: a later reading has been written: "{day}T05:00:00Z,2"
        loopflow: line 4: left out: the stage isn't a number: "{day}T06:10:00Z,"

        """,
    }
  })
}

test "times are compared and written in UTC, and keep their fractions" with scenarios {
  feed = dated(["08:00:00+02:00,3", "06:00:00Z,3.5", "01:15:00-05:00,3.1", "06:30:00.25Z,3.2"])
  rows = dated([
    "06:00:00Z,3,64.722,,,64.722,,uncorrected,first_reading",
    "06:15:00Z,3.1,73.657,rising,1.0766,68.418,0.4000,corrected,",
    "06:30:00.25Z,3.2,77.736,rising,1.0764,72.216,0.3999,corrected,",
  ])
  with_rating(example_rating, () => {
    run = run_feed(feed)
    expect run.exit_code == 1 and run.stdout == header + rows
    expect run.stderr.starts_with("loopflow: line 2: left out: a reading with this time has been")
  })
}

test "a reading from the future doesn't shut out the ones after it" with scenarios {
  with_rating(round_rating, () => {
    now = Clock.now()
    feed = "{now},3\n9999-01-01T00:00:00Z,3\n{now + 2h},3\n{now + 50m},3\n"
    usually = run_feed(feed)
    expect usually.exit_code == 1 and usually.stdout.lines().size == 3
    for number in [2, 3] {
      expect usually.stderr.contains("line {number}: left out: the time is further ahead")
    }

    lenient = run_feed("{now},3\n{now + 2h},3\n", "--max-ahead 3h")
    expect lenient.exit_code == 0 and lenient.stdout.lines().size == 3
  })
}

test "a reading from the future plays no part in the next rate" with scenarios {
  feed = "{day}T06:00:00Z,3\n9999-01-01T00:00:00Z,3.05\n{day}T06:15:00Z,3.1\n"
  rows = dated([
    "06:00:00Z,3,64.722,,,64.722,,uncorrected,first_reading",
    "06:15:00Z,3.1,73.657,rising,1.0766,68.418,0.4000,corrected,",
  ])
  with_rating(example_rating, () => {
    run = run_feed(feed)
    expect run.exit_code == 1 and run.stdout == header + rows
    expect run.stderr.starts_with("loopflow: line 2: ") and run.stderr.contains("--max-ahead")
  })
}

test "a live feed is judged by the clock as each reading arrives" with scenarios {
  with_rating(round_rating, () => {
    process = start_command(usual)
    for _ in 0..3 {
      expect process.wait_for_exit(48h) is none
      process.type_text("{Clock.now()},3\n")
    }

    process.close_input()
    expect process.wait_for_exit(1s) == 0 and process.stdout().lines().size == 4
  })
}
