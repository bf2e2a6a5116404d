// Which readings are left out for their times.
import server/scenarios { CommandResult, run_command, start_command }
import ./harness { dated, day, header, round_rating, run_feed, usual, with_rating }

test "a bad, repeated or late line is reported, and has no effect on the rest" with scenarios {
  feed = dated(["06:00:00Z,5", "06:00:00Z,4", "05:00:00Z,2", "06:10:00Z,", "08:00:00Z,3"])
  with_rating(round_rating, () => {
    expect run_command("--gap-limit 2h rating", input: feed) == CommandResult {
      exit_code: 1,
      stdout: header + dated([
        "06:00:00Z,5,200.000,,,200.000,,uncorrected,first_reading",
        "08:00:00Z,3,50.000,falling,0.5000,100.000,-1.0000,corrected,",
      ]),
      stderr: """
        loopflow: line 2: left out: a reading with this time has been written: "{day}T06:00:00Z,4"
        loopflow: line 3: left out: a later reading has been written: "{day}T05:00:00Z,2"
        loopflow: line 4: left out: the stage isn't a number: "{day}T06:10:00Z,"

        """,
    }
  })
}

test "a reading from the future doesn't shut out the ones after it" with scenarios {
  with_rating(round_rating, () => {
    now = Clock.now()
    feed = "{now},3\n9999-01-01T00:00:00Z,3\n{now + 2h},3\n{now + 50m},3\n"
    usually = run_feed(feed)
    expect usually.exit_code == 1 and usually.stdout.lines().size == 3
    for number in [2, 3] {
      expect usually.stderr.contains("line {number}: left out: the time is further ahead")
    }

    lenient = run_feed("{now},3\n{now + 2h},3\n", "--max-ahead 3h")
    expect lenient.exit_code == 0 and lenient.stdout.lines().size == 3
  })
}

test "a live feed is judged by the clock as each reading arrives" with scenarios {
  with_rating(round_rating, () => {
    process = start_command(usual)
    for _ in 0..3 {
      expect process.wait_for_exit(48h) is none
      process.type_text("{Clock.now()},3\n")
    }

    process.close_input()
    expect process.wait_for_exit(1s) == 0 and process.stdout().lines().size == 4
  })
}
