// These tests run the real main, with the real Go model, on a simulated machine.
import server/scenarios { CommandResult, becomes_true, run_command, start_command }

// At a stage of 3, the steady flow is 100 and k is 0.75.
const rating = "rising,1,20,4\nrising,3,200,4\nrising,5,400,4\n"
  + "falling,1,5,-1\nfalling,3,50,-1\nfalling,5,100,-1\n"

const header = "time,stage,flow,limb,correction,steady_flow,rate,status,reason\n"
const usual = "--gap-limit 30m rating"

fn with_tool(scene: fn()) {
  scenarios.run(main, autostart: false, files: [("rating", rating), ("bad", "rising,1\n")], scene)
}

// Puts a date in front of each line, which begins with a time of day.
fn dated(lines: [Str]) -> Text { lines.map(line => "1999-03-01T{line}\n").join("") }

test "each kind of row" with scenarios {
  feed = dated([
    "06:00:00Z,3", "06:30:00Z,5", "06:45:00Z,5.1", "07:00:00Z,5", "07:15:00Z,3", "07:30:00Z,3",
    "08:00:01Z,5", "09:00:00Z,1", "09:30:00Z,3",
  ])
  rows = dated([
    "06:00:00Z,3,100.000,,,100.000,,uncorrected,first_reading",
    "06:30:00Z,5,400.000,rising,2.0000,200.000,4.0000,corrected,",
    "06:45:00Z,5.1,,,,,,no_flow,out_of_range",
    "07:00:00Z,5,200.000,,,200.000,,uncorrected,after_out_of_range",
    "07:15:00Z,3,100.000,falling,,100.000,-8.0000,uncorrected,too_fast",
    "07:30:00Z,3,100.000,level,1.0000,100.000,0.0000,corrected,",
    "08:00:01Z,5,200.000,,,200.000,,uncorrected,after_gap",
    "09:00:00Z,1,10.000,,,10.000,,uncorrected,after_gap",
    "09:30:00Z,3,200.000,rising,2.0000,100.000,4.0000,corrected,",
  ])
  with_tool(() => {
    expect run_command(usual, input: feed) == CommandResult { stdout: header + rows }
  })
}

test "a bad, repeated or late line is reported, and has no effect on the rest" with scenarios {
  feed = dated(["06:00:00Z,5", "06:00:00Z,4", "05:00:00Z,2", "06:10:00Z,", "08:00:00Z,3"])
  with_tool(() => {
    expect run_command("--gap-limit 2h rating", input: feed) == CommandResult {
      exit_code: 1,
      stdout: header + dated([
        "06:00:00Z,5,200.000,,,200.000,,uncorrected,first_reading",
        "08:00:00Z,3,50.000,falling,0.5000,100.000,-1.0000,corrected,",
      ]),
      stderr: """
        loopflow: line 2: left out: a reading with this time has been written: "1999-03-01T06:00:00Z,4"
        loopflow: line 3: left out: a later reading has been written: "1999-03-01T05:00:00Z,2"
        loopflow: line 4: left out: the stage isn't a number: "1999-03-01T06:10:00Z,"

        """,
    }
  })
}

test "a reading from the future doesn't shut out the ones after it" with scenarios {
  with_tool(() => {
    now = Clock.now()
    feed = "{now},3\n9999-01-01T00:00:00Z,3\n{now + 2h},3\n{now + 50m},3\n"
    usually = run_command(usual, input: feed)
    expect usually.exit_code == 1 and usually.stdout.lines().size == 3
    for number in [2, 3] {
      expect usually.stderr.contains("line {number}: left out: the time is further ahead")
    }

    lenient = run_command("--max-ahead 3h {usual}", input: "{now},3\n{now + 2h},3\n")
    expect lenient.exit_code == 0 and lenient.stdout.lines().size == 3
  })
}

test "a row is written while the feed is still open" with scenarios {
  with_tool(() => {
    process = start_command(usual)
    process.type_text(dated(["06:00:00Z,3"]))
    expect becomes_true(1s, () => process.stdout().contains("first_reading"))
    expect process.wait_for_exit(48h) is none

    process.close_input()
    expect process.wait_for_exit(1s) == 0
  })
}

test "it doesn't start without a rating, a feed and a gap limit" with scenarios {
  with_tool(() => {
    expect run_command("--gap-limit 1m bad") == CommandResult {
      exit_code: 2,
      stderr: "loopflow: bad: line 1: expected limb,stage,flow,rate\n",
    }

    for arguments in ["--gap-limit 1m x", "--gap-limit 1m rating x"] {
      expect run_command(arguments)
        == CommandResult { exit_code: 2, stderr: "loopflow: \"x\": no such file or folder\n" }
    }

    expect run_command("rating").exit_code == 2
    expect run_command("--gap-limit 0s rating").exit_code == 2
  })
}

test "it stops when the record can't be written" with scenarios {
  with_tool(() => {
    process = start_command(usual)
    process.close_output()
    process.type_text(dated(["06:00:00Z,3"]))
    expect process.wait_for_exit(1m) == 3
  })
}
