// These tests run the real main, with the real Go model, on a simulated machine.
import time
import server/scenarios { CommandResult, becomes_true, run_command, start_command }

// At a stage of 3, the steady flow is 100 and k is 0.75.
const rating = "rising,1,20,4\nrising,3,200,4\nrising,5,400,4\n"
  + "falling,1,5,-1\nfalling,3,50,-1\nfalling,5,100,-1\n"

// The steady flow is 10 * stage, and k is 0.5.
const straight = "rising,1,20,6\nrising,5,100,6\nfalling,1,0,-2\nfalling,5,0,-2\n"

const header = "time,stage,flow,limb,correction,steady_flow,rate,status,reason\n"
const usual = "--gap-limit 30m rating"

fn with_tool(scene: fn()) {
  scenarios.run(
    main,
    autostart: false,
    files: [("rating", rating), ("straight", straight), ("bad", "rising,1\n")],
    scene,
  )
}

// Puts a date in front of each line, which begins with a time of day.
fn dated(lines: [Str]) -> Text { lines.map(line => "1999-03-01T{line}\n").join("") }

test "each kind of row" with scenarios {
  feed = dated([
    "06:00:00Z,3", "06:30:00Z,5", "06:45:00Z,5.1", "07:00:00Z,5", "07:15:00Z,3", "07:30:00Z,3",
    "08:00:01Z,5", "09:00:00Z,1", "09:30:00Z,3",
  ])
  rows = dated([
    "06:00:00Z,3,100.000,,,100.000,,uncorrected,first_reading",
    "06:30:00Z,5,400.000,rising,2.0000,200.000,4.0000,corrected,",
    "06:45:00Z,5.1,,,,,,no_flow,out_of_range",
    "07:00:00Z,5,200.000,,,200.000,,uncorrected,after_out_of_range",
    "07:15:00Z,3,100.000,falling,,100.000,-8.0000,uncorrected,too_fast",
    "07:30:00Z,3,100.000,level,1.0000,100.000,0.0000,corrected,",
    "08:00:01Z,5,200.000,,,200.000,,uncorrected,after_gap",
    "09:00:00Z,1,10.000,,,10.000,,uncorrected,after_gap",
    "09:30:00Z,3,200.000,rising,2.0000,100.000,4.0000,corrected,",
  ])
  with_tool(() => {
    expect run_command(usual, input: feed) == CommandResult { stdout: header + rows }
  })
}

test "a bad, repeated or late line is reported, and has no effect on the rest" with scenarios {
  feed = dated(["06:00:00Z,5", "06:00:00Z,4", "05:00:00Z,2", "06:10:00Z,", "08:00:00Z,3"])
  with_tool(() => {
    expect run_command("--gap-limit 2h rating", input: feed) == CommandResult {
      exit_code: 1,
      stdout: header + dated([
        "06:00:00Z,5,200.000,,,200.000,,uncorrected,first_reading",
        "08:00:00Z,3,50.000,falling,0.5000,100.000,-1.0000,corrected,",
      ]),
      stderr: """
        loopflow: line 2: left out: a reading with this time has been written: "1999-03-01T06:00:00Z,4"
        loopflow: line 3: left out: a later reading has been written: "1999-03-01T05:00:00Z,2"
        loopflow: line 4: left out: the stage isn't a number: "1999-03-01T06:10:00Z,"

        """,
    }
  })
}

test "a reading from the future doesn't shut out the ones after it" with scenarios {
  with_tool(() => {
    now = Clock.now()
    feed = "{now},3\n9999-01-01T00:00:00Z,3\n{now + 2h},3\n{now + 50m},3\n"
    usually = run_command(usual, input: feed)
    expect usually.exit_code == 1 and usually.stdout.lines().size == 3
    for number in [2, 3] {
      expect usually.stderr.contains("line {number}: left out: the time is further ahead")
    }

    lenient = run_command("--max-ahead 3h {usual}", input: "{now},3\n{now + 2h},3\n")
    expect lenient.exit_code == 0 and lenient.stdout.lines().size == 3
  })
}

test "a row is written while the feed is still open" with scenarios {
  with_tool(() => {
    process = start_command(usual)
    process.type_text(dated(["06:00:00Z,3"]))
    expect becomes_true(1s, () => process.stdout().contains("first_reading"))
    expect process.wait_for_exit(48h) is none

    process.close_input()
    expect process.wait_for_exit(1s) == 0
  })
}

test "it doesn't start without a rating, a feed and a gap limit" with scenarios {
  with_tool(() => {
    expect run_command("--gap-limit 1m bad") == CommandResult {
      exit_code: 2,
      stderr: "loopflow: bad: line 1: expected limb,stage,flow,rate\n",
    }

    for arguments in ["--gap-limit 1m x", "--gap-limit 1m rating x"] {
      expect run_command(arguments)
        == CommandResult { exit_code: 2, stderr: "loopflow: \"x\": no such file or folder\n" }
    }

    expect run_command("rating").exit_code == 2
    expect run_command("--gap-limit 0s rating").exit_code == 2
  })
}

test "it stops when the record can't be written" with scenarios {
  with_tool(() => {
    process = start_command(usual)
    process.close_output()
    process.type_text(dated(["06:00:00Z,3"]))
    expect process.wait_for_exit(1m) == 3
  })
}

// Few values, so that readings often tie, come late, or fall right on the gap limit.
type Minutes = Int where -10 <= it <= 35
type HalfMeters = Int where 1 <= it <= 11

fn number(field: Str) -> F64 { field.to_float() else panic("the field isn't a number") }

test "any feed gives the record that the spec describes" (steps: List<(Minutes, HalfMeters)>)
    with scenarios {
  var feed = "", minute = 0, kept = List<(Int, F64)>()
  for (minutes, half_meters) in steps {
    minute += minutes
    stage = F64(half_meters) / 2.0
    feed.add("{Moment.epoch() + minute * 1m},{stage}\n")
    if kept.all(earlier => earlier.0 < minute) { kept.push((minute, stage)) }
  }

  with_tool(() => {
    run = run_command("--gap-limit 30m straight", input: feed)
    expect run.exit_code == if kept.size == steps.size { 0 } else { 1 }
    expect run.stderr.lines().size == steps.size - kept.size
    rows = run.stdout.lines()
    expect rows.size == kept.size + 1

    for i, (at, stage) in kept {
      fields = rows[i + 1].split(',').list()
      (flow, limb, status) = (fields[2], fields[3], fields[7])
      expect time.parse(fields[0]) == Moment.epoch() + at * 1m and number(fields[1]) == stage
      if stage < 1.0 or stage > 5.0 {
        expect flow == "" and status == "no_flow"
        continue
      }

      var rate: F64? = none
      if kept.get(i - 1) is some((then, was)) and at - then <= 30 and 1.0 <= was <= 5.0 {
        rate = (stage - was) * 60.0 / F64(at - then)
      }

      if rate is some(speed) and speed > -2.0 {
        expect number(flow).is_near(10.0 * stage * (1.0 + speed / 2.0).sqrt(), 0.001)
        expect (limb == "rising") == (speed > 0.0) and (limb == "falling") == (speed < 0.0)
        expect status == "corrected"
      } else {
        expect number(flow) == 10.0 * stage and status == "uncorrected"
      }
    }
  })
}
