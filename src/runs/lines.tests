// How the feed's lines are read: fields, endings, byte-order marks, a CR inside, and length.
import server/scenarios { CommandResult, becomes_true, start_command }
import ./harness {
  dated, day, example_rating, header, round_rating, run_feed, run_feed_file, usual, with_rating,
}

const cr_inside = "left out: it has a CR inside it: "
const too_long = "left out: it's too long: "

test "each line that can't be read is reported, and spaces around a field are fine" with scenarios {
  feed = dated(["06:00:00Z,3", "06:01:00Z,3,ok", "06:02:00,3", "06:03:00Z,NaN", "06:04:00Z,"])
    + "time,st\n\u{feff}\u{feff}{day}T06:06:00Z,3\n {day}T06:15:00Z , 3.1 \n"
  rows = dated([
    "06:00:00Z,3,64.722,,,64.722,,uncorrected,first_reading",
    "06:15:00Z,3.1,73.657,rising,1.0766,68.418,0.4000,corrected,",
  ])
  with_rating(example_rating, () => {
    run = run_feed(feed)
    expect run.exit_code == 1 and run.stdout == header + rows
    expect run.stderr.lines().size == 6
    for number in 2..=7 { expect run.stderr.contains("line {number}: left out: ") }
  })
}

test "a line that's still arriving is waited for" with scenarios {
  with_rating(round_rating, () => {
    process = start_command(usual)
    for piece in ["{day}T06:00:00Z,3.", "85", "\r"] {
      process.type_text(piece)
      expect process.wait_for_exit(48h) is none and process.stdout() == header
    }

    process.type_text("\n")
    expect becomes_true(1s, () => process.stdout().contains("Z,3.85,"))
    process.close_input()
    expect process.wait_for_exit(1s) == 0
  })
}

test "a torn last line on standard input is left out" with scenarios {
  with_rating(example_rating, () => {
    feed = dated(["06:00:00Z,3.8"]) + "{day}T06:15:00Z,3."
    expect run_feed(feed) == CommandResult {
      exit_code: 1,
      stdout: header + dated(["06:00:00Z,3.8,96.813,,,96.813,,uncorrected,first_reading"]),
      stderr: "loopflow: line 2: left out: it has no line ending: \"{day}T06:15:00Z,3.\"\n",
    }
  })
}

test "a torn line that's ended later is a reading, which --max-jump marks" with scenarios {
  feed = dated(["06:00:00Z,3.8", "06:15:00Z,3.", "06:30:00Z,3.9"])
  with_rating(example_rating, () => {
    unmarked = run_feed(feed)
    expect unmarked.exit_code == 0 and unmarked.stdout.contains("Z,3.9,158.240,rising,")
    expect run_feed(feed, "--max-jump 0.1") == CommandResult {
      stdout: header + dated([
        "06:00:00Z,3.8,96.813,,,96.813,,uncorrected,first_reading",
        "06:15:00Z,3,64.722,,,64.722,,uncorrected,jump",
        "06:30:00Z,3.9,101.172,,,101.172,,uncorrected,jump",
      ]),
    }
  })
}

test "a CR alone doesn't end a file's last line" with scenarios {
  with_rating(example_rating, () => {
    ended = dated(["06:00:00Z,3.8\r", "06:15:00Z,3.85\r"])
    run = run_feed_file("time,stage\r\n{ended}{day}T06:30:00Z,3.9\r")
    expect run.exit_code == 1
    expect run.stderr.starts_with("loopflow: line 4: left out: it has no line ending: ")
    expect run.stdout
      == header + dated([
        "06:00:00Z,3.8,96.813,,,96.813,,uncorrected,first_reading",
        "06:15:00Z,3.85,102.893,rising,1.0395,98.985,0.2000,corrected,",
      ])
  })
}

test "each file of a rotated feed may begin with a byte-order mark" with scenarios {
  feed = "\u{feff}time,stage\r\n{day}T06:00:00Z,3\r\n"
    + "\u{feff}time,stage\r\n{day}T06:15:00Z,3.1\r\n"
    + "\u{feff}{day}T06:30:00Z,3.2\n"
    + "\u{feff}# rotated\n{day}T06:45:00Z,3.3\n"
  rows = dated([
    "06:00:00Z,3,64.722,,,64.722,,uncorrected,first_reading",
    "06:15:00Z,3.1,73.657,rising,1.0766,68.418,0.4000,corrected,",
    "06:30:00Z,3.2,77.738,rising,1.0765,72.216,0.4000,corrected,",
    "06:45:00Z,3.3,81.938,rising,1.0766,76.109,0.4000,corrected,",
  ])
  with_rating(example_rating, () => {
    expect run_feed(feed) == CommandResult { stdout: header + rows }
  })
}

test "a feed with CR alone for endings is reported, even after a comment" with scenarios {
  with_rating(example_rating, () => {
    run = run_feed("# logger\r{day}T06:00:00Z,3\r{day}T06:15:00Z,3.1\r")
    expect run.exit_code == 1 and run.stdout == header and run.stderr.lines().size == 1
    expect run.stderr.starts_with("loopflow: line 1: {cr_inside}\"# logger")
  })
}

test "a reading that shares a line with a comment is reported" with scenarios {
  feed =
    "time,stage\n{day}T06:00:00Z,3\n" + "# battery low\r{day}T06:15:00Z,3.1\n{day}T06:30:00Z,3.2\n"
  with_rating(example_rating, () => {
    expect run_feed_file(feed) == CommandResult {
      exit_code: 1,
      stdout: header + dated([
        "06:00:00Z,3,64.722,,,64.722,,uncorrected,first_reading",
        "06:30:00Z,3.2,77.738,rising,1.0765,72.216,0.4000,corrected,",
      ]),
      stderr: "loopflow: line 3: {cr_inside}\"# battery low\\x0d{day}T06:15:00Z,3.1\"\n",
    }
  })
}

test "a live line is reported once, as soon as text follows its CR" with scenarios {
  with_rating(round_rating, () => {
    process = start_command(usual)
    process.type_text("{day}T06:00:00Z,3\r ")
    expect process.wait_for_exit(48h) is none and process.stderr() == ""

    process.type_text(day[..1])
    expect becomes_true(1s, () => process.stderr().starts_with("loopflow: line 1: {cr_inside}"))
    process.type_text("{day[1..]}T06:15:00Z,3\rmore\n" + dated(["06:30:00Z,3"]))
    process.close_input()
    expect process.wait_for_exit(1s) == 1 and process.stderr().lines().size == 1
    expect process.stdout()
      == header + dated(["06:30:00Z,3,100.000,,,100.000,,uncorrected,first_reading"])
  })
}

test "a line of 4,096 bytes is read, whatever is around it" with scenarios {
  longest = each("", "\u{feff}") + "{day}T06:15:00Z,3.1".pad_end(4096)
  feed = "# logger\r\r\n\r{day}T06:00:00Z,3\r \r\n{longest}{each("\r\n", "\n")}# end\r"
  rows = dated([
    "06:00:00Z,3,64.722,,,64.722,,uncorrected,first_reading",
    "06:15:00Z,3.1,73.657,rising,1.0766,68.418,0.4000,corrected,",
  ])
  with_rating(example_rating, () => {
    expect run_feed(feed) == CommandResult { stdout: header + rows }
  })
}

test "a line of 4,097 bytes is too long, whatever it holds" with scenarios {
  long = each("{day}T06:15:00Z,3.1", "# gauge 4", "time,stage", "").pad_end(4097)
  rows = dated([
    "06:00:00Z,3,64.722,,,64.722,,uncorrected,first_reading",
    "06:30:00Z,3.2,77.738,rising,1.0765,72.216,0.4000,corrected,",
  ])
  with_rating(example_rating, () => {
    run = run_feed("{day}T06:00:00Z,3\n{long}\n{day}T06:30:00Z,3.2\n")
    expect run.exit_code == 1 and run.stdout == header + rows
    expect run.stderr.lines().size == 1 and run.stderr.starts_with("loopflow: line 2: {too_long}")
  })
}

test "a live line is reported once, as soon as it's too long" with scenarios {
  // The last of these bytes shows the fault. A CR may yet be the start of a CR LF.
  (waiting, last) = each(("", " "), ("\r", "\r"), ("\r", "x"))
  with_rating(round_rating, () => {
    process = start_command(usual)
    process.type_text("\u{feff}{"#".repeat(4096)}{waiting}")
    expect process.wait_for_exit(48h) is none and process.stderr() == ""

    process.type_text(last)
    expect becomes_true(1s, () => process.stderr().starts_with("loopflow: line 1: {too_long}"))
    process.type_text("more\rmore".repeat(1000))
    process.close_input()
    expect process.wait_for_exit(1s) == 1 and process.stderr().lines().size == 1
  })
}
