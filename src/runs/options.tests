// Command lines that are refused before any row.
import server/scenarios { CommandResult, run_command, write_file }
import ./harness { dated, example_rating, round_rating, run_feed, usual, with_rating }

fn expect_refused(option: Str, value: Str) {
  with_rating(example_rating, () => {
    run = run_feed(dated(["06:00:00Z,3"]), "{option} {value}")
    expect run.exit_code == 2 and run.stdout == "" and run.stderr.contains(option)
  })
}

test "it doesn't start without a rating, a feed and a gap limit" with scenarios {
  with_rating(round_rating, () => {
    write_file("bad", "rising,1\n")
    expect run_command("--gap-limit 1m bad") == CommandResult {
      exit_code: 2,
      stderr: "loopflow: bad: line 1: expected limb,stage,flow,rate\n",
    }

    for arguments in ["--gap-limit 1m x", "--gap-limit 1m rating x"] {
      expect run_command(arguments)
        == CommandResult { exit_code: 2, stderr: "loopflow: \"x\": no such file or folder\n" }
    }

    expect run_command("rating").exit_code == 2
    expect run_command("--gap-limit 0s rating").exit_code == 2
  })
}

test "a bad level band is refused by name" with scenarios {
  expect_refused("--level-band", each("-0.01", "nan", "inf", "-inf", "1e999", "1m", "level"))
}

test "a bad limit on jumps is refused by name" with scenarios {
  expect_refused("--max-jump", each("0", "-0", "-0.1", "nan", "inf", "1e999", "1m"))
}

test "a bad window is refused by name" with scenarios {
  expect_refused("--window", each("1801s", "0s", "-1m", "15", "inf"))
}

test "a bad missing-value code is refused by name" with scenarios {
  expect_refused("--missing", each("NaN", "inf", "-inf", "1e999", "1m", "none", "-9999,-6999"))
}

test "an option that's given twice is refused by name" with scenarios {
  (option, arguments) = each(
    ("--missing", "--missing -9999 --missing -999 {usual}"),
    ("--missing", "--missing 3 {usual} --missing 3"),
    ("--gap-limit", "--gap-limit 30m --gap-limit=30m rating"),
    ("--max-ahead", "--max-ahead 1h {usual} --max-ahead 1h"),
    ("--window", "--window=10m --window 5m {usual}"),
    ("--level-band", "--level-band 0 --level-band 0.05 {usual}"),
    ("--max-jump", "--max-jump 0.1 --window 5m --max-jump 0.1 {usual}"),
  )

  feed = dated(["06:00:00Z,3", "06:05:00Z,-9999", "06:10:00Z,3.06"])
  with_rating(round_rating, () => {
    run = run_command(arguments, input: feed)
    expect run.exit_code == 2 and run.stdout == ""
    expect run.stderr.contains("{option} was given twice")
  })
}
