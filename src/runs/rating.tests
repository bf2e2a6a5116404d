// Which rating files the command takes. src/model.tests checks the fit itself.
import server/scenarios { CommandResult }
import ./harness { dated, example_rating, header, run_feed, with_rating }

fn refused_rating(large: Int, small: Int) -> CommandResult {
  CommandResult {
    exit_code: 2,
    stderr: "loopflow: rating: line {large} has more than twice the flow of line {small}, "
      + "whose stage is the same or higher\n",
  }
}

test "a rating with a mistyped flow gives no record" with scenarios {
  (right, wrong, large, small) = each(
    ("falling,3,61.4", "falling,3.01,614", 12, 7),
    ("rising,3,70.9", "rising,3,709", 6, 12),
    ("rising,5,157.3", "rising,5,1573", 8, 14),
  )

  with_rating(example_rating.replace(right, wrong), () => {
    expect run_feed(dated(["06:00:00Z,2.9", "06:15:00Z,3"])) == refused_rating(large, small)
  })
}

test "a rating whose flow sinks by small steps gives no record" with scenarios {
  sinking = "rising,1,100,0.5\nrising,2,60,0.5\nrising,3,45,0.5\n"
    + "falling,1,80,-0.5\nfalling,2,55,-0.5\nfalling,3,40,-0.5\n"
  with_rating(sinking, () => {
    expect run_feed(dated(["06:00:00Z,2.9", "06:15:00Z,3"])) == refused_rating(1, 3)
  })
}

test "a rating whose falling limb is above its rising one gives no record" with scenarios {
  with_rating(example_rating.replace("falling,3,61.4", "falling,3,71"), () => {
    expect run_feed(dated(["06:00:00Z,3"])) == CommandResult {
      exit_code: 2,
      stderr: "loopflow: rating: line 12: the falling limb carries more than the rising one\n",
    }
  })
}

test "a rating may have scatter, and one flow that's exactly twice another" with scenarios {
  scattered = "rising,1,20,0.5\nrising,2,62,0.5\nrising,2.1,60,0.5\nrising,3,120,0.5\n"
    + "falling,1,10,-0.5\nfalling,3,80,-0.5"
  feed = dated(["06:00:00Z,1", "07:00:00Z,2.75", "07:30:00Z,3"]) + "# logger stop"
  rows = dated([
    "06:00:00Z,1,15.811,,,15.811,,uncorrected,first_reading",
    "07:00:00Z,2.75,81.889,,,81.889,,uncorrected,after_gap",
    "07:30:00Z,3,120.000,rising,1.1767,101.980,0.5000,corrected,",
  ])
  with_rating(scattered, () => {
    expect run_feed(feed) == CommandResult { stdout: header + rows }
  })
}

test "where a rating's limbs meet or cross, the correction is 1" with scenarios {
  crossed = "rising,-2,0,1\nrising,2,40,1\nfalling,-2,0,-1\nfalling,0,22,-1\nfalling,2,30,-1\n"
  feed = dated(["06:00:00Z,-1.9", "06:15:00Z,-2", "06:45:00Z,0"])
  rows = dated([
    "06:00:00Z,-1.9,1.216,,,1.216,,uncorrected,first_reading",
    "06:15:00Z,-2,0.000,falling,1.0000,0.000,-0.4000,corrected,",
    "06:45:00Z,0,21.000,rising,1.0000,21.000,4.0000,corrected,",
  ])
  with_rating(crossed, () => {
    expect run_feed(feed) == CommandResult { stdout: header + rows }
  })
}

test "a rating with a point after a comment's CR gives no record" with scenarios {
  hidden = example_rating.replace("rising,4,", "# gauged in March\rrising,4,")
  with_rating(hidden, () => {
    expect run_feed(dated(["06:00:00Z,4"]))
      == CommandResult { exit_code: 2, stderr: "loopflow: rating: line 7: it has a CR inside it\n" }
  })
}

test "a rating's line may be of any length" with scenarios {
  padded = example_rating.replace("rising,4,", "{"#".repeat(5000)}\nrising,4,{" ".repeat(200_000)}")
  with_rating(padded, () => {
    expect run_feed(dated(["06:00:00Z,4"])) == CommandResult {
      stdout: header + dated(["06:00:00Z,4,105.595,,,105.595,,uncorrected,first_reading"]),
    }
  })
}
