# loopflow
loopflow turns a live feed of a river's stage, which is its water level, into flow during a flood. A hydrologist starts it with the station's rating, and leaves it running until the flood is over.

In a flood, the same stage carries more water while the river rises than while it falls. These two halves of the rating are called its *limbs*. For each reading, loopflow asks a model of the rating for the *steady flow*, which is the flow if the river were holding level, and corrects that by how fast the stage is changing. The model is written in Go and runs in a process of its own. If it crashes, it's rebuilt and the record goes on.

## Run it
Building needs Stet, Go 1.23 or later and a C compiler. Run these commands from the top of the project, and keep everything in out/ together.

    stet release -o out/loopflow

Give the command a rating file, a feed, and a *gap limit*, which is how far apart two readings may be and still give a rate of rise. It writes one row for each reading:

    out/loopflow --gap-limit 30m example/rating.csv example/feed.csv

    time,stage,flow,limb,correction,steady_flow,rate,status,reason
    2027-01-05T06:00:00Z,2.88,60.396,,,60.396,,uncorrected,first_reading
    2027-01-05T06:15:00Z,3,70.663,rising,1.0918,64.722,0.4800,corrected,
    2027-01-05T08:00:00Z,4.95,151.573,,,151.573,,uncorrected,after_gap
    2027-01-05T08:15:00Z,5.04,,,,,,no_flow,out_of_range
    2027-01-05T14:00:00Z,3.06,66.927,,,66.927,,uncorrected,after_gap
    2027-01-05T14:15:00Z,3,61.536,falling,0.9508,64.722,-0.2400,corrected,

A feed that's a file is read to its present end. To follow a live one, use standard input or a named pipe, which its writer has to keep open. Each row is written as soon as its reading arrives, and this runs until you press Ctrl-C:

    tail -n +1 -F example/feed.csv | out/loopflow --gap-limit 30m example/rating.csv

## Options
Only `--gap-limit` is required, and no option may be given twice. A time is written like `90s`, `30m` or `2h`.

| Option | What it does |
|-|-|
| `--gap-limit TIME` | Readings that are further apart than this have a *gap* between them, and give no rate. It has to be more than 0. |
| `--max-ahead TIME` | A reading that's further ahead of the machine's clock than this is left out. It's 1h by default, and can't be negative. Raise it if the machine's clock is behind the logger's. |
| `--max-jump METERS` | A change in stage of more than this, from one reading to the next, is a *jump* and gives no rate. It has to be more than 0. |
| `--window TIME` | Each rate is taken from about this far back, in place of the reading before. It has to be more than 0, and at most the gap limit. |
| `--level-band RATE` | A rise or fall of at most this many m/h counts as level, and gets the steady flow. It can't be negative. |
| `--missing VALUE` | A line with this number in place of a stage is *missing*. Loggers write a code such as -9999 when the sensor gives no answer. |

## Input
Both inputs are CSV without quotes, with lines that end in LF or CR LF. They may have blank lines, `#` comments, and a header that's spelled exactly as below. Stage is in m, flow in m³/s, and rate of rise in m/h.

**The rating file** has lines of `limb,stage,flow,rate`, as in `falling,3,61.4,-0.25`. The rate is the one at which that flow holds, so it's above 0 on the `rising` limb and below 0 on the `falling` one. Each limb needs two points or more. The rating's *range* is the stages that both limbs cover. The model fits a smooth curve through each limb. At any stage, it finds the steady flow and the k for which the Jones formula, flow = steady flow × √(1 + k × rate), gives both limbs.

To catch a mistyped flow, the file is refused if any point has more than twice the flow of another at the same stage or a higher one. That's strict near zero flow, where 0.05 on one limb and 0.02 on the other is refused, so leave such points out.

**The feed** has lines of `time,stage`, with an RFC 3339 time and a finite number. A line is left out, and reported on standard error, in these cases:
- It can't be read.
- Its time isn't later than the last row's, or is beyond `--max-ahead`.
- It's the last line and has no LF, so it may have been torn partway through. A live line that's still arriving is waited for.
- It's more than 4,096 bytes long, or has a CR inside it with text on both sides. These two *flaws* are reported even in a comment.

## Output
`correction` is the factor that the steady flow was multiplied by. `rate` comes from the row's reading and one earlier reading, which is called its *base*. Unless there's a window, the base is the reading before, which always means the last row that has a stage. `limb` is `rising`, `falling` or `level`, and a field that isn't known is empty.

A row whose `status` isn't `corrected` gives the first of these reasons that applies. An `uncorrected` row has the steady flow.

| status | reason | What it means |
|-|-|-|
| `no_flow` | `missing` | The line has the `--missing` code. |
| | `out_of_range` | The stage is outside the rating's range. |
| | `model_failed` | The model failed three times on this reading. |
| `uncorrected` | `first_reading` | No earlier row has a stage. |
| | `after_gap` | The reading before is further back than the gap limit. |
| | `after_out_of_range` | The reading before was out of range, and may be a sensor's error code. |
| | `jump` | The stage changed by more than `--max-jump` since the reading before. |
| | `short_span` | No earlier reading can be the base for this `--window`. |
| | `too_fast` | The factor would be below 0.5 or above 2, or the formula has no answer. The row still shows its limb and its rate. |

The exit code is 0 if all went well, and 1 if a line was left out or a flow was lost to the model. It's 2 if an option is wrong or an input can't be used, 3 if the record can't be written, and 101 if the command itself crashed.

## A noisy sensor
A few millimeters of noise between close readings look like a fast rise or fall. Three options deal with that, alone or together. For readings a minute apart, with about 5 mm of noise, start with these settings:

    out/loopflow --gap-limit 30m --window 15m --level-band 0.05 --max-jump 0.1 example/rating.csv example/noisy.csv

    time,stage,flow,limb,correction,steady_flow,rate,status,reason,rate_from
    2027-01-05T06:00:00Z,3,64.722,,,64.722,,uncorrected,first_reading,
    2027-01-05T06:05:00Z,3.006,64.941,,,64.941,,uncorrected,short_span,
    2027-01-05T06:10:00Z,2.998,64.649,level,1.0000,64.649,-0.0120,corrected,,2027-01-05T06:00:00Z
    2027-01-05T06:15:00Z,3.004,64.868,level,1.0000,64.868,0.0160,corrected,,2027-01-05T06:00:00Z
    2027-01-05T06:20:00Z,3.046,68.494,rising,1.0314,66.409,0.1600,corrected,,2027-01-05T06:05:00Z
    2027-01-05T06:25:00Z,3.58,87.467,,,87.467,,uncorrected,jump,

On a simulated 48-hour flood, they take the error in the flow from 9% rms to 1%. Keep `--max-jump` above the most that your river can really move between two readings, and use it with any window, or a spike is spread over the window and can pass as a sound correction.

A *stretch* is a series of readings in range, with no gap or jump between them, and a base always comes from the row's own stretch. With a window, it's the reading that's nearest to a window back, among those from half the window to the gap limit back. The extra column, `rate_from`, gives its time.

## A logger's missing-value code
Taken as a stage, a code such as -9999 is out of range, and costs the readings after it their correction. If you name it with `--missing`, its row has only a time and a reason, and the stretch carries on past it:

    out/loopflow --gap-limit 30m --missing -9999 example/rating.csv example/missing.csv

    time,stage,flow,limb,correction,steady_flow,rate,status,reason
    2027-01-05T06:00:00Z,3,64.722,,,64.722,,uncorrected,first_reading
    2027-01-05T06:05:00Z,,,,,,,no_flow,missing
    2027-01-05T06:10:00Z,3.06,71.564,rising,1.0693,66.927,0.3600,corrected,

The code is never taken as a stage, even if it would be in range, so choose one that the river can't reach. Missing rows don't fill a gap. To bridge a longer silence, raise `--gap-limit`.

## If the model freezes
A frozen model hasn't crashed, so it isn't restarted. Each reading in range then waits about 6 seconds, and is written as `model_failed`. This lists the model's process, whose command is in loopflow.foreign/:

    ps -ef | grep '[l]oopflow.foreign'

End that process with `kill -KILL` and its id, and later readings get their flows again. Leave both `loopflow` processes alone. The second one starts the model, and without it the command exits with 101.

## Limits
**The rating**
- A mistyped rate or stage, or a limb with too few points, can pass and give wrong flows. So can swapped limbs, a small mistake in a flow, or a wrong flow at either end.
- Gaugings taken at mixed rates can put a flow out by several percent, and at worst by over 10%.
- A rate beyond any in the rating is used like any other.

**The readings**
- A window makes the rate lag by about half the window. So it overstates the flow just after a sharp crest, by 20% in one trial.
- A `jump` row has the steady flow for its stage, even if that was a spike that the river never had.
- `--max-jump` doesn't allow for the time that missing rows take up.
- A wrong time that's in the past, or within `--max-ahead`, isn't caught, and shuts out the readings up to that time.

**The feed**
- A torn line that the logger ends later is taken as a reading, so 3.85 that's torn to `3.` is read as 3. `--max-jump` marks a large tear.
- A comment with no LF swallows the line that's written next, unreported, as when a feed is rotated.
- A feed file may only be appended to during a run.

**The run**
- Moving or rebuilding the program during a run can end its recovery from a crash.
- A crash of the model during the first fit ends the run before any row.
- Rows stop if standard error is a pipe that nobody reads.

## What's proved
These rules are proved of every run, whatever the feed holds and whatever the model answers.

**Lines**
- The feed is split into the same lines however its bytes arrive, as long as a feed file isn't overwritten. No more than 4,101 bytes of it are asked for at a time.
- A line with a flaw is left out, for the flaw that shows first. The only lines that are passed over in silence are blank ones, comments and the header.
- Each line that has a time, a comma, a number, an ending and no flaw gets exactly one row before the next line is read, unless its time isn't later than the last row's or is beyond `--max-ahead`. No other line gets a row, and each row is later than all those before it.
- A row is `missing` exactly when its line has the code. It gets no flow, doesn't wait for the model, and plays no part in any rate, gap or jump.

**Rates**
- A rate comes from the row's reading and its base alone. They're in one stretch, at most the gap limit apart, and at least half of any window apart.
- The base is the one that the rules above give, whatever the model did. Only a window's worth of readings, and one or two more, are kept to choose it from.

**Flows**
- A flow is finite and not negative, and is only given for a stage in the range that the model reported. A stage in that range only goes without one after three failed attempts to ask the model.
- The steady flow is the model's answer for the row's own stage. A row with no base, as after a gap, gets that flow and is marked uncorrected. The reason that's given for any uncorrected row is true.
- A rate in the level band gets the steady flow. Any other rate corrects it by the Jones formula, as long as that gives a finite flow and a factor from 0.5 to 2.
- A flow is always from half to twice the steady flow. A river that has risen since the base is never given less than the steady flow, nor one that has fallen more.

**The run**
- Except after `--help`, the exit code is only 0 or 1 if the feed was read to its end. It's then 1 exactly when a line was left out or a flow was lost to the model.
- No line can crash the code that parses it, chooses its base, works out its flow or formats its row. That doesn't cover reading the line, asking the model or reporting a problem.

Each answer from the model is checked as it arrives. One that's negative or isn't finite counts as a failure of the model.

## What's only tested
- **That a run survives a crash of the model is only tested.** So is the model itself: that its flows and its range are right, that it refuses a bad file, and that it answers at all.
- Reading the options, opening the files, reporting a flaw promptly and the memory that a long line takes are only tested. Stet's reading of a time or a number is taken as right.
- Rates and changes in stage are rounded to four places for the level band and for jumps, and that rounding is only tested.
- The proofs are about a row's values, so its text is only tested. That includes `limb`, `rate_from`, the empty fields and the correction of a row in the level band. The reports on standard error, and the choice between exit codes 2 and 3, are only tested too.

## Working on it
`stet prove --thorough` checks the proofs, and `stet test --thorough --scripts` runs the tests. [NOTES.md](NOTES.md) has the rules that must always hold, and the finer ones that this page leaves out.

src/main.stet starts the run, and src/feed.stet has its loop. Each line goes through lines.stet and reading.stet to record.stet, which gets its base from history.stet, its flow from conversion.stet and its text from columns.stet. The Go model is in looprating/.

The tests in src/runs/ run the whole command on a simulated machine, with a file for each subject. Two of them compare drawn feeds with plain versions of the rules. The scripts in test/ run the built program on this page's examples, a noisy flood, a week of one-second readings and a line of 300 MB. They also freeze the model, and kill it hundreds of times in 200,000 readings, which has to leave the record unchanged.
