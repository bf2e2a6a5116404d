# loopflow
Converts a live feed of river stage to flow during a flood. The same stage carries more water on the rising limb than on the falling one, so each steady flow is corrected by how fast the stage is changing. The rating model is written in Go and runs in a process of its own. If it crashes, it's rebuilt and the record goes on.

Build it, which needs Go 1.23 or later and a C compiler, and keep everything in out/ together:

    stet release -o out/loopflow

Then give it a gap limit, a rating file and a feed:

    out/loopflow --gap-limit 30m example/rating.csv example/feed.csv

    time,stage,flow,limb,correction,steady_flow,rate,status,reason
    2027-01-05T06:00:00Z,2.88,60.396,,,60.396,,uncorrected,first_reading
    2027-01-05T06:15:00Z,3,70.663,rising,1.0918,64.722,0.4800,corrected,
    2027-01-05T08:00:00Z,4.95,151.573,,,151.573,,uncorrected,after_gap
    2027-01-05T08:15:00Z,5.04,,,,,,no_flow,out_of_range
    2027-01-05T14:00:00Z,3.06,66.927,,,66.927,,uncorrected,after_gap
    2027-01-05T14:15:00Z,3,61.536,falling,0.9508,64.722,-0.2400,corrected,

A feed that's a file is read to its present end. To follow a live one, use standard input or a named pipe, which its writer has to keep open:

    tail -n +1 -F example/feed.csv | out/loopflow --gap-limit 30m example/rating.csv

## Input
Both inputs are CSV without quotes, with lines that end in LF or CR LF. They may have blank lines, `#` comments, and a header that's spelled exactly as below. Stage is in m, flow in m³/s, and rate of rise in m/h.

- **The feed** has lines of `time,stage`, with RFC 3339 times. A last line with no LF isn't a reading, however whole it looks, since the feed may have stopped partway through it. A live line that's still arriving is waited for. A blank line, a comment or the header needs no ending. One byte-order mark is ignored at the start of any line, so each file of a rotated feed may begin with one.
- **The rating file** has lines of `limb,stage,flow,rate`, as in `falling,3,61.4,-0.25`. The rate is the one at which that flow holds: above 0 on the `rising` limb, and below 0 on the `falling` one. Each limb needs two points or more, and the last line needs no ending. The rating's range is the stages that both limbs cover.

**The rule on endings protects only the last line.** If a logger stops partway through a line and ends it later, as when it restarts, the torn line can't be told from a true one. A stage of 3.85 that's torn to `3.` is taken as 3, which gives that row the wrong flow and the next one the wrong correction. `--max-jump` marks a large tear: with a limit of 0.1, both of those rows are `jump`. A tear within the limit still passes.

A feed line is left out and reported, whatever it holds and even if it begins with `#`, for either of two flaws:

- **It has a CR inside it,** with text both before and after. A CR alone doesn't end a line. Text is anything but white space, so CR CR LF and LF CR are fine. A rating file that has such a line is refused.
- **It's too long,** at more than 4,096 bytes. That doesn't count its LF or CR LF, or a byte-order mark at its start. The rating file has no such limit.

The report comes as soon as the bytes that show the flaw have arrived, and may quote just the line's start. The line is reported once, for the flaw that shows first and for nothing else. The rest of it, up to its LF, is passed over without being kept.

A rating file is refused if any point has more than twice the flow of another at the same stage or a higher one. That's any two points, on either limb, in the rating's range or not, and the message names the lines of one such pair. Exactly twice is accepted. No check can find every slip: smaller mistakes, a wrong flow at either end that has nothing to be compared with, and swapped limbs can still pass.

The check is a pure ratio, so it's strict near zero flow: 0.05 on the rising limb and 0.02 on the falling one, at the same stage, is refused. Leave such points out of the file. Their stages may then be out of range.

The model (looprating/) fits a smooth curve through each limb's points. At a stage, it finds the steady flow and the k for which the Jones formula, flow = steady flow × √(1 + k × rate), gives both limbs.

## Output
Each row is written as soon as its reading arrives. `correction` is the factor that the steady flow was multiplied by. `rate` comes from this reading and its *base*, which is the reading before unless there's a `--window`, and `limb` is `rising`, `falling` or `level`. A field that isn't known is empty. *The reading before* is always the last row that has a stage, so it's never a `missing` one.

| status | reason | |
|-|-|-|
| `corrected` | | |
| `uncorrected` | `first_reading` | There's no earlier row that has a stage. |
| | `after_gap` | The reading before is further back than the gap limit. |
| | `after_out_of_range` | The reading before was out of range, and may be a sensor's error code. |
| | `jump` | The stage changed by more than `--max-jump` since the reading before. |
| | `short_span` | No earlier reading can be the base for this `--window`. |
| | `too_fast` | At this rate the factor would be below 0.5 or above 2, or the formula has no answer. |
| `no_flow` | `missing` | The line has the `--missing` code in place of a stage. |
| | `out_of_range` | The stage is outside the rating's range. |
| | `model_failed` | The model failed three times on this reading. |

If several reasons apply, a `no_flow` one comes first, and then the first in the table.

A correction is only applied if its factor, before rounding, is from 0.5 to 2, ends included. Noise within those limits still shows in the flow, unless you use the options below. A `too_fast` row has the steady flow, its limb and its rate, and can still be a later reading's base.

A line is left out, and reported on standard error, if it has a CR inside it, is too long, has no line ending, can't be read, isn't later than the last row, or is more than `--max-ahead` (1h by default) ahead of the machine's clock. Raise `--max-ahead` if the machine's clock is behind the logger's, or every reading may be left out.

The exit code is 0 if all went well, 1 if a line was left out or a flow was lost to the model, 2 if an option is wrong or is given twice, or an input can't be used, and 3 if the record can't be written. 101 means that the command itself crashed.

## A noisy sensor
A few millimeters of noise between close readings look like a fast rise or fall. Three options deal with that, alone or together. For readings a minute apart, with about 5 mm of noise, start with:

    out/loopflow --gap-limit 30m --window 15m --level-band 0.05 --max-jump 0.1 example/rating.csv

On a simulated 48-hour flood, that takes the error in the flow from 9% rms to 1%, and the swings between `rising` and `falling` from over a thousand to a handful. Keep `--max-jump` above the most that your river can really move between two readings.

A *stretch* is a series of consecutive rows in range, with no gap or jump between them. It includes `too_fast` and `model_failed` rows, and neither a `missing` row nor a line that's left out plays any part. No rate reaches outside its stretch.

- **`--window TIME`** takes each rate from about that far back. It's more than 0, and at most the gap limit. Of the stretch's earlier rows that are from half the window to the gap limit back, ends included, the base is the one that's nearest to a window back, or the older on a tie. If there's none, the row is `short_span`. The header and every row gain a last column, `rate_from`, which is the base's time, or empty if the row has no rate.
- **`--level-band RATE`** is in m/h, and 0 or more. If the rate as it's printed is from −RATE to RATE, ends included, the row is `level` and `corrected`, with the steady flow, a correction of `1.0000` and its rate. It's never `too_fast`. Outside the band, the whole rate is used.
- **`--max-jump METERS`** is more than 0. A reading is a `jump` if it and the reading before are in range and within the gap limit, and their stages differ by more than that, once the difference is rounded to four places. It begins a new stretch, so a spike and its return are both jumps, and a lasting step is one.

`jump` and `short_span` rows have the steady flow, and no limb, correction or rate. They aren't reported on standard error, and don't change the exit code.

**A window makes the rate lag,** by about half the window, so the limb turns that much after the crest. Use it with `--max-jump`, or a spike is spread over the window and can pass as a sound correction.

**A spike's steady flow is still written.** It's the flow for a stage that the river never had, so check the `jump` rows before you use their flows.

## A logger's missing-value code
Loggers write a code such as -9999 when the sensor gives no answer. Taken as a stage, that's out of range, so it ends the stretch and costs the readings after it their correction. Name the code with **`--missing VALUE`**, which is a finite number:

    out/loopflow --gap-limit 30m --missing -9999 example/rating.csv

    time,stage,flow,limb,correction,steady_flow,rate,status,reason
    2027-01-05T06:00:00Z,3,64.722,,,64.722,,uncorrected,first_reading
    2027-01-05T06:05:00Z,,,,,,,no_flow,missing
    2027-01-05T06:10:00Z,3.06,71.564,rising,1.0693,66.927,0.3600,corrected,

- A line whose stage equals VALUE as a number is *missing*, so `-9999.0` matches `-9999`. The code isn't a stage, even if it would be in range, so choose one that the river can't reach. Any other stage out of range still ends the stretch.
- There can be only one code. A second `--missing` is refused, even with the same value.
- Its row has its time, `no_flow` and `missing`, and every other field is empty. It isn't reported on standard error, and doesn't change the exit code.
- Its time counts like any row's. The line is left out for the usual reasons, and the next row has to be later.
- Missing rows don't end a stretch. The next reading is compared with the last row that has a stage, for its rate and for `--max-jump`, and a window chooses among the rows that have one.

**Missing rows don't fill a gap.** If the last row that has a stage is further back than the gap limit, the reading is `after_gap`, just as if the logger had written nothing in between.

On the simulated flood above, with a code on one line in twenty, `--missing` takes the flows that are uncorrected from 33% to 0.3%, and the error from 2% rms to 1%.

## If the model freezes
A frozen model hasn't crashed, so it isn't restarted. Each reading in range then waits about 6 seconds and is written as `no_flow` and `model_failed`, and standard error says that the model failed. Kill the model's process, and the flows come back, though the rows already written stay as they are:

    ps -ef | grep '[l]oopflow.foreign'
    kill -KILL PID

The model is the process whose command is in loopflow.foreign/. Leave both `loopflow` processes alone. The second one starts the model, and without it the command exits with 101.

## What's proved
These rules are proved of every run, whatever the feed holds and whatever the model answers. **That a run survives a crash of the model is only tested.**

**Lines**
- The feed is split into the same lines however its bytes arrive, as long as a feed file isn't overwritten during the run. Each is taken whole, less its ending and one byte-order mark, or else far enough to show its first flaw.
- A line that's too long or has a CR inside it is left out, for the flaw that shows first. The only lines that are passed over in silence are blank ones, comments and the header, with neither flaw.
- However long a line is, no more than 4,101 bytes of the feed are asked for at a time. The memory that Stet's reader takes for that is only tested.

**Readings and rows**
- Each line that has a time, a comma, a number, an ending and neither flaw is a reading. No row comes from any other line.
- Each reading gets exactly one row, before the next line is read, even if the model gives no answer. The exceptions get none: a reading that isn't later than the last row, or is more than `--max-ahead` ahead of the clock.
- Each row is later than all the rows before it.
- A row is `missing` exactly when its line has the `--missing` code. It gets no flow and doesn't wait for the model. It plays no part in any rate, gap or jump.

**Rates**
- A rate of rise comes from the row's reading and its base alone. They're at most `--gap-limit` apart, and at least half of any `--window`, with no gap, stage out of range or jump between them.
- The base is the one that the rule for `--window` gives, whatever the model did. With no window, it's the reading before, if that's in the same stretch.
- Only a window's worth of readings, and one or two more, are kept to choose a base from.

**Flows**
- A flow is finite and not negative, and is only given for a stage in the range that the model reported. A stage in that range only goes without one after three failed attempts to ask the model.
- The steady flow is the model's answer for the row's own stage.
- If a row has no base, as after a gap or a jump, its flow is the steady flow, marked uncorrected. The reason that's given for any uncorrected row is true.
- If a row's rate is in the level band, its flow is the steady flow. Any other rate corrects the flow by the Jones formula, as long as that gives a finite flow and a factor from 0.5 to 2.
- A flow is never more than twice the steady flow, nor less than half of it.
- A river that has risen since the base is never given less than the steady flow, nor one that has fallen more.

**The run**
- Except after `--help`, the exit code is only 0 or 1 if the feed was read to its end. It's then 1 exactly when a line was left out or a flow was lost to the model.
- No line can crash the code that parses it, chooses its base, works out its flow or formats its row. That doesn't cover reading the line, asking the model or reporting a problem.

**Checked at run time:** each steady flow and k from the model is finite and not negative. An answer that isn't counts as a failure of the model.

**Only tested:**
- **The model:** that its flows and its range are right for the rating file, that it refuses a bad file, and that it answers at all. So is catching its crash and rebuilding it.
- **The input:** reading the options and refusing a repeated one, opening the files, and reporting a flawed line without waiting for its end. Stet's reading of a time or a number is taken as right.
- **The rounding** to four places, for the level band and for jumps.
- **The output:** the rules above are about a row's values, before they're turned into text. The text is only tested, and that includes the `limb` and `rate_from` columns, the empty fields, and the `1.0000` of a row in the level band. So are the reports on standard error, and the choice between exit codes 2 and 3.

The tests compare whole runs with a plain version of the spec. They use short and long gap limits, random mixes of the options for noise, missing-value codes in range and out of it, stages below the datum and long lines. Drawn feeds with byte-order marks, CRs and lines around the limit are sent in drawn pieces, and each row and report has to come just when it's due. test/long_line.py sends a line of 300 MB by a file, a named pipe and standard input, and checks the peak memory. test/window.py runs a noisy flood with and without codes, and a week of one-second readings with a one-hour window. test/crash.py kills the model hundreds of times in 200,000 readings, and expects the same record as without. It also freezes the model, and expects that to cost only the flow that was waiting, and not to delay the exit or change its code. Killing a frozen model has to bring the flows back.
