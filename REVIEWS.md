# Reviews

## 2027-01-07, at bc352a3
**No bug found.**

### What was tried
All on the built program.
- **The rules.** 500 drawn feeds (155,717 rows), with mixes of every option for noise and codes, gave the same rows, reasons, bases and rates as a separate version of README.md's rules in decimal arithmetic. A known rating came back within 1% from six points a limb.
- **Odd input.** Offsets, leap seconds, the years 0 and 9999, byte-order marks, NULs, lines of 200 MB, a feed with 100,000 damaged bytes, extreme options, zero flows, a rating cut at each byte of its second half, a rating given twice, links, and the program's own output as its feed.
- **The model.** It was sent eight kinds of signal, frozen, and killed 3,000 times in one run. Only the freeze cost any flow, and README.md's cure worked. A rating of two million points was rebuilt in time.
- **The surroundings.** Full and closed outputs, a hangup under `nohup`, stopping and resuming, and a feed file that's renamed over, cut or appended to. Memory was flat over three million lines.

### For the owner to decide
These could hurt a user, worst first. None is counted as a bug, since each is a stated gap, or comes from files that are changed under the program. The rating is example/rating.csv, and the gap limit is 30m.

1. **A poor rating gives wrong flows with no warning, and exits with 0.** README.md names the first two kinds. Should crossed limbs, or a limb with very few points, be reported?

   | Change to the rating | Readings 15 minutes apart | Flow | Unchanged |
   |-|-|-|-|
   | `rising,5,157.3,0.1` typed as `rising,5.01,1573,0.1` | 4.8, 4.9 | 895.042, `too_fast` | 160.069 |
   | The limbs are swapped, and their stages differ by 0.01 | 2.88, 3 | 65.976, `corrected` by 1.0000 | 70.663 |
   | The rising limb has only its two end points, which is allowed | 1.9, 2 | 77.546, `corrected` | 35.000 |
   | `rising,5,…` typed as `rising,50,…` | 4.8, 4.9 | 130.532, `corrected` by 1.0000 | 160.069 |

2. **One wrong time that's still in the past shuts out the rest of a replay** (in NOTES.md). After `2026-01-05T06:00:00Z,3` and `2026-11-05T06:15:00Z,3`, every January reading is left out and reported. A `--missing` line with a wrong time does the same. The feed with 100,000 damaged bytes kept 88 of its 200,000 readings. Should a far leap forward be refused?
3. **A feed file that's overwritten in place during a run gives a mix of both versions.** With the output held up, 50,000 readings of `3.85` were overwritten by as many of `1.25`. The record had some of each, with no message and exit code 0. At some offsets it also had a row for `3.25`, which is in neither file. It's noticed only if the new file is shorter (exit code 2). Should README.md say that a feed may only be appended to?
4. **Building a new version over the running one ends recovery from a crash.** After a change to the Go code, a build to the same place deletes the model that the running command would restart. Once the model is then killed, each later reading is `model_failed`, and is reported. Moving or removing the program's folder does the same. Should README.md warn against an upgrade during a flood?
5. **A reading that shares a line with a comment is lost in silence.** A feed with CR alone for endings isn't allowed. But if it begins with a comment, as `# logger\r2027-01-05T06:00:00Z,3\r…` does, it's all one comment: no rows, no message and exit code 0. A reading that follows a torn comment goes the same way. Should a comment with a CR inside it be reported?
6. **A spike's flow is written** (in README.md). Stages of 3 and then 4.2, 15 minutes apart, give 194.291, marked `corrected`. With `--max-jump 0.1` they give 114.657, marked `jump`. The flow at 3 is 64.722.
7. **`--max-jump` doesn't allow for missing rows,** as the ticket asks. With README.md's settings, a true rise of 0.48 m/h with 15 minutes of codes is a `jump`, and the readings after it are `short_span`. Those flows are marked uncorrected, and are about 8% low.

NOTES.md's open question, on a long run of missing rows, still stands. The program does what it says there.

## 2027-01-07, second review, at 2f57c4c
**No bug found.** This one looked where the review above didn't.

### What was tried
All on the built program.
- **The fit.** In 300 drawn ratings, all 2,696 gaugings came back at their own stage and rate, in any order of lines. 600 ratings from a known curve had one rate to a limb, or mixed rates (see 3 below).
- **Faults during a rebuild.** The model was killed 579 times in 200 readings, mostly while it was being rebuilt, and only two readings, with four kills each, lost their flow. It was also frozen and slowed during a rebuild, and kept from starting by limits on files and memory. The flows came back each time.
- **Long waits.** A feed was silent for 8 minutes. A model was frozen for 80 readings and then resumed, and no late answer went to the wrong row.
- **How the feed arrives.** A byte at a time, by non-blocking pipes, a socket that's reset, a terminal that hangs up, and `tail -F` with rotation and truncation. Also UTF-16, a torn line past 4 GiB, and 2.4 million refused lines, with flat memory.
- **Starting and stopping.** Closed standard streams, an empty environment, a deleted working folder, one CPU, and some 70 spellings of times, stages and durations. Five signals to the command and to its group left whole rows, and no stray model.

One thing wasn't explained. In two background runs, a frozen model answered again after about a minute, with the right flows. That didn't happen in the foreground, in 24 readings or in 80, so it was probably resumed from outside the program.

### For the owner to decide
These could hurt a user, worst first. None is counted as a bug, since each is a stated gap, comes from faulty input, or could fairly be wanted. The rating is example/rating.csv, the gap limit is 30m, and readings are 15 minutes apart, unless it says otherwise.

1. **A torn line that the logger ends later is taken as a reading.** Say that the stages are 3.8, 3.85 and 3.9, and the logger stops at `2027-01-05T06:15:00Z,3.` and writes an LF when it restarts. That row gets 64.722, `too_fast`, for a true 102.893. The next, whose own line is sound, gets 158.240, `corrected`, for a true 105.158. There's no message, and the exit code is 0. Should README.md say that the rule on endings only protects the last line?
2. **A mistyped rate in the rating is only checked for its sign.** With `rising,3,70.9,0.5` typed as `…,0.05`, stages of 2.88 and 3 give 82.633 in place of 70.663. With `falling,3,61.4,-0.25` typed as `…,-2.5`, stages of 3.06 and 3 give 68.679 in place of 61.536. Both are `corrected`, with exit code 0. Should README.md name rates among the slips that pass?
3. **Exact gaugings that were taken at mixed rates give errors that more points don't cure.** The ratings came from steady flow = 10 × stage^1.7 and k = 0.4. With one rate to a limb, the worst error in a flow was 2.5% from 6 points a limb, and 0.2% from 12. With each point's rate drawn from 0.03 to 0.5 m/h, and the limbs gauged at different stages, it was 16% from 6 points, 10% from 12 and 9% from 30. A typical rating's worst was about 3%. Should README.md say that a limb's points should come from one flood, or have rates that change smoothly?
4. **A rate far beyond any in the rating is used like any other.** Stages of 4.5 and 5 give 207.143, `corrected`, at 2 m/h. The rating's fastest rate is 0.5, and its largest flow is 157.3. Should such a row be marked?
5. **A window overstates the flow just after a sharp crest** (README.md names the lag, but not its cost). With README.md's settings, readings a minute apart, and 0.48 m/h up to 4 m and down again, the row a minute after the crest is 113.635, `rising`. With no window it's 94.631, so that's 20% high. The limb is `rising` for six minutes of the fall.
6. **Two things stop a live record with no warning.** A feed with CR alone for endings, which isn't allowed, gives no row and no message until it ends, and is all held in memory: 108 MB of it took 110 MB. And if standard error is a pipe that nobody reads, the rows stop after about 1,080 reports.
7. **A crash of the model during the first fit isn't retried.** The command exits with 101 or 2 before any row, so a station that starts it unattended has to start it again.
8. **A second `--missing` replaces the first, with no message.** With `--missing -9999 --missing -999`, a stage of -9999 is `out_of_range`, and the next reading loses its correction. Should a repeated option be refused?
9. **Under `tail -F`, a byte-order mark at the start of each rotated file costs that file's first line.** It's reported, and the exit code is 1.
