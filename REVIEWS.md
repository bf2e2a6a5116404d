# Reviews

## 2027-01-07, at bc352a3
**No bug found.**

### What was tried
All on the built program.
- **The rules.** 500 drawn feeds (155,717 rows), with mixes of every option for noise and codes, gave the same rows, reasons, bases and rates as a separate version of README.md's rules in decimal arithmetic. A known rating came back within 1% from six points a limb.
- **Odd input.** Offsets, leap seconds, the years 0 and 9999, byte-order marks, NULs, lines of 200 MB, a feed with 100,000 damaged bytes, extreme options, zero flows, a rating cut at each byte of its second half, a rating given twice, links, and the program's own output as its feed.
- **The model.** It was sent eight kinds of signal, frozen, and killed 3,000 times in one run. Only the freeze cost any flow, and README.md's cure worked. A rating of two million points was rebuilt in time.
- **The surroundings.** Full and closed outputs, a hangup under `nohup`, stopping and resuming, and a feed file that's renamed over, cut or appended to. Memory was flat over three million lines.

### For the owner to decide
These could hurt a user, worst first. None is counted as a bug, since each is a stated gap, or comes from files that are changed under the program. The rating is example/rating.csv, and the gap limit is 30m.

1. **A poor rating gives wrong flows with no warning, and exits with 0.** README.md names the first two kinds. Should crossed limbs, or a limb with very few points, be reported?

   | Change to the rating | Readings 15 minutes apart | Flow | Unchanged |
   |-|-|-|-|
   | `rising,5,157.3,0.1` typed as `rising,5.01,1573,0.1` | 4.8, 4.9 | 895.042, `too_fast` | 160.069 |
   | The limbs are swapped, and their stages differ by 0.01 | 2.88, 3 | 65.976, `corrected` by 1.0000 | 70.663 |
   | The rising limb has only its two end points, which is allowed | 1.9, 2 | 77.546, `corrected` | 35.000 |
   | `rising,5,…` typed as `rising,50,…` | 4.8, 4.9 | 130.532, `corrected` by 1.0000 | 160.069 |

2. **One wrong time that's still in the past shuts out the rest of a replay** (in NOTES.md). After `2026-01-05T06:00:00Z,3` and `2026-11-05T06:15:00Z,3`, every January reading is left out and reported. A `--missing` line with a wrong time does the same. The feed with 100,000 damaged bytes kept 88 of its 200,000 readings. Should a far leap forward be refused?
3. **A feed file that's overwritten in place during a run gives a mix of both versions.** With the output held up, 50,000 readings of `3.85` were overwritten by as many of `1.25`. The record had some of each, with no message and exit code 0. At some offsets it also had a row for `3.25`, which is in neither file. It's noticed only if the new file is shorter (exit code 2). Should README.md say that a feed may only be appended to?
4. **Building a new version over the running one ends recovery from a crash.** After a change to the Go code, a build to the same place deletes the model that the running command would restart. Once the model is then killed, each later reading is `model_failed`, and is reported. Moving or removing the program's folder does the same. Should README.md warn against an upgrade during a flood?
5. **A reading that shares a line with a comment is lost in silence.** A feed with CR alone for endings isn't allowed. But if it begins with a comment, as `# logger\r2027-01-05T06:00:00Z,3\r…` does, it's all one comment: no rows, no message and exit code 0. A reading that follows a torn comment goes the same way. Should a comment with a CR inside it be reported?
6. **A spike's flow is written** (in README.md). Stages of 3 and then 4.2, 15 minutes apart, give 194.291, marked `corrected`. With `--max-jump 0.1` they give 114.657, marked `jump`. The flow at 3 is 64.722.
7. **`--max-jump` doesn't allow for missing rows,** as the ticket asks. With README.md's settings, a true rise of 0.48 m/h with 15 minutes of codes is a `jump`, and the readings after it are `short_span`. Those flows are marked uncorrected, and are about 8% low.

NOTES.md's open question, on a long run of missing rows, still stands. The program does what it says there.
