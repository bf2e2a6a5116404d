# Notes

## Rules that must always hold
1. A rate of rise comes from two readings that are at most the gap limit apart, and at least half of any window, with no gap, stage out of range or jump between them. Missing rows don't fill a gap.
2. A reading that follows a gap gets the steady flow, and is marked uncorrected.
3. A flow is never negative, and is from half to twice the steady flow. A river that has risen since the row's base is never given less than the steady flow, nor one that has fallen more.
4. No flow is given for a stage outside the rating's range, or for a missing-value code, and no rate is worked out from either.
5. No flow comes from a rating in which a point has more than twice the flow of one at the same or a higher stage.
6. Each reading is written exactly once and in timestamp order, even across a restart of the model.
7. A crash of the model doesn't cost the station the rest of its record, and the restart changes no base.
8. Every feed line gets a row or a report, and no row comes from one that wasn't ended. Only a blank line, the header or a comment gets neither, and only if it isn't too long and has no CR inside it.
9. Rows and the exit code don't depend on how the feed's bytes are split as they arrive.
10. Memory doesn't grow with the length of the feed, or of any line in it.

## Other rules
**Lines**
- In the feed, white space is a space, a tab, a CR or a form feed. In the rating file it's any Unicode white space.
- In a feed line, a second byte-order mark, or one after white space, is text.
- A last line with no ending is reported for that, even if it can't be read either. Part of the header, such as `time,st`, isn't the header.
- If the same byte shows that a line is too long and that it has a CR inside it, it's reported as too long. A CR at the very end of the feed isn't an ending, so it counts toward the 4,096 bytes.
- A report on standard error quotes at most the first 1,000 bytes of its line. If it comes before the line has ended, it quotes from what has arrived by then.

**Times and numbers**
- Times are kept to the microsecond, and written in UTC. A leap second counts as the second after it.
- A stage is compared with `--missing` once both have been read as 64-bit floats, with no other rounding. So `-0` matches `0`, and `-9999.0001` doesn't match `-9999`.
- A rate in the level band is shown as it would be outside it, so a very slow fall is `level` with a rate of `-0.0000`. `--level-band 0` takes in every rate that prints as zero.
- `--level-band` and `--max-jump` aren't rounded themselves. A difference in stage is worked out in binary and rounded as a rate is, so one that's exactly halfway in the fifth place may go either way.

**The rating and its model**
- A rating file may begin with one byte-order mark.
- A rating file is refused if a limb lists a stage twice, or if both limbs list a stage and the falling one has more flow there. A flow that's more than twice another is only reported if the file has no other fault.
- A flow of 0 is compared like any other, so every point at the same or a lower stage has to have a flow of 0 too.
- Where the fitted limbs meet or cross, the steady flow is their mean and the correction is 1.
- The model has 2 seconds for each attempt, including any rebuild. The command doesn't wait for it when the run ends.
- The model is rebuilt from the contents that were read at the start, whatever has become of the rating file.

**The record**
- Each run begins a new record. Nothing is saved between runs.
- A wrong time that's within `--max-ahead`, or still in the past as in a replay of an old flood, isn't caught, and shuts out the readings up to that time.
