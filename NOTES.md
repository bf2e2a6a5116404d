# Notes

## Rules that must always hold
1. A rate of rise comes from two readings that are at most the gap limit apart, and at least half of any window, with no gap, stage out of range or jump between them. Missing rows don't fill a gap.
2. A reading that follows a gap gets the steady flow, and is marked uncorrected.
3. A flow is never negative, and is from half to twice the steady flow. A river that has risen since the row's base is never given less than the steady flow, nor one that has fallen more.
4. No flow is given for a stage outside the rating's range, or for a missing-value code, and no rate is worked out from either.
5. No flow comes from a rating in which a point has more than twice the flow of one at the same or a higher stage.
6. Each reading is written exactly once and in timestamp order, even across a restart of the model.
7. A crash of the model doesn't cost the station the rest of its record, and the restart changes no base.
8. Every feed line gets a row or a report, and no row comes from one that wasn't ended. Only a blank line, the header or a comment gets neither, and only if it isn't too long and has no CR inside it.
9. Rows and the exit code don't depend on how the feed's bytes are split as they arrive.
10. Memory doesn't grow with the length of the feed, or of any line in it.

## Other rules
**Lines**
- In the feed, white space is a space, a tab, a CR or a form feed. In the rating file it's any Unicode white space. Text is anything else, so CR CR LF and LF CR don't put a CR inside a line. A CR alone doesn't end one.
- One byte-order mark is ignored at the start of any feed line, so each file of a rotated feed may begin with one. A second mark, or one after white space, is text.
- A blank line, a comment or the header needs no ending. Any other last line with none is reported for that, even if it can't be read either. Part of the header, such as `time,st`, isn't the header.
- The limit of 4,096 bytes doesn't count a line's ending or its byte-order mark. A CR at the very end of the feed isn't an ending, so it does count.
- A flaw is reported as soon as the bytes that show it have arrived, and the line gets no other report. If the same byte shows both flaws, the line is reported as too long.
- A report on standard error quotes at most the first 1,000 bytes of its line. If it comes before the line has ended, it quotes from what has arrived by then.

**Times and rates**
- Times are kept to the microsecond, and written in UTC. A leap second counts as the second after it.
- A line that's left out plays no part in any rate. A `too_fast` or `model_failed` row does: it can be a base, and it can be one side of a jump.
- A jump begins a new stretch, so a spike and its return are both jumps, and a lasting step is one.
- A window's base may be exactly half the window or exactly the gap limit back, and the older reading wins a tie. `rate_from` is empty if the row has no rate.
- A change in stage is rounded to four places before it's compared with `--max-jump`, and so is a rate before it's compared with `--level-band`. The options themselves aren't rounded, and nor is a factor before it's compared with 0.5 and 2. The arithmetic is binary, so a change that's exactly halfway in the fifth place may go either way.
- A row in the level band is `level` and `corrected`, with a correction of `1.0000`, and is never `too_fast`. It shows its rate, which is `-0.0000` for a very slow fall. Outside the band the whole rate is used, and only a rate of exactly 0 is `level`.

**Missing rows**
- `--missing`, like `--level-band` and `--max-jump`, has to be finite. A stage is compared with it once both have been read as 64-bit floats, with no other rounding. So `-0` matches `0`, and `-9999.0001` doesn't match `-9999`.
- A missing row's time counts like any row's, so the next row has to be later.

**The rating and its model**
- A rating file may begin with one byte-order mark. Its lines may be of any length, and the last needs no ending.
- A rating file is refused if a line has a CR inside it, if a limb lists a stage twice, or if both limbs list a stage and the falling one has more flow there.
- The check for more than twice the flow compares any two points, on either limb and in range or not, and names the lines of one such pair. It's only reported if the file has no other fault. A flow of 0 is compared like any other, so every point at the same or a lower stage has to have a flow of 0 too.
- Where the fitted limbs meet or cross, the steady flow is their mean and the correction is 1.
- The model has 2 seconds for each attempt, including any rebuild. The command doesn't wait for it when the run ends.
- The model is rebuilt from the contents that were read at the start, whatever has become of the rating file.

**The record**
- Of the lines that get a row, only a `model_failed` one is reported on standard error.
- Each run begins a new record. Nothing is saved between runs.
