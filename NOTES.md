# Notes

## Rules that must always hold
1. A rate of rise never spans a gap: it comes only from two readings that are no further apart than the gap limit. Missing rows don't fill a gap.
2. A reading that follows a gap gets the steady flow, and is marked uncorrected.
3. A reported flow is never negative.
4. No flow is given for a stage outside the rating's range.
5. Each reading is written exactly once and in timestamp order, even across a restart of the model.
6. A crash of the model doesn't cost the station the rest of its record.
7. A rising river is never given less than the steady flow, nor a falling one more. That's judged against the row's base, which is the reading that its rate comes from.
8. No flow comes from a rating in which a point has more than twice the flow of one at the same or a higher stage.
9. No row comes from a line that wasn't ended.
10. A flow is never more than twice the steady flow, nor less than half of it.
11. No rate reaches across a gap, a stage out of range or a jump.
12. A rate's two readings are at least half of any window apart.
13. A restart of the model changes no base.
14. Memory doesn't grow with the length of the feed, or of any line in it.
15. A missing-value code never gets a flow, and no rate is worked out from one.
16. Every feed line gets a row or a report, unless it's blank, the header or a comment, and is neither too long nor has a CR inside it.
17. Rows and the exit code don't depend on how the feed's bytes are split as they arrive.

## Other rules
- However close together missing rows are, a reading is `after_gap` if the last row that has a stage is further back than the gap limit. As with any gap, that reason comes before `after_out_of_range` and `jump`. The owner has settled both. To bridge a longer silence, raise `--gap-limit`.
- Readings that are exactly the gap limit apart give a rate.
- Of two readings with the same time, the first is kept. Times are kept to the microsecond, and written in UTC. A leap second counts as the second after it.
- A last line with no ending is reported for that, even if it can't be read either. Part of the header, such as `time,st`, isn't the header.
- If the same byte shows that a line is too long and that it has a CR inside it, it's reported as too long. A CR at the very end of the feed isn't an ending, so it counts toward the 4,096 bytes.
- In the feed, white space is a space, a tab, a CR or a form feed. In the rating file it's any Unicode white space.
- A second byte-order mark, or one after white space, is text. In the rating file, only one at the start of the file is ignored.
- A line that's left out plays no part in any rate. A reading that the model failed on still does: it can be a base, and it can be a jump.
- A stage is compared with `--missing` once both have been read as 64-bit floats, with no other rounding. So `-0` matches `0`, and `-9999.0001` doesn't match `-9999`. A stage such as `NaN`, or an empty one, is still a line that can't be read.
- A rate in the level band is shown as it would be outside it, so a very slow fall is `level` with a rate of `-0.0000`. `--level-band 0` takes in every rate that prints as zero. With no band, only a rate of exactly 0 is `level`.
- `--level-band` and `--max-jump` aren't rounded themselves. A difference in stage is worked out in binary and rounded as a rate is, so one that's exactly halfway in the fifth place may go either way.
- A report on standard error quotes at most the first 1,000 bytes of its line. If it comes before the line has ended, it quotes from what has arrived by then.
- A rating file is refused if a limb lists a stage twice, or if both limbs list a stage and the falling one has more flow there. A flow that's more than twice another is only reported if the file has no other fault.
- A flow of 0 is compared like any other, so every point at the same or a lower stage has to have a flow of 0 too.
- Where the fitted limbs meet or cross, the steady flow is their mean and the correction is 1.
- The model has 2 seconds for each attempt, including any rebuild. The command doesn't wait for it when the run ends.
- A frozen model hasn't crashed, and isn't restarted.
- A late reading is left out and reported. Readings are never held back to be sorted.
- `--max-ahead` keeps one reading with the wrong time from shutting out all the rest. A wrong time within that limit, or still in the past as in a replay of an old flood, isn't caught, and shuts out the readings up to that time.
- The model is rebuilt from the contents that were read at the start, whatever has become of the rating file.
- Each run begins a new record. Nothing is saved between runs.
