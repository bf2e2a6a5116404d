# Notes

## Open questions
- **What should happen to a reading that arrives late?** A live record can't both take every reading and stay in timestamp order. Order wins: a reading that isn't later than the last one written is left out, and reported on standard error. Holding readings back to sort them would delay every flow.
- **What about a reading whose time is wrong, and in the future?** If it were written, every true reading after it would be late, and lost. So one that's more than `--max-ahead` (an hour, unless set) ahead of the machine's clock is left out and reported. The spec has no such limit. It can't catch a wrong time that's still in the past, as in a replay of an old flood.
- **Should the model be rebuilt from the file as it is now, or as it was?** It's rebuilt from the contents that were read at the start. So a file that's edited, half saved or removed during a flood can't change the rating partway through a record, or stop the rebuild.

## Rules that must always hold
1. A rate of rise never spans a gap: it comes only from two readings that are no further apart than the gap limit.
2. A reading that follows a gap gets the steady flow, and is marked uncorrected.
3. A reported flow is never negative.
4. No flow is given for a stage outside the rating's range.
5. Each reading is written exactly once and in timestamp order, even across a restart of the model.
6. A crash of the model doesn't cost the station the rest of its record.
7. A rising river is never given less than the steady flow, nor a falling one more.

## Other rules
- Readings that are exactly the gap limit apart give a rate.
- A rate isn't smoothed, so readings that are seconds apart magnify a sensor's noise.
- Of two readings with the same time, the first is kept. Times are kept to the microsecond, and written in UTC.
- A line that's left out plays no part in any rate. A reading that the model failed on still does.
- A report on standard error quotes at most the first 1,000 bytes of its line.
- The feed's last line counts even if it has no line ending.
- A rating file is refused if a limb lists a stage twice, or both list a stage with more flow on the falling limb. Where the fitted limbs meet or cross elsewhere, the steady flow is their mean and the correction is 1.
- The model has 2 seconds for each attempt. One that hangs isn't restarted, so rows say `model_failed` until it answers again or its process is killed.
- Nothing is saved between runs. If the command itself is started again, it begins a new record.
