# Notes

## Open questions
- **Does a model that hangs count as one that has crashed?** It isn't restarted. While its process is frozen, each reading in range waits 6 seconds and is written as `model_failed`, until the process wakes or someone kills it. Giving it a new process for each call would cure this, since Stet kills that on a timeout. But the model would be fitted again for every reading, without the handle and `reopen` that the spec suggests.
- **Should a rating that's unlikely to be right be refused?** One that lists a stage with more flow on the falling limb is, but only if both limbs list that very stage. Otherwise, where the fitted limbs meet or cross, the steady flow is their mean and the correction is 1. So in example/rating.csv, `falling,3,614,-0.25` is refused, while `falling,3.01,614,-0.25` gives five times the true flow with no warning. Limbs that cross everywhere, and flows that drop as the stage rises, are accepted too. A stricter check needs a tolerance, or it would refuse the scatter of real gaugings.
- **Should a correction have a limit?** It has none, and the rate isn't smoothed. With example/rating.csv, 1 cm of noise between readings a second apart gives four times the steady flow, marked `corrected`. A rate far beyond those in the rating file could be marked `too_fast` instead.
- **Is a last line with no line ending a reading?** It counts as one, since many files end that way. But if the feed's writer dies partway through a line, `3.85` may be read as `3.`, and the last row is wrong with no warning. The line could be left out and reported instead.
- **What should happen to a reading that arrives late?** A live record can't both take every reading and stay in timestamp order. Order wins: a reading that isn't later than the last one written is left out, and reported on standard error. Holding readings back to sort them would delay every flow.
- **What about a reading whose time is wrong, and in the future?** If it were written, every true reading after it would be late, and lost. So one that's more than `--max-ahead` (an hour, unless set) ahead of the machine's clock is left out and reported. The spec has no such limit, and if the machine's clock is further behind the logger's than that, every reading is left out. A wrong time within the limit, or still in the past as in a replay of an old flood, isn't caught, and shuts out the readings up to that time.
- **Should the model be rebuilt from the file as it is now, or as it was?** It's rebuilt from the contents that were read at the start. So a file that's edited, half saved or removed during a flood can't change the rating partway through a record, or stop the rebuild.
- **Should a record outlive the command?** Nothing is saved between runs, so if the command is started again, it begins a new record. That matters if the runtime's helper is killed, which is a second `loopflow` process that starts the model. The command then exits with 101 when it next needs the model.

## Rules that must always hold
1. A rate of rise never spans a gap: it comes only from two readings that are no further apart than the gap limit.
2. A reading that follows a gap gets the steady flow, and is marked uncorrected.
3. A reported flow is never negative.
4. No flow is given for a stage outside the rating's range.
5. Each reading is written exactly once and in timestamp order, even across a restart of the model.
6. A crash of the model doesn't cost the station the rest of its record.
7. A rising river is never given less than the steady flow, nor a falling one more.

## Other rules
- Readings that are exactly the gap limit apart give a rate.
- Of two readings with the same time, the first is kept. Times are kept to the microsecond, and written in UTC. A leap second counts as the second after it.
- A line that's left out plays no part in any rate. A reading that the model failed on still does.
- A report on standard error quotes at most the first 1,000 bytes of its line.
- A rating file is refused if a limb lists a stage twice.
- The model has 2 seconds for each attempt, including any rebuild. The command doesn't wait for it when the run ends.
