# Notes

## Open questions
- **What should happen to a reading that arrives late?** A live record can't both take every reading and stay in timestamp order. Order wins: a reading that isn't later than the last one written is left out, and reported whole on standard error. Holding readings back to sort them would delay every flow.
- **What about a reading whose time is wrong, and in the future?** If it were written, every true reading after it would be late, and lost. So one that's more than `--max-ahead` (an hour, unless set) ahead of the machine's clock is left out and reported. The spec has no such limit. It can't catch a wrong time that's still in the past, as in a replay of an old flood.
- **Should the model be rebuilt from the file as it is now, or as it was?** It's rebuilt from the contents that were read at the start. So a file that's edited, half saved or removed during a flood can't change the rating partway through a record, or stop the rebuild.

## Rules that must always hold
1. A rate of rise never spans a gap: it comes only from two readings that are no further apart than the gap limit.
2. A reading that follows a gap gets the steady flow, and is marked uncorrected.
3. A reported flow is never negative.
4. No flow is given for a stage outside the rating's range.
5. Each reading is written exactly once and in timestamp order, even across a restart of the model.
6. A crash of the model doesn't cost the station the rest of its record.
7. A rising river is never given less than the steady flow, nor a falling one more.
