# Notes

## Open questions
- **Is a reading stolen whenever an earlier branch takes it?** Ordinary chains overlap on purpose
  (`p < 10`, then `p < 20`). So stolen readings are a finding only when a branch is left with none.
- **Does an `else` handle its readings, even if it only raises an error?** It's taken to.
- **Can a sensor give only whole numbers, or NaN?** A reading is taken to be any finite Python
  float in its range. So `p <= 10` followed by `p >= 11` leaves a gap.

## Rules that must always hold
1. Whether a limit itself is included is respected exactly.
2. Every sample for a gap is within my ranges, and fails all of the chain's conditions.
3. A chain with a condition that the command can't interpret is never called complete.
4. No gap is missed: a reading that fails every condition is in a reported gap.
5. A branch that some reading can reach is never called unreachable.
6. My script is only read. It's never run or changed.
