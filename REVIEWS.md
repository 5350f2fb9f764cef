# Reviews

## 2027-01-08, at c3e2395 (after `--method line`)
**No bug found.**

### What was tried, on the built program
- Times at the years 0 and 9999, leap seconds, offsets and nanoseconds. Odd and huge numbers, and each of `book`'s options at and past its limits.
- A byte-order mark, blank lines, CR and CR LF, UTF-16, ditto marks, ragged rows, a 30 MB cell, and two exports joined with both headers.
- The same rows twice and shuffled, and `convert` piped into itself. Files that were linked, cut short, appended to or replaced while in use, and closed input and output.
- Ten years of readings, with both methods' estimates worked out again from `convert`'s list. Every estimate, every day's `estimated_t` and every total matched.
- Ten years on a table of 1.8 million entries, and a ledger from the year 1 to 9999. No run took over 6 s.
- The sample's densities over its whole range, against the equation of state in test/accuracy.py.

### Gaps that could hurt a user, for the owner to decide
Each was seen, with exit code 0 and no warning. Unless it says otherwise, each uses the files in sample/, and readings of 15 m³ that are ten minutes apart, given as kPa/°C.

1. **An estimate can be four times too high, even with `lighter`.** For 6500/20, 5690/20 and 6500/20, the middle reading is booked at 11,961 kg. As measured it's gas, of about 2,850 kg. Staying on one side doesn't rule out overclaiming either: 5760/20 between two readings of 8000/20 is booked 7% high.
2. **`line` joins a liquid to a supercritical source that's as light as a gas.** For 8000/20, 5729/20 and 7500/44, the estimate is 520.803 kg/m³, halfway from 828 to 214. Neither phase has that density at 20 °C. With 7499.9/44 as the last reading, it drops to 213.889. A gas and a dense source are joined too: 6000/28, 6892/28 and 9500/36 give 423.903. This is NOTES.md's second open question.
3. **`line` draws no line from liquid to gas, though the ticket makes no exception.** For 6500/20, 5729/20 and 5000/20 it gives 140.775 kg/m³, where the line is at 469.098. That's 8,642 of the 18,316 estimates from `sample --days 3653`. SPEC.md supports it, and it's NOTES.md's first open question.
4. **Overlapping exports are booked twice if their times differ at all.** Add a copy of the sample week with every time 1 ms later, and `booked_t` goes from 11312.962 to 22625.924, with 0 `repeats`. The ledger counts empty slots, but not crowded ones.
5. **A file that's cut off inside its last figure is accepted.** A last row of 6500/20 whose volume is cut from `15` to `1` books 0.797 t in place of 11.961.
6. **A readings file that's overwritten in place during a run can be read as a mix.** With rows of the same lengths, `convert` listed the first 2,100 from the old file and the rest from the new. Replacing it by a rename is safe.
7. **Past the critical temperature, a reading with no caution can be far out.** 7370/31.3 is converted as gas at 254.784 kg/m³, 25% below the true 340. README.md's error figures for such readings stop at the critical point.
8. **A typo in a supercritical entry isn't noticed.** With the table's 241.255 at 8000/45 changed to 24.125, a reading there is converted at 24.125, with no caution.
