# Reviews

## 2027-01-08, at c3e2395 (after `--method line`)
**No bug found.**

### What was tried, on the built program
- Times at the years 0 and 9999, leap seconds, offsets and nanoseconds. Odd and huge numbers, and each of `book`'s options at and past its limits.
- A byte-order mark, blank lines, CR and CR LF, UTF-16, ditto marks, ragged rows, a 30 MB cell, and two exports joined with both headers.
- The same rows twice and shuffled, and `convert` piped into itself. Files that were linked, cut short, appended to or replaced while in use, and closed input and output.
- Ten years of readings, with both methods' estimates worked out again from `convert`'s list. Every estimate, every day's `estimated_t` and every total matched.
- Ten years on a table of 1.8 million entries, and a ledger from the year 1 to 9999. No run took over 6 s.
- The sample's densities over its whole range, against the equation of state in test/accuracy.py.

### Gaps that could hurt a user, for the owner to decide
Each was seen, with exit code 0 and no warning. Unless it says otherwise, each uses the files in sample/, and readings of 15 m³ that are ten minutes apart, given as kPa/°C.

1. **An estimate can be four times too high, even with `lighter`.** For 6500/20, 5690/20 and 6500/20, the middle reading is booked at 11,961 kg. As measured it's gas, of about 2,850 kg. Staying on one side doesn't rule out overclaiming either: 5760/20 between two readings of 8000/20 is booked 7% high.
2. **`line` joins a liquid to a supercritical source that's as light as a gas.** For 8000/20, 5729/20 and 7500/44, the estimate is 520.803 kg/m³, halfway from 828 to 214. Neither phase has that density at 20 °C. With 7499.9/44 as the last reading, it drops to 213.889. A gas and a dense source are joined too: 6000/28, 6892/28 and 9500/36 give 423.903. This is NOTES.md's second open question.
3. **`line` draws no line from liquid to gas, though the ticket makes no exception.** For 6500/20, 5729/20 and 5000/20 it gives 140.775 kg/m³, where the line is at 469.098. That's 8,642 of the 18,316 estimates from `sample --days 3653`. SPEC.md supports it, and it's NOTES.md's first open question.
4. **Overlapping exports are booked twice if their times differ at all.** Add a copy of the sample week with every time 1 ms later, and `booked_t` goes from 11312.962 to 22625.924, with 0 `repeats`. The ledger counts empty slots, but not crowded ones.
5. **A file that's cut off inside its last figure is accepted.** A last row of 6500/20 whose volume is cut from `15` to `1` books 0.797 t in place of 11.961.
6. **A readings file that's overwritten in place during a run can be read as a mix.** With rows of the same lengths, `convert` listed the first 2,100 from the old file and the rest from the new. Replacing it by a rename is safe.
7. **Past the critical temperature, a reading with no caution can be far out.** 7370/31.3 is converted as gas at 254.784 kg/m³, 25% below the true 340. README.md's error figures for such readings stop at the critical point.
8. **A typo in a supercritical entry isn't noticed.** With the table's 241.255 at 8000/45 changed to 24.125, a reading there is converted at 24.125, with no caution.

## 2027-01-08, at 6bb4ebf (the same code, looking where the first review didn't)
**No bug found.**

### What was tried, on the built program
- 200,000 rows with random times and offsets, and numbers that were padded, quoted, signed or given an exponent. Every time, figure and mass that `convert` listed, and every day's count in `compare`, matched a separate calculation.
- 4,000 runs with random damage to one of the three files. None crashed, dropped a row without an error, or printed a report or a ledger after a refusal.
- Columns whose names resemble the needed ones, decimal commas, the files in the wrong order, odd file names, repeated options, and another time zone and locale.
- Named pipes, input a byte at a time, non-blocking pipes, and input or output that stalls for two minutes. A run that's paused, interrupted or loses the C code's process, and the program linked or moved. Each gave the usual answer or failed.
- Tables from 20 kPa by 0.2 °C to 2000 kPa by 10 °C, a curve of 4,199 points, 16,000 extra columns, and ten years that are reversed, all uncertain or all one row. None took over 4 s. `compare` took 22 s on a table of 60,001 pressures, and 29 s on 90 days of one-second readings, for which `book` needed 1.7 GB.
- The old and new densities against the equation of state, every 10 kPa and 0.1 °C in the sample's touched cells. No uncertain reading's true density was outside its low and high figures.

### More gaps that could hurt a user, for the owner to decide
These go on from the list above, with the same files and way of giving readings. Each was seen, with exit code 0 unless it says otherwise.

9. **Any volume is believed.** A logger's 999999 for a failed meter, between two readings of 15 m³ at 6500/20, books 797,443 t for the day, all as measured. A failed gauge's -9999 is at least left unbooked.
10. **A failed thermometer that reads 0 is believed too.** 5000/0 between two readings of 5000/20 is measured as liquid, at 14,099 kg against their 2,112 kg each, with no caution.
11. **A curve with rows missing from its middle can be accepted.** Delete the rows from 11 to 24 °C, and 5340/17 is converted as gas at 159.954 kg/m³, with no caution. It's really liquid, at 804. The curve is checked against the table only at the table's entries.
12. **A liquid entry's typo isn't noticed either** (see 8). With 797.420 at 6500/20 changed to 977.420, the sample week books 11572.210 t in place of 11312.962. That entry is then denser than the one at the next higher pressure, which can't be.
13. **An estimate is booked across vents, and from an idle line.** For 6500/20, 1500/20, 5690/20, 1500/20 and 6500/20, the middle reading is booked as liquid at 11,961 kg, though it's gas and the line was vented on both sides. The ticket settled that. Two sources with a volume of 0 give the same mass.
14. **The ledger doesn't say how many tonnes are cautioned.** 7500/32.4 adds 7.125 t to `measured_t`, where the truth is 5.067. `cautioned` counts it, but only `compare` gives the mass, and by UTC days.
15. **`compare` counts overlapping exports twice, even if the rows are identical.** The sample week twice over gives 22376.950 t, where `book` measures 11188.475. NOTES.md gives this rule, but README.md doesn't.
16. **Past the critical temperature, the new lookup can be worse than the old** (see 7). 7370/34.9 is far from the curve, but its cell is touched, so it goes from 265.815 to 221.320 kg/m³. The truth is 257.7, and `compare` shows the change like any other. Below 25 °C, the new density was never the worse.
17. **A clock that's off by a second makes false gaps.** A full day of 144 readings, each within 1 s of its ten-minute mark, showed 34 slots as `missing`. Those would hide a real gap.
18. **A leap second can stop a one-second meter's ledger.** Rows at 2016-12-31T23:59:60Z and 2017-01-01T00:00:00Z are refused with exit code 1 if they differ. If they're equal, one is a repeat and isn't booked.
