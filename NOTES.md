# Notes

## Rules that must always hold
1. No density is ever interpolated between liquid and gas entries, even for an estimate. A liquid reading never takes its density from a gas entry, nor a gas reading from a liquid one. An uncertain reading counts as neither.
2. Cells that the boundary doesn't touch give exactly the old integer result, with or without a caution. A cell is touched only if the curve really meets it.
3. Every row of readings is counted once, or the run stops with an error. `convert` and `compare` count it as converted, uncertain or outside the table, and `book` as measured, estimated, unbooked or a repeat.
4. In a cell that the boundary touches, a reading that's too close to call is marked, and never given a density or a mass. `book`'s estimates are the one exception.
5. If a converted reading has no caution, no gauge error within the tolerances could turn it from liquid into gas, or the reverse. If it's liquid or gas, its density is on that phase's side of 467.6 kg/m³.
6. In a table and a curve that are accepted, every liquid entry is denser than 467.6 kg/m³ and every gas entry lighter, density never falls with pressure or rises with temperature, and the curve has no step over 5 °C.
7. A reading's mass is its volume times its density, and goes to its own day and cell. The days add up to the totals, including what's left out, and `book`'s printed ledger adds up exactly, across and down.
8. The cells on the map account for the whole difference between the old tonnage and the new.
9. The uncertain readings' old tonnage is between their low and high figures.
10. An estimate's density is between those of its two sources, and on the same side of 467.6 kg/m³ as every source that it lists. With `lighter`, it's never denser than either source.
11. Reordering the rows never changes the ledger. Repeating a row changes only `repeats`, and the method changes only `estimated_t` and `booked_t`.
12. No volume above the limit is ever converted, compared or booked.
13. No two readings less than a second apart are both booked.

## Other rules
- Past an end of the curve, a reading is marked if any rising boundary could be within its tolerances, even where a longer curve would show it to be clear.
- Being supercritical isn't enough for `near_curve`. For `mixed_cell`, the entries' weights and phases don't matter.
- `compare` prints its table of cautions even if there are none.
- For `convert` and `compare`, rows with one time and different figures are separate readings, since they may come from two meters.
- A negative volume is refused.
- `--max-volume` is written as the volume column is, so it may have spaces around it or a negative exponent, but `1e3` is refused.
- The curve has to rise. Its last point is taken as the critical point, so anything hotter is gas below that pressure, and supercritical otherwise.
- An entry exactly on the curve is never used.
- A reading on the line between two cells belongs to the higher or hotter one. The table's own edges are inside it.
- A table or a curve may run from 0 to 1,000,000 kPa and from -273.15 to 1000 °C, with densities up to 2000 kg/m³, so that the C code can't overflow. A reading beyond those, such as a failed gauge's -9999, is just outside the table.
- A row that can't be read, or has too many decimal places, stops the run. `compare` and `book` then print nothing, and `convert` has printed only the rows before it.
- A lone CR is a line break, and is refused even in a quoted cell.
- The files are UTF-8, even in their extra columns. The last row needs no line ending, so a file that's cut off inside its last figure isn't noticed.
- The rows of all three files may come in any order, and extra columns are ignored, even if they share a name. A column that's needed may appear only once.
- A reading's whole volume goes to the day of its time. In `compare`, a day with no readings has no row.
- Times are kept to the nanosecond, and further digits are dropped. A leap second counts as the second after it, so for `book` the two are one moment.
- Densities are rounded to 0.001 kg/m³, halves up. `compare` adds masses exactly and rounds them only to print them, so one of its columns may not quite add up to its total.
- `--day-start` is `HH:MM` and then `Z`, `+HH:MM` or `-HH:MM`, each up to 23:59. If it moves a day outside the years 0 to 9999, the year has a sign and six digits, as in `+010000-01-01`.
