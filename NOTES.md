# Notes

## Open questions
None.

## Rules that must always hold
1. No density is ever interpolated between liquid and gas entries. That goes for estimates too.
2. A liquid reading never takes its density from a gas entry, nor a gas reading from a liquid one. An uncertain reading counts as neither.
3. Cells that the boundary doesn't touch give exactly the old integer result.
4. In a cell that the boundary touches, a reading that's too close to call is marked, and never given a density or a mass. `book`'s estimates are the one exception.
5. Every reading is counted once, as converted, uncertain or outside the table.
6. The cells on the map account for the whole difference between the old tonnage and the new.
7. A cell is touched only if the curve really meets it.
8. In a table and a curve that are accepted, no entry called gas has a liquid's density, nor the reverse.
9. A reading's mass is its volume times its density, and goes to its own day and cell. The days add up to the totals, including what's left out.
10. The uncertain readings' old tonnage is between their low and high figures.
11. If a converted reading has no caution, no gauge error within the tolerances could turn it from liquid into gas, or the reverse. If it's liquid or gas, its density is on that phase's side of 467.6 kg/m³.
12. A caution changes no reading's status, density or mass, and no figure in the rest of `compare`'s report. In `book`, it only keeps the reading from being an estimate's source.
13. No row of readings is lost without an error.
14. `book` counts every row once, as measured, estimated, unbooked or a repeat, and its printed ledger adds up exactly, across and down.
15. With `lighter`, an estimate is never denser than either of its sources.
16. Reordering the rows never changes the ledger, and repeating a row changes only `repeats`.
17. With `line`, an estimate is never lighter than its lighter source, nor denser than its denser one.
18. The method changes no figure in the ledger but `estimated_t` and `booked_t`.
19. No volume above the limit is ever converted, compared or booked.
20. No two readings less than a second apart are both booked.
21. An accepted curve has no step over 5 °C.
22. In an accepted table, density never falls with pressure or rises with temperature.
23. An estimate is always on the same side of 467.6 kg/m³ as every source that it lists.

## Other rules
- The tolerances are 25 kPa and 0.25 °C unless the site gives its own.
- Past an end of the curve, a reading is marked if any rising boundary could be within its tolerances, even where a longer curve would show it to be clear.
- Being supercritical isn't enough for `near_curve`. For `mixed_cell`, the entries' weights and phases don't matter.
- `compare` prints its table of cautions even if there are none.
- `compare` leaves an uncertain reading out of both the old and the new tonnage, so that the two compare like with like.
- An uncertain reading's low and high figures come from its own cell alone, so they needn't bound its true mass.
- For `convert` and `compare`, two rows with the same time are two readings, since they may come from two meters.
- A negative volume is refused.
- `--max-volume` is written as the volume column is, so it may have spaces around it or a negative exponent, but `1e3` is refused.
- The curve runs straight between its points, and has to rise. Unless it spans the table, it has to reach 30.9 °C, and it may stop there, just short of the real critical point. Its last point is taken as the critical point: anything hotter is gas below that pressure, and supercritical otherwise.
- The curve touches a cell even if it only meets an edge or a corner. An entry exactly on the curve is never used.
- A reading on the line between two cells belongs to the higher or hotter one. The table's own edges are inside it.
- A curve that makes an entry liquid at 467.6 kg/m³ or less, or gas at that density or more, is refused.
- A table or a curve may run from 0 to 1,000,000 kPa and from -273.15 to 1000 °C, with densities up to 2000 kg/m³, so that the C code can't overflow. A reading beyond those, such as a failed gauge's -9999, is just outside the table.
- A row that can't be read, or has too many decimal places, stops the run. `compare` and `book` then print nothing, and `convert` has printed only the rows before it.
- A lone CR is a line break, and is refused even in a quoted cell.
- The files are UTF-8, even in their extra columns. The last row needs no line ending, so a file that's cut off inside its last figure isn't noticed.
- Rows may come in any order, and extra columns are ignored, even if they share a name. A column that's needed may appear only once.
- A reading's whole volume goes to the day of its time. `compare`'s days are in UTC, and one with no readings has no row.
- Times are kept to the nanosecond, and further digits are dropped. A leap second counts as the second after it, so for `book` the two are one moment.
- Densities are rounded to 0.001 kg/m³, halves up. `compare` adds masses exactly and rounds them only to print them, so one of its columns may not quite add up to its total.
- `--day-start` is `HH:MM` and then `Z`, `+HH:MM` or `-HH:MM`, each up to 23:59. If it moves a day outside the years 0 to 9999, the year has a sign and six digits, as in `+010000-01-01`.
