# Notes

## Open questions
- **Is a reading uncertain if it's near the boundary, but in a cell that the boundary doesn't touch?** The spec asks both to mark readings that are too close to call, and for such cells to give exactly the old result. The second wins here, so that reading is converted, however wide the tolerances are. The finer the table, the more this matters. Of the made-up readings that are within the tolerances of the boundary, 0.2% go unmarked with the sample table, and 60% with one of 20 kPa by 0.2 °C. The alternative is to mark them too.
- **How close is too close to call?** The spec gives no figure. It's taken to mean that the curve passes within the gauges' tolerances of the reading. The defaults, 25 kPa and 0.25 °C, are guesses, and the site should give its own.
- **Is a reading too close to call if a thermometer's error could take it past an end of the curve?** In a touched cell it is, if any rising boundary could be within its tolerances there. That's the safe choice, and it marks some readings that a longer curve would show to be clear. The alternative is to refuse a curve that doesn't run past the table by the temperature tolerance.
- **May a liquid or gas reading be blended with supercritical entries?** It is in a cell that the curve doesn't touch, since that has to give the old result. Just above the critical point, those entries can be as light as a gas: the sample blends 661 kg/m³ at 7500 kPa and 30 °C with 274 kg/m³ at 35 °C. They can also be as dense as a liquid: with a column at 31 °C, gas at 7300 kPa there blends 253 with 611 and gets 468 kg/m³, where the truth is 322. A curve that stops at 30.9 °C allows the same from there on, which is short of the real critical point. The alternative is to mark the cells just past the curve's end as uncertain.
- **What mass should be booked for an uncertain reading?** None is. Such readings are left out of both the old and the new tonnage, so that the two compare like with like, and are reported apart.
- **Should the low and high figures bound an uncertain reading's true mass?** They don't, as they come from its own cell alone. If the curve only meets that cell's corner, all four entries may be a liquid's, though the reading could be gas. The alternative is to use every cell within the tolerances.
- **May a quoted cell run over several lines?** It may, as CSV allows. So a stray `"` that opens a note, and another that ends a later one, as two ditto marks do, make one reading of those rows and any between, with no warning. The alternative is to refuse such cells.
- **Are two rows with the same time one reading or two?** Two, since they may come from two meters.
- **Can the meter run backward?** It's assumed not to, and a negative volume is refused.

## Rules that must always hold
1. No density is ever interpolated between liquid and gas entries.
2. A liquid reading never takes its density from a gas entry, nor a gas reading from a liquid one.
3. Cells that the boundary doesn't touch give exactly the old integer result.
4. In a cell that the boundary touches, a reading that's too close to call is marked, and never given a density.
5. Every reading is counted once, as converted, uncertain or outside the table.
6. The cells on the map account for the whole difference between the old tonnage and the new.
7. A cell is touched only if the curve really meets it.
8. In a table and a curve that are accepted, no entry called gas has a liquid's density, nor the reverse.
9. A reading's mass is its volume times its density, and goes to its own day and cell. The days add up to the totals, including what's left out.
10. The uncertain readings' old tonnage is between their low and high figures.

## Other rules
- The curve runs straight between its points, and has to rise. Unless it spans the table, it has to reach 30.9 °C. Its last point is taken as the critical point: anything hotter is gas below that pressure, and supercritical otherwise.
- The curve touches a cell even if it only meets an edge or a corner. An entry exactly on the curve is never used.
- A reading on the line between two cells belongs to the higher or hotter one. The table's own edges are inside it.
- A curve that makes an entry liquid at 467.6 kg/m³ or less, or gas at that density or more, is refused.
- A table or a curve may run from 0 to 1,000,000 kPa and from -273.15 to 1000 °C, with densities up to 2000 kg/m³, so that the C code can't overflow. A reading beyond those, such as a failed gauge's -9999, is just outside the table.
- A row that can't be read, or has too many decimal places, stops the run. `compare` then prints no report, and `convert` has printed only the rows before it.
- The files are UTF-8, even in their extra columns. The last row needs no line ending, so a file that's cut off inside its last figure isn't noticed.
- Rows may come in any order, and extra columns are ignored, even if they share a name. A column that's needed may appear only once.
- Days are in UTC, and a reading's whole volume goes to the day of its time. A leap second counts as the start of the next day. A day with no readings has no row.
- Densities are rounded to 0.001 kg/m³, halves up. Masses are added exactly and rounded only when printed, so a printed column may not quite add up to its total.
