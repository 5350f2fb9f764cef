# Notes

## Open questions
- **Is a reading uncertain if it's near the boundary, but in a cell that the boundary doesn't touch?** The spec asks both to mark readings that are too close to call, and for such cells to give exactly the old result. The second wins here, so that reading is converted, however wide the tolerances are.
- **How close is too close to call?** The spec gives no figure. It's taken to mean that the curve passes within the gauges' tolerances of the reading. The defaults, 25 kPa and 0.25 °C, are guesses, and the site should give its own.
- **What mass should be booked for an uncertain reading?** None is. Such readings are left out of both the old and the new tonnage, so that the two compare like with like, and are reported apart.
- **Are two rows with the same time one reading or two?** Two, since they may come from two meters.
- **Can the meter run backward?** It's assumed not to, and a negative volume is refused.

## Rules that must always hold
1. No density is ever interpolated between liquid and gas entries.
2. A liquid reading never takes its density from a gas entry, nor a gas reading from a liquid one.
3. Cells that the boundary doesn't touch give exactly the old integer result.
4. In a cell that the boundary touches, a reading that's too close to call is marked, and never given a density.
5. Every reading is counted once, as converted, uncertain or outside the table.
6. The cells on the map account for the whole difference between the old tonnage and the new.
