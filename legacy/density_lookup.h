/* The site's original density lookup. It's kept as it is, to compare the new lookup with. */
#ifndef DENSITY_LOOKUP_H
#define DENSITY_LOOKUP_H

#include <stddef.h>
#include <stdint.h>

#define DENSITY_OUTSIDE_TABLE (-1)

/* Both axes rise, and have at least two values. */
struct density_table {
  size_t pressure_count;
  size_t temperature_count;
  const int32_t *pressures;    /* tenths of a kPa */
  const int32_t *temperatures; /* hundredths of a degree Celsius */
  const int32_t *densities;    /* grams per cubic meter, a row for each pressure */
};

/* Blends the four nearest entries, and rounds to the nearest gram per cubic meter, halves up.
 * Returns DENSITY_OUTSIDE_TABLE for a point beyond the table's edges. */
int32_t density_lookup(const struct density_table *table, int64_t pressure, int64_t temperature);

#endif
