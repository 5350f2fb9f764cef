#include "density_lookup.h"

/* Returns i such that axis[i] <= value <= axis[i + 1], or -1 if there's none. */
static ptrdiff_t find_interval(const int32_t *axis, size_t count, int64_t value) {
  if (value < axis[0] || value > axis[count - 1]) return -1;

  size_t i = 0;
  while (i + 2 < count && axis[i + 1] <= value) i++;
  return (ptrdiff_t)i;
}

int32_t density_lookup(const struct density_table *table, int64_t pressure, int64_t temperature) {
  ptrdiff_t row = find_interval(table->pressures, table->pressure_count, pressure);
  ptrdiff_t column = find_interval(table->temperatures, table->temperature_count, temperature);
  if (row < 0 || column < 0) return DENSITY_OUTSIDE_TABLE;

  int64_t height = table->pressures[row + 1] - table->pressures[row];
  int64_t width = table->temperatures[column + 1] - table->temperatures[column];
  int64_t up = pressure - table->pressures[row];
  int64_t across = temperature - table->temperatures[column];

  /* Interpolate along the cell's bottom and top, and then between them. Divide only once. */
  const int32_t *lower = table->densities + row * table->temperature_count + column;
  const int32_t *upper = lower + table->temperature_count;
  int64_t bottom = lower[0] * width + (lower[1] - lower[0]) * across;
  int64_t top = upper[0] * width + (upper[1] - upper[0]) * across;
  int64_t scaled = bottom * height + (top - bottom) * up;

  int64_t area = width * height;
  return (int32_t)((scaled + area / 2) / area);
}
