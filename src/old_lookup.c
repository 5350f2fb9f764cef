// The C side of old_lookup.stet.
// files: legacy
// cc: -Ilegacy legacy/density_lookup.c
#include <stdlib.h>
#include <string.h>
#include "density_lookup.h"
#include "stet.h"

// The arguments last only for one call, so the table points into its own copy of them.
struct OldTable {
  struct density_table table;
  int32_t numbers[];
};

// Copies the slice to *next, moves *next past it, and returns the copy.
static const int32_t *keep(int32_t **next, I32Slice slice) {
  const int32_t *kept = memcpy(*next, slice.data, slice.size * sizeof(int32_t));
  *next += slice.size;
  return kept;
}

static OldTable *old_lookup_OldTable_load(I32Slice pressures, I32Slice temperatures,
                                          I32Slice densities) {
  size_t count = pressures.size + temperatures.size + densities.size;
  OldTable *self = malloc(sizeof *self + count * sizeof(int32_t));
  if (!self) abort();

  int32_t *next = self->numbers;
  self->table.pressure_count = pressures.size;
  self->table.temperature_count = temperatures.size;
  self->table.pressures = keep(&next, pressures);
  self->table.temperatures = keep(&next, temperatures);
  self->table.densities = keep(&next, densities);
  return self;
}

static I32OrNone old_lookup_OldTable_look_up(OldTable *self, int64_t pressure,
                                             int64_t temperature) {
  int32_t density = density_lookup(&self->table, pressure, temperature);
  return (I32OrNone){.is_some = density != DENSITY_OUTSIDE_TABLE, .value = density};
}

static void old_lookup_free_OldTable(OldTable *self) { free(self); }
