// Answers the port in legacy.stet by calling the city's module. Every level that comes in is a
// Level, so it fits in an int.
// files: legacy
// cc: -Ilegacy legacy/noiserate.c
#include <stdlib.h>
#include "noiserate.h"
#include "stet.h"

static enum nr_position city_position(Position position) {
  switch (position) {
    case Position_free_field: return NR_FREE_FIELD;
    case Position_near_facade: return NR_NEAR_FACADE;
    case Position_on_facade: return NR_ON_FACADE;
  }
  abort();
}

static struct nr_meter city_meter(Meter meter) {
  return (struct nr_meter){
    .calibrator = meter.calibrator.units,
    .check_before = meter.check_before.units,
    .check_after = meter.check_after.units,
    .has_windscreen = meter.has_windscreen,
    .position = city_position(meter.position),
  };
}

static StetOutcome failure(int status) {
  if (status == NR_BAD_CALIBRATION) return fail_with_BadCalibration((BadCalibration){0});
  return stet_fail("the city's module returned the code %d", status);
}

static StetOutcome legacy_correction(Meter meter, StetOutcome ok(Decibels result)) {
  struct nr_meter setup = city_meter(meter);
  int correction;
  int status = nr_correction(&setup, &correction);
  if (status != NR_OK) return failure(status);
  return ok((Decibels){correction});
}

static StetOutcome legacy_rate(Meter meter, DecibelsList readings, Decibels limit, StetOutcome ok(CityRating result)) {
  int *tenths = stet_allocate(readings.size * sizeof *tenths);
  for (size_t i = 0; i < readings.size; i++) tenths[i] = readings.data[i].units;

  struct nr_meter setup = city_meter(meter);
  struct nr_rating rating;
  int status = nr_rate(&setup, tenths, readings.size, limit.units, &rating);
  if (status != NR_OK) return failure(status);
  return ok((CityRating){.average = {rating.average}, .exceeds = rating.exceeds});
}
