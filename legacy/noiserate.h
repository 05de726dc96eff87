/*
 * noiserate.h - the city's rating of a noise complaint visit.
 *
 * All levels are A-weighted and in tenths of a decibel, so 523 is 52.3 dB.
 */
#ifndef NOISERATE_H
#define NOISERATE_H

#include <stddef.h>

/* Return codes. */
#define NR_OK              0
#define NR_BAD_CALIBRATION 1 /* a check was more than 2.0 dB from the calibrator */
#define NR_NO_READINGS     2

enum nr_position {
    NR_FREE_FIELD,  /* away from any wall */
    NR_NEAR_FACADE, /* one or two metres in front of a wall */
    NR_ON_FACADE    /* flush with a wall */
};

struct nr_meter {
    int calibrator;   /* the level that the calibrator gives */
    int check_before; /* what the meter showed for it before the visit */
    int check_after;  /* and after */
    int has_windscreen;
    enum nr_position position;
};

struct nr_rating {
    int average;
    int exceeds;
};

/* Works out what has to be added to each of this meter's readings. */
int nr_correction(const struct nr_meter *meter, int *correction);

/* Corrects the readings, averages them, and compares the average with the limit. */
int nr_rate(const struct nr_meter *meter, const int *readings, size_t count, int limit,
            struct nr_rating *rating);

#endif
