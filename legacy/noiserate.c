/*
 * noiserate.c - the city's rating of a noise complaint visit.
 *
 * Earlier findings came from this code, so its answers must not change. That includes the
 * average in nr_rate, which treats decibels as ordinary numbers.
 */
#include <stdlib.h>

#include "noiserate.h"

#define MAX_CHECK_ERROR 20
#define WINDSCREEN_LOSS 2

/* What a wall's reflection adds, for each nr_position. */
static const int reflection[] = {0, 30, 60};

/* Divides by a positive count, and rounds halves away from zero. */
static int divide_rounded(long long total, long long count)
{
    if (total < 0)
        return -divide_rounded(-total, count);
    return (int)((2 * total + count) / (2 * count));
}

int nr_correction(const struct nr_meter *meter, int *correction)
{
    int error_before = meter->check_before - meter->calibrator;
    int error_after = meter->check_after - meter->calibrator;

    if (abs(error_before) > MAX_CHECK_ERROR || abs(error_after) > MAX_CHECK_ERROR)
        return NR_BAD_CALIBRATION;

    *correction = -divide_rounded(error_before + error_after, 2) - reflection[meter->position];
    if (meter->has_windscreen)
        *correction += WINDSCREEN_LOSS;
    return NR_OK;
}

int nr_rate(const struct nr_meter *meter, const int *readings, size_t count, int limit,
            struct nr_rating *rating)
{
    long long total = 0;
    int correction, status;
    size_t i;

    if (count == 0)
        return NR_NO_READINGS;
    status = nr_correction(meter, &correction);
    if (status != NR_OK)
        return status;

    for (i = 0; i < count; i++)
        total += readings[i] + correction;
    rating->average = divide_rounded(total, (long long)count);
    rating->exceeds = rating->average > limit;
    return NR_OK;
}
