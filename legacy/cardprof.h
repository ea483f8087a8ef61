/*
 * cardprof: a card's spending profile, and the risk score of a purchase.
 *
 * A profile is a few fading averages, updated in place. It keeps no record of the purchases behind
 * them, so there is no way to take one back out.
 *
 * Amounts are in cents, from 1 to 999999999999. Within that range nothing overflows.
 */
#ifndef CARDPROF_H
#define CARDPROF_H

#include <stdint.h>

#define CP_SHOPS 12      /* shops remembered for each card */
#define CP_DECLINE 600   /* a score of this or more is declined */

struct cp_shop {
  uint64_t id;
  int64_t weight;        /* 1000 for each visit, fading; 0 if the slot is free */
};

/* A new card's profile is all zeros. */
struct cp_profile {
  int64_t samples;       /* purchases learned, until the averaging window is full */
  int64_t mean;          /* usual amount, in 256ths of a cent */
  int64_t deviation;     /* usual distance from the mean, in the same unit */
  struct cp_shop shops[CP_SHOPS];
};

/* Returns a score from 0 (ordinary) to 1000. It depends on nothing but its arguments. */
int cp_score(const struct cp_profile *p, uint64_t shop, int64_t cents);

int cp_declines(int score);

/* Scores a purchase, learns it unless it is declined, and returns the score. */
int cp_authorize(struct cp_profile *p, uint64_t shop, int64_t cents);

#endif
