#include "cardprof.h"

#include <stdlib.h>

#define UNIT 256                 /* averages are in 256ths of a cent */
#define WINDOW 8                 /* the newest amount is an 8th of each average */
#define VISIT 1000               /* weight of one purchase at a shop */
#define SHOP_WINDOW 32           /* weights lose a 32nd at each purchase */

#define WARM_UP 5                /* purchases to learn before scoring begins */
#define MIN_SPREAD (100 * UNIT)
#define POINTS_PER_SPREAD 100
#define MAX_AMOUNT_POINTS 700
#define MAX_SHOP_POINTS 300

static int find_shop(const struct cp_profile *p, uint64_t shop) {
  for (int i = 0; i < CP_SHOPS; i++)
    if (p->shops[i].id == shop) return i;
  return -1;
}

static int amount_points(const struct cp_profile *p, int64_t cents) {
  int64_t excess = cents * UNIT - p->mean;
  if (excess <= 0) return 0;

  /* A card that always spends the same must still be allowed a little more. */
  int64_t spread = p->deviation;
  if (spread < p->mean / 4) spread = p->mean / 4;
  if (spread < MIN_SPREAD) spread = MIN_SPREAD;

  int64_t points = excess * POINTS_PER_SPREAD / spread;
  return points > MAX_AMOUNT_POINTS ? MAX_AMOUNT_POINTS : (int)points;
}

static int shop_points(const struct cp_profile *p, uint64_t shop) {
  int i = find_shop(p, shop);
  int64_t weight = i < 0 ? 0 : p->shops[i].weight;
  if (weight >= VISIT) return 0;
  return (int)((VISIT - weight) * MAX_SHOP_POINTS / VISIT);
}

int cp_score(const struct cp_profile *p, uint64_t shop, int64_t cents) {
  if (p->samples < WARM_UP) return 0;
  return amount_points(p, cents) + shop_points(p, shop);
}

int cp_declines(int score) { return score >= CP_DECLINE; }

static void learn_amount(struct cp_profile *p, int64_t cents) {
  int64_t error = cents * UNIT - p->mean;
  if (p->samples < WINDOW) p->samples++;
  /* The first amount has no mean to be far from. */
  if (p->samples > 1) p->deviation += (llabs(error) - p->deviation) / p->samples;
  p->mean += error / p->samples;
}

static void learn_shop(struct cp_profile *p, uint64_t shop) {
  int weakest = 0;
  for (int i = 0; i < CP_SHOPS; i++) {
    p->shops[i].weight = p->shops[i].weight * (SHOP_WINDOW - 1) / SHOP_WINDOW;
    if (p->shops[i].weight < p->shops[weakest].weight) weakest = i;
  }

  int i = find_shop(p, shop);
  if (i < 0) {
    i = weakest;
    p->shops[i].id = shop;
    p->shops[i].weight = 0;
  }
  p->shops[i].weight += VISIT;
}

int cp_authorize(struct cp_profile *p, uint64_t shop, int64_t cents) {
  int score = cp_score(p, shop, cents);
  if (!cp_declines(score)) {
    learn_amount(p, cents);
    learn_shop(p, shop);
  }
  return score;
}
