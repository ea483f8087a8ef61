// The C side of legacy.stet. It only converts values to and from those of the older module.
// files: legacy
// cc: -Ilegacy legacy/cardprof.c
#include <stdlib.h>
#include "cardprof.h"
#include "stet.h"

_Static_assert(sizeof((Profile){0}.slots.data) / sizeof(Slot) == CP_SHOPS,
               "both profiles must have room for the same number of shops");

struct LegacyCard {
  struct cp_profile profile;
};

static Assessment assessment_of(int score) {
  return (Assessment){score, cp_declines(score) ? Decision_declined : Decision_approved};
}

static Assessment legacy_score(Profile profile, Purchase purchase) {
  struct cp_profile converted = {
      .samples = profile.samples, .mean = profile.mean, .deviation = profile.deviation};
  for (int i = 0; i < CP_SHOPS; i++) {
    Slot slot = profile.slots.data[i];
    converted.shops[i] = (struct cp_shop){.id = slot.shop, .weight = slot.weight};
  }
  return assessment_of(cp_score(&converted, purchase.shop, purchase.cents));
}

static LegacyCard *legacy_LegacyCard_open(void) {
  LegacyCard *card = calloc(1, sizeof *card);
  if (!card) abort();
  return card;
}

static Assessment legacy_LegacyCard_authorize(LegacyCard *self, Purchase purchase) {
  return assessment_of(cp_authorize(&self->profile, purchase.shop, purchase.cents));
}

static Profile legacy_LegacyCard_profile(LegacyCard *self) {
  const struct cp_profile *kept = &self->profile;
  Profile converted = {.samples = kept->samples, .mean = kept->mean, .deviation = kept->deviation};
  for (int i = 0; i < CP_SHOPS; i++) {
    converted.slots.data[i] = (Slot){.shop = kept->shops[i].id, .weight = kept->shops[i].weight};
  }
  return converted;
}

static void legacy_free_LegacyCard(LegacyCard *self) { free(self); }
