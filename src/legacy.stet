// The older C module, in legacy/. legacy.c answers this port.

import ./profile { Profile, Purchase }

pub type Score = Int where 0 <= it <= 1000
pub type Decision = approved | declined
pub data Assessment { score: Score, decision: Decision }

// The C module scores a card once it has learned this many purchases.
pub const warm_up_samples = 5
pub const unfamiliar_shop_points = 300

// What ties `is_familiar`, which the proofs speak of, to the points that the C module gives.
pub fn charges_unfamiliar_shop(profile: Profile, shop: u64, score: Score) -> Bool {
  score >= unfamiliar_shop_points or profile.samples < warm_up_samples or profile.is_familiar(shop)
}

// One card's profile, which the C module keeps up to date by itself.
pub foreign type LegacyCard

pub port Legacy {
  // The scoring alone, which the replacement keeps.
  score(profile: Profile, purchase: Purchase) readonly -> Assessment
    guarded claim charges_unfamiliar_shop(profile, purchase.shop, result.score)

  LegacyCard.open() -> LegacyCard

  // Scores the purchase, and then learns it if it's approved.
  LegacyCard.authorize(edit self, purchase: Purchase) -> Assessment
  LegacyCard.profile(self) readonly -> Profile
}
