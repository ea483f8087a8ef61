// The older C module, in legacy/. legacy.c answers this port.

import ./profile { Profile, Purchase }

pub type Score = Int where 0 <= it <= 1000
pub type Decision = approved | declined
pub data Assessment { score: Score, decision: Decision }

// One card's profile, which the C module keeps up to date by itself.
pub foreign type LegacyCard

pub port Legacy {
  // The scoring alone, which the replacement keeps.
  score(profile: Profile, purchase: Purchase) readonly -> Assessment

  LegacyCard.open() -> LegacyCard

  // Scores the purchase, and then learns it if it's approved.
  LegacyCard.authorize(edit self, purchase: Purchase) -> Assessment
  LegacyCard.profile(self) readonly -> Profile
}
