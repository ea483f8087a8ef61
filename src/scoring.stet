// The replacement's one way to the C module's scoring.

import ./legacy { Assessment, Legacy, charges_unfamiliar_shop }
import ./profile { Profile, Purchase }

// An answer from the C module, along with the question. Only `judge` makes one, so a proof can rely
// on the two belonging together.
pub type Verdict {
  pub readonly assessment: Assessment,
  pub readonly profile: ProofOnly<Profile>,
  pub readonly purchase: ProofOnly<Purchase>,
}
  claim charges_unfamiliar_shop(@profile, @purchase.shop, @assessment.score)

pub fn judge(profile: Profile, purchase: Purchase) -> Verdict {
  claim result.profile == profile and result.purchase == purchase
  claim last Legacy.score(profile: profile, purchase: purchase) returned answer
    and answer == result.assessment

  Verdict {
    assessment: Legacy.score(profile, purchase),
    profile: proof_only(profile),
    purchase: proof_only(purchase),
  }
}
