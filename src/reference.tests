// The C module as a reference for the tests. It has no checkpoints, and knows nothing of rulings.
import ./legacy { LegacyCard }
import ./profile { Purchase }

// A new card in the C module, once it has been shown just these purchases.
pub fn legacy_after(purchases: [Purchase]) -> LegacyCard {
  var legacy = LegacyCard.open()
  for purchase in purchases { _ = legacy.authorize(purchase) }
  legacy
}
