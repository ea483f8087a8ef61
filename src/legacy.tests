// These tests call the real C module. Their numbers were worked out by hand.
import ./profile { Cents, Slot }

const grocer: u64 = 1
const stranger: u64 = 99

fn card_after(count: Int, cents: Cents) -> LegacyCard {
  var card = LegacyCard.open()
  for _ in 0..count { _ = card.authorize(Purchase { shop: grocer, cents }) }
  card
}

test "a new card has an empty profile" { expect LegacyCard.open().profile() == Profile {} }

test "scoring begins after five purchases" {
  large = Purchase { shop: stranger, cents: 1_000_00 }
  expect Legacy.score(card_after(4, 40_00).profile(), large).score == 0
  expect Legacy.score(card_after(5, 40_00).profile(), large).score == 1000
}

test "a familiar shop is allowed a larger amount" {
  // The mean is 40.00 and the spread is a quarter of that, so each 10.00 more is 100 points.
  usual = card_after(5, 40_00).profile()
  expect Legacy.score(usual, Purchase { shop: grocer, cents: 1 }).score == 0
  expect Legacy.score(usual, Purchase { shop: stranger, cents: 40_00 }).score == 300
  expect Legacy.score(usual, Purchase { shop: stranger, cents: 69_99 })
    == Assessment { score: 599, decision: :approved }
  expect Legacy.score(usual, Purchase { shop: stranger, cents: 70_00 })
    == Assessment { score: 600, decision: :declined }
  expect Legacy.score(usual, Purchase { shop: grocer, cents: 99_99 }).decision == :approved
  expect Legacy.score(usual, Purchase { shop: grocer, cents: 100_00 }).decision == :declined
}

test "the spread is the deviation if that's larger, and is at least 1.00" {
  varied = Profile { samples: 8, mean: 40_00 * 256, deviation: 20_00 * 256 }
  expect Legacy.score(varied, Purchase { shop: stranger, cents: 60_00 }).score == 400
  expect Legacy.score(card_after(5, 1).profile(), Purchase { shop: grocer, cents: 2_01 }).score
    == 200
}

test "averages and shops fade" {
  var card = card_after(8, 40_00)
  _ = card.authorize(Purchase { shop: stranger, cents: 48_00 })
  expect card.profile().mean == 41_00 * 256 and card.profile().deviation == 1_00 * 256
  expect card.profile().slots[1] == Slot { shop: stranger, weight: 1000 }

  _ = card.authorize(Purchase { shop: grocer, cents: 41_00 })
  expect card.profile().slots[1] == Slot { shop: stranger, weight: 968 }
  expect Legacy.score(card.profile(), Purchase { shop: stranger, cents: 1 }).score == 9
}

test "a declined purchase isn't learned" {
  var card = card_after(5, 40_00)
  expect card.authorize(Purchase { shop: stranger, cents: 70_00 }).decision == :declined
  expect card.profile() == card_after(5, 40_00).profile()
}

test "the largest amount doesn't overflow" {
  largest = Purchase { shop: stranger, cents: 999_999_999_999 }
  expect Legacy.score(card_after(5, 1).profile(), largest).score == 1000
  expect card_after(20, largest.cents).profile().mean == largest.cents * 256
}

// The proofs about rebuilding suppose this of the C code.
test "the same profile and purchase always get the same score" (
  profile: Profile,
  other: Profile,
  purchase: Purchase,
) {
  first = Legacy.score(profile, purchase)
  _ = Legacy.score(other, purchase)
  expect Legacy.score(profile, purchase) == first
}
