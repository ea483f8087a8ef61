// These tests call the real C module. Their numbers were worked out by hand.
import random
import ./profile { Cents, Slot, Weight }
import ./reference { legacy_after }

const grocer: u64 = 1
const stranger: u64 = 99

fn card_after(count: Size, cents: Cents) -> LegacyCard {
  legacy_after(List.filled(count, Purchase { shop: grocer, cents }))
}

test "a new card has an empty profile" { expect LegacyCard.open().profile() == Profile {} }

test "scoring begins after five purchases" {
  large = Purchase { shop: stranger, cents: 1_000_00 }
  expect Legacy.score(card_after(4, 40_00).profile(), large).score == 0
  expect Legacy.score(card_after(5, 40_00).profile(), large).score == 1000
}

test "a familiar shop is allowed a larger amount" {
  // The mean is 40.00 and the spread is a quarter of that, so each 10.00 more is 100 points.
  usual = card_after(5, 40_00).profile()
  expect Legacy.score(usual, Purchase { shop: grocer, cents: 1 }).score == 0
  expect Legacy.score(usual, Purchase { shop: stranger, cents: 40_00 }).score == 300
  expect Legacy.score(usual, Purchase { shop: stranger, cents: 69_99 })
    == Assessment { score: 599, decision: :approved }
  expect Legacy.score(usual, Purchase { shop: stranger, cents: 70_00 })
    == Assessment { score: 600, decision: :declined }
  expect Legacy.score(usual, Purchase { shop: grocer, cents: 99_99 }).decision == :approved
  expect Legacy.score(usual, Purchase { shop: grocer, cents: 100_00 }).decision == :declined
}

test "the spread is the deviation if that's larger, and is at least 1.00" {
  varied = Profile { samples: 8, mean: 40_00 * 256, deviation: 20_00 * 256 }
  expect Legacy.score(varied, Purchase { shop: stranger, cents: 60_00 }).score == 400
  expect Legacy.score(card_after(5, 1).profile(), Purchase { shop: grocer, cents: 2_01 }).score
    == 200
}

test "averages and shops fade" {
  var card = card_after(8, 40_00)
  _ = card.authorize(Purchase { shop: stranger, cents: 48_00 })
  expect card.profile().mean == 41_00 * 256 and card.profile().deviation == 1_00 * 256
  expect card.profile().slots[1] == Slot { shop: stranger, weight: 1000 }

  _ = card.authorize(Purchase { shop: grocer, cents: 41_00 })
  expect card.profile().slots[1] == Slot { shop: stranger, weight: 968 }
  expect Legacy.score(card.profile(), Purchase { shop: stranger, cents: 1 }).score == 9
}

test "a declined purchase isn't learned" {
  var card = card_after(5, 40_00)
  expect card.authorize(Purchase { shop: stranger, cents: 70_00 }).decision == :declined
  expect card.profile() == card_after(5, 40_00).profile()
}

test "the largest amount doesn't overflow" {
  largest = Purchase { shop: stranger, cents: 999_999_999_999 }
  expect Legacy.score(card_after(5, 1).profile(), largest).score == 1000
  expect card_after(20, largest.cents).profile().mean == largest.cents * 256
}

// The proofs about rebuilding suppose this of the C code.
test "the same profile and purchase always get the same score" (
  profile: Profile,
  other: Profile,
  purchase: Purchase,
) {
  first = Legacy.score(profile, purchase)
  _ = Legacy.score(other, purchase)
  expect Legacy.score(profile, purchase) == first
}

// An amount at or below the mean gets no points, so all of this score is for the shop.
fn shop_points(profile: Profile, shop: u64) -> Score {
  Legacy.score(Profile { ..profile, samples: 5, mean: 256 }, Purchase { shop, cents: 1 }).score
}

test "a shop's points fall with its weight, in every slot" {
  at = each(0..12)
  weights: List<Weight> = List.filled_by(1002, weight => weight) + [32_000]
  for weight in weights {
    var profile = Profile {}
    profile.slots[at] = Slot { shop: grocer, weight }
    points = shop_points(profile, grocer)
    expect points == max(1000 - weight, 0) * 300 / 1000
    expect (points < 300) == profile.is_familiar(grocer)
  }
}

test "a shop that isn't familiar gets all of its points, whatever is in the slots" (
  profile: Profile,
  any_shop: u64,
) {
  for shop in profile.slots.map(slot => slot.shop) + [any_shop] {
    if not profile.is_familiar(shop) { expect shop_points(profile, shop) == 300 }
  }
}

test "a shop isn't mistaken for one whose id differs in a single bit" {
  usual = card_after(5, 40_00).profile()
  for bit in 0..64 { expect shop_points(usual, grocer ^ (u64(1) << bit)) == 300 }
}

// Free slots have the id 0, which is also a shop's.
test "over a card's life, just the familiar shops get fewer points" (seed: u32) {
  set_time_limit(120s)
  var rng = random.new(seed), profile = Profile {}
  for _ in 0..6 {
    // A long run at one or two shops lets the others fade to nothing.
    shop_count = rng.between(1, 16)
    for _ in 0..rng.between(1, 300 / shop_count) {
      profile = profile.with_purchase(Purchase { shop: u64(rng.below(shop_count)), cents: 40_00 })
    }

    for shop in 0..16 {
      expect (shop_points(profile, u64(shop)) < 300) == profile.is_familiar(u64(shop))
    }
  }
}

test "the check on each answer refuses too few points for an unfamiliar shop" {
  usual = card_after(5, 40_00).profile()
  expect not charges_unfamiliar_shop(usual, stranger, 299)
  expect charges_unfamiliar_shop(usual, stranger, 300)
  expect charges_unfamiliar_shop(usual, grocer, 0)
  expect charges_unfamiliar_shop(card_after(4, 40_00).profile(), stranger, 0)
}
