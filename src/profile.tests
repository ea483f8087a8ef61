import random
import ./legacy { LegacyCard }

// Gives the purchases to the C module, and learns those that it approves.
fn expect_same_as_legacy(purchases: [Purchase]) {
  var card = LegacyCard.open(), profile = Profile {}
  for purchase in purchases {
    if card.authorize(purchase).decision == :approved { profile = profile.with_purchase(purchase) }
    expect profile == card.profile()
  }
}

fn with_visits(start: Profile, shop: u64, count: Int) -> Profile {
  var profile = start
  for _ in 0..count {
    profile = profile.with_purchase(Purchase { shop, cents: 10_00 })
  }

  profile
}

test "learns any purchases just as the C module does" (purchases: List<Purchase>) {
  expect_same_as_legacy(purchases)
}

test "agrees with the C module over a long life, with more shops than slots" (seed: u32) {
  var rng = random.new(seed)
  shop_count = rng.between(1, 30)
  expect_same_as_legacy(List.filled_by(300, _ => {
    Purchase { shop: u64(rng.below(shop_count)), cents: rng.between(1, 50_00) }
  }))
}

test "agrees with the C module at the largest amount and weight" {
  largest = Purchase { shop: 0, cents: max_cents }
  expect_same_as_legacy(List.filled(1000, largest) + [Purchase { shop: 0, cents: 1 }, largest])
}

test "a shop fades until it's forgotten" {
  once = with_visits(Profile {}, 1, 1)
  expect with_visits(once, 2, 50).is_familiar(1)
  expect not with_visits(once, 2, 200).is_familiar(1)
}

test "a thirteenth shop pushes out the weakest" {
  var profile = with_visits(Profile {}, 1, 3)
  for shop in 2..=13 { profile = with_visits(profile, u64(shop), 1) }
  expect profile.is_familiar(1) and profile.is_familiar(3) and profile.is_familiar(13)
  expect not profile.is_familiar(2)
}
