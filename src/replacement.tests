import random
import ./legacy { LegacyCard }
import ./reference { legacy_after }

const grocer: u64 = 1
const thief: u64 = 66
const jeweler: u64 = 7
const groceries = Purchase { shop: grocer, cents: 40_00 }

// Each purchase's id is its position.
fn ReplacementCard.buy(edit self, purchase: Purchase) -> Decision {
  @authorize(u64(@entries.size), purchase).decision
}

fn replacement_after(purchases: [Purchase]) -> ReplacementCard {
  var card = ReplacementCard()
  for purchase in purchases { _ = card.buy(purchase) }
  card
}

fn settled_card() -> ReplacementCard { replacement_after(List.filled(8, groceries)) }

test "a purchase can't vouch for itself" {
  var card = settled_card()
  expect card.authorize(8, Purchase { shop: thief, cents: 40_00 }).score == 300
  expect card.authorize(9, Purchase { shop: thief, cents: 40_00 }).score == 0
}

test "a declined shop stays unfamiliar, however often it's tried" {
  var card = settled_card()
  for _ in 0..50 {
    expect card.buy(Purchase { shop: thief, cents: 80_00 }) == :declined
  }

  expect card.profile == settled_card().profile
}

test "fraud is unlearned wherever it lies among the checkpoints" {
  position = each(0, 1, 31, 32, 33, 63, 64)
  later_count = each(0, 1, 31, 32, 100)
  honest =
    List.filled_by(position + later_count, i => Purchase { shop: u64(i % 15), cents: 40_00 + i })
  var card = replacement_after(
    honest[..position] + [Purchase { shop: thief, cents: 55_00 }] + honest[position..]
  )
  expect card.profile != legacy_after(honest).profile()

  _ = card.rule(position, :fraud)
  expect card.profile == legacy_after(honest).profile()
}

test "a purchase that only the fraud let through is unlearned with it" {
  var card = settled_card()
  expect card.buy(Purchase { shop: thief, cents: 40_00 }) == :approved
  expect card.buy(Purchase { shop: thief, cents: 90_00 }) == :approved

  expect card.rule(8, :fraud).map(revised => (revised.id, revised.hindsight)) == [(9, :declined)]
  expect card.profile == settled_card().profile
}

test "a purchase that only the fraud got declined stays unlearned" {
  var card = settled_card()
  expect card.buy(Purchase { shop: jeweler, cents: 40_00 }) == :approved
  expect card.buy(Purchase { shop: thief, cents: 30_00 }) == :approved
  expect card.buy(Purchase { shop: 8, cents: 69_00 }) == :declined

  expect card.rule(9, :fraud).map(revised => (revised.id, revised.hindsight)) == [(10, :approved)]
  expect not card.profile.is_familiar(8)
  expect card.profile == replacement_after(card.entries[..9].map(entry => entry.purchase)).profile
}

test "a second report of the same purchase changes nothing" {
  var card = settled_card()
  _ = card.buy(Purchase { shop: thief, cents: 40_00 })
  _ = card.buy(Purchase { shop: thief, cents: 90_00 })
  _ = card.rule(8, :fraud)
  expect card.rule(8, :fraud).is_empty()
  expect card.profile == settled_card().profile
}

test "reporting every purchase leaves an empty profile" {
  var card = replacement_after(List.filled(70, groceries))
  for position in 0..70 { _ = card.rule(position, :fraud) }
  expect card.profile == Profile {}
}

test "a rebuild starts at the last checkpoint before the fraud" {
  var card = replacement_after(List.filled(100, groceries))
  _ = card.rule(70, :fraud)
  expect Legacy.score.calls.size == 100 + (100 - 64)
}

test "after any mix of purchases and reports, it's as if the fraud had never happened" (seed: u32) {
  set_time_limit(120s)
  var rng = random.new(seed), card = ReplacementCard()
  var standing = List<(Int, Purchase)>()  // Approved and not reported, with their positions.
  for position in 0..rng.between(1, 100) {
    cents = if rng.chance(0.2) { rng.between(1, 200_00) } else { rng.between(30_00, 50_00) }
    purchase = Purchase { shop: u64(rng.below(16)), cents }
    if card.buy(purchase) == :approved { standing.push((position, purchase)) }

    if rng.chance(0.08) {
      fraud = rng.between(0, position)
      _ = card.rule(fraud, :fraud)
      standing.retain(((at, _)) => at != fraud)
      expect card.profile == legacy_after(standing.map(((_, kept)) => kept)).profile()
    }
  }

  expect card.profile == legacy_after(standing.map(((_, kept)) => kept)).profile()
}

test "a report's revisions are just the purchases that the C module would now decide differently" (
  seed: u32,
) {
  set_time_limit(120s)
  var rng = random.new(seed), card = ReplacementCard()
  for _ in 0..70 {
    _ = card.buy(Purchase {
      shop: u64(rng.below(8)),
      cents: rng.between(1, 10) * rng.between(1, 10_00),
    })
  }

  var known = card.entries.map(entry => entry.decision), reported = Set<Int>()
  for _ in 0..6 {
    fraud = rng.below(70)
    reported.add(fraud)
    var model = LegacyCard.open(), expected = List<(u64, Decision)>()
    for at, entry in card.entries {
      if reported.has(at) { continue }
      hindsight = Legacy.score(model.profile(), entry.purchase).decision
      if hindsight != known[at] { expected.push((entry.id, hindsight)) }
      known[at] = hindsight
      if entry.decision == :approved { _ = model.authorize(entry.purchase) }
    }

    expect card.rule(fraud, :fraud).map(revised => (revised.id, revised.hindsight)) == expected
  }
}

test "a genuine purchase is learned in its place, whichever ruling comes first" {
  later = [
    Purchase { shop: thief, cents: 40_00 },
    Purchase { shop: thief, cents: 90_00 },
    groceries,
  ]
  var card = replacement_after(List.filled(8, groceries) + later)
  if each(true, false) {
    expect card.rule(9, :genuine).is_empty() and card.rule(8, :fraud).is_empty()
  } else {
    expect card.rule(8, :fraud).size == 1 and card.rule(9, :genuine).is_empty()
  }

  expect card.entries[9].hindsight() == :declined
  expect card.profile == settled_card().profile.with_purchase(later[1]).with_purchase(groceries)
}

test "a declined purchase stays unlearned even if it's genuine" {
  var card = settled_card()
  expect card.buy(Purchase { shop: thief, cents: 30_00 }) == :approved
  expect card.buy(Purchase { shop: jeweler, cents: 69_00 }) == :declined

  // Without the fraud it would have been approved, but a purchase with a ruling isn't listed.
  expect card.rule(9, :genuine).is_empty() and card.rule(8, :fraud).is_empty()
  expect card.entries[9].hindsight() == :approved
  expect card.profile == settled_card().profile
}

test "each ruling overturns the other, wherever it lies among the checkpoints" {
  position = each(0, 31, 32, 33, 69)
  purchases = List.filled_by(70, i => Purchase { shop: u64(i % 15), cents: 40_00 + i })
  var card = replacement_after(purchases)
  for _ in 0..3 {
    _ = card.rule(position, :fraud)
    expect card.profile == legacy_after(purchases[..position] + purchases[position + 1..]).profile()
    _ = card.rule(position, :genuine)
    expect card.profile == legacy_after(purchases).profile()
  }
}

test "confirming purchases that are already learned scores nothing again" {
  var card = replacement_after(List.filled(100, groceries))
  for position in 0..100 { expect card.rule(position, :genuine).is_empty() }
  expect Legacy.score.calls.size == 100
}
