import random
import ./legacy { Decision, Legacy, LegacyCard }
import ./profile { Profile, Purchase }
import ./shadow { Sale, Shadow }

// A slow model of rulings and the tally. It keeps only these facts, in order of arrival, and works
// out the rest from the start each time.
data Fact { sale: Sale, by_old: Decision, by_new: Decision, ruling: Ruling? = none }

// A card's profile, and the hindsight on each of its open purchases, by id.
data Model { profile: Profile = Profile {}, hindsight: Map<u64, Decision> = Map() }

fn model_of(card: u64, facts: [Fact]) -> Model {
  var model = Model {}
  for fact in facts.filter(fact => fact.sale.card == card and fact.ruling != :fraud) {
    if fact.ruling is none {
      hindsight = Legacy.score(model.profile, fact.sale.purchase).decision
      model.hindsight[fact.sale.id] = hindsight
      if hindsight == :declined { continue }
    }

    if fact.by_new == :approved {
      model.profile = model.profile.with_purchase(fact.sale.purchase)
    }
  }

  model
}

fn buy_in_both(edit shadow: Shadow, edit facts: List<Fact>, sale: Sale) {
  var legacy = LegacyCard.open()
  for fact in facts.filter(fact => fact.sale.card == sale.card) {
    _ = legacy.authorize(fact.sale.purchase)
  }

  by_old = legacy.authorize(sale.purchase).decision
  by_new = Legacy.score(model_of(sale.card, facts).profile, sale.purchase).decision
  expect (shadow.apply(:purchase(sale)) is some(:changed(_))) == (by_old != by_new)
  facts.push(Fact { sale, by_old, by_new })
}

fn rule_in_both(edit shadow: Shadow, edit facts: List<Fact>, at: Size, ruling: Ruling) {
  was = facts[at]
  before = model_of(was.sale.card, facts)
  facts[at].ruling = ruling
  now = model_of(was.sale.card, facts)
  finding = shadow.apply(:ruling(was.sale.id, ruling))
  expect shadow.cards[was.sale.card].replacement.profile == now.profile
  if was.ruling == ruling {
    expect finding is none
  } else {
    revised = now.hindsight.filter_map((id, hindsight) => {
      if hindsight != before.hindsight[id] { (id, hindsight) } else { none }
    })

    expect finding is some(:rebuilt(rebuild))
      and rebuild.overturned == was.ruling
      and rebuild.revisions.map(revision => (revision.id, revision.hindsight)) == revised
  }
}

fn model_tally(facts: [Fact], amounts: [Int]) -> Tally {
  models = [model_of(0, facts), model_of(1, facts)]
  var to_ring = List<Standing>()
  for cents in reverse amounts {
    for fact in facts.filter(fact => fact.sale.purchase.cents == cents and fact.ruling is none) {
      hindsight = models[Int(fact.sale.card)].hindsight[fact.sale.id]
      is_unlearned = fact.by_new == :approved and hindsight == :declined
      changed_to = if fact.by_old != fact.by_new { some(fact.by_new) } else { none }
      if changed_to is none and not is_unlearned { continue }
      to_ring.push(Standing { sale: fact.sale, ruling: none, changed_to, is_unlearned })
    }
  }

  Tally {
    now_declined: model_split(facts, :declined),
    now_approved: model_split(facts, :approved),
    to_ring,
  }
}

fn model_split(facts: [Fact], by_new: Decision) -> Split {
  var parts = [Subtotal { count: 0, cents: 0 }; 3]
  for fact in facts.filter(fact => fact.by_new == by_new and fact.by_old != by_new) {
    edit part = parts[if fact.ruling is none { 2 } else if fact.ruling == :fraud { 0 } else { 1 }]
    part.count += 1
    part.cents += fact.sale.purchase.cents
  }

  Split { fraud: parts[0], genuine: parts[1], open: parts[2] }
}

test "any mix of purchases and rulings agrees with the model" (seed: u32) {
  set_time_limit(120s)
  amounts = [20_00, 30_00, 40_00, 50_00, 70_00, 90_00, 120_00]  // Few, so that there are ties.
  var rng = random.new(seed), shadow = Shadow(), facts = List<Fact>()
  for arrival in 0..80 {
    cents = amounts[rng.below(rng.between(3, amounts.size))]
    purchase = Purchase { shop: u64(rng.below(9)), cents }

    // The ids aren't in order of arrival, and card 0 is busy enough to pass a checkpoint.
    sale = Sale { id: u64(arrival * 37 % 101), card: u64(rng.below(3) / 2), purchase }
    buy_in_both(edit shadow, edit facts, sale)
    while rng.chance(0.3) {
      ruling = if rng.chance(0.6) { Ruling.fraud } else { :genuine }
      rule_in_both(edit shadow, edit facts, rng.below(facts.size), ruling)
    }
  }

  expect shadow.totals.frauds == facts.count(fact => fact.ruling == :fraud)
  expect shadow.totals.genuine == facts.count(fact => fact.ruling == :genuine)
  expect of(shadow.standings()) == model_tally(facts, amounts)
}
