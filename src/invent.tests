import ./shadow { Shadow }

test "a seed repeats its events, and another doesn't" {
  expect events(1, 3, 200) == events(1, 3, 200)
  expect events(1, 3, 200) != events(2, 3, 200)
}

test "both systems accept what's invented, and agree until a report" (
  seed: Int,
  card_count: CardCount,
  purchase_count: u8,
) {
  var shadow = Shadow()
  for event in events(seed, card_count, purchase_count) { _ = shadow.apply(event) }
  expect shadow.totals.purchases == purchase_count
}

test "only thieves' purchases are reported, and the reports change decisions" {
  var shadow = Shadow()
  for event in events(each(1..=3), 5, 3000) {
    if shadow.apply(event) is some(:ruled(new_ruling)) {
      expect new_ruling.sale.purchase.shop >= first_thieves_shop
    }
  }

  expect shadow.totals.frauds > 0 and shadow.totals.newly_declined > 0
}
