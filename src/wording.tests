import ./legacy { Decision }

test "a summary's numbers all have commas" {
  totals = Totals {
    purchases: 9000,
    frauds: 1000,
    required_to_agree: 2000,
    newly_declined: 3000,
    newly_approved: 1500,
  }

  expect summary_lines(totals) == [
    "9,000 purchases, 1,000 confirmed as fraud.",
    "Old and new agreed on the 2,000 made before any report on their card.",
    "4,500 later decisions changed: 3,000 now declined, 1,500 now approved.",
  ]

  expect summary_lines(Totals { ..totals, genuine: 1200 })[0]
    == "9,000 purchases, 1,000 confirmed as fraud, 1,200 as genuine."
}

test "each change of hindsight is explained" {
  (decision, hindsight, ending) = each(
    (Decision.approved, Decision.declined, "declined, so it's unlearned too"),
    (Decision.approved, Decision.approved, "approved after all, so it's learned again"),
    (Decision.declined, Decision.approved, "approved, but its decline stands"),
    (Decision.declined, Decision.declined, "declined after all"),
  )
  revision = Revision { id: 7, purchase: Purchase { shop: 3, cents: 5 }, decision, hindsight }
  expect revision_line(revision, :fraud).trim()
    == "without it, #7 (0.05 at shop 3) would have been {ending}"
  expect revision_line(revision, :genuine).trim()
    == "with it, #7 (0.05 at shop 3) would have been {ending}"
}

test "a card that has long spent 40.00 is shown as usually spending 40.00" {
  var profile = Profile {}.with_purchase(Purchase { shop: 1, cents: each(30_00, 50_00) })
  for _ in 0..100 {
    profile = profile.with_purchase(Purchase { shop: 1, cents: 40_00 })
  }

  expect profile_text(profile) == "usually 40.00, give or take 0.00, at shops [1]"
}

test "each average that's shown is within half a cent of the profile's" (profile: Profile) {
  shown = profile_text(profile).replace(",", "").words().filter(word => word.contains("."))
  expect shown.size == 2
  for at, exact in [profile.mean, profile.deviation] {
    cents = shown[at].replace(".", "").to_int() else panic("an amount has only digits and a point")
    expect (cents * 256 - exact).abs() <= 128
  }
}

test "a tally's counts have commas, and its sums are written as amounts are" (cents: Size) {
  expect subtotal_text(Subtotal { count: 1200, cents }, "open")
    == "1,200 open ({Money.units(cents)})"
}

test "a sum that's too large for an amount is written in full" {
  cents = i128(999_999_999_999) * 100_000_000 + 7
  expect subtotal_text(Subtotal { count: 1, cents }, "open") == "1 open (999999999999000000.07)"
}
