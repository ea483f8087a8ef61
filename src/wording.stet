// The words that the command prints for the people in the fraud unit: its findings, totals,
// warnings and refusals. Only `--help`, and the libraries' messages about options, files and CSV,
// are elsewhere.

import ./events { BadRow, Money }
import ./layout { Warning }
import ./legacy { Assessment }
import ./profile { Average, Profile, Purchase, units_per_cent }
import ./replacement { Revision, Ruling }
import ./shadow { BadEvent, Comparison, Disagreement, Finding, NewRuling, Sale, Standing, Totals }
import ./tally { Split, Subtotal, Tally }

pub fn finding_lines(finding: Finding) -> List<Text> {
  // A finding has a line of its own, and then one for each revision.
  claim match finding {
    :changed(_) | :reissued(_) | :turned_away(_) => result.size == 1
    :ruled(new_ruling) => result.size == 1 + new_ruling.revisions.size
      and every at, revision in new_ruling.revisions {
        result[1 + at] == revision_line(revision, new_ruling.ruling)
      }
  }

  match finding {
    :changed(comparison) => ["changed  {comparison_text(comparison)}"]
    :ruled(new_ruling) => [ruling_line(new_ruling)]
      + new_ruling.revisions.map(revised => revision_line(revised, new_ruling.ruling))
    :reissued(reissue) => ["reissue  card {reissue.closed} as card {reissue.successor}"]
    :turned_away(sale) => ["closed   {sale_text(sale)}"]
  }
}

fn ruling_line(new_ruling: NewRuling) -> Text {
  sale = sale_text(new_ruling.sale)
  match new_ruling.ruling {
    :fraud => "fraud    {sale}"
    :genuine if new_ruling.overturned == :fraud => "genuine  {sale}, so its report is withdrawn"
    :genuine => "genuine  {sale}"
  }
}

fn revision_line(revision: Revision, cause: Ruling) -> Text {
  condition = match cause {
    :fraud => "without it"
    :genuine => "with it"
  }

  outcome = match (revision.decision, revision.hindsight) {
    (:approved, :declined) => "would have been declined, so it's unlearned too"
    (:approved, :approved) => "would have been approved after all, so it's learned again"
    (:declined, :approved) => "would have been approved, but its decline stands"
    (:declined, :declined) => "would have been declined after all"
  }

  "           {condition}, #{revision.id} ({purchase_text(revision.purchase)}) {outcome}"
}

pub fn summary_lines(totals: Totals) -> List<Text> {
  changes = totals.newly_declined + totals.newly_approved
  purchases = totals.purchases.with_noun("purchase", "purchases")
  agreed = totals.required_to_agree.with_commas()
  genuine = if totals.genuine == 0 { "" } else { ", {totals.genuine.with_commas()} as genuine" }
  [
    "{purchases}, {totals.frauds.with_commas()} confirmed as fraud{genuine}.",
    "Old and new agreed on the {agreed} made before any report on their card.",
    "{changes.with_noun("later decision", "later decisions")} changed: "
      + "{totals.newly_declined.with_commas()} now declined, "
      + "{totals.newly_approved.with_commas()} now approved.",
  ]
}

pub fn tally_lines(tally: Tally) -> List<Text> {
  claim result.size == 2 + tally.to_ring.size
  claim every at, standing in tally.to_ring { result[2 + at] == open_line(standing) }

  [
    "now declined: {split_text(tally.now_declined)}",
    "now approved: {split_text(tally.now_approved)}",
  ] + tally.to_ring.map(open_line)
}

fn split_text(split: Split) -> Text {
  "{subtotal_text(split.fraud, "fraud")}, {subtotal_text(split.genuine, "genuine")}, "
    + subtotal_text(split.open, "open")
}

// The sum is written as Money would be, though it may not fit in one.
fn subtotal_text(subtotal: Subtotal, label: Str) -> Text {
  sum = "{subtotal.cents / 100}.{Int(subtotal.cents % 100).zero_pad(2)}"
  "{subtotal.count.with_commas()} {label} ({sum})"
}

fn open_line(standing: Standing) -> Text {
  var reasons = List<Text>()
  if standing.changed_to is some(decision) { reasons.push("now {decision.name}") }
  if standing.is_unlearned { reasons.push("unlearned") }
  "open     {sale_text(standing.sale)}: {reasons.join(", ")}"
}

pub fn profile_lines(number: u64, legacy: Profile, replacement: Profile) -> List<Text> {
  ["card {number}, old: {profile_text(legacy)}", "card {number}, new: {profile_text(replacement)}"]
}

fn profile_text(profile: Profile) -> Text {
  shops = profile.slots.filter(slot => slot.weight > 0).map(slot => slot.shop).sorted()
  "usually {average_text(profile.mean)}, give or take {average_text(profile.deviation)}, "
    + "at shops {shops}"
}

pub fn warning_text(warning: Warning) -> Text {
  doubt: Text = match warning.doubt {
    :several_lines(count) =>
      "this row takes {count} lines, so a stray quote may be hiding other rows"
    :no_line_ending => "the last row has no line ending, so the file may have been cut short"
  }

  "warning: {at_line(warning.line, doubt)}"
}

pub fn bad_row_text(bad: BadRow) -> Text {
  reason: Text = match bad.mistake {
    :missing_header => "expected a header with the columns event, id, card, shop and amount"
    :repeated_column(name) => "two columns are named {name}"
    :incomplete_purchase => "a purchase needs a card, a shop and an amount"
    :amount_out_of_range => "an amount must be from 0.01 to 9999999999.99"
    :detailed_report => "a fraud report takes only the id of its purchase"
    :detailed_genuine => "a genuine row takes only the id of its purchase"
    :malformed_reissue => "a reissue takes just the closed number and its successor"
  }

  at_line(bad.line, reason)
}

pub fn bad_event_text(line: Size, problem: BadEvent) -> Text {
  reason = match problem {
    :repeated_purchase(id) => "there's already a purchase #{id}"
    :unknown_purchase(id, :fraud) => "there's no earlier purchase #{id} to report"
    :unknown_purchase(id, :genuine) => "there's no earlier purchase #{id} to confirm"
    :reissue_of_unused(number) => "card {number} isn't in use, so it can't be reissued"
    :reissue_as_used(number) => "card {number} has already been used, so it can't be a successor"
  }

  at_line(line, reason)
}

fn at_line(line: Size, message: Str) -> Text { "line {line}: {message}" }

pub fn disagreement_text(disagreement: Disagreement) -> Text {
  detail = match disagreement {
    :on_score(comparison) => comparison_text(comparison)
    :on_profile(sale) => "their profiles differ after {sale_text(sale)}"
  }

  "old and new disagree before any report: {detail}"
}

fn comparison_text(comparison: Comparison) -> Text {
  "{sale_text(comparison.sale)}: old {assessment_text(comparison.legacy)}, "
    + "new {assessment_text(comparison.replacement)}"
}

fn assessment_text(assessment: Assessment) -> Text {
  "{assessment.decision.name} (score {assessment.score})"
}

fn sale_text(sale: Sale) -> Text {
  "#{sale.id} on card {sale.card_number} ({purchase_text(sale.purchase)})"
}

fn purchase_text(purchase: Purchase) -> Text {
  "{Money.units(purchase.cents)} at shop {purchase.shop}"
}

// To the nearest cent, since a fading average stops just short of the amount that it's moving to.
fn average_text(average: Average) -> Text {
  "{Money.units((average + units_per_cent / 2) / units_per_cent)}"
}
