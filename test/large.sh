#!/bin/sh
# Runs large inputs through the built program, $PROGRAM. It runs in an empty folder. Each check
# writes the whole of its own input, and reads nothing that another one wrote.
set -eu
. "$(dirname "$0")/checks.sh"

header=event,id,card,shop,amount

# The header, and then purchases 1 to 100,000 on card 1, with no rulings.
long_history() {
  "$PROGRAM" invent --cards 1 --purchases 100000 | grep -v '^fraud'
}

# Prints the row $1 once for each id that `seq` gives for the other arguments, in place of its &.
rows() {
  row=$1
  shift
  seq "$@" | sed "s/.*/$row/"
}

# Expects the file out to show the same profile for card 1 in both systems.
expect_same_profiles() {
  expect_line out '^card 1, old: '
  sed -n 's/^card 1, old: //p' out > old-profile
  sed -n 's/^card 1, new: //p' out > new-profile
  expect_same_files old-profile new-profile
}

many_cards_are_compared() {
  "$PROGRAM" invent --cards 1000 --purchases 500000 > events.csv
  expect_exit 0 "$PROGRAM" compare events.csv
  expect_line out '^500,000 purchases'
  expect_line out '^changed '
}

a_late_report_is_acted_on() {
  { long_history; echo fraud,1,,,; } > events.csv
  expect_exit 0 "$PROGRAM" compare events.csv
  expect_line out '^fraud    #1 '
  expect_line out '^Old and new agreed on the 100,000 '
}

a_late_withdrawal_restores_the_profile() {
  { long_history; echo fraud,1,,,; echo genuine,1,,,; } > events.csv
  expect_exit 0 "$PROGRAM" compare events.csv --profiles
  expect_line out '^genuine  #1 .*, so its report is withdrawn$'
  expect_same_profiles
}

# The report puts the card back in its warm-up, so only the new system approves the largest amount.
# The 200,000 changed decisions all tie, and their ids count down.
ties_are_tallied_in_order_of_arrival() {
  {
    echo $header
    rows 'purchase,&,1,1,40.00' 1 5
    echo fraud,5,,,
    rows 'purchase,&,1,2,9999999999.99' 200005 -1 6
  } > events.csv
  expect_exit 0 "$PROGRAM" compare events.csv --tally
  expect_line out \
    '^now approved: 0 fraud (0\.00), 0 genuine (0\.00), 200,000 open (1999999999998000\.00)$'
  sed -n 's/^open  *#\([0-9]*\) .*: now approved$/\1/p' out > listed-ids
  seq 200005 -1 6 > arrived-ids
  expect_same_files arrived-ids listed-ids
}

# Purchase n is made on number n, which is then reissued as n + 1. After a late report, the last
# number has the profiles and the summary of a card that was never reissued.
many_reissues_change_no_answer() {
  { long_history; echo fraud,1,,,; } > never-reissued.csv
  awk -F, -v OFS=, '
    $1 == "purchase" { $3 = $2; print; print "reissue", $2, $2 + 1, "", ""; next }
    { print }
  ' never-reissued.csv > reissued.csv

  expect_exit 0 "$PROGRAM" compare never-reissued.csv --profiles
  mv out expected
  expect_exit 0 "$PROGRAM" compare reissued.csv --profiles
  expect_line_count out '^reissue ' 100000
  grep -v '^reissue ' out | sed 's/^card 100001,/card 1,/' > renumbered
  expect_same_files expected renumbered
}

# A ruling that neither learns nor unlearns its purchase is quick, however long the history. This
# check and the next take a few seconds, and would take hours if each ruling rebuilt the profile.
confirming_every_purchase_is_quick() {
  { long_history; rows 'genuine,&,,,' 1 100000; } > events.csv
  expect_exit 0 timeout 120 "$PROGRAM" compare events.csv --profiles
  expect_line out '^100,000 purchases, 0 confirmed as fraud, 100,000 as genuine\.$'
  expect_same_profiles
}

ruling_on_declined_purchases_is_quick() {
  {
    echo $header
    rows 'purchase,&,1,1,40.00' 1 5
    rows 'purchase,&,1,2,5000.00' 6 100005
    rows 'fraud,&,,,' 6 100005
    rows 'genuine,&,,,' 6 100005
  } > events.csv
  expect_exit 0 timeout 120 "$PROGRAM" compare events.csv
  expect_line_count out ', so its report is withdrawn$' 100000
}

for check in \
  many_cards_are_compared \
  a_late_report_is_acted_on \
  a_late_withdrawal_restores_the_profile \
  ties_are_tallied_in_order_of_arrival \
  many_reissues_change_no_answer \
  confirming_every_purchase_is_quick \
  ruling_on_declined_purchases_is_quick
do
  "$check"
done
