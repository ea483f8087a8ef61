#!/bin/sh
# Runs large inputs through the built program, $PROGRAM. It runs in an empty folder.
set -eu

"$PROGRAM" invent --cards 1000 --purchases 500000 > events.csv
"$PROGRAM" compare events.csv > out
grep -q '^500,000 purchases' out
grep -q '^changed ' out

# However late a report is, it's acted on: here, the first of one card's 100,000 purchases.
"$PROGRAM" invent --cards 1 --purchases 100000 | grep -v '^fraud' > late.csv
echo fraud,1,,, >> late.csv
"$PROGRAM" compare late.csv > out
grep -q '^fraud    #1 ' out
grep -q '^Old and new agreed on the 100,000 ' out

# It can be withdrawn as late, which leaves the two systems with the same profile again.
echo genuine,1,,, >> late.csv
"$PROGRAM" compare late.csv --profiles > out
grep -q '^genuine  #1 .*, so its report is withdrawn$' out
test "$(sed -n 's/^card 1, old: //p' out)" = "$(sed -n 's/^card 1, new: //p' out)"

# The report puts the card back in its warm-up, so only the new system approves the largest amount.
# The 200,000 changed decisions all tie, and their ids count down.
{
  echo event,id,card,shop,amount
  seq 1 5 | sed 's/.*/purchase,&,1,1,40.00/'
  echo fraud,5,,,
  seq 200005 -1 6 | sed 's/.*/purchase,&,1,2,9999999999.99/'
} > ties.csv
"$PROGRAM" compare ties.csv --tally > out
grep -qxF 'now approved: 0 fraud (0.00), 0 genuine (0.00), 200,000 open (1999999999998000.00)' out
sed -n 's/^open  *#\([0-9]*\) .*: now approved$/\1/p' out > listed
seq 200005 -1 6 | cmp - listed

# The same 100,000 purchases and late report, with a reissue after each purchase. The last number
# ends with the profiles and the summary of the card that was never reissued.
sed '$d' late.csv > kept.csv
awk -F, -v OFS=, '
  $1 == "purchase" { $3 = $2; print; print "reissue", $2, $2 + 1, "", ""; next }
  { print }
' kept.csv > reissued.csv
"$PROGRAM" compare kept.csv --profiles > expected
"$PROGRAM" compare reissued.csv --profiles > out
test "$(grep -c '^reissue ' out)" = 100000
grep -v '^reissue ' out | sed 's/^card 100001,/card 1,/' | cmp - expected

# A ruling that neither learns nor unlearns its purchase is quick, however long the history. Each of
# these runs takes a few seconds, and would take hours if each ruling rebuilt the profile.
sed '$d' kept.csv > confirmed.csv
seq 1 100000 | sed 's/.*/genuine,&,,,/' >> confirmed.csv
timeout 120 "$PROGRAM" compare confirmed.csv --profiles > out
grep -qxF '100,000 purchases, 0 confirmed as fraud, 100,000 as genuine.' out
test "$(sed -n 's/^card 1, old: //p' out)" = "$(sed -n 's/^card 1, new: //p' out)"

{
  echo event,id,card,shop,amount
  seq 1 5 | sed 's/.*/purchase,&,1,1,40.00/'
  seq 6 100005 | sed 's/.*/purchase,&,1,2,5000.00/'
  seq 6 100005 | sed 's/.*/fraud,&,,,/'
  seq 6 100005 | sed 's/.*/genuine,&,,,/'
} > declined.csv
timeout 120 "$PROGRAM" compare declined.csv > out
test "$(grep -c ', so its report is withdrawn$' out)" = 100000
