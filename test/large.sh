#!/bin/sh
# Runs large inputs through the built program, $PROGRAM. It runs in an empty folder.
set -eu

"$PROGRAM" invent --cards 1000 --purchases 500000 > events.csv
"$PROGRAM" compare events.csv > out
grep -q '^500,000 purchases' out
grep -q '^changed ' out

# However late a report is, it's acted on: here, the first of one card's 100,000 purchases.
"$PROGRAM" invent --cards 1 --purchases 100000 | grep -v '^fraud' > late.csv
echo fraud,1,,, >> late.csv
"$PROGRAM" compare late.csv > out
grep -q '^fraud    #1 ' out
grep -q '^Old and new agreed on the 100,000 ' out
