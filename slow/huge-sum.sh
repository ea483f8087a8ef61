#!/bin/sh
# Tallies more cents than an Int holds, with the built program, $PROGRAM. This takes a few GB.
set -eu

# The report puts the card back in its warm-up, so only the new system approves the largest amount.
{
  echo event,id,card,shop,amount
  seq 1 5 | sed 's/.*/purchase,&,1,1,40.00/'
  echo fraud,5,,,
  seq 6 10000005 | sed 's/.*/purchase,&,1,2,9999999999.99/'
} | "$PROGRAM" compare --tally \
  | grep -xF 'now approved: 0 fraud (0.00), 0 genuine (0.00), 10,000,000 open (99999999999900000.00)'
