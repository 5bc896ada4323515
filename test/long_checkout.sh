#!/bin/sh
# Runs the built program on a check-out list of one date that's far longer than any real one.
set -eu

items=50000

# Each item is in Bob's room and is approved at 1.00. The deductions are listed backward.
{
  echo '{"start": {"date": "2026-01-01",'
  echo '"rooms": [{"room": "a", "rent": 900}, {"room": "b", "rent": 900}],'
  echo '"contributions": [{"tenant": "Ann", "room": "a", "amount": 20000},'
  echo '{"tenant": "Bob", "room": "b", "amount": 10000}]},'
  echo '"events": [{"date": "2026-08-31", "type": "end", "damage": ['
  seq $items | sed 's/.*/{"id": "mark&", "room": "b", "estimate": 1}/' | paste -sd, -
  echo '], "deductions": ['
  seq $items -1 1 | sed 's/.*/{"of": "mark&", "amount": 1}/' | paste -sd, -
  echo ']}]}'
} > history.json

timeout 30 "$PROGRAM" report history.json > out
grep -qx 'Bob owes Ann 20000.00' out

# They're listed as they were noted, and those noted last are owed to the landlord.
seq $items | sed 's/^/mark/' > expected
awk '$1 ~ /^mark/ { print $1 }' out | cmp - expected
seq 30001 $items | sed 's/^/Bob owes the landlord 1.00 for mark/' > expected
grep '^Bob owes the landlord' out | cmp - expected
