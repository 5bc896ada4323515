#!/bin/sh
# Runs the built program on a history that's far longer than any real house's.
set -eu

# Each of 2,000 handovers holds back 0.10 for a mark, and the rest of the share is bought.
awk 'BEGIN {
  print "{\"start\": {\"date\": \"2000-01-01\", \"rooms\": [{\"room\": \"a\", \"rent\": 900}],"
  print "\"contributions\": [{\"tenant\": \"t0\", \"room\": \"a\", \"amount\": 1000}]}, \"events\": ["
  for (i = 1; i <= 2000; i++) {
    printf "{\"date\": \"%d-01-01\", \"type\": \"handover\", \"leaving\": \"t%d\", \"arriving\": \"t%d\",", 2000 + i, i - 1, i
    printf " \"damage\": [{\"id\": \"mark%d\", \"room\": \"a\", \"estimate\": 0.10}]},\n", i
    printf "{\"date\": \"%d-01-01\", \"type\": \"buyout\", \"buyer\": \"t%d\", \"seller\": \"t%d\",", 2000 + i, i, i - 1
    printf " \"amount\": %.2f},\n", 1000 - i / 10
  }
  print "{\"date\": \"4001-01-01\", \"type\": \"end\", \"deductions\": [{\"of\": \"mark1\", \"amount\": 5}]}]}"
}' > history.json

"$PROGRAM" report history.json > out
grep -Eq '^t0 +0\.10 +0\.10 +0\.00$' out
grep -Eq '^t1999 +0\.10 +0\.00 +0\.10$' out
grep -Eq '^t2000 +800\.00 +0\.00 +800\.00$' out
grep -qx 't0 owes the landlord 4.90 for mark1' out

"$PROGRAM" quote history.json --on 4000-06-01 --leaving t2000 --arriving last > out
grep -qx 'last owes t2000 800.00' out
grep -qx 'Later events left out: 1, starting 4001-01-01' out
