#!/bin/sh
# Runs the built program on far more paid repairs and unpaid repair debts than any real house has.
# It would take minutes if each event went through the whole deposit for each debt.
set -eu

# Bob stays, while 2,000 tenants of the other room each leave a mark. It has 0.10 held back, and Bob
# pays 1.00 to mend it once they've sold the rest. Then every second one of them pays him back.
awk 'BEGIN {
  print "{\"start\": {\"date\": \"2000-01-01\","
  print "\"rooms\": [{\"room\": \"a\", \"rent\": 900}, {\"room\": \"b\", \"rent\": 900}],"
  print "\"contributions\": [{\"tenant\": \"Bob\", \"room\": \"b\", \"amount\": 1000},"
  print "{\"tenant\": \"t0\", \"room\": \"a\", \"amount\": 1000}]}, \"events\": ["
  for (i = 1; i <= 2000; i++) {
    printf "{\"date\": \"%d-01-01\", \"type\": \"handover\", \"leaving\": \"t%d\", \"arriving\": \"t%d\",", 2000 + i, i - 1, i
    printf " \"damage\": [{\"id\": \"mark%d\", \"room\": \"a\", \"estimate\": 0.10}]},\n", i
    printf "{\"date\": \"%d-01-01\", \"type\": \"buyout\", \"buyer\": \"t%d\", \"seller\": \"t%d\",", 2000 + i, i, i - 1
    printf " \"amount\": %.2f},\n", 1000 - i / 10
  }
  for (i = 1; i <= 2000; i++) {
    printf "{\"date\": \"4000-02-01\", \"type\": \"repair\", \"of\": \"mark%d\", \"cost\": 1, \"paid_by\": \"Bob\"},\n", i
  }
  for (i = 0; i < 2000; i += 2) {
    printf "{\"date\": \"4000-03-01\", \"type\": \"payback\", \"from\": \"t%d\", \"to\": \"Bob\", \"amount\": 0.90},\n", i
  }
  print "{\"date\": \"4001-01-01\", \"type\": \"end\"}]}"
}' > history.json

timeout 30 "$PROGRAM" report history.json > out
grep -Eq '^Bob +1200\.00 +0\.00 +1200\.00$' out
test "$(grep -Ec '^mark[0-9]+ +Bob +1\.00 +t[0-9]+ 1\.00$' out)" = 2000
seq 1 2 1999 | sed 's/.*/t& owes Bob 0.90 for repairs/' > expected
grep ' owes ' out | cmp - expected

timeout 30 "$PROGRAM" quote history.json --on 4000-06-01 --leaving t2000 --arriving last > out
grep -qx 'last owes Bob 200.00' out
grep -qx 'last owes t2000 800.00' out
