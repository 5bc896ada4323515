#!/bin/sh
# Runs the built program on far more house bills, in a far larger house, than any real one.
set -eu

# The last of 101 tenants leaves 1,000 marks, each with 1.00 held back, and is replaced. Then t1 pays
# 100.01 to mend each as a house bill, which spares both the leaver and the newcomer.
awk 'BEGIN {
  printf "{\"start\": {\"date\": \"2000-01-01\", \"rooms\": [{\"room\": \"end\", \"rent\": 900}"
  for (i = 1; i <= 100; i++) printf ",\n{\"room\": \"r%d\", \"rent\": 900}", i
  print "], \"contributions\": ["
  for (i = 1; i <= 100; i++) printf "{\"tenant\": \"t%d\", \"room\": \"r%d\", \"amount\": 1500},\n", i, i
  print "{\"tenant\": \"Ann\", \"room\": \"end\", \"amount\": 1500}]}, \"events\": ["
  printf "{\"date\": \"2001-01-01\", \"type\": \"handover\", \"leaving\": \"Ann\", \"arriving\": \"Dev\", \"damage\": ["
  for (i = 1; i <= 1000; i++) {
    printf "%s\n{\"id\": \"mark%d\", \"room\": \"end\", \"estimate\": 1}", (i > 1 ? "," : ""), i
  }
  printf "]}"
  for (i = 1; i <= 1000; i++) {
    printf ",\n{\"date\": \"2001-02-01\", \"type\": \"repair\", \"of\": \"mark%d\", \"cost\": 100.01,", i
    printf " \"paid_by\": \"t1\", \"house_bill\": true}"
  }
  print "]}"
}' > history.json

timeout 30 "$PROGRAM" report history.json > out
test "$(grep -Ec '^mark[0-9]+ +t1 +100\.01 +t1 1\.01(, t[0-9]+ 1\.00){99}$' out)" = 1000
{ echo 'Dev owes Ann 1500.00'; seq 2 100 | sed 's/.*/t& owes t1 1000.00 for repairs/'; } > expected
grep ' owes ' out | cmp - expected

timeout 30 "$PROGRAM" quote history.json --on 2001-06-01 --leaving t2 --arriving Eve > out
grep -qx 'Eve owes t1 1000.00' out
grep -qx 'Eve owes t2 500.00' out
