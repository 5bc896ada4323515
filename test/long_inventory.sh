#!/bin/sh
# Runs the built program on a leaver with far more open items of damage than any real inventory has.
set -eu

# Ann's check-out inventory is entered after her handover, and then each item is repaired.
awk 'BEGIN {
  print "{\"start\": {\"date\": \"2026-01-01\", \"rooms\": [{\"room\": \"a\", \"rent\": 900}],"
  print "\"contributions\": [{\"tenant\": \"Ann\", \"room\": \"a\", \"amount\": 1000}]}, \"events\": ["
  print "{\"date\": \"2026-02-01\", \"type\": \"handover\", \"leaving\": \"Ann\", \"arriving\": \"Dev\"},"
  print "{\"date\": \"2026-02-01\", \"type\": \"inspection\", \"damage\": ["
  for (i = 1; i <= 1500; i++) printf "%s{\"id\": \"mark%d\", \"estimate\": 0.50}\n", (i > 1 ? "," : ""), i
  print "]}"
  for (i = 1; i <= 1500; i++) printf ",{\"date\": \"2026-03-01\", \"type\": \"repair\", \"of\": \"mark%d\"}\n", i
  print "]}"
}' > history.json

timeout 30 "$PROGRAM" report history.json > out
grep -qx 'Dev owes Ann 1000.00' out
