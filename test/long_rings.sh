#!/bin/sh
# Runs the built program on far longer rings of debts, and far more of them, than any real house has.
set -eu

# Each of 500 tenants moves into the next room down, and owes whoever had it. t1 waits in the spare
# room, and closes the ring on the next day. Then the rents change 20 times, and then back.
awk 'function rents(round) {
  for (i = 1; i <= 500; i++) {
    printf "{\"room\": \"r%d\", \"rent\": %d},\n", i, 900 + (round * i * i) % 499
  }
  printf "{\"room\": \"spare\", \"rent\": 0}]"
}
function swap(day, tenant, room) {
  printf "{\"date\": \"2001-01-0%d\", \"type\": \"room_swap\", \"tenant\": \"t%d\",", day, tenant
  printf " \"room\": \"%s\"},\n", room
}
BEGIN {
  printf "{\"start\": {\"date\": \"2000-01-01\", \"rooms\": ["
  rents(0)
  printf ", \"contributions\": ["
  for (i = 1; i <= 500; i++) {
    printf "%s\n{\"tenant\": \"t%d\", \"room\": \"r%d\", \"amount\": 1000}", (i > 1 ? "," : ""), i, i
  }
  print "]}, \"events\": ["
  swap(1, 1, "spare")
  for (i = 2; i <= 500; i++) swap(1, i, "r" (i - 1))
  swap(2, 1, "r500")
  for (round = 20; round >= 0; round--) {
    printf "{\"date\": \"2002-01-01\", \"type\": \"rent_change\", \"rents\": ["
    rents(round)
    print (round > 0 ? "}," : "}]}")
  }
}' > history.json

# Usage: check DAY DEBTS
check() {
  timeout 30 "$PROGRAM" report history.json --on "$1" > out
  test "$(grep -Ec '^t[0-9]+ +[a-z0-9]+ +1000\.00 +0\.00$' out)" = 500
  test "$(grep -c ' owe' out)" = "$2"
}

check 2001-01-01 500
check 2001-01-02 0
check 2002-01-01 0
