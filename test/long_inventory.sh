#!/bin/sh
# Runs the built program on a leaver with far more open items of damage than any real inventory has,
# and then repeats one kind of event as many times. Each run takes a second or two, and would take
# minutes if an event went through all of the leaver's money for each item.
set -eu

items=1500
happened=2026-02-01

# Usage: check SHARE EXPECTED EVENT...
# Ann hands over to Dev with that share, and items of 1.00. The events follow once for each item,
# whose number replaces #. EXPECTED is Ann's share then, and how much of it is held back.
check() {
  share=$1 expected=$2
  shift 2
  {
    echo '{"start": {"date": "2026-01-01",'
    echo '"rooms": [{"room": "a", "rent": 900}, {"room": "b", "rent": 900}, {"room": "c", "rent": 0}],'
    echo '"contributions": [{"tenant": "Ann", "room": "a", "amount": '"$share"'},'
    echo '{"tenant": "Bob", "room": "b", "amount": 1000}]}, "events": ['
    echo '{"date": "2026-02-01", "type": "handover", "leaving": "Ann", "arriving": "Dev", "damage": ['
    mark='{"id": "mark&", "room": "a", "estimate": 1, "happened": "'"$happened"'"}'
    seq $items | sed "s/.*/$mark/" | paste -sd, -
    echo ']}'
    events=$(printf ',{"date": "2026-02-01", %s}' "$@" | tr '#' '&')
    seq $items | sed "s/.*/$events/"
    echo ']}'
  } > history.json

  echo "with a share of $share: $*"
  timeout 30 "$PROGRAM" report history.json > out
  test "$(awk '$1 == "Ann" && $2 == "(left)" { print $3, $4 }' out)" = "$expected"
}

found_late='"type": "inspection", "damage": [{"id": "late#", "room": "a", "estimate": 1}]'
repair='"type": "repair", "of": "mark#"'
accept='"type": "acceptance", "tenant": "Bob", "from": "Ann", "of": "mark#"'
buy='"type": "buyout", "buyer": "Dev", "seller": "Ann", "amount": 0.40'
move_in='"type": "move_in", "tenant": "Ann", "room": "c"'
move_out='"type": "move_out", "tenant": "Ann"'

# Ann's share covers every item.
check 4000 '4000.00 3000.00' "$found_late"
check 4000 '4000.00 0.00' "$repair"
check 4000 '2500.00 0.00' "$accept"
check 4000 '3400.00 1500.00' "$buy"
check 4000 '4000.00 1500.00' "$move_in" "$move_out"
check 4000 '4000.00 1500.00' '"type": "handover", "leaving": "Dev", "arriving": "Ann"' \
  '"type": "handover", "leaving": "Ann", "arriving": "Dev"'
check 4000 '4000.00 1500.00' '"type": "room_swap", "tenant": "Bob", "room": "a"' \
  '"type": "rent_change", "rents": [{"room": "a", "rent": #}]'

# It covers only some.
check 1000 '1000.00 1000.00' "$found_late"
check 1000 '1000.00 0.00' "$repair"
check 1000 '400.00 400.00' "$buy"', "waives_holdback": true'
check 1000 '1000.00 1000.00' "$move_in" "$move_out"

# The items are older, so each one that's found late takes the money of one of them.
happened=2026-01-15
check 1000 '1000.00 1000.00' "$found_late"
check 1000 '0.00 0.00' "$found_late" '"type": "acceptance", "tenant": "Bob", "from": "Ann", "of": "late#"'
