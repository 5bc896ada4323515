# Reviews

## 2027-01-07, after house bills (de6f6ca)

One bug, and four cases for the owner to decide.

### What was tried
- 3,000 random histories (87,589 events of every kind) through the built command, beside a model written
  for this review. Shares, holdbacks, paid repairs and repair debts matched after each event, and so did
  what each person is left with at the end. Each quote's price matched its handover once recorded.
  The model doesn't follow which room's part money is in, or who covers for whom.
- Bad JSON: cut short, doubled, deeply nested, not UTF-8, and with misspelled, repeated or null fields.
  Fractions of a penny, the largest amounts, impossible dates, control characters in names, a folder as
  the file, a full disk, and the output piped back in. Each was answered or refused rightly, with no panic.
- README.md's library example, and a caller whose house bill is refused, recorded and then repeated.
- Ten years of 200 handovers in 20 rooms, each with a house bill, take 0.6 s. With no buyout paid and a
  rent change after each handover, 200 in 50 rooms take 10 s, and 2,000 in 8 rooms take 40 s. No real
  house has such a history, so that isn't counted as a bug.

### Bug: older damage lowers a newcomer's refund, once it's repaired or accepted
`tmp/main report` on this history, in which Cat damages the floor three months before Dev arrives:

```json
{"start": {"date": "2025-09-01",
  "rooms": [{"room": "attic", "rent": 600}, {"room": "box", "rent": 400}, {"room": "garden", "rent": 500}],
  "contributions": [{"tenant": "Ann", "room": "attic", "amount": 600},
    {"tenant": "Bob", "room": "box", "amount": 400}, {"tenant": "Cat", "room": "garden", "amount": 500}]},
 "events": [
  {"date": "2025-10-01", "type": "inspection", "damage": [{"id": "floor", "room": "garden", "estimate": 500}]},
  {"date": "2026-01-01", "type": "handover", "leaving": "Ann", "arriving": "Dev"},
  {"date": "2026-01-01", "type": "buyout", "buyer": "Dev", "seller": "Ann", "amount": 600},
  {"date": "2026-06-01", "type": "handover", "leaving": "Cat", "arriving": "Eve",
   "damage": [{"id": "door", "room": "garden", "estimate": 300}]},
  {"date": "2026-06-05", "type": "repair", "of": "floor", "cost": 500, "paid_by": "Bob"},
  {"date": "2026-12-31", "type": "end", "deductions": [{"of": "door", "amount": 300}]}]}
```

**The right answer:** Dev's refund is 600.00. README.md says "Older damage never lowers a newcomer's
refund, even indirectly", and NOTES.md says that old damage can't reach a newcomer by using up a
housemate's share. The program does give 600.00 if the floor was never damaged, and also if the repair
is left out and the end deducts 500.00 for the floor.

**What it did:** Dev's refund is 480.00, with `Cat owes Dev 120.00`. It's 420.00, with
`Cat owes Dev 180.00`, if there's no repair, Eve accepts the floor, and the end deducts for both items.

The money still adds up, but Dev has to chase someone who has left. The ticket on paid repairs asked for
a holdback to pay its repair, so the owner may prefer to narrow the promise.

### For the owner to decide
NOTES.md gives each of these, and each was seen. Ann, Bob and Cat start as above.

1. **A house bill can fall on one blameless person** (the open question in NOTES.md). Ann cracks the hob,
   Dev and Eve replace Ann and Bob, and Dev pays 90.00 as a house bill. Cat bears all 90.00, where the
   ticket's words give 30.00 each. If Cat has been replaced too, the bill is refused.
2. **A newcomer can profit from a house bill, at the leaver's cost.** Dev replaces Ann and accepts her hob,
   for 90.00 off the price. Cat then pays 90.00 as a house bill, and Bob, Cat and Dev bear 30.00 each.
   Ann is still 90.00 down, and Dev is 60.00 up. Had he not accepted it, she'd have lost nothing.
3. **Damage on the day of a handover can't be put on the newcomer.** Dev marks the attic as he moves in.
   With `"caused_by": ["Dev"]` it's refused, as "Dev didn't live here". Without that, its whole estimate
   is held back from Ann, with no warning. Dating it a day later puts it on Dev.
4. **A leaver's damage falls on the newcomer if it's noted late without `happened`.** An inspection of
   the attic four days after the handover charges Dev and holds nothing back from Ann. README.md warns of
   this, but the report doesn't. Likewise, a second Ann silently gets the first one's share and damage.

## 2027-01-07, a second look (b996bca)

No separate bug, but the one above is wider than README.md says. Five more cases for the owner to decide.

### What was tried
This looked at what the last review's model left out: the rooms' parts, and who covers for whom.
- 1,500 random histories (39,496 events) through the built command. Paying a listed debt cleared just
  that debt. With nothing held back, paying them all would leave each tenant with their room's part.
  Each of 6,849 printed quotes foretold all the debts in the next report, and `--on` matched the history
  cut short.
- Their settlements, beside a model of who covers for whom, which began from the printed shares and
  charges. Two differed by a penny, in a tie where the program counts a former tenant from their return.
- The same facts recorded in two ways: damage noted by an inspection first, a rent change followed by an
  empty one, a buyout in two payments, and a handover as a move out, a move in and acceptances. Eight
  reports differed, and none in what anyone is worth. In four, a buyout that waived the holdback bought
  in other rooms. In four, a leaver's share paid a returning tenant's repair debt ahead of another's.
- Stray fields on eight types of event, other ways to write amounts and dates, a byte order mark, wide
  characters, odd ids in `--accept`, and a gap covered from deposits of up to 17 digits. All were
  answered or refused rightly. A quote that accepts 1,500 items takes 0.3 s, and 5,000 take 4 s.

### Bug: older damage lowers a newcomer's refund by its holdback alone
README.md says "Older damage never lowers a newcomer's refund, even indirectly", and warns only of
damage that "had a paid repair or was accepted". Here the floor is never repaired, accepted or deducted
for. Run `tmp/main report` on:

```json
{"start": {"date": "2025-09-01",
  "rooms": [{"room": "attic", "rent": 600}, {"room": "box", "rent": 400}, {"room": "garden", "rent": 500}],
  "contributions": [{"tenant": "Ann", "room": "attic", "amount": 600},
    {"tenant": "Bob", "room": "box", "amount": 400}, {"tenant": "Cat", "room": "garden", "amount": 500}]},
 "events": [
  {"date": "2025-10-01", "type": "inspection", "damage": [{"id": "floor", "room": "garden", "estimate": 500}]},
  {"date": "2026-01-01", "type": "handover", "leaving": "Ann", "arriving": "Dev"},
  {"date": "2026-01-01", "type": "buyout", "buyer": "Dev", "seller": "Ann", "amount": 600},
  {"date": "2026-03-01", "type": "repair", "of": "hob", "cost": 300, "paid_by": "Bob",
   "damage": [{"id": "hob", "caused_by": ["Cat"], "estimate": 300}]},
  {"date": "2026-06-01", "type": "handover", "leaving": "Cat", "arriving": "Eve"},
  {"date": "2026-12-31", "type": "end", "damage": [{"id": "wall", "room": "box", "estimate": 700}],
   "deductions": [{"of": "wall", "amount": 700}]}]}
```

**The right answer:** by that promise, Dev's refund is 600.00, as it is when the first event is left out.

**What it did:** Dev's refund is 300.00, with `Bob owes Dev 300.00`. Cat is refunded all of her 500.00.

It needs no repair at all. Leave out the hob, and put the wall in the garden room at 300.00, so that
it's Eve's. Dev gets 420.00. With no floor, Eve pays Cat 500.00 on arrival, and Dev gets 600.00.

The money still adds up, and each step follows NOTES.md. So if the owner narrows the promise, an
exception for repaired and accepted damage won't be enough.

### For the owner to decide
Each of these follows NOTES.md, and each was seen. Ann, Bob and Cat start as above.

1. **The last one out bears the whole check-out.** Ann and Bob move out the day before the end, which
   notes and deducts 300.00 for cleaning and 200.00 for Ann's rug, without `happened`. Cat loses all
   her 500.00, and the other two are refunded in full. README.md warns about rooms, but not shared areas.
2. **A leaver is refunded while she owes for a repair.** Ann leaves with 90.00 held for a hob and 200.00
   for a rug, and sells the rest. Cat pays 250.00 to mend the hob, and the end deducts nothing. Ann gets
   200.00 back, and Cat has to chase her for 160.00.
3. **A newcomer can accept damage for nothing, and still pay the full price.** Cat's floor takes her whole
   500.00, so Eve gets 0.00 for accepting a door of 300.00, as the quote shows. The floor is then
   repaired at no cost, and Eve owes Cat 500.00. Had she accepted it after that, she'd owe 200.00.
4. **A spare room can strand a share.** Ann moves to a den that started empty, and then hands over to
   Dev. The quote gives her share as 600.00 and says only `Dev owes nothing`. She waits for the attic's
   next tenant, and Dev lives there with no share.
5. **Debts in a ring aren't offset.** The rents of attic, box and garden go to 700, 300 and 500, then to
   600, 300 and 600, and then back. Shares and rents are as they began, yet Ann owes Bob, Bob owes Cat
   and Cat owes Ann 100.00 each. A quote then has Dev pay Ann 500.00 and Bob 100.00 for Ann's room.
