# Notes

## Open questions about the spec
1. After a waiver, should what's still held back from someone who has moved back in cover damage from
   their new stay? For now it does, since the newest damage is covered first and no more is held back in
   all. The other reading keeps it for the damage that it was held for, as when there's no waiver.

## Rules that must always hold
1. Our shares always add up to the protected deposit, to the penny.
2. I never pay for damage from before I arrived, unless I expressly accepted it.
3. Once I've been paid for my share, I never get it again, from a buyer or from the deposit.
4. At the end, every penny of the deposit goes to a tenant or to the landlord, and the landlord is
   due exactly what was approved.
5. After I leave, I'm never charged for damage that happens while I'm gone, and none of my share is
   kept for it, unless I come back and accept it. Whatever is approved for it, I'm left with the
   same: my refund, plus what housemates owe me, less what I owe. The refund itself is the same too,
   unless I cover for a housemate.
6. An event that's refused changes nothing.
7. In the final settlement, the ids of the damage and the order in which deductions are listed never
   change a refund or an amount owed.
8. None of my share covers for a housemate until my own parts of all that date's damage are paid.
9. A quote shows every debt in another room's part that its handover would change.
10. A paid repair costs me exactly my own part of it, counting my share, my cash and repair debts
    together. If I paid the bill, I'm due the rest of it once, and never twice.
11. Nobody who has left has anything for sale while they owe a present tenant for repairs.
12. Money that's held back for one item is never taken for the repair of another. But if my newer
    damage is noted after I've left, and I have nothing free, money moves to it from my older damage.
    From then on it's that item's holdback, even for a repair in the same event.
13. The parts of a house bill add up to its cost, and no two of them differ by more than a penny.
14. Once I've left, no part of a later house bill falls on me, unless I live here again by then.
15. Nothing can be recorded after the end, not even a `payback`, since the final report is the record
    of how things stood that day.
16. Once I've left, nothing is held back from me for older damage while my part of newer damage isn't
    fully held back.
17. A quote accounts for every penny of the leaver's share: it's owed to them, comes off the price, or
    pays their repair debts.
18. No ring of debts for rooms is ever left, and offsetting one changes no share and no room's part.

## Other rules
- Damage falls on those whom its note names, or else on the room's occupant, or else on everyone in
  the house. That last case covers shared areas and empty rooms. They bear it equally, whatever their
  rents, and odd pennies fall on those who arrived first.
- Damage that's noted in an empty room falls on the rest of the house, and nothing is held back from
  its last occupant, unless the note says that it `happened` by the day they left.
- Damage belongs to those who lived there as its day began, so the day of a handover or a swap is the
  old occupant's. It's dated on the day it's noted unless `happened` is earlier.
- A holdback isn't a cap: the approved deduction is divided, whatever the estimate was.
- No more is held back than the leaver has left to sell. The newest damage is covered first, by when it
  happened, and one date's in the order noted. Money that moves to newer damage comes from the oldest.
  A newcomer who accepts damage gets only what would have been held back for it.
- The tables of damage in a report and a quote are in the order noted, whichever is covered first.
- A holdback comes off the price of the room that the leaver left, before anything else they're owed.
  The rest comes off what other rooms owe them, in order of the rooms' names, and a quote still calls
  it off the price. If the newcomer accepts that damage, those rooms' occupants owe it to the newcomer.
- A share changes hands when it's paid for or pays for a repair, and not just by a handover. A buyout
  that's still unpaid at the end lapses, and the seller is refunded from the deposit.
- Accepted damage doesn't pass to the next newcomer, but an unpaid buyout does, along with the room.
- Only someone who lives in the house can buy, top up or accept, so a payment made before moving in is
  recorded after the handover. Nobody can sell the money in their own room's part.
- A buyout's amount is the share that's bought. If the two agree on another price, that's their affair.
- A buyout clears the buyer's own debt first. Any more pays on behalf of another room, whose occupant
  then owes the buyer. Rooms go in order of name. One for more than the seller has for sale is refused.
- With `waives_holdback`, a buyout can buy held-back money too. The seller stays answerable, and
  what's still held back covers the newest damage first.
- After each event, two housemates' debts to each other for rooms are offset, and then any longer ring,
  by its smallest debt. Where those overlap, start from the first housemate's debt in the report's order
  that leads to a ring, and go on by each person's first such debt. The ring that closes goes first.
- A room's part of the deposit starts as its first occupant's contribution, and stays with the room in
  a swap. It's divided afresh in proportion to rent at each rent change, even one that only tops up, so
  a house that paid in equally then has debts. A room that starts empty has no part until then, so its
  first tenant owes nothing.
- A rent change never moves or repays held-back money, so a room's part may stay above its rent's share.
  The rooms that are listed last are then left below theirs.
- Deductions are paid newest date first, so what the end deducts for damage from before I arrived never
  lowers my refund, unless I accepted it. By then a holdback is just part of its owner's share. They may
  exceed the deposit.
- Older damage can still change my housemates' shares before the end, so I may cover more for one of
  them, who then owes it to me.
- One date's deductions are paid together. First everyone pays their own parts, as far as their share
  goes. Then each person's whole gap is covered as one sum by those who lived there, in proportion to
  what they have left. Gaps are taken in order of first arrival, as the report lists the tenants.
- Only those who lived there when the damage happened cover a gap, and the person who fell short owes
  it back to them. That includes a leaver who passed the damage on. What they can't cover isn't taken
  from the deposit, and is owed straight to the landlord.
- Later damage may lower a leaver's refund, if they're owed the difference. It can use up a housemate's
  share, and the leaver then helps to cover that housemate's part of damage from the leaver's own stay.
- Money, their own or a housemate's, goes to a person's damage of one date in the order it was noted,
  so what they owe the landlord is for the damage noted last. That's one line for each person and item.
- The report lists deductions newest date first, and then in the order noted, paid or not. It lists
  what's owed by date, newest first, and then in the order that the gaps were taken.
- Repaired damage can't be deducted for or accepted.
- A repair gives both its `cost` and who it was `paid_by`, or neither. The payer has to live in the
  house. Unless it's a house bill, the cost is divided as a deduction would be, whatever the estimate
  was. It may be 0.00.
- A repair with `house_bill` needs a `cost`, and is refused in those words without one. It's divided
  equally among those who live in the house when it's recorded, and who lived there when the damage
  happened or have ever accepted part of it. Each bears one part, however many they were answerable for.
  If that leaves nobody, the house bill is refused.
- A house bill's odd pennies fall on those who arrived first, and its parts are listed in that order.
  As for a shared area, someone who has moved back in counts from their return.
- A payer who bears no part of a house bill is owed all of it. Paying isn't accepting the damage.
- What's held back from a leaver for a house bill's damage is freed, as by a repair with no cost. Money
  that has already gone to someone for accepting that damage stays theirs.
- The payer bears their own part. Anyone else's is paid first from what's held back from them for that
  damage, even if they've moved back in. Any more is freed, and the rest is a repair debt to the payer.
- Repair debts are between people, and don't go with a room. Two people have one balance, so their
  repair debts to each other are offset, but never in a longer ring, against a debt for a room or
  against a holdback.
- After every event, anyone who has left pays their repair debts to present tenants from what they have
  for sale once their holdbacks are covered. People are paid in the order that the report lists them.
  Any other repair debt waits for a `payback`. Held-back money isn't for sale, though a buyer may still
  waive the holdback.
- A share that pays for a repair is as if its new owner had bought it, and stays in its room's part.
  It's taken from the new owner's own room's part first, and then from the others in order of name.
- A `payback` changes no share, and either person may have left. It's refused if it names an unknown
  person or the same one twice, or is for more than is owed, and then the refusal says how much that is.
- The end leaves repair debts standing, and takes nothing from a refund for them.
- The report lists paid repairs in the order recorded, in its last table. Repair debts follow all other
  debts, by debtor and then by the person owed, both as the tenants are listed. Cleared ones are left out.
- A quote starts with the leaver's share before the handover, so before it pays any repair debt. The
  repair debts that it changes follow its other debts, in the report's order.
- The last tenant can't move out, except by a handover or the end. A former tenant can move back in.
  Their holdbacks stay, but no more is held back until they leave again. Noting newer damage moves none
  of that money, but a waiver or leaving again sets it against their newest damage, from either stay.
- A room has one tenant, so a couple lists theirs as two. Rooms are all listed at the start.
- With `--on`, later events aren't replayed, so they get the history refused only if they can't be
  read or are out of date order.
- Names and ids are compared exactly, so "ann" isn't "Ann". A newcomer with a former tenant's name is
  taken for that person, with their share and their damage, so give namesakes different names.
- The name of a tenant or a room, or the id of some damage, can't be empty, even in an event that
  `--on` leaves out. An empty one in a quote's options is a refusal too, with exit 1. " " isn't empty.
