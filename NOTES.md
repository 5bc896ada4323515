# Notes

## Rules that must always hold
1. Our shares always add up to the protected deposit, to the penny.
2. I never pay for damage from before I arrived, unless I expressly accepted it.
3. Once I've been paid for my share, I never get it again, from a buyer or from the deposit.
4. At the end, every penny of the deposit goes to a tenant or to the landlord, and the landlord is
   due exactly what was approved.
5. After I leave, I'm never charged for damage that happens while I'm gone, and none of my share is
   kept for it, unless I come back and accept it. Whatever is approved for it, I'm left with the
   same: my refund, plus what housemates owe me, less what I owe. The refund itself is the same too,
   unless I cover for a housemate.
6. An event that's refused changes nothing, and every event after the end is refused.
7. In the final settlement, the ids of the damage and the order in which deductions are listed never
   change a refund or an amount owed.
8. None of my share covers for a housemate until my own parts of all that date's damage are paid.
9. A quote shows every debt in another room's part that its handover would change. It accounts for
   every penny of the leaver's share, which is owed to them, comes off the price or pays their repair
   debts.
10. A paid repair costs me exactly my own part of it, counting my share, my cash and repair debts
    together. If I paid the bill, I'm due the rest of it once, and never twice.
11. Nobody who has left has anything for sale while they owe a present tenant for repairs.
12. Once I've left, my share is held back for my newest damage first, by when it happened, and for one
    date's in the order noted. Nothing is held back for older damage while my part of newer damage
    isn't fully held back. So newer damage that's noted later takes my free money, and then what's held
    for my oldest. That money is then the newer item's holdback, even for a repair in the same event,
    and one item's holdback is never taken for the repair of another.
13. The parts of a house bill add up to its cost, and no two of them differ by more than a penny. Once
    I've left, no part of a later one falls on me, unless I live here again by then.
14. No ring of debts for rooms is ever left, and offsetting one changes no share and no room's part.

## Other rules

### People and rooms
- A room has one tenant, so a couple lists theirs as two. Rooms are all listed at the start.
- The last tenant can't move out, except by a handover or the end. A former tenant can move back in.
- Only someone who lives in the house can buy, top up, accept damage or pay for a repair, so a payment
  made before moving in is recorded after the handover.
- Names and ids are compared exactly, so "ann" isn't "Ann". A newcomer with a former tenant's name is
  taken for that person, with their share and their damage, so give namesakes different names.
- The name of a tenant or a room, or the id of some damage, can't be empty, though " " is allowed. An
  empty one in a quote's options is a refusal too, with exit 1.

### Rooms' parts and buyouts
- A room's part of the deposit starts as its first occupant's contribution, and stays with the room in
  a swap. It's divided afresh in proportion to rent at each rent change, even one that only tops up, so
  a house that paid in equally then has debts. A room that starts empty has no part until then, so its
  first tenant owes nothing.
- A rent change never moves or repays held-back money, so a room's part may stay above its rent's share.
  The rooms that are listed last are then left below theirs.
- A buyout that's unpaid passes to the room's next tenant. At the end it lapses, and the seller is
  refunded from the deposit.
- A buyout's amount is the share that's bought. If the two agree on another price, that's their affair.
- A buyout clears the buyer's own debt first. Any more pays on behalf of other rooms, in order of name,
  whose occupants then owe the buyer. One for more than the seller has for sale is refused, and nobody
  can sell the money in their own room's part.
- After each event, two housemates' debts to each other for rooms are offset, and then any longer ring,
  by its smallest debt. Where those overlap, start from the first housemate's debt in the report's order
  that leads to a ring, and go on by each person's first such debt. The ring that closes goes first.

### Damage and holdbacks
- Those who are answerable for damage bear it equally, whatever their rents. Odd pennies, of a house
  bill too, fall on those who arrived first, and someone who has moved back in counts from their return.
- Damage belongs to those who lived there as its day began, so the day of a swap is the old occupant's.
- Accepted damage doesn't pass to the next newcomer. Repaired damage can't be accepted or deducted for.
- No more is held back than the leaver has left to sell, and someone who accepts damage gets only what
  was, or would have been, held back for it.
- A holdback comes off the price of the room that the leaver left, before anything else they're owed.
  The rest comes off what other rooms owe them, in order of the rooms' names, and a quote still calls
  it off the price. If the newcomer accepts that damage, those rooms' occupants owe it to the newcomer.
- A seller whose holdback is bought by a waiver stays answerable. Someone who moves back in keeps their
  holdbacks, but no more is held back, and noting newer damage moves none of them. A waiver, or leaving
  again, sets what's held back against their damage from either stay, in the order of rule 12.

### Repairs
- A repair gives both its `cost`, which may be 0.00, and who it was `paid_by`, or neither. Unless it's
  a house bill, the cost is divided as a deduction would be, whatever the estimate was.
- A house bill is divided equally among those who live in the house when it's recorded, and who lived
  there when the damage happened or have ever accepted part of it. Each bears one part, however many
  they were answerable for. If that leaves nobody, it's refused. One with no `cost` is told that it
  needs one.
- What's held back from a leaver for a house bill's damage is freed, as by a repair with no cost. Money
  that has already gone to someone for accepting that damage stays theirs.
- The payer bears their own part, if they have one, and paying isn't accepting the damage. Anyone
  else's is paid first from what's held back from them for that damage, even if they've moved back in.
  Any more is freed, and the rest is a repair debt to the payer.
- Repair debts are between people, and don't go with a room. Two people have one balance, so their
  repair debts to each other are offset, but never in a longer ring, against a debt for a room or
  against a holdback.
- After every event, anyone who has left pays their repair debts to present tenants from what they have
  for sale once their holdbacks are covered. People are paid in the order that the report lists them.
  Any other repair debt waits for a `payback`. The end leaves repair debts standing, and takes nothing
  from a refund for them.
- A share that pays for a repair is as if its new owner had bought it, and stays in its room's part.
  It's taken from the new owner's own room's part first, and then from the others in order of name.
- A `payback` changes no share, and either person may have left. It's refused if it names an unknown
  person or the same one twice, or is for more than is owed, and then the refusal says how much that is.

### The end
- A holdback isn't a cap, and by the end it's just part of its owner's share. The approved deduction is
  divided, whatever the estimate was, and the deductions may exceed the deposit.
- Deductions are paid newest date first, and one date's are paid together. First everyone pays their own
  parts, as far as their share goes. Then each person's whole gap is covered as one sum, in order of
  first arrival, as the report lists the tenants.
- A gap is covered by those who lived there when the damage happened, in proportion to what they have
  left. That includes a leaver who passed the damage on. So later damage that uses up a housemate's
  share may lower a leaver's refund, and the housemate then owes them the difference.
- Money, their own or a housemate's, goes to a person's damage of one date in the order it was noted,
  so what they owe the landlord is for the damage noted last. That's one line for each person and item.

### Reports and quotes
- Open damage is listed in the order noted, paid repairs in the order recorded, and a house bill's parts
  in the order that odd pennies fall.
- Deductions are listed newest date first, and then in the order noted, paid or not. What's owed for
  them is listed by date, newest first, and then in the order that the gaps were taken.
- Repair debts are listed by debtor and then by the person owed, both in the order of the tenants. A
  report leaves out those that are cleared.
- A quote starts with the leaver's share before the handover, so before it pays any repair debt.
- With `--on`, later events aren't replayed, so they get the history refused only if they can't be
  read, have an empty name or id, or are out of date order.
