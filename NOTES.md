# Notes

## Open questions about the spec
None.

## Rules that must always hold
1. Our shares always add up to the protected deposit, to the penny.
2. I never pay for damage from before I arrived, unless I expressly accepted it.
3. Once I've been paid for my share, I never get it again, from a buyer or from the deposit.
4. At the end, every penny of the deposit goes to a tenant or to the landlord, and the landlord is
   due exactly what was approved.
5. After I leave, I'm never charged for damage that happens while I'm gone, and none of my share is
   kept for it, unless I come back and accept it. Whatever is approved for it, I'm left with the
   same: my refund, plus what housemates owe me, less what I owe. The refund itself is the same too,
   unless I cover for a housemate.
6. An event that's refused changes nothing.
7. In the final settlement, the ids of the damage and the order in which deductions are listed never
   change a refund or an amount owed.
8. None of my share covers for a housemate until my own parts of all that date's damage are paid.
9. A quote shows every debt in another room's part that its handover would change.

## Other rules
- Damage falls on those whom its note names, or else on the room's occupant, or else on everyone in
  the house. That last case covers shared areas and empty rooms. They bear it equally, whatever their
  rents, and odd pennies fall on those who arrived first.
- Damage that's noted in an empty room falls on the rest of the house, and nothing is held back from
  its last occupant, unless the note says that it `happened` by the day they left.
- Damage belongs to those who lived there as its day began, so the day of a handover or a swap is the
  old occupant's. It's dated on the day it's noted unless `happened` is earlier.
- A holdback isn't a cap: the approved deduction is divided, whatever the estimate was.
- No more is held back than the leaver has left to sell, and the damage noted first is covered first.
  A newcomer who accepts damage gets only what would have been held back for it.
- A holdback comes off the price of the room that the leaver left, before anything else they're owed.
  The rest comes off what other rooms owe them, in order of the rooms' names, and a quote still calls
  it off the price. If the newcomer accepts that damage, those rooms' occupants owe it to the newcomer.
- A share changes hands when it's paid for, and not at the handover. A buyout that's still unpaid at
  the end lapses, and the seller is refunded from the deposit.
- Accepted damage doesn't pass to the next newcomer, but an unpaid buyout does, along with the room.
- Only someone who lives in the house can buy, top up or accept, so a payment made before moving in is
  recorded after the handover. Nobody can sell the money in their own room's part.
- A buyout's amount is the share that's bought. If the two agree on another price, that's their affair.
- A buyout clears the buyer's own debt first. Any more pays on behalf of another room, whose occupant
  then owes the buyer. Rooms go in order of name. One for more than the seller has for sale is refused.
- With `waives_holdback`, a buyout can buy held-back money too. The seller stays answerable, and
  what's still held back covers the damage noted first.
- Two housemates' debts to each other are offset.
- A room's part of the deposit starts as its first occupant's contribution, and stays with the room in
  a swap. It's divided afresh in proportion to rent at each rent change, even one that only tops up, so
  a house that paid in equally then has debts. A room that starts empty has no part until then, so its
  first tenant owes nothing.
- A rent change never moves or repays held-back money, so a room's part may stay above its rent's share.
  The rooms that are listed last are then left below theirs.
- Deductions are paid newest date first, so that old damage can't reach a newcomer by using up a
  housemate's share. By then a holdback is just part of its owner's share. They may exceed the deposit.
- One date's deductions are paid together. First everyone pays their own parts, as far as their share
  goes. Then each person's whole gap is covered as one sum by those who lived there, in proportion to
  what they have left. Gaps are taken in order of first arrival, as the report lists the tenants.
- Only those who lived there when the damage happened cover a gap, and the person who fell short owes
  it back to them. That includes a leaver who passed the damage on. What they can't cover isn't taken
  from the deposit, and is owed straight to the landlord.
- Later damage may lower a leaver's refund, if they're owed the difference. It can use up a housemate's
  share, and the leaver then helps to cover that housemate's part of damage from the leaver's own stay.
- Money, their own or a housemate's, goes to a person's damage of one date in the order it was noted,
  so what they owe the landlord is for the damage noted last. That's one line for each person and item.
- The report lists deductions newest date first, and then in the order noted, paid or not. It lists
  what's owed by date, newest first, and then in the order that the gaps were taken.
- Repaired damage can't be deducted for or accepted.
- The last tenant can't move out, except by a handover or the end. A former tenant can move back in.
  Their holdbacks stay, but no more is held back until they leave again.
- A room has one tenant, so a couple lists theirs as two. Rooms are all listed at the start.
- With `--on`, later events aren't replayed, so they get the history refused only if they can't be
  read or are out of date order.
- Names and ids are compared exactly, so "ann" isn't "Ann". A newcomer with a former tenant's name is
  taken for that person, with their share and their damage, so give namesakes different names.
- The name of a tenant or a room, or the id of some damage, can't be empty, even in an event that
  `--on` leaves out. An empty one in a quote's options is a refusal too, with exit 1. " " isn't empty.
