# Notes

## Open questions about the spec
1. **What if someone's share can't cover their part of a deduction?** Paying the landlord in full
   from the deposit could then take a newcomer's money for older damage, which the spec forbids. So
   the gap comes only from the shares of those who lived in the house when the damage happened, and
   the person who fell short owes it back to them. What they can't cover isn't taken from the
   deposit, and is owed straight to the landlord.
2. **Does a share change hands at the handover, or when it's paid for?** When it's paid for. A
   buyout that's still unpaid at the end lapses, and the seller is refunded from the deposit.
3. **What do room swaps and rent changes do to the deposit?** Each room carries a part of it, which
   its occupant is expected to own. That part starts as the first occupant's contribution, stays
   with the room in a swap, and is divided afresh in proportion to rent at each rent change.

## Rules that must always hold
1. Our shares always add up to the protected deposit, to the penny.
2. I never pay for damage from before I arrived, unless I expressly accepted it.
3. Once I've been paid for my share, I never get it again, from a buyer or from the deposit.
4. At the end, every penny of the deposit goes to a tenant or to the landlord, and the landlord is
   due exactly what was approved.
5. After I leave, I don't pay for damage that happens later.
6. An event that's refused changes nothing.
