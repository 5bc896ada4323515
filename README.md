# Roommate deposit handovers

A Stet library, with a small command, that resettles one protected deposit as the tenants of a shared
house replace one another. It works out what a newcomer owes, what's held back for damage and which
liabilities pass along. At the end it divides the approved deductions and the rest of the deposit.

- Each room carries a part of the deposit, and its occupant owes whoever else still owns some of it.
  A share changes hands as it's paid for. If housemates' debts for rooms go round in a ring, they're
  offset.
- A leaver's part of each damage estimate comes off the price. It's held back in the leaver's name,
  or goes to the newcomer, with the liability, if the newcomer expressly accepts that damage. If the
  share won't cover it all, the newest damage is covered first.
- If a tenant pays for a repair, the others who are answerable pay them their parts. What's held back
  for that damage pays first, and the rest is a repair debt. A leaver pays theirs to present tenants
  from what they have for sale, and any other waits to be paid back in cash.
- A paid repair can be a house bill instead, which those who live in the house divide equally. A leaver
  bears none of it. Nor does anyone who didn't live there when the damage happened, unless they accepted it.
- At the end, each person's part of a deduction comes from their own share, and then from those who
  lived there at the time, whom they then owe. Anything left is owed straight to the landlord.
  Everyone pays all their own parts of one date's damage before they cover for a housemate.
- What the end deducts for damage from before you arrived never lowers your refund, unless you accepted
  it. But older damage can change your housemates' shares, so you may cover more for one of them, who
  then owes it to you.

[NOTES.md](NOTES.md) has the finer rules.

## The command

`stet build` writes it to tmp/main. It only reads its file, or standard input for `-`.

    tmp/main report examples/elm-road.json                   # the final settlement
    tmp/main report examples/elm-road.json --on 2026-10-01   # shares, damage and debts on that day
    tmp/main quote examples/elm-road.json --on 2026-09-30 --leaving Cat --arriving Eve --accept blind

The last one prints:

    Cat's share: 400.00

    Damage  Cat's part  Off the price  Outcome
    oven         30.00          30.00  held back from Cat
    blind        25.00          25.00  passes to Eve

    Eve owes Cat 345.00

    Later events left out: 3, starting 2026-10-01

That last line ends any report or quote whose `--on` leaves events out. If you didn't expect it, look
for a mistyped date.

If the handover changes a debt in another room's part, that comes straight after what the newcomer
owes, as in `Cat owes Dev 50.00 (was 0.00)`. A debt that it clears shows 0.00. Then comes each debt
to the leaver in another room's part that it leaves unchanged, as a report would give it. Last is each
repair debt that it changes, as in `Bob owes Dev 0.00 for repairs (was 30.00)`.

If there are any paid repairs, a report lists them in its last table, before or after the end. Repair
debts follow all the other debts, as in `Ann owes Dev 40.00 for repairs`.

It exits with 1 if the history or the handover is refused, 2 for a wrong argument or a file that
can't be read, and 3 if output was lost.

A history, such as [examples/elm-road.json](examples/elm-road.json), has a `start` and then `events`
in date order. Each event has a `date`, a `type` and that type's fields. Those in brackets are optional.

| Type | Fields | Meaning |
|-|-|-|
| `handover` | `leaving`, `arriving`, [`accepts`] | A newcomer takes a room, and any damage that they list |
| `move_out` | `tenant` | A room is left empty |
| `move_in` | `tenant`, `room` | An empty room is taken |
| `room_swap` | `tenant`, `room` | The tenant trades rooms with whoever has that one |
| `rent_change` | [`rents`], [`top_ups`], [`repayments`] | New rents, and money paid into or out of protection, each as a `tenant` and an `amount` |
| `buyout` | `buyer`, `seller`, `amount`, [`waives_holdback`] | A private payment for a share |
| `inspection` | | Only notes damage |
| `acceptance` | `tenant`, `from`, `of` | The tenant takes on someone's part of some damage |
| `repair` | `of`, [`cost` and `paid_by`], [`house_bill`] | The damage is put right. Its holdbacks go toward their owners' parts of any cost, and the rest of them go up for sale. With `"house_bill": true`, which needs a cost, the house shares it |
| `payback` | `from`, `to`, `amount` | Cash that's paid toward a repair debt, before the end |
| `end` | [`deductions`] | The approved deductions, each as `of` and `amount` |

Any event can list `damage`, each with an `id` and an `estimate`, and optionally a `room`, the tenants
that it was `caused_by` and the date that it `happened`. To note damage before a quote, add an
`inspection`.

**If you inspect a room after its tenant has left, give `happened`,** as a day no later than the one
that they left. Nobody can tell when an empty room was damaged, so without it the damage falls on the
rest of the house, or on the room's new occupant if it has one.

**If people move out before the end, give `happened` for the check-out's damage too.** Otherwise it
falls on whoever is left. If Ann and Bob move out the day before the end, Cat bears all of the cleaning,
unless its note gives a day no later than the one that they left.

**Damage that a newcomer causes on the day they move in has to be dated a day later,** by noting it on
the next day or giving that as `happened`. The day of a handover is the leaver's, so a `caused_by` that
names the newcomer is refused, and without one the room's damage falls on the leaver.

## The library

It's the folder src/handovers, and does no input or output. From a file in src/:

```stet
import ./handovers/events { Buyout, Contribution, DamageNote, Event, Handover, Rent, Start }
import ./handovers/tenancy { Tenancy }
import time { Date }

test "Dev replaces Ann" {
  september = Date.of(2026, 9, 1) else panic("that's a date")
  december = Date.of(2026, 12, 1) else panic("that's a date")
  var house = Tenancy.new(Start {
    date: september,
    rooms: [Rent { room: "attic", rent: 600 }],
    contributions: [Contribution { tenant: "Ann", room: "attic", amount: 600 }],
  })

  house.record(Event {
    date: december,
    change: :handover(Handover { leaving: "Ann", arriving: "Dev" }),
    damage: [DamageNote { id: "carpet", room: "attic", estimate: 80 }],
  })

  expect house.debts()[0].amount == 520
  buyout = Buyout { buyer: "Dev", seller: "Ann", amount: 520 }
  house.record(Event { date: december, change: :buyout(buyout) })
  expect house.deposit.share("Ann") == 80
}
```

`record` fails with a `Refusal`. `Quote.new` tries a handover without recording it, `house.settlement`
is set by the `end` event, and `History.read` reads the JSON above. If you `replay` a history up to
some day, `left_out` lists the events after it. `house.paid_repairs` and `house.repair_debts()` give
what the report shows of repairs, and a quote's `repair_debts` are those that the handover changes.
What the leaver will be owed is in a quote's `owed` for their own room, and in `elsewhere` or
`unchanged` for the others. For a house bill, record
`Repair { of: "hob", cost: 90, paid_by: "Cat", house_bill: true }`.

## What's proved, and what's tested

These rules are proved for the library, as it records each event or makes a quote. The command also
reads JSON, replays the events and prints the answer. Reading and printing are only tested, and so is
that a replay gives just the same tenancy as recording each event.

- The shares add up to the protected deposit, to the penny, and none is negative. The total is the
  contributions, plus top-ups, less repayments.
- Apart from repairs and accepted damage, a share changes by exactly the cash that its owner pays or
  receives, whether they live there, have left or have come back.
- Accepting someone's damage moves money only from them to the person who accepts it, and no more than
  their part of the estimate.
- A share that was bought out isn't paid again: a former tenant's share never grows, a refund is never
  more than the share, and nothing can be recorded after the end.
- A paid repair costs each person exactly their equal part of it, counting their share, their cash and
  their repair debts together. It's listed once, with those parts, and its payer lives in the house.
- A house bill has a cost and a payer. Its parts add up to that cost, and no two differ by more than a
  penny. There's one for each present tenant who lived there when the damage happened or has accepted
  it, and none for anyone else, so none for anyone who has left. That someone who accepted the damage
  still has a part after passing it on is only tested.
- Two people never owe each other for repairs at once. Their debt changes only when one of them pays
  for a repair, or when it's paid off, by a payback or from a leaver's share. The end doesn't change it.
- Paying off a repair debt leaves nobody better or worse off, and a payback changes no share. A leaver's
  share pays only present tenants, and only at a repair or when someone arrives or leaves.
- Nobody who has left has anything for sale while they owe a present tenant for repairs.
- A repair's cost is never taken from what's held back for another item, once its event's own damage
  has been noted, which can move a leaver's money from older damage. A repair debt is never taken from
  any holdback. That a repair doesn't free another item's holdback is only tested.
- Each event leaves everyone in the room that it says, with one tenant to a room, and never changes
  who lived where on that day or an earlier one.
- Noted damage is never lost, and keeps its date and estimate. It falls on those whom its note names,
  or else on whoever had the room as that day began, or else on the whole house. Blame moves only by an
  acceptance that names the damage and both people, and only a repair closes it.
- Nobody is charged for damage, or has any of their share kept for it, unless the events show that
  they lived there when it happened or that they accepted it.
- At the end, each person is left with their share, less their own equal part of each deduction. That
  counts their refund and what they owe or are owed for deductions, and leaves repair debts aside. The
  refund alone may be less, if their share covers for a housemate who then owes them.
- Nobody's share covers for a housemate if, for damage of the same date, someone covers for them or
  they owe the landlord.
- The refunds and what the landlord keeps add up to the deposit. What the landlord keeps and what's
  owed to them directly add up to the approved deductions.
- No more is held back than a person's part of the estimate, and nothing for repaired damage. An
  `acceptance` that notes no new damage moves exactly what was held back.
- Once someone has left, nothing is held back from them for older damage while their part of newer
  damage isn't fully held back.
- Each debt that's listed for a room is owed by its occupant, and is what the seller still owns of that
  room's part, apart from what's held back. Until the end, no such debt is missing from the list.
- No ring of housemates' debts for rooms is left after an event, however many people are in it.
  Offsetting changes no share, no holdback and no room's part.
- A quote gives the leaver's real share, and their real part of each open estimate. It shows no more
  than that part as off the price, and its prices are the newcomer's debts once the handover is recorded.
- A quote lists each debt in another room's part that its handover would change, with the real amounts
  before and after, and no debt that it wouldn't change. The same goes for repair debts.
- A quote also lists each debt to the leaver in another room's part that its handover would leave
  unchanged. So it has every debt for a room that the leaver is owed once the handover is recorded.
- A history is replayed only if it's in date order, so looking at an earlier day leaves out only its
  end. `left_out` has just the events after that day, and its first is the earliest.
- A refused event changes nothing.

The claims are in src/handovers, mostly in tenancy_rules.stet and history_rules.stet. They would hold
if every event were refused, if too little were held back, or if deductions were paid or rings offset
in another order. So these are only tested, on generated histories that are compared after each event
with a plain diary (diary.tests):

- Fair events are accepted, and unfair ones refused. If what a newcomer accepts is refused, the reason
  is true.
- Enough is held back, and one date's damage is covered in the order noted. A newcomer who accepts
  damage gets all that would have been held back, and a quote shows those same amounts.
- After a waiver, the newest damage stays covered for someone who has moved back in, too.
- Repairing or accepting a leaver's damage takes nothing that their newer damage needs.
- What's held back really comes off the newcomer's price, before any other debt to the leaver.
- A repair is paid from its holdback before any of it becomes a debt. A leaver with too little pays
  people in the report's order, and from each one's own room first. Repair debts are listed in order.
- A house bill leaves a leaver with the same money and repair debts as a repair with no cost would.
- Pairs of debts are offset first, and then rings, in the order that NOTES.md gives.
- The rooms' parts follow the rents.
- Odd pennies fall on those who arrived first, and a house bill's parts are listed in that order.
- What the end deducts for older damage never lowers a newcomer's refund, unless they accepted it.
- A deduction for later damage doesn't change a leaver's refund unless they cover for a housemate.
- The ids of the damage and the order of the deductions never change a refund or an amount owed.
- The newest date is paid first, housemates divide each gap as one sum, and what's owed to the landlord
  is for the damage noted last.
- The landlord is left short only when everyone who lived there has run out.
- The lists of charges and of who owes whom at the end, which the report prints, match the settlement
  and are in the right order.
- A printed quote's lines add up to the leaver's whole share.
- A quote prints its debts in the report's words and order, and both say what `--on` left out.

Only examples test how much a resident may sell and from which room, whose money a rent change moves,
which room a holdback pays a repair from, which deductions are refused, that an empty name or id is
refused, and the JSON and the rest of the printed reports. The scripts in test/ run the command on a
very long history, on very long lists of damage, of deductions, of paid repairs and of house bills, and
on very long rings of debts.
Arithmetic and lookups that the compiler can't prove safe are checked at run time, and the proofs say
nothing about a call that fails such a check.
