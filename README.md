# Roommate deposit handovers

In a shared house, tenants come and go while one deposit stays protected. This program keeps track of
whose money that deposit is. When someone is replaced, it works out what the newcomer owes them and
what should be held back for damage. When the tenancy ends, it divides the landlord's deductions and
the rest of the deposit among present and former tenants.

It's a Stet library with a small command. Run `stet build` to write the command to tmp/main.

## From a history to the final settlement

### 1. Write the history

A history is a JSON file that says how the tenancy started, and then lists what happened in date order.
In this one, [examples/ann-leaves.json](examples/ann-leaves.json), Dev replaces Ann in the attic.

```json
{
  "start": {
    "date": "2025-09-01",
    "rooms": [{"room": "attic", "rent": 600}, {"room": "box", "rent": 400}],
    "contributions": [
      {"tenant": "Ann", "room": "attic", "amount": 600},
      {"tenant": "Bob", "room": "box", "amount": 400}
    ]
  },
  "events": [
    {"date": "2026-01-31", "type": "inspection", "damage": [
      {"id": "carpet", "room": "attic", "estimate": 80},
      {"id": "oven", "estimate": 60}
    ]},
    {"date": "2026-02-01", "type": "handover", "leaving": "Ann", "arriving": "Dev", "accepts": ["oven"]},
    {"date": "2026-02-03", "type": "buyout", "buyer": "Dev", "seller": "Ann", "amount": 490},
    {"date": "2026-08-31", "type": "end", "deductions": [
      {"of": "carpet", "amount": 50},
      {"of": "oven", "amount": 60}
    ]}
  ]
}
```

### 2. Get a quote for a handover

A quote gives the terms of a handover before you record it. The option `--on` gives its day, and leaves
out any later events, so this is what Ann and Dev saw once the house had been inspected.

```console
$ tmp/main quote examples/ann-leaves.json --on 2026-01-31 --leaving Ann --arriving Dev --accept oven
Ann's share: 600.00

Damage  Ann's part  Off the price  Outcome
carpet       80.00          80.00  held back from Ann
oven         30.00          30.00  passes to Dev

Dev owes Ann 490.00

Later events left out: 3, starting 2026-02-01
```

The carpet is in Ann's room, so all of it is hers, and she shares the oven with Bob. Her part of each
estimate comes off the price. The money for the carpet is held back, which means that it stays in the
deposit in her name and isn't for sale. Dev accepts her part of the oven, so he gets that 30.00 and
answers for the damage in her place.

The last line ends any answer that leaves events out. If you didn't expect it, look for a mistyped date.

### 3. Record the handover and the payment

A quote records nothing, so add the `handover` to the history yourself. That alone doesn't sell the
leaver's share, so add a `buyout` when the newcomer pays. A report then shows where everyone stands.

```console
$ tmp/main report examples/ann-leaves.json --on 2026-02-03
Protected deposit: 1000.00

Tenant  Room     Share  Held back
Ann     (left)   80.00      80.00
Bob     box     400.00       0.00
Dev     attic   520.00       0.00

Damage  Dated       Estimate  Answerable
carpet  2026-01-31     80.00  Ann 80.00
oven    2026-01-31     60.00  Dev 30.00, Bob 30.00

Later events left out: 1, starting 2026-08-31
```

### 4. Settle at the end

Add an `end` with the deductions that were approved, and the report gives the final settlement.

```console
$ tmp/main report examples/ann-leaves.json
Protected deposit: 1000.00
Kept by the landlord: 110.00

Tenant   Share   Kept  Refund
Ann      80.00  50.00   30.00
Bob     400.00  30.00  370.00
Dev     520.00  30.00  490.00

Deduction  Charged to  Amount
carpet     Ann          50.00
oven       Dev          30.00
oven       Bob          30.00
```

The landlord keeps less for the carpet than was held back, so Ann gets the other 30.00. If someone's
share can't pay their part, those who lived there at the time cover it, and that person then owes them.
Anything that they can't cover is owed straight to the landlord.

**There's a limit to how far a newcomer is spared.** What the end deducts for damage from before you
arrived never lowers your refund, unless you accepted it. But older damage can change your housemates'
shares, so you may cover more for one of them, who then owes it to you.

[examples/elm-road.json](examples/elm-road.json) is a longer history, and [NOTES.md](NOTES.md) has the
finer rules.

## The events

Each event has a `date`, a `type` and that type's fields. Those in brackets are optional.

| Type | Fields | Meaning |
|-|-|-|
| `handover` | `leaving`, `arriving`, [`accepts`] | A newcomer takes a room, and any damage that they list |
| `move_out` | `tenant` | A room is left empty |
| `move_in` | `tenant`, `room` | An empty room is taken |
| `room_swap` | `tenant`, `room` | The tenant trades rooms with whoever has that one |
| `rent_change` | [`rents`], [`top_ups`], [`repayments`] | New rents, and money paid into or out of protection, each as a `tenant` and an `amount` |
| `buyout` | `buyer`, `seller`, `amount`, [`waives_holdback`] | A private payment for a share. With `"waives_holdback": true`, it can buy held-back money too |
| `inspection` | | Only notes damage |
| `acceptance` | `tenant`, `from`, `of` | The tenant takes on someone's part of some damage |
| `repair` | `of`, [`cost` and `paid_by`], [`house_bill`] | The damage is put right. Its holdbacks go toward their owners' parts of any cost, and the rest of them go up for sale. With `"house_bill": true`, which needs a cost, the house shares it |
| `payback` | `from`, `to`, `amount` | Cash that's paid toward a repair debt, before the end |
| `end` | [`deductions`] | The approved deductions, each as `of` and `amount` |

Any event can list `damage`, each with an `id` and an `estimate`, and optionally a `room`, the tenants
that it was `caused_by` and the date that it `happened`, which is otherwise the event's. Damage falls on
those who caused it, or else on the room's occupant, or else on everyone in the house. To note damage
before a quote, add an `inspection`.

**If you inspect a room after its tenant has left, give `happened`,** as a day no later than the one
that they left. Nobody can tell when an empty room was damaged, so without it the damage falls on the
rest of the house, or on the room's new occupant if it has one.

**If people move out before the end, give `happened` for the check-out's damage too.** Otherwise it
falls on whoever is left. If Ann and Bob move out the day before the end, Cat bears all of the cleaning,
unless its note gives a day no later than the one that they left.

**Damage that a newcomer causes on the day they move in has to be dated a day later,** by noting it on
the next day or giving that as `happened`. The day of a handover is the leaver's, so a `caused_by` that
names the newcomer is refused, and without one the room's damage falls on the leaver.

## More about the command

The command only reads its file, or standard input if you give `-`. It exits with 1 if the history or
the handover is refused, 2 for a wrong argument or a file that can't be read, and 3 if output was lost.

Each room carries a part of the deposit, and its occupant owes whoever else still owns some of it. A
report lists those debts, and then any repair debts, as in `Ann owes Dev 40.00 for repairs`. A repair
debt is what someone still owes the tenant who paid for a repair. The paid repairs themselves are in
the report's last table, before or after the end.

After what the newcomer owes, a quote lists each debt for another room that the handover changes, as in
`Cat owes Dev 50.00 (was 0.00)`. A debt that it clears shows 0.00. Then comes each debt to the leaver
for another room that it leaves unchanged. Last is each repair debt that it changes, in the report's
order, as in `Bob owes Dev 0.00 for repairs (was 30.00)`.

## The library

It's the folder src/handovers, and does no input or output. From a file in src/:

```stet
import ./handovers/events { Buyout, Contribution, DamageNote, Event, Handover, Rent, Start }
import ./handovers/tenancy { Tenancy }
import time { Date }

test "Dev replaces Ann" {
  september = Date.of(2026, 9, 1) else panic("that's a date")
  december = Date.of(2026, 12, 1) else panic("that's a date")
  var house = Tenancy.new(Start {
    date: september,
    rooms: [Rent { room: "attic", rent: 600 }],
    contributions: [Contribution { tenant: "Ann", room: "attic", amount: 600 }],
  })

  house.record(Event {
    date: december,
    change: :handover(Handover { leaving: "Ann", arriving: "Dev" }),
    damage: [DamageNote { id: "carpet", room: "attic", estimate: 80 }],
  })

  expect house.debts()[0].amount == 520
  buyout = Buyout { buyer: "Dev", seller: "Ann", amount: 520 }
  house.record(Event { date: december, change: :buyout(buyout) })
  expect house.deposit.share("Ann") == 80
}
```

`record` fails with a `Refusal`. `Quote.new` tries a handover without recording it, `house.settlement`
is set by the `end` event, and `History.read` reads the JSON above. If you `replay` a history up to
some day, `left_out` lists the events after it. `house.paid_repairs` and `house.repair_debts()` give
what the report shows of repairs, and a quote's `repair_debts` are those that the handover changes.
What the leaver will be owed is in a quote's `owed` for their own room, and in `elsewhere` or
`unchanged` for the others. For a house bill, record
`Repair { of: "hob", cost: 90, paid_by: "Cat", house_bill: true }`.

## What's proved, and what's tested

The compiler proves these rules of the library, along with finer ones that are mostly in
src/handovers/tenancy_rules.stet and history_rules.stet.

- The shares add up to the protected deposit, to the penny, and none is negative.
- Nobody is charged for damage, or has any of their share kept for it, unless the events show that
  they lived there when it happened or that they accepted it.
- A share that was bought out isn't paid again. A former tenant's share never grows, a refund is never
  more than the share, and nothing can be recorded after the end.
- No more is held back than a person's part of an estimate. Once someone has left, nothing is held back
  for older damage while their part of newer damage isn't fully held back.
- A paid repair costs each person exactly their part, counting their share, cash and repair debts.
- The refunds and what the landlord keeps add up to the deposit. Each person is left with their share
  less their own part of each deduction, counting what they owe or are owed for deductions.
- Housemates' debts for rooms never go round in a ring after an event.
- A quote's prices are the newcomer's debts once the handover is recorded.
- A refused event changes nothing.

Those proofs don't show that a fair event is accepted, that enough is held back, that rooms' parts
follow the rents, or in what order deductions are paid and rings are offset. So they don't show that
deductions for older damage leave a newcomer's refund alone. All of that is only tested, on generated
histories and against plain models in src/handovers. Reading JSON and printing the answers are only
tested too, in src/main.tests, src/report.tests and src/command_tests. The scripts in test/ run the
command on very long histories.

Arithmetic and lookups that the compiler can't prove safe are checked at run time, and the proofs say
nothing about a call that fails such a check. To check everything, run `stet prove --thorough` and then
`stet test --thorough --scripts`.
