import ./events { Acceptance, DamageNote, End, Event, MoveIn, MoveOut, Repair, RoomSwap }
import ./generated { Pence, Turns, pick_resident }
import ./helpers {
  carpet, debts_of, ended, house_after, mends, on, oven, pays, pays_back, repair_debts_of, replaces,
  settlement_of,
}
import ./play { play }
import ./tenancy { Tenancy }
import ./terms { Money }

test "a holdback pays for the repair, and any more is freed" {
  house = house_after([
    on(10, replaces("Dev", "Ann"), [carpet]),
    on(11, pays("Dev", "Ann", 520)),
    on(20, mends("Dev", "carpet", 60)),
  ])

  expect house.deposit.share("Dev") == 580
  expect debts_of(house) == ["Dev owes Ann 20.00"] and repair_debts_of(house) == []
  expect house.paid_repairs == [
    PaidRepair {
      damage: "carpet",
      paid_by: "Dev",
      cost: 60,
      borne_by: [Part { tenant: "Ann", amount: 60 }],
    },
  ]
}

test "what a holdback doesn't pay is a debt, and another item's holdback is left alone" {
  house = house_after([
    on(10, replaces("Dev", "Ann"), [carpet, oven]),
    on(11, pays("Dev", "Ann", 486.66)),
    on(20, mends("Bob", "carpet", 120)),
  ])

  expect house.deposit.held_back("Ann", "oven") == 33.34
  expect debts_of(house) == ["Dev owes Bob 80.00"]
  expect repair_debts_of(house) == ["Ann owes Bob 40.00"]
}

test "the payer bears their own part, and two people's repair debts are offset" {
  var house = house_after([on(5, mends("Bob", "oven", 100), [carpet, oven])])
  expect repair_debts_of(house) == ["Ann owes Bob 33.34", "Cat owes Bob 33.33"]

  house.record(on(6, mends("Ann", "sink", 120), [DamageNote { id: "sink", estimate: 1 }]))
  expect repair_debts_of(house) == ["Bob owes Ann 6.66", "Cat owes Ann 40.00", "Cat owes Bob 33.33"]
}

test "repair debts in a ring of three aren't offset" {
  house = house_after([
    on(5, mends("Bob", "carpet", 50), [carpet]),
    on(6, mends("Cat", "door", 50), [DamageNote { id: "door", estimate: 50, room: "box" }]),
    on(7, mends("Ann", "damp", 50), [DamageNote { id: "damp", estimate: 50, room: "cellar" }]),
  ])

  expect repair_debts_of(house)
    == ["Ann owes Bob 50.00", "Bob owes Cat 50.00", "Cat owes Ann 50.00"]
}

test "a repair debt isn't offset against a debt for a room" {
  house = house_after([
    on(5, :room_swap(RoomSwap { tenant: "Cat", room: "attic" }), [carpet]),
    on(6, mends("Cat", "carpet", 50)),
  ])

  expect debts_of(house) == ["Cat owes Ann 200.00"]
  expect repair_debts_of(house) == ["Ann owes Cat 50.00"]
}

test "someone who accepted a second part of some damage bears both as one" {
  accepts = Acceptance { tenant: "Cat", from: "Ann", of: "oven" }
  house = house_after([on(5, :acceptance(accepts), [oven]), on(6, mends("Bob", "oven", 100))])
  expect house.paid_repairs[0].borne_by
    == [Part { tenant: "Cat", amount: 66.67 }, Part { tenant: "Bob", amount: 33.33 }]
  expect repair_debts_of(house) == ["Cat owes Bob 66.67"]
}

test "a tenant who has come back still pays from their holdback, unless they paid the bill" {
  var house = house_after([
    on(5, :move_out(MoveOut { tenant: "Ann" }), [carpet, oven]),
    on(6, :move_in(MoveIn { tenant: "Ann", room: "attic" })),
    on(7, mends("Bob", "carpet", 100)),
  ])

  expect debts_of(house) == ["Ann owes Bob 80.00"]
  expect repair_debts_of(house) == ["Ann owes Bob 20.00"]

  house.record(on(8, mends("Ann", "oven", 90)))
  expect house.deposit.share("Ann") == 520 and house.deposit.held_back("Ann", "oven") == 0
  expect repair_debts_of(house) == ["Bob owes Ann 10.00", "Cat owes Ann 30.00"]
}

test "a holdback is taken from the payer's own room first, and then in order of name" {
  // Ann has 400.00 held back in the cellar's part, and 200.00 in the attic's.
  house = house_after([
    on(5, :room_swap(RoomSwap { tenant: "Cat", room: "attic" }), [
      DamageNote { ..carpet, estimate: 600 },
    ]),
    on(10, replaces("Dev", "Ann")),
  ])

  expect debts_of(house.after(on(20, mends("Dev", "carpet", 450))))
    == ["Cat owes Ann 150.00", "Cat owes Dev 50.00"]
  expect debts_of(house.after(on(20, mends("Bob", "carpet", 450))))
    == ["Cat owes Bob 200.00", "Dev owes Ann 150.00", "Dev owes Bob 250.00"]
}

test "the end leaves repair debts standing, and takes nothing from a refund for them" {
  house = house_after([on(5, mends("Bob", "carpet", 50), [carpet]), on(9, :end(End {}))])
  expect settlement_of(house).refund("Ann") == 600
  expect repair_debts_of(house) == ["Ann owes Bob 50.00"]
}

test "a bill needs a cost, a payer who lives here and damage that's open" {
  var house = house_after([on(10, replaces("Dev", "Ann"), [carpet])])
  half = each(Repair { of: "carpet", cost: 60 }, Repair { of: "carpet", paid_by: "Dev" })
  expect house.record(on(11, :repair(half))) fails :incomplete_bill("carpet")
  expect house.record(on(11, mends("Ann", "carpet", 60))) fails :not_living_here("Ann")
  expect house.record(on(11, mends("Gus", "carpet", 60))) fails :not_living_here("Gus")
  expect house.record(on(11, mends("Dev", "roof", 60))) fails :unknown_damage("roof")

  house.record(on(11, mends("Dev", "carpet", 60)))
  expect house.record(on(12, mends("Dev", "carpet", 60))) fails :already_repaired("carpet")
}

test "a repair debt that's too large to count is refused" {
  most = Money.units(Int.max_value())
  var house = house_after([on(5, mends("Bob", "carpet", most), [carpet])])
  expect house.record(on(6, mends("Bob", "oven", 1), [oven])) fails :too_much_money
}

test "a leaver pays a repair debt from what's for sale once their holdbacks are covered" {
  house = house_after([
    on(10, replaces("Dev", "Ann"), [carpet, oven]),
    on(20, mends("Dev", "carpet", 120)),
  ])

  expect house.deposit.share("Dev") == 120 and house.deposit.held_back("Ann", "oven") == 33.34
  expect debts_of(house) == ["Dev owes Ann 446.66"] and repair_debts_of(house) == []
}

test "a leaver with too little pays people in order of arrival, and not as the debts arose" {
  flood = DamageNote { id: "flood", estimate: 360, room: "cellar" }
  house = house_after([
    on(5, mends("Bob", "sink", 60), [DamageNote { id: "sink", estimate: 60 }]),
    on(6, mends("Ann", "oven", 90), [oven]),
    on(10, replaces("Abe", "Cat"), [flood]),
  ])

  expect debts_of(house) == ["Abe owes Ann 30.00", "Abe owes Bob 10.00"]
  expect repair_debts_of(house) == ["Bob owes Ann 10.00", "Cat owes Bob 10.00"]
}

test "money that's freed covers other damage before it pays a repair debt" {
  house = house_after([
    on(5, mends("Bob", "sink", 90), [DamageNote { id: "sink", estimate: 90 }]),
    on(10, replaces("Dev", "Ann"), [DamageNote { ..carpet, estimate: 600 }, oven]),
    on(20, mends("Dev", "carpet", 550)),
  ])

  expect house.deposit.held_back("Ann", "oven") == 33.34
  expect repair_debts_of(house) == ["Ann owes Bob 13.34", "Cat owes Bob 30.00"]
}

test "a debt to someone who has left waits, and is paid if they come back" {
  var house = house_after([
    on(5, mends("Bob", "carpet", 50), [carpet]),
    on(6, :move_out(MoveOut { tenant: "Bob" })),
    on(7, replaces("Dev", "Ann")),
  ])

  expect repair_debts_of(house) == ["Ann owes Bob 50.00"]
  house.record(on(8, :move_in(MoveIn { tenant: "Bob", room: "box" })))
  expect debts_of(house) == ["Dev owes Ann 550.00", "Dev owes Bob 50.00"]
  expect repair_debts_of(house) == []
}

test "a leaver's repair debt is taken from the creditor's own room first" {
  // Ann has 400.00 in the cellar's part, and Cat owes her 200.00 for the attic.
  house = house_after([
    on(5, :room_swap(RoomSwap { tenant: "Cat", room: "attic" }), [carpet]),
    on(6, mends("Cat", "carpet", 230)),
    on(10, replaces("Dev", "Ann")),
  ])

  expect debts_of(house) == ["Dev owes Ann 370.00", "Dev owes Cat 30.00"]
}

test "a share that pays a repair debt is offset against a debt for a room" {
  // Cat owes Ann 200.00 for the attic, and then gets 50.00 of Ann's room's part from Bob.
  house = house_after([
    on(5, :room_swap(RoomSwap { tenant: "Cat", room: "attic" })),
    on(6, mends("Cat", "door", 50), [DamageNote { id: "door", estimate: 50, room: "box" }]),
    on(7, :room_swap(RoomSwap { tenant: "Ann", room: "box" })),
    on(8, :move_out(MoveOut { tenant: "Bob" })),
  ])

  expect debts_of(house) == ["Cat owes Ann 150.00", "Ann owes Bob 50.00", "nobody owes Bob 400.00"]
}

test "a payback lowers a repair debt and changes no share, even if both people have left" {
  var house = house_after([
    on(5, mends("Bob", "carpet", 50), [carpet]),
    on(6, replaces("Eve", "Bob")),
    on(7, replaces("Dev", "Ann")),
  ])

  before = copy house.deposit
  house.record(on(8, pays_back("Ann", "Bob", 12.50)))
  expect repair_debts_of(house) == ["Ann owes Bob 37.50"]
  house.record(on(8, pays_back("Ann", "Bob", 37.50)))
  expect repair_debts_of(house) == [] and house.deposit == before
}

test "a payback needs two known people, and a debt that's large enough" {
  var house = house_after([on(5, mends("Bob", "carpet", 50), [carpet])])
  expect house.record(on(6, pays_back("Gus", "Bob", 0))) fails :unknown_tenant("Gus")
  expect house.record(on(6, pays_back("Ann", "Gus", 0))) fails :unknown_tenant("Gus")
  expect house.record(on(6, pays_back("Ann", "Ann", 0))) fails :same_tenant("Ann")
  expect house.record(on(6, pays_back("Ann", "Bob", 50.01))) fails :more_than_owed("Ann", "Bob", 50)
  expect house.record(on(6, pays_back("Bob", "Ann", 1))) fails :more_than_owed("Bob", "Ann", 0)

  house.record(on(7, :end(End {})))
  expect house.record(on(8, pays_back("Ann", "Bob", 50))) fails :already_ended
}

test "a repair debt that a share has paid can't be paid back too" {
  var house =
    house_after([on(5, mends("Bob", "carpet", 50), [carpet]), on(6, replaces("Dev", "Ann"))])
  expect house.record(on(7, pays_back("Ann", "Bob", 50))) fails :more_than_owed("Ann", "Bob", 0)
}

// What the tenant would have if the tenancy ended with no deductions and every debt were paid.
fn worth_at_end(house: Tenancy, tenant: Tenant) -> Money {
  at_end = ended(house)
  debts = at_end.repair_debts()
  settlement_of(at_end).refund(tenant)
    + debts.filter(debt => debt.creditor == tenant).sum(debt => debt.amount)
    - debts.filter(debt => debt.debtor == tenant).sum(debt => debt.amount)
}

test "a paid repair costs everyone just their own part, and spares what's held for other damage" (
  turns: Turns,
  which: u8,
  pence: Pence,
) {
  (before, diary) = play(turns)
  house_bill = each(false, true)
  payer = pick_resident(before, which)
  cost = Money.units(pence)
  for id, _ in diary.marks.filter((_, mark) => not mark.is_repaired) {
    mark = diary.billed(id, house_bill)
    if mark.bearers.is_empty() { continue }  // That's refused, as house_bills.tests checks.
    repair = Repair { of: id, cost, paid_by: payer, house_bill }
    after = before.after(Event { date: before.latest, change: :repair(repair) })
    for tenant in before.household.everyone {
      bill = if tenant == payer { cost } else { 0 }
      expect worth_at_end(after, tenant) - bill
        == worth_at_end(before, tenant) - mark.part_of(cost, tenant)
      for other in diary.marks.keys().filter(other => other != id) {
        expect after.deposit.held_back(tenant, other) >= before.deposit.held_back(tenant, other)
      }
    }
  }
}
