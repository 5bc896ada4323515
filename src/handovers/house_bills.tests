import ./events { Acceptance, DamageNote, Event, MoveIn, MoveOut, Repair, RoomSwap }
import ./generated { Pence, Turns, pick_resident }
import ./helpers {
  bills_house, carpet, debts_of, house_after, mends, on, oven, pays, repair_debts_of, replaces,
}
import ./play { play }
import ./tenancy { Tenancy }
import ./terms { Money }

const hob = DamageNote { id: "hob", estimate: 120, caused_by: ["Bob"] }

// The parts of the latest paid repair.
fn parts_of(house: Tenancy) -> List<Text> {
  repair = house.paid_repairs.last() else panic("a repair was paid for")
  repair.borne_by.map(part => "{part.tenant} {part.amount}")
}

test "a house bill falls on everyone equally, whoever was answerable" {
  house = house_after([on(5, :inspection, [hob]), on(6, bills_house("Cat", "hob", 90))])
  expect parts_of(house) == ["Ann 30.00", "Bob 30.00", "Cat 30.00"]
  expect repair_debts_of(house) == ["Ann owes Cat 30.00", "Bob owes Cat 30.00"]
  expect house.damage["hob"].is_repaired
}

test "a house bill may be for less than a penny each" {
  house = house_after([on(5, :inspection, [hob])])
  expect parts_of(house.after(on(6, bills_house("Cat", "hob", 0.02))))
    == ["Ann 0.01", "Bob 0.01", "Cat 0.00"]
  expect parts_of(house.after(on(6, bills_house("Cat", "hob", 0))))
    == ["Ann 0.00", "Bob 0.00", "Cat 0.00"]
}

test "a house bill's odd pennies fall as a shared area's do, after a return and a swap" {
  house = house_after([
    on(3, :move_out(MoveOut { tenant: "Ann" })),
    on(4, :move_in(MoveIn { tenant: "Ann", room: "attic" })),
    on(4, :room_swap(RoomSwap { tenant: "Bob", room: "attic" })),
    on(5, :inspection, [hob, oven]),
  ])

  parts = parts_of(house.after(on(6, bills_house("Ann", "hob", 100))))
  expect parts == ["Bob 33.34", "Cat 33.33", "Ann 33.33"]
  expect parts == parts_of(house.after(on(6, mends("Ann", "oven", 100))))
}

test "a leaver bears none of a house bill, and gets what was held back for it alone" {
  house = house_after([
    on(10, replaces("Dev", "Ann"), [carpet, oven]),
    on(11, pays("Dev", "Ann", 486.66)),
    on(20, bills_house("Bob", "carpet", 60)),
  ])

  expect parts_of(house) == ["Bob 30.00", "Cat 30.00"]
  expect house.deposit.held_back("Ann", "oven") == 33.34
  expect debts_of(house) == ["Dev owes Ann 80.00"]
  expect repair_debts_of(house) == ["Cat owes Bob 30.00"]
}

test "money that a house bill frees covers other damage, and then pays older repair debts" {
  house = house_after([
    on(5, mends("Bob", "sink", 90), [DamageNote { id: "sink", estimate: 90 }]),
    on(10, replaces("Dev", "Ann"), [DamageNote { ..carpet, estimate: 600 }, oven]),
    on(20, bills_house("Cat", "carpet", 60)),
  ])

  expect house.deposit.held_back("Ann", "oven") == 33.34
  expect debts_of(house) == ["Dev owes Ann 536.66", "Dev owes Bob 30.00"]
  expect repair_debts_of(house) == []
}

test "a tenant who has come back pays their part of a house bill from their holdback" {
  house = house_after([
    on(5, :move_out(MoveOut { tenant: "Ann" }), [carpet]),
    on(6, :move_in(MoveIn { tenant: "Ann", room: "attic" })),
    on(7, bills_house("Bob", "carpet", 90)),
  ])

  expect house.deposit.held_back("Ann", "carpet") == 0
  expect debts_of(house) == ["Ann owes Bob 30.00"]
  expect repair_debts_of(house) == ["Cat owes Bob 30.00"]
}

test "a newcomer bears none of a house bill for older damage, even if they paid it" {
  house = house_after([on(5, :inspection, [hob]), on(10, replaces("Dev", "Ann"))])
  expect repair_debts_of(house.after(on(11, bills_house("Cat", "hob", 90))))
    == ["Bob owes Cat 45.00"]
  expect repair_debts_of(house.after(on(11, bills_house("Dev", "hob", 90))))
    == ["Bob owes Dev 45.00", "Cat owes Dev 45.00"]
}

test "a newcomer shares a house bill for damage from the day after they arrive, and no earlier" {
  house = house_after([on(10, replaces("Dev", "Ann"))])
  bill = bills_house("Cat", "hob", 90)
  expect parts_of(house.after(on(10, bill, [hob]))) == ["Bob 45.00", "Cat 45.00"]
  expect parts_of(house.after(on(11, bill, [hob]))) == ["Bob 30.00", "Cat 30.00", "Dev 30.00"]
  expect parts_of(house.after(on(11, bill, [DamageNote { ..hob, happened: house.latest }])))
    == ["Bob 45.00", "Cat 45.00"]
}

test "someone who has come back bears none of a house bill for damage from while they were gone" {
  house = house_after([
    on(4, :move_out(MoveOut { tenant: "Ann" })),
    on(5, :inspection, [hob]),
    on(6, :move_in(MoveIn { tenant: "Ann", room: "attic" })),
    on(7, bills_house("Cat", "hob", 90)),
  ])

  expect parts_of(house) == ["Bob 45.00", "Cat 45.00"]
}

test "someone who accepted the damage bears one part of its house bill, however many they took" {
  house = house_after([
    on(10, replaces("Dev", "Ann", ["oven"]), [oven]),
    on(11, :acceptance(Acceptance { tenant: "Dev", from: "Bob", of: "oven" })),
    on(12, bills_house("Cat", "oven", 100)),
  ])

  expect parts_of(house) == ["Bob 33.34", "Cat 33.33", "Dev 33.33"]
}

test "a house bill is refused if everyone who lived with the damage has been replaced" {
  var house = house_after([
    on(10, replaces("Dev", "Ann"), [hob]),
    on(10, replaces("Eve", "Bob")),
    on(10, replaces("Fay", "Cat")),
  ])

  expect house.record(on(11, bills_house("Dev", "hob", 90))) fails :nobody_to_bill("hob")
  house.record(on(11, mends("Dev", "hob", 90)))
  expect house.record(on(12, bills_house("Dev", "hob", 90))) fails :already_repaired("hob")
}

test "a house bill needs a cost, a payer who lives here and damage that was noted" {
  var house = house_after([on(10, replaces("Dev", "Ann"), [hob])])
  bare = Repair { of: "hob", house_bill: true }
  no_cost = each(bare, Repair { ..bare, paid_by: "Cat" })
  expect house.record(on(11, :repair(no_cost))) fails :house_bill_needs_cost("hob")
  expect house.record(on(11, :repair(Repair { ..bare, cost: 90 }))) fails :incomplete_bill("hob")
  expect house.record(on(11, bills_house("Ann", "hob", 90))) fails :not_living_here("Ann")
  expect house.record(on(11, bills_house("Cat", "roof", 90))) fails :unknown_damage("roof")
}

test "a house bill is even and in order, and leaves a leaver as a repair with no cost would" (
  turns: Turns,
  which: u8,
  pence: Pence,
) {
  (before, diary) = play(turns)
  payer = pick_resident(before, which)
  cost = Money.units(pence)
  for id, _ in diary.marks.filter((_, mark) => not mark.is_repaired) {
    bill = Event { date: before.latest, change: bills_house(payer, id, cost) }
    if diary.sharers(id).is_empty() {
      expect before.after(bill) fails :nobody_to_bill(_)
      continue
    }

    after = before.after(bill)
    parts = after.paid_repairs[before.paid_repairs.size].borne_by
    expect parts.map(part => part.tenant) == diary.sharers(id)
    expect parts.sum(part => part.amount) == cost
    expect parts.map(part => part.amount).reversed().is_sorted()
    expect parts.all(part => parts[0].amount - part.amount <= 0.01)

    unpaid = before.after(Event { ..bill, change: :repair(Repair { of: id }) })
    for tenant in before.household.everyone.filter(tenant => not before.household.has(tenant)) {
      expect after.deposit.stakes.filter((stake, _) => stake.owner == tenant)
        == unpaid.deposit.stakes.filter((stake, _) => stake.owner == tenant)
      expect after.repair_debts().filter(debt => [debt.debtor, debt.creditor].has(tenant))
        == unpaid.repair_debts().filter(debt => [debt.debtor, debt.creditor].has(tenant))
    }
  }
}
