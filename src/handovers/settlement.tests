import ./events { Acceptance, Change, DamageNote, End, Event, MoveOut, Repair }
import ./helpers { carpet, day, house_after, on, oven, pays, replaces, settlement_of, start }
import ./tenancy { Tenancy }

fn ends(approved: [(DamageId, Amount)]) -> Change {
  :end(End { deductions: approved.map(((of, amount)) => Deduction { of, amount }) })
}

fn Settlement.refunds_of_all(self) -> List<Amount> {
  [@refund("Ann"), @refund("Bob"), @refund("Cat"), @refund("Dev")]
}

const ann_is_bought_out: List<Event> = [
  on(10, replaces("Dev", "Ann"), [carpet]),
  on(10, pays("Dev", "Ann", 520)),
]

test "a former tenant gets back only what's left of the holdback" {
  house = house_after(ann_is_bought_out + [on(99, ends([("carpet", 50), ("oven", 100)]), [oven])])
  settlement = settlement_of(house)
  expect settlement.refunds_of_all() == [30, 466.66, 366.67, 486.67]
  expect settlement.shortfalls == []
}

test "someone who was fully bought out gets nothing, and someone who wasn't paid gets the rest" {
  house = house_after([on(10, replaces("Dev", "Ann"))])
  bought_out = house.after(on(10, pays("Dev", "Ann", 600))).after(on(99, ends([])))
  expect settlement_of(bought_out).refunds_of_all() == [0, 500, 400, 600]
  partly_paid = house.after(on(10, pays("Dev", "Ann", 200))).after(on(99, ends([])))
  expect settlement_of(partly_paid).refunds_of_all() == [400, 500, 400, 200]
}

test "old housemates cover what a holdback doesn't, and the newcomer doesn't" {
  settlement = settlement_of(house_after(ann_is_bought_out + [on(99, ends([("carpet", 170)]))]))
  expect settlement.refunds_of_all() == [0, 450, 360, 520]
  expect settlement.draws == [
    Draw { damage: "carpet", owner: "Ann", debtor: "Ann", amount: 80 },
    Draw { damage: "carpet", owner: "Bob", debtor: "Ann", amount: 50 },
    Draw { damage: "carpet", owner: "Cat", debtor: "Ann", amount: 40 },
  ]
}

test "what only a newcomer's money could cover is owed straight to the landlord" {
  settlement = settlement_of(house_after(ann_is_bought_out + [on(99, ends([("carpet", 2000)]))]))
  expect settlement.refunds_of_all() == [0, 0, 0, 520]
  expect settlement.shortfalls == [Shortfall { damage: "carpet", debtor: "Ann", amount: 1020 }]
}

test "old damage doesn't reach a newcomer by using up a housemate's share" {
  house = house_after(ann_is_bought_out + [on(99, ends([("carpet", 980), ("oven", 90)]), [oven])])
  settlement = settlement_of(house)
  expect settlement.refund("Dev") == 490
}

test "if later damage uses up a housemate's share, they owe a leaver what was covered for them" {
  var equal_shares = start()
  for edit paid in equal_shares.contributions { paid.amount = 500 }
  house = Tenancy.new(equal_shares)
    .after(on(10, replaces("Dev", "Ann"), [DamageNote { ..oven, estimate: 90 }]))
    .after(on(10, pays("Dev", "Ann", 470)))
    .after(on(50, :inspection, [DamageNote { id: "wall", estimate: 500, room: "box" }]))

  expect settlement_of(house.after(on(99, ends([("oven", 30)])))).refund("Ann") == 20
  settlement = settlement_of(house.after(on(99, ends([("oven", 30), ("wall", 500)]))))

  expect settlement.refunds_of_all() == [19.61, 0, 480.39, 470]
  expect settlement.reimbursements().get(("Bob", "Ann")) == 0.39
  expect settlement.draws.all(draw => draw.owner != "Ann" or draw.damage == "oven")
}

test "a gap is covered as one sum, so its odd pennies don't all fall on one housemate" {
  door = DamageNote { ..carpet, id: "door" }
  house = house_after([on(99, ends([("carpet", 600.01), ("door", 0.01)]), [carpet, door])])
  expect settlement_of(house).refunds_of_all() == [0, 499.99, 399.99, 0]
}

test "gaps are taken in order of arrival, and two parts of one item are owed as one" {
  settlement = settlement_of(house_after([
    on(10, replaces("Dev", "Ann", ["oven"]), [DamageNote { ..oven, estimate: 0 }]),
    on(20, :acceptance(Acceptance { tenant: "Dev", from: "Cat", of: "oven" })),
    on(99, ends([("oven", 3000)])),
  ]))

  expect settlement.reimbursements().map((people, amount) => "{people.0} {people.1} {amount}")
    == ["Bob Ann 300.00", "Bob Cat 200.00", "Dev Ann 300.00", "Dev Cat 200.00"]
  expect settlement.shortfalls == [Shortfall { damage: "oven", debtor: "Dev", amount: 1500 }]
}

test "deductions are listed newest first and then as noted, whoever pays them" {
  door = DamageNote { id: "door", estimate: 0, room: "box" }
  settlement = settlement_of(house_after([
    on(5, :inspection, [oven]),
    on(10, replaces("Dev", "Ann")),
    on(99, ends([("oven", 30), ("door", 900), ("carpet", 50)]), [carpet, door]),
  ]))

  // Nothing is paid for the carpet, which is Dev's.
  expect settlement.charges().map((charge, _) => "{charge.0} {charge.1}")
    == ["carpet Dev", "door Bob", "oven Ann", "oven Bob", "oven Cat"]
}

test "a newcomer who accepted damage pays for it, even beyond the estimate" {
  settlement = settlement_of(house_after([
    on(10, replaces("Dev", "Ann", ["carpet"]), [carpet]),
    on(10, pays("Dev", "Ann", 520)),
    on(99, ends([("carpet", 170)])),
  ]))

  expect settlement.refunds_of_all() == [0, 500, 400, 430]
}

test "an unpaid seller's money doesn't cover damage from after they left" {
  settlement = settlement_of(house_after([
    on(10, replaces("Dev", "Ann")),
    on(99, ends([("carpet", 90)]), [carpet]),
  ]))
  expect settlement.refunds_of_all() == [600, 450, 360, 0]
}

test "the last tenant bears the whole check-out, unless its note says when it happened" {
  others_leave = [
    on(98, :move_out(MoveOut { tenant: "Ann" })),
    on(98, :move_out(MoveOut { tenant: "Bob" })),
  ]

  cleaning = DamageNote { id: "cleaning", estimate: 300 }
  end = on(99, ends([("cleaning", 300)]), [cleaning])
  expect settlement_of(house_after(others_leave + [end])).refunds_of_all() == [600, 500, 100, 0]
  dated = Event { ..end, damage: [DamageNote { ..cleaning, happened: day(98) }] }
  expect settlement_of(house_after(others_leave + [dated])).refunds_of_all() == [500, 400, 300, 0]
}

test "a buyout can't be paid once the seller has been refunded" {
  var house = house_after([on(10, replaces("Dev", "Ann")), on(99, ends([]))])
  expect house.debts() == []
  expect house.record(on(99, each(pays("Dev", "Ann", 600), ends([])))) fails :already_ended
}

test "a deduction has to be for open damage, and listed once" {
  var house = house_after([on(5, :repair(Repair { of: "oven" }), [carpet, oven])])
  expect house.record(on(9, ends([("roof", 1)]))) fails :unknown_damage("roof")
  expect house.record(on(9, ends([("oven", 1)]))) fails :already_repaired("oven")
  expect house.record(on(9, ends([("carpet", 1), ("carpet", 1)]))) fails :damage_listed_twice(
    "carpet"
  )

  roof = DamageNote { id: "roof", estimate: 0 }
  most = Money.units(Int.max_value())
  expect house.record(on(9, ends([("carpet", most), ("roof", 1)]), [roof])) fails :too_much_money
}
