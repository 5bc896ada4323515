import ./events { Buyout, MoveOut }
import ./helpers { carpet, day, debts_of, house_after, on, oven, pays, replaces }

test "the leaver's part of each estimate is held back from the buyout" {
  var house = house_after([on(10, replaces("Dev", "Ann"), [carpet, oven])])
  expect house.damage["carpet"].answerable == ["Ann"]
  expect house.damage["oven"].answerable == ["Ann", "Bob", "Cat"]
  expect house.deposit.held_back("Ann", "carpet") == 80
  expect house.deposit.held_back("Ann", "oven") == 33.34
  expect debts_of(house) == ["Dev owes Ann 486.66"]
  expect house.record(on(11, pays("Dev", "Ann", 600))) fails :more_than_for_sale("Ann", 486.66)
}

test "no more is held back than the leaver has" {
  house =
    house_after([on(10, replaces("Dev", "Ann"), [DamageNote { ..carpet, estimate: 900 }, oven])])
  expect house.deposit.held_back("Ann", "carpet") == 600
  expect house.deposit.held_back("Ann", "oven") == 0
  expect debts_of(house) == []
}

test "a buyer may waive the holdback, and the seller stays answerable" {
  house = house_after([
    on(10, replaces("Dev", "Ann"), [carpet]),
    on(10, :buyout(Buyout { buyer: "Dev", seller: "Ann", amount: 600, waives_holdback: true })),
  ])

  expect house.deposit.share("Ann") == 0 and house.damage["carpet"].answerable == ["Ann"]
}

test "damage noted on the day of arrival isn't the newcomer's, even if it's entered second" {
  house = house_after([on(10, replaces("Dev", "Ann")), on(10, :inspection, [carpet])])
  expect house.damage["carpet"].answerable == ["Ann"]
  expect debts_of(house) == ["Dev owes Ann 520.00"]
}

test "damage that's found late falls on those who lived there when it happened" {
  house = house_after([
    on(10, replaces("Dev", "Ann")),
    on(10, pays("Dev", "Ann", 550)),
    on(50, :inspection, [DamageNote { ..carpet, happened: day(5) }, oven]),
  ])

  expect house.deposit.held_back("Ann", "carpet") == 50
  expect house.damage["oven"].answerable == ["Bob", "Cat", "Dev"]
}

test "named tenants are blamed first, and the whole house for an empty room" {
  house = house_after([
    on(5, :inspection, [DamageNote { ..carpet, id: "door", caused_by: ["Cat", "Bob", "Cat"] }]),
    on(10, :move_out(MoveOut { tenant: "Ann" })),
    on(11, :inspection, [carpet]),
  ])

  expect house.damage["door"].answerable == ["Bob", "Cat"]
  expect house.damage["carpet"].answerable == ["Bob", "Cat"]
}

test "a note that makes no sense is refused" {
  var house = house_after([on(10, replaces("Dev", "Ann"), [carpet])])
  expect house.record(on(11, :inspection, [carpet])) fails :damage_listed_twice("carpet")
  expect house.record(on(11, :inspection, [
    DamageNote { ..oven, room: "shed" },
  ])) fails :unknown_room("shed")
  expect house.record(on(11, :inspection, [
    DamageNote { ..oven, happened: day(each(-1, 12)) },
  ])) fails :impossible_date("oven")
  expect house.record(on(10, :inspection, [
    DamageNote { ..oven, caused_by: ["Dev"] },
  ])) fails :lived_elsewhere("Dev", "oven")
  expect house.record(on(11, :inspection, [
    DamageNote { ..oven, caused_by: ["Ann"] },
  ])) fails :lived_elsewhere("Ann", "oven")
}
