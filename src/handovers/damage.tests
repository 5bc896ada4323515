import ./events { Acceptance, Buyout, MoveIn, MoveOut, Repair, RoomSwap }
import ./helpers { carpet, day, debts_of, house_after, on, oven, pays, replaces }

test "the leaver's part of each estimate is held back from the buyout" {
  var house = house_after([on(10, replaces("Dev", "Ann"), [carpet, oven])])
  expect house.damage["carpet"].answerable == ["Ann"]
  expect house.damage["oven"].answerable == ["Ann", "Bob", "Cat"]
  expect house.deposit.held_back("Ann", "carpet") == 80
  expect house.deposit.held_back("Ann", "oven") == 33.34
  expect debts_of(house) == ["Dev owes Ann 486.66"]
  expect house.record(on(11, pays("Dev", "Ann", 600))) fails :more_than_for_sale("Ann", 486.66)
}

test "no more is held back than the leaver has" {
  house =
    house_after([on(10, replaces("Dev", "Ann"), [DamageNote { ..carpet, estimate: 900 }, oven])])
  expect house.deposit.held_back("Ann", "carpet") == 600
  expect house.deposit.held_back("Ann", "oven") == 0
  expect debts_of(house) == []
}

test "a buyer may waive the holdback, and the seller stays answerable" {
  house = house_after([
    on(10, replaces("Dev", "Ann"), [carpet]),
    on(10, :buyout(Buyout { buyer: "Dev", seller: "Ann", amount: 600, waives_holdback: true })),
  ])

  expect house.deposit.share("Ann") == 0 and house.damage["carpet"].answerable == ["Ann"]
}

test "a holdback that's sold is made up from the seller's money in another room" {
  house = house_after([
    on(5, :room_swap(RoomSwap { tenant: "Cat", room: "attic" }), [carpet]),
    on(10, replaces("Dev", "Ann")),
    on(11, :buyout(Buyout { buyer: "Dev", seller: "Ann", amount: 400, waives_holdback: true })),
  ])

  expect house.deposit.held_back("Ann", "carpet") == 80
  expect debts_of(house) == ["Cat owes Ann 120.00"]
}

const door = DamageNote { id: "door", estimate: 50, room: "attic" }
const window = DamageNote { id: "window", estimate: 50, room: "attic" }

fn waives(buyer: Tenant, seller: Tenant, amount: Amount) -> Change {
  :buyout(Buyout { buyer, seller, amount, waives_holdback: true })
}

test "when part of one date's holdbacks is bought, the damage noted first stays covered" {
  // The order of the deposit's stakes depends on whether the free money was all bought earlier.
  paid_earlier: Amount = each(0, 500)
  var house = house_after([
    on(10, replaces("Dev", "Ann"), [window, door]),
    on(10, pays("Dev", "Ann", paid_earlier)),
    on(11, waives("Dev", "Ann", 550 - paid_earlier)),
  ])

  expect house.deposit.held_back("Ann", "window") == 50
  expect house.deposit.held_back("Ann", "door") == 0
  house.record(on(12, :acceptance(Acceptance { tenant: "Bob", from: "Ann", of: "window" })))
  expect house.deposit.share("Bob") == 550
}

test "the damage noted first stays covered for a seller who has moved back in, too" {
  house = house_after([
    on(10, replaces("Dev", "Ann"), [window, door]),
    on(20, replaces("Ann", "Bob")),
    on(21, waives("Dev", "Ann", 570)),
  ])

  expect house.deposit.held_back("Ann", "window") == 30
  expect house.deposit.held_back("Ann", "door") == 0
}

test "someone who leaves a second time has one date's damage covered as it was noted" {
  house = house_after([
    on(5, :inspection, [DamageNote { ..door, room: "box" }, window]),
    on(10, replaces("Dev", "Ann")),
    on(10, pays("Dev", "Ann", 550)),
    on(20, :move_out(MoveOut { tenant: "Cat" })),
    on(21, :move_in(MoveIn { tenant: "Ann", room: "cellar" })),
    on(22, :acceptance(Acceptance { tenant: "Ann", from: "Bob", of: "door" })),
    on(30, :move_out(MoveOut { tenant: "Ann" })),
  ])

  expect house.deposit.held_back("Ann", "door") == 50
  expect house.deposit.held_back("Ann", "window") == 0
}

test "when part of a holdback is bought, the newest damage stays covered" {
  house = house_after([
    on(10, replaces("Dev", "Ann"), [DamageNote { ..window, happened: day(5) }, door]),
    on(11, waives("Dev", "Ann", 540)),
  ])

  expect house.deposit.held_back("Ann", "door") == 50
  expect house.deposit.held_back("Ann", "window") == 10
}

test "a leaver's newer damage takes what's free, and then what's held for their oldest" {
  house = house_after([
    on(10, replaces("Dev", "Ann"), [
      DamageNote { ..window, happened: day(2) },
      DamageNote { ..door, happened: day(4) },
    ]),
    on(10, pays("Dev", "Ann", 460)),
    on(20, :inspection, [DamageNote { ..carpet, happened: day(6) }]),
  ])

  expect house.deposit.held_back("Ann", "carpet") == 80
  expect house.deposit.held_back("Ann", "door") == 50
  expect house.deposit.held_back("Ann", "window") == 10
}

test "a returning tenant's holdback moves to newer damage only by a waiver or when they leave" {
  house = house_after([
    on(10, replaces("Dev", "Ann"), [carpet]),
    on(10, pays("Dev", "Ann", 520)),
    on(20, replaces("Ann", "Bob")),
    on(30, :inspection, [DamageNote { ..door, room: "box" }]),
  ])

  expect house.deposit.held_back("Ann", "door") == 0
  expect house.deposit.held_back("Ann", "carpet") == 80

  waived = house.after(on(40, waives("Dev", "Ann", 20)))
  expect waived.deposit.held_back("Ann", "door") == 50
  expect waived.deposit.held_back("Ann", "carpet") == 10

  left = house.after(on(40, replaces("Eve", "Ann")))
  expect left.deposit.held_back("Ann", "door") == 50
  expect left.deposit.held_back("Ann", "carpet") == 30
}

test "damage noted on the day of arrival isn't the newcomer's, even if it's entered second" {
  house = house_after([on(10, replaces("Dev", "Ann")), on(10, :inspection, [carpet])])
  expect house.damage["carpet"].answerable == ["Ann"]
  expect debts_of(house) == ["Dev owes Ann 520.00"]
}

test "damage on the day of arrival can be put on the newcomer only by dating it a day later" {
  house = house_after([on(10, replaces("Dev", "Ann"))])
  by_dev = DamageNote { ..carpet, caused_by: ["Dev"] }
  expect house.after(on(11, :inspection, [
    DamageNote { ..by_dev, happened: day(10) },
  ])) fails :lived_elsewhere("Dev", "carpet")
  expect house.after(on(11, :inspection, [by_dev])).damage["carpet"].answerable == ["Dev"]
}

test "damage that's found late falls on those who lived there when it happened" {
  house = house_after([
    on(10, replaces("Dev", "Ann")),
    on(10, pays("Dev", "Ann", 550)),
    on(50, :inspection, [DamageNote { ..carpet, happened: day(5) }, oven]),
  ])

  expect house.deposit.held_back("Ann", "carpet") == 50
  expect house.damage["oven"].answerable == ["Bob", "Cat", "Dev"]
}

test "named tenants are blamed first, and the whole house for an empty room" {
  house = house_after([
    on(5, :inspection, [DamageNote { ..carpet, id: "door", caused_by: ["Cat", "Bob", "Cat"] }]),
    on(10, :move_out(MoveOut { tenant: "Ann" })),
    on(11, :inspection, [carpet]),
  ])

  expect house.damage["door"].answerable == ["Bob", "Cat"]
  expect house.damage["carpet"].answerable == ["Bob", "Cat"]
}

test "a note that makes no sense is refused" {
  var house = house_after([on(10, replaces("Dev", "Ann"), [carpet])])
  expect house.record(on(11, :inspection, [carpet])) fails :damage_listed_twice("carpet")
  expect house.record(on(11, :inspection, [
    DamageNote { ..oven, room: "shed" },
  ])) fails :unknown_room("shed")
  expect house.record(on(11, :inspection, [
    DamageNote { ..oven, happened: day(each(-1, 12)) },
  ])) fails :impossible_date("oven")
  expect house.record(on(10, :inspection, [
    DamageNote { ..oven, caused_by: ["Dev"] },
  ])) fails :lived_elsewhere("Dev", "oven")
  expect house.record(on(11, :inspection, [
    DamageNote { ..oven, caused_by: ["Ann"] },
  ])) fails :lived_elsewhere("Ann", "oven")
}

test "a newcomer who accepts damage gets the money that would be held back for it" {
  house = house_after([on(10, replaces("Dev", "Ann", ["carpet"]), [carpet, oven])])
  expect house.damage["carpet"].answerable == ["Dev"]
  expect house.damage["oven"].answerable == ["Ann", "Bob", "Cat"]
  expect house.deposit.share("Dev") == 80
  expect debts_of(house) == ["Dev owes Ann 486.66"]
}

test "accepted damage doesn't pass to the next newcomer by itself" {
  house = house_after([
    on(10, replaces("Dev", "Ann", ["oven"]), [oven]),
    on(10, pays("Dev", "Ann", 566.66)),
    on(20, replaces("Eve", "Dev")),
  ])

  expect house.damage["oven"].answerable == ["Dev", "Bob", "Cat"]
  expect house.deposit.held_back("Dev", "oven") == 33.34
}

test "a housemate can accept a former tenant's part later" {
  house = house_after([
    on(10, replaces("Dev", "Ann"), [oven]),
    on(20, :acceptance(Acceptance { tenant: "Bob", from: "Ann", of: "oven" })),
  ])

  expect house.damage["oven"].estimate_for("Bob") == 66.67
  expect debts_of(house) == ["Dev owes Ann 566.66", "Dev owes Bob 33.34"]
}

test "only someone who lives in the house can accept damage" {
  var house = house_after([on(10, replaces("Dev", "Ann"), [oven])])
  tenant = Tenant(each("Ann", "Eve"))
  acceptance = Acceptance { tenant, from: "Bob", of: "oven" }
  expect house.record(on(20, :acceptance(acceptance))) fails :not_living_here(_)
}

test "a repair puts the holdback up for sale" {
  house = house_after([
    on(10, replaces("Dev", "Ann"), [carpet]),
    on(10, pays("Dev", "Ann", 520)),
    on(20, :repair(Repair { of: "carpet" })),
  ])

  expect debts_of(house) == ["Dev owes Ann 80.00"]
}

test "money that a repair frees goes first to damage that wasn't covered" {
  house = house_after([
    on(10, replaces("Dev", "Ann"), [DamageNote { ..carpet, estimate: 900 }, oven]),
    on(20, :repair(Repair { of: "carpet" })),
  ])

  expect house.deposit.held_back("Ann", "oven") == 33.34
}

test "only open damage can be accepted or repaired" {
  var house = house_after([on(5, :repair(Repair { of: "oven" }), [carpet, oven])])
  expect house.record(on(6, :repair(Repair { of: "oven" }))) fails :already_repaired("oven")
  expect house.record(on(6, :repair(Repair { of: "roof" }))) fails :unknown_damage("roof")
  expect house.record(on(6, replaces("Dev", "Ann", ["oven"]))) fails :already_repaired("oven")
  expect house.record(on(6, replaces("Dev", "Ann", ["roof"]))) fails :unknown_damage("roof")
  expect house.record(on(6, replaces("Dev", "Bob", ["carpet"]))) fails :not_answerable(
    "Bob",
    "carpet",
  )
  expect not house.household.has("Dev")
}
