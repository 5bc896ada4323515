import ./events { MoveIn, MoveOut }
import ./helpers { day, debts_of, house_after, on, pays, replaces, start }
import ./tenancy { Tenancy }
import ./terms { Money }

test "a share changes hands as it's paid for" {
  var house = house_after([on(10, replaces("Dev", "Ann"))])
  expect debts_of(house) == ["Dev owes Ann 600.00"]
  house.record(on(11, pays("Dev", "Ann", 250.01)))
  expect debts_of(house) == ["Dev owes Ann 349.99"]
  expect house.deposit.share("Ann") == 349.99 and house.deposit.share("Dev") == 250.01
  house.record(on(12, pays("Dev", "Ann", 349.99)))
  expect debts_of(house) == [] and house.deposit.share("Ann") == 0
}

test "someone who has been bought out can't be bought out again" {
  var house = house_after([on(10, replaces("Dev", "Ann")), on(10, pays("Dev", "Ann", 600))])
  expect house.record(on(11, pays("Dev", "Ann", 0.01))) fails :more_than_for_sale("Ann", 0)
  expect house.record(on(11, pays("Bob", "Ann", 600))) fails :more_than_for_sale("Ann", 0)
}

test "an unpaid buyout passes to the room's next tenant" {
  house = house_after([
    on(10, replaces("Dev", "Ann")),
    on(10, pays("Dev", "Ann", 100)),
    on(20, replaces("Eve", "Dev")),
  ])

  expect debts_of(house) == ["Eve owes Ann 500.00", "Eve owes Dev 100.00"]
}

test "a housemate who pays for an empty room is owed by whoever takes it" {
  var house = house_after([on(10, :move_out(MoveOut { tenant: "Ann" }))])
  expect debts_of(house) == ["nobody owes Ann 600.00"]
  house.record(on(11, pays("Bob", "Ann", 200)))
  house.record(on(30, :move_in(MoveIn { tenant: "Dev", room: "attic" })))
  expect debts_of(house) == ["Dev owes Ann 400.00", "Dev owes Bob 200.00"]
  expect house.record(on(31, pays("Dev", "Bob", 201))) fails :more_than_for_sale("Bob", 200)
}

test "a refused event changes nothing" {
  var house = house_after([on(10, replaces("Dev", "Ann"))])
  expect house.record(on(20, pays("Dev", "Ann", 601))) fails :more_than_for_sale("Ann", 600)
  expect house.record(on(20, pays("Dev", "ann", 1))) fails :unknown_tenant("ann")
  expect house.record(on(20, pays("Dev", "Dev", 1))) fails :same_tenant("Dev")
  expect house.record(on(20, pays("Ann", "Dev", 1))) fails :not_living_here("Ann")
  expect house.record(on(9, pays("Dev", "Ann", 1))) fails :out_of_order(day(10))
  expect debts_of(house) == ["Dev owes Ann 600.00"] and house.latest == day(10)
}

test "contributions that can't be added up are refused" {
  var huge = start()
  huge.contributions[0].amount = Money.units(Int.max_value())
  expect Tenancy.new(huge) fails :too_much_money
}
