import ./events { Change, DamageNote, Payment, Rent, RentChange, RoomSwap }
import ./helpers { carpet, debts_of, house_after, on, pays, replaces }
import ./terms { Amount, Money, Room }

fn attic_rent(rent: Amount, top_ups: List<Payment> = [], repayments: List<Payment> = []) -> Change {
  :rent_change(RentChange { rents: [Rent { room: "attic", rent }], top_ups, repayments })
}

test "whoever swaps into the dearer room owes the difference" {
  var house = house_after([on(10, :room_swap(RoomSwap { tenant: "Cat", room: "attic" }))])
  expect debts_of(house) == ["Cat owes Ann 200.00"]
  house.record(on(11, pays("Cat", "Ann", 200)))
  expect house.deposit.share("Cat") == 600 and house.deposit.share("Ann") == 400
  expect debts_of(house) == []
}

test "swapping back cancels the debt" {
  house = house_after([
    on(10, :room_swap(RoomSwap { tenant: "Cat", room: "attic" })),
    on(20, :room_swap(RoomSwap { tenant: "Cat", room: "cellar" })),
  ])

  expect debts_of(house) == []
}

test "damage follows the tenant who swaps out of the room" {
  house = house_after([
    on(10, :room_swap(RoomSwap { tenant: "Cat", room: "attic" }), [carpet]),
    on(20, replaces("Dev", "Ann")),
  ])

  expect house.deposit.held_back("Ann", "carpet") == 80
  expect debts_of(house) == ["Cat owes Ann 200.00", "Dev owes Ann 320.00"]
}

test "what the newcomer's price can't cover comes off what a housemate owes the leaver" {
  house = house_after([
    on(10, :room_swap(RoomSwap { tenant: "Cat", room: "attic" })),
    on(20, replaces("Dev", "Ann"), [DamageNote { id: "damp", estimate: 450, room: "cellar" }]),
  ])

  expect debts_of(house) == ["Cat owes Ann 150.00"]
}

test "a rent change divides the deposit by the new rents" {
  house = house_after([on(10, attic_rent(900))])
  expect debts_of(house) == ["Ann owes Bob 83.33", "Ann owes Cat 66.67"]
  expect house.deposit.share("Ann") == 600
}

test "a rent change moves an occupant's own money first, so that a quoted buyout stands" {
  house = house_after([
    on(10, replaces("Dev", "Ann")),
    on(10, pays("Dev", "Ann", 400)),
    on(11, attic_rent(300)),
  ])

  expect debts_of(house) == ["Dev owes Ann 200.00", "Bob owes Dev 125.00", "Cat owes Dev 100.00"]
}

test "the largest rents can be divided by" {
  most = Money.units(Int.max_value())
  rents = ["attic", "box", "cellar"].map(room => Rent { room: Room(room), rent: most })
  expect debts_of(house_after([on(10, :rent_change(RentChange { rents }))]))
    == ["Cat owes Ann 100.00"]
}

test "a top-up counts for whoever paid it" {
  by_ann = house_after([on(10, attic_rent(700, [Payment { tenant: "Ann", amount: 100 }]))])
  expect by_ann.deposit.protected == 1600 and debts_of(by_ann) == []
  by_bob = house_after([on(10, attic_rent(700, [Payment { tenant: "Bob", amount: 100 }]))])
  expect by_bob.deposit.share("Bob") == 600 and debts_of(by_bob) == ["Ann owes Bob 100.00"]
}

test "a repayment lowers the deposit, and can't touch a holdback" {
  var house = house_after([on(10, replaces("Dev", "Ann"), [carpet])])
  expect house.record(on(11, attic_rent(500, repayments: [
    Payment { tenant: "Ann", amount: 521 },
  ]))) fails :more_than_free("Ann", 520)
  house.record(on(11, attic_rent(500, repayments: [Payment { tenant: "Ann", amount: 100 }])))
  expect house.deposit.protected == 1400 and debts_of(house) == ["Dev owes Ann 420.00"]
}

test "a holdback stays in its room, however low the rent falls" {
  house = house_after([on(10, replaces("Dev", "Ann"), [carpet]), on(11, attic_rent(0))])
  expect house.deposit.held_back("Ann", "carpet") == 80
  expect debts_of(house) == ["Bob owes Ann 333.33", "Cat owes Ann 186.67"]
}

test "a rent change that makes no sense is refused" {
  var house = house_after([])
  free = ["attic", "box", "cellar"].map(room => Rent { room: Room(room), rent: 0 })
  expect house.record(on(1, :rent_change(RentChange { rents: free }))) fails :no_rent
  expect house.record(on(1, :rent_change(RentChange {
    rents: [free[1], free[1]],
  }))) fails :room_listed_twice("box")

  expect house.record(on(1, :rent_change(RentChange {
    rents: [Rent { room: "shed", rent: 1 }],
  }))) fails :unknown_room("shed")

  expect house.record(on(1, attic_rent(1, [
    Payment { tenant: "Dev", amount: 1 },
  ]))) fails :not_living_here("Dev")

  expect house.record(on(1, attic_rent(1, repayments: [
    Payment { tenant: "Dev", amount: 0 },
  ]))) fails :unknown_tenant("Dev")
}
