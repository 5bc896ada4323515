import ./helpers { carpet, day, house_after, on, oven, pays, replaces }

test "a quote gives the price, the holdback and what passes along" {
  handover = Handover { leaving: "Ann", arriving: "Dev", accepts: ["oven"] }
  expect Quote.new(house_after([]), day(10), handover, [carpet, oven]) == Quote {
    share: 600,
    owed: [Debt { room: "attic", seller: "Ann", buyer: "Dev", amount: 486.66 }],
    liabilities: [
      Liability { damage: "carpet", estimate: 80, covered: 80, is_accepted: false },
      Liability { damage: "oven", estimate: 33.34, covered: 33.34, is_accepted: true },
    ],
  }
}

test "a quote shows an unpaid buyout, and damage that the leaver's share can't cover" {
  house = house_after([on(10, replaces("Dev", "Ann")), on(10, pays("Dev", "Ann", 50))])
  expect Quote.new(house, day(20), Handover { leaving: "Dev", arriving: "Eve" }, [carpet])
    == Quote {
      share: 50,
      owed: [Debt { room: "attic", seller: "Ann", buyer: "Eve", amount: 550 }],
      liabilities: [Liability { damage: "carpet", estimate: 80, covered: 50, is_accepted: false }],
    }
}

test "a handover that would be refused can't be quoted" {
  handover = Handover { leaving: "Ann", arriving: "Dev", accepts: ["oven"] }
  expect Quote.new(house_after([]), day(10), handover) fails :unknown_damage("oven")
}
