import ./events { Buyout, RoomSwap }
import ./generated { Proposal, Turns }
import ./helpers { carpet, day, house_after, on, oven, pays, replaces }
import ./play { play }

test "a quote gives the price, the holdback and what passes along" {
  handover = Handover { leaving: "Ann", arriving: "Dev", accepts: ["oven"] }
  expect Quote.new(house_after([]), day(10), handover, [carpet, oven]) == Quote {
    share: 600,
    owed: [Debt { room: "attic", seller: "Ann", buyer: "Dev", amount: 486.66 }],
    liabilities: [
      Liability { damage: "carpet", estimate: 80, covered: 80, is_accepted: false },
      Liability { damage: "oven", estimate: 33.34, covered: 33.34, is_accepted: true },
    ],
  }
}

test "a quote shows an unpaid buyout, and damage that the leaver's share can't cover" {
  house = house_after([on(10, replaces("Dev", "Ann")), on(10, pays("Dev", "Ann", 50))])
  expect Quote.new(house, day(20), Handover { leaving: "Dev", arriving: "Eve" }, [carpet])
    == Quote {
      share: 50,
      owed: [Debt { room: "attic", seller: "Ann", buyer: "Eve", amount: 550 }],
      liabilities: [Liability { damage: "carpet", estimate: 80, covered: 50, is_accepted: false }],
    }
}

test "damage comes off the newcomer's price, even if a housemate owes the leaver too" {
  // Ann has 400.00 in the cellar's part, and Cat owes her 200.00 for the attic.
  house = house_after([on(5, :room_swap(RoomSwap { tenant: "Cat", room: "attic" }))])
  stain = DamageNote { id: "stain", estimate: 80, room: "cellar" }
  handover = Handover { leaving: "Ann", arriving: "Dev", accepts: ["stain"] }
  expect Quote.new(house, day(10), handover, [stain]) == Quote {
    share: 600,
    owed: [Debt { room: "cellar", seller: "Ann", buyer: "Dev", amount: 320 }],
    unchanged: [Debt { room: "attic", seller: "Ann", buyer: "Cat", amount: 200 }],
    liabilities: [Liability { damage: "stain", estimate: 80, covered: 80, is_accepted: true }],
  }
}

test "a handover that would be refused can't be quoted" {
  handover = Handover { leaving: "Ann", arriving: "Dev", accepts: ["oven"] }
  expect Quote.new(house_after([]), day(10), handover) fails :unknown_damage("oven")
}

test "a quote gives the terms of the same handover once it's recorded" (
  turns: Turns,
  proposal: Proposal,
) {
  (before, diary) = play(turns)
  (event, handover) = proposal.in_house(before)
  Handover { leaving, arriving, accepts } = handover

  var house = copy before
  house.record(event) catch reason {
    expect Quote.new(before, event.date, handover, event.damage) fails refusal and refusal == reason
    return
  }

  quote = Quote.new(before, event.date, handover, event.damage)
  expect quote.share == diary.shares[leaving]
  expect quote.owed == house.debts().filter(debt => debt.buyer == arriving)

  var nothing_accepted = copy diary
  nothing_accepted.write(Event { ..event, change: replaces(arriving, leaving) })
  open =
    nothing_accepted.marks.filter((_, mark) => mark.bearers.has(leaving) and not mark.is_repaired)
  expect quote.liabilities == open.map((id, mark) => Liability {
    damage: id,
    estimate: mark.part_of(mark.estimate, leaving),
    covered: nothing_accepted.held_for(leaving, id),
    is_accepted: accepts.has(id),
  })

  // What's off the price is really held back, or really goes to the newcomer.
  passed = quote.liabilities.filter(item => item.is_accepted).sum(item => item.covered)
  var agreed = copy diary
  agreed.write(event)
  repaid = agreed.collected.filter((people, _) => people.1 == arriving).values().sum()
  expect house.deposit.share(arriving) == before.deposit.share(arriving) + passed + repaid
  for item in quote.liabilities {
    expect house.deposit.held_back(leaving, item.damage)
      == if item.is_accepted { 0 } else { item.covered }
  }

  // The quoted prices can be paid, and then the newcomer owes nothing.
  for debt in quote.owed {
    house.record(Event { date: event.date, change: pays(arriving, debt.seller, debt.amount) })
  }

  expect house.debts().all(debt => debt.buyer != arriving)
}
