// Plays generated histories, and checks the rules against a diary that's kept from the events
// alone.
import ./events { Change, Deduction, End, MoveIn, MoveOut, Payment, Rent, Repair, RoomSwap }
import ./helpers { day, start }

table Person | tenant: Str {
  ann        | "Ann"
  bob        | "Bob"
  cat        | "Cat"
  dev        | "Dev"
  eve        | "Eve"
  fay        | "Fay"
}

type Place = attic | box | cellar
type Pence = Int where 0 <= it <= 90_000
type DaysAgo = Int where 0 <= it <= 5

// A u8 picks one of the residents, debts or items of damage that there are at the time.
type Step =
  | wait
  | note(estimate: Pence, room: Place?, cause: u8?, found_late: DaysAgo)
  | hand_over(leaving: u8, arriving: Person, accepts: u8?)
  | move_out(u8)
  | move_in(Person, Place)
  | swap(u8, Place)
  | rent(Place, rent: Pence, payer: u8, top_up: Pence, repaid: Pence?)
  | pay_debt(u8)
  | pay(buyer: u8, seller: Person, Pence, waives_holdback: Bool)
  | accept(tenant: u8, from: Person, damage: u8)
  | repair(u8)

// Damage on the day of arrival is before the stay, and on the day of departure is within it.
data Stay { tenant: Tenant, after: Date, until: Date? = none }

data Diary {
  stays: List<Stay>,
  cash: Map<Tenant, Money>,  // what each person has paid, less what they've received
  happened: Map<DamageId, Date> = Map(),
  accepted: Set<(Tenant, DamageId)> = Set(),
}

fn Diary.lived_through(self, tenant: Tenant, id: DamageId) -> Bool {
  date = @happened[id]
  @stays.any(stay => stay.tenant == tenant and stay.after < date <= (stay.until else date))
}

fn Diary.may_bear(self, tenant: Tenant, id: DamageId) -> Bool {
  @lived_through(tenant, id) or @accepted.has((tenant, id))
}

fn Diary.leave(edit self, tenant: Tenant, date: Date) {
  for edit stay in @stays {
    if stay.tenant == tenant and stay.until is none { stay.until = date }
  }
}

fn Diary.write(edit self, event: Event) {
  for note in event.damage { @happened[note.id] = note.happened else event.date }
  match event.change {
    :handover(handover) => {
      @leave(handover.leaving, event.date)
      @stays.push(Stay { tenant: handover.arriving, after: event.date })
      @accepted.extend(handover.accepts.map(id => (handover.arriving, id)))
    }
    :move_out(move) => @leave(move.tenant, event.date)
    :move_in(move) => @stays.push(Stay { tenant: move.tenant, after: event.date })
    :acceptance(acceptance) => _ = @accepted.add((acceptance.tenant, acceptance.of))
    :buyout(buyout) => {
      @cash.get_or_insert(buyout.buyer, 0) += buyout.amount
      @cash.get_or_insert(buyout.seller, 0) -= buyout.amount
    }
    :rent_change(change) => {
      for paid in change.top_ups { @cash.get_or_insert(paid.tenant, 0) += paid.amount }
      for paid in change.repayments { @cash.get_or_insert(paid.tenant, 0) -= paid.amount }
    }
    :inspection | :room_swap(_) | :repair(_) | :end(_) => {}
  }
}

fn pick<T: Copy>(choices: [T], number: u8) -> T? {
  if choices.is_empty() { none } else { choices[Int(number) % choices.size] }
}

fn event_for(step: Step, house: Tenancy, today: Int) -> Event? {
  residents = house.household.now.residents.keys()
  noted = house.damage.keys()
  var damage = List<DamageNote>()
  change: Change = match step {
    :wait => :inspection
    :note(estimate, room, cause, days_ago) => {
      damage.push(DamageNote {
        id: DamageId("damage {noted.size}"),
        estimate: Money.units(estimate),
        room: room.map(place => Room(place.name)),
        caused_by: if cause is some(number) { [try pick(residents, number)] } else { [] },
        happened: if days_ago == 0 { none } else { day(today - days_ago) },
      })

      :inspection
    }
    :hand_over(number, arriving, accepts) => {
      leaving = try pick(residents, number)
      open = noted.filter(id => house.damage[id].is_open_against(leaving))
      :handover(Handover {
        leaving,
        arriving: Tenant(arriving.tenant),
        accepts: if accepts is some(which) and pick(open, which) is some(id) { [id] } else { [] },
      })
    }
    :move_out(number) => :move_out(MoveOut { tenant: try pick(residents, number) })
    :move_in(person, place) =>
      :move_in(MoveIn { tenant: Tenant(person.tenant), room: Room(place.name) })
    :swap(number, place) =>
      :room_swap(RoomSwap { tenant: try pick(residents, number), room: Room(place.name) })
    :rent(place, rent, payer, top_up, repaid) => {
      tenant = try pick(residents, payer)
      :rent_change(RentChange {
        rents: [Rent { room: Room(place.name), rent: Money.units(rent) }],
        top_ups: [Payment { tenant, amount: Money.units(top_up) }],
        repayments: [Payment { tenant, amount: Money.units(repaid else 0) }],
      })
    }
    :pay_debt(number) => {
      debt = try pick(house.debts(), number)
      :buyout(Buyout { buyer: try debt.buyer, seller: debt.seller, amount: debt.amount })
    }
    :pay(number, seller, amount, waives_holdback) => :buyout(Buyout {
      buyer: try pick(residents, number),
      seller: Tenant(seller.tenant),
      amount: Money.units(amount),
      waives_holdback,
    })
    :accept(number, from, which) => :acceptance(Acceptance {
      tenant: try pick(residents, number),
      from: Tenant(from.tenant),
      of: try pick(noted, which),
    })
    :repair(which) => :repair(Repair { of: try pick(noted, which) })
  }

  Event { date: day(today), change, damage }
}

// Checks the shares after each step. A step that's refused is left out of the diary.
fn play(steps: [(Step, Bool)]) -> (Tenancy, Diary) {
  var house = Tenancy.new(start()), today = 0
  var diary = Diary {
    stays: start().contributions.map(paid => Stay { tenant: paid.tenant, after: day(-1) }),
    cash: Map.of(start().contributions, paid => (paid.tenant, Money(paid.amount))),
  }

  for (step, is_same_day) in steps {
    if not is_same_day { today += 1 }
    event = event_for(step, house, today) else continue
    house.record(event) catch _ { continue }
    diary.write(event)
    check_shares(house, diary)
  }

  (house, diary)
}

fn check_shares(house: Tenancy, diary: Diary) {
  expect house.deposit.protected == diary.cash.values().sum()
  expect house.household.everyone.map(tenant => house.deposit.share(tenant)).sum()
    == house.deposit.protected
  for tenant in house.household.everyone {
    // Only an acceptance moves a share without cash.
    if diary.accepted.is_empty() {
      expect house.deposit.share(tenant) == (diary.cash.get(tenant) else 0)
    }

    // A former tenant is offered nothing until each of their estimates is covered.
    is_owed = not house.household.has(tenant) and house.debts().any(debt => debt.seller == tenant)
    for id, damage in house.damage {
      wanted: Amount = if damage.is_repaired { 0 } else { damage.estimate_for(tenant) }
      held = house.deposit.held_back(tenant, id)
      expect if is_owed { held == wanted } else { held <= wanted }
    }
  }
}

fn deductions_for(house: Tenancy, approved: [Pence]) -> List<Deduction> {
  open = house.damage.values().filter(damage => not damage.is_repaired)
  List.filled_by(open.size, at => Deduction {
    of: open[at].id,
    amount: if approved.get(at) is some(pence) { Money.units(pence) } else { open[at].estimate },
  })
}

fn settle(house: Tenancy, deductions: List<Deduction>) -> Settlement {
  ended = house.after(Event { date: house.latest, change: :end(End { deductions }) })
  ended.settlement else panic("it has ended")
}

test "nobody pays for damage outside their stay, and every penny is accounted for" (
  steps: List<(Step, Bool)>,
  approved: List<Pence>,
) {
  (house, diary) = play(steps)
  deductions = deductions_for(house, approved)
  settlement = settle(house, deductions)
  for draw in settlement.draws {
    expect diary.may_bear(draw.debtor, draw.damage) and diary.may_bear(draw.owner, draw.damage)
  }

  for shortfall in settlement.shortfalls {
    expect diary.may_bear(shortfall.debtor, shortfall.damage)

    // The landlord is left short only when everyone who lived there has run out.
    expect house.household.everyone.all(tenant => {
      settlement.refund(tenant) == 0 or not diary.lived_through(tenant, shortfall.damage)
    })
  }

  // Once everyone has paid what they owe, each is left with their share less their own charges.
  charges = settlement.charges().entry_list()
  owed = settlement.reimbursements().entry_list()
  expect charges.sum(charge => charge.value) == deductions.sum(deduction => deduction.amount)
  for tenant in house.household.everyone {
    receives =
      settlement.refund(tenant) + owed.filter(debt => debt.key.1 == tenant).sum(debt => debt.value)
    pays = owed.filter(debt => debt.key.0 == tenant).sum(debt => debt.value)
      + settlement.shortfalls.filter(rest => rest.debtor == tenant).sum(rest => rest.amount)
    charged = charges.filter(charge => charge.key.1 == tenant).sum(charge => charge.value)
    expect receives - pays == house.deposit.share(tenant) - charged
  }
}

test "a newcomer's refund is the same whatever is approved for older damage" (
  steps: List<(Step, Bool)>,
  approved: List<Pence>,
) {
  (house, diary) = play(steps)
  deductions = deductions_for(house, approved)
  settlement = settle(house, deductions)
  for tenant in house.household.everyone {
    first_stay =
      diary.stays.first_where(stay => stay.tenant == tenant) else panic("they lived here")
    without_older = deductions.filter(deduction => {
      diary.happened[deduction.of] > first_stay.after or diary.accepted.has((tenant, deduction.of))
    })

    expect settle(house, without_older.reversed()).refund(tenant) == settlement.refund(tenant)
  }
}

test "paying the listed debts leaves former tenants only what's held back or in an empty room" (
  steps: List<(Step, Bool)>,
) {
  var house = play(steps).0
  while house.debts().first_where(debt => debt.buyer is not none) is some(debt) {
    buyer = debt.buyer else panic("that's how it was chosen")
    buyout = Buyout { buyer, seller: debt.seller, amount: debt.amount }
    house.record(Event { date: house.latest, change: :buyout(buyout) })
  }

  for stake, _ in house.deposit.stakes {
    occupant = house.household.now.occupant(stake.room)
    expect stake.held_for is not none or occupant is none or occupant == stake.owner
  }
}
