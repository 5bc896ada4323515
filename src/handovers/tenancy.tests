// Checks the tenancy's rules on generated inputs: on whole histories against the diary, and last on
// tangles of debts against the plain model of rings.
import random
import ./events { Contribution, Deduction, MoveOut, Rent }
import ./generated { Pence, Person, Turns, pick, pick_resident }
import ./helpers { day, ended, house_after, mends, on, replaces, settlement_of }
import ./play { play, room_part }
import ./ring_model { after_offsets, leading_to_rings }

fn deductions_for(house: Tenancy, approved: [Pence]) -> List<Deduction> {
  open = house.damage.values().filter(damage => not damage.is_repaired)
  List.filled_by(open.size, at => Deduction {
    of: open[at].id,
    amount: if approved.get(at) is some(pence) { Money.units(pence) } else { open[at].estimate },
  })
}

// Returns the tenant's refund, plus what housemates owe them, less what they owe anyone.
fn left_with(settlement: Settlement, tenant: Tenant) -> Money {
  owed = settlement.reimbursements().entry_list()
  settlement.refund(tenant)
    + owed.filter(debt => debt.key.1 == tenant).sum(debt => debt.value)
    - owed.filter(debt => debt.key.0 == tenant).sum(debt => debt.value)
    - settlement.shortfalls.filter(rest => rest.debtor == tenant).sum(rest => rest.amount)
}

test "nobody pays for damage outside their stay, and every penny is accounted for" (
  turns: Turns,
  approved: List<Pence>,
) {
  (house, diary) = play(turns)
  deductions = deductions_for(house, approved)
  settlement = settlement_of(ended(house, deductions))
  for draw in settlement.draws {
    expect diary.may_bear(draw.debtor, draw.damage) and diary.may_bear(draw.owner, draw.damage)
  }

  for shortfall in settlement.shortfalls {
    expect diary.may_bear(shortfall.debtor, shortfall.damage)

    // The landlord is left short only when everyone who lived there has run out.
    expect house.household.everyone.all(tenant => {
      settlement.refund(tenant) == 0 or not diary.lived_through(tenant, shortfall.damage)
    })
  }

  // Once everyone has paid what they owe, each is left with their share less their own charges.
  charges = settlement.charges()
  expect charges.values().sum() == deductions.sum(deduction => deduction.amount)
  for tenant, share in diary.shares {
    var charged: Money = 0
    for Deduction { of, amount } in deductions {
      part = diary.marks[of].part_of(amount, tenant)
      expect (charges.get((of, tenant)) else 0) == part
      charged += part
    }

    expect left_with(settlement, tenant) == share - charged
  }
}

test "the end is settled as the diary settles it" (turns: Turns, approved: List<Pence>) {
  (house, diary) = play(turns)
  deductions = deductions_for(house, approved)
  settlement = settlement_of(ended(house, deductions))
  ending = diary.settle(deductions)
  for tenant, refund in ending.refunds { expect settlement.refund(tenant) == refund }
  expect settlement.reimbursements().map((people, amount) => (people, Money(amount)))
    == ending.covered.map((people, amount) => (people, amount))
  expect settlement.shortfalls.map(rest => (rest.debtor, rest.damage, Money(rest.amount)))
    == ending.unpaid

  var listed = settlement.charges().map((charge, _) => charge.0)
  listed.dedup()
  expect listed == ending.deducted
}

fn renamed(take event: Event, names: Map<DamageId, DamageId>) -> Event {
  for edit note in event.damage { note.id = names[note.id] }
  event.change = match event.change {
    :handover(handover) =>
      :handover(Handover { ..handover, accepts: handover.accepts.map(id => names[id]) })
    :acceptance(acceptance) => :acceptance(Acceptance { ..acceptance, of: names[acceptance.of] })
    :repair(repair) => :repair(Repair { ..repair, of: names[repair.of] })
    else => event.change
  }

  event
}

test "neither the ids nor the order of the deductions changes a refund or an amount owed" (
  turns: Turns,
  approved: List<Pence>,
  seed: Int,
) {
  (house, diary) = play(turns)
  deductions = deductions_for(house, approved)
  var rng = random.new(seed), ids = house.damage.keys()
  rng.shuffle(edit ids)
  var names = Map<DamageId, DamageId>()
  for at, id in house.damage.keys() { names[id] = ids[at] }
  var shuffled = deductions.map(deduction => Deduction { ..deduction, of: names[deduction.of] })
  rng.shuffle(edit shuffled)

  settlement = settlement_of(ended(house, deductions))
  other =
    settlement_of(ended(house_after(diary.events.map(event => renamed(event, names))), shuffled))
  expect other.refunds == settlement.refunds
  expect other.reimbursements() == settlement.reimbursements()
  expect other.shortfalls.map(rest => (rest.debtor, rest.damage, rest.amount))
    == settlement.shortfalls.map(rest => (rest.debtor, names[rest.damage], rest.amount))
}

test "a newcomer's refund is the same whatever is approved for older damage" (
  turns: Turns,
  approved: List<Pence>,
) {
  (house, diary) = play(turns)
  deductions = deductions_for(house, approved)
  settlement = settlement_of(ended(house, deductions))
  for tenant in house.household.everyone {
    first_stay =
      diary.stays.first_where(stay => stay.tenant == tenant) else panic("they lived here")
    without_older = deductions.filter(deduction => {
      diary.marks[deduction.of].happened > first_stay.after
        or diary.accepted.has((tenant, deduction.of))
    })

    expect settlement_of(ended(house, without_older.reversed())).refund(tenant)
      == settlement.refund(tenant)
  }
}

test "repairing or accepting a leaver's damage takes nothing that their newer damage needs" (
  turns: Turns,
  pence: Pence,
) {
  (house, diary) = play(turns)
  resident = house.household.now.residents.keys()[0]
  for of, older in diary.marks.filter((_, mark) => not mark.is_repaired) {
    newer = diary.marks.values().filter(mark => mark.happened > older.happened)
    for leaver in older.bearers.filter(tenant => diary.room_of(tenant) is none) {
      needed = newer.sum(mark => mark.part_of(mark.estimate, leaver))
      accepts = Change.acceptance(Acceptance { tenant: resident, from: leaver, of })
      for change in [accepts, mends(resident, of, Money.units(pence))] {
        after = house.after(Event { date: house.latest, change })
        expect after.deposit.share(leaver) >= min(house.deposit.share(leaver), needed)
      }
    }
  }
}

test "a leaver is left with the same whatever is approved for later damage" (
  turns: Turns,
  approved: List<Pence>,
) {
  (house, diary) = play(turns)
  deductions = deductions_for(house, approved)
  settlement = settlement_of(ended(house, deductions))
  for tenant in house.household.everyone {
    left = diary.stays.first_where(stay => stay.tenant == tenant)?.until else continue
    without_later = settlement_of(ended(house, deductions.filter(deduction => {
      diary.marks[deduction.of].happened <= left or diary.may_bear(tenant, deduction.of)
    })))

    expect left_with(settlement, tenant) == left_with(without_later, tenant)

    // Even the refund is the same, unless the leaver covers for a housemate.
    draws = settlement.draws + without_later.draws
    if not draws.any(draw => draw.owner == tenant and draw.debtor != tenant) {
      expect settlement.refund(tenant) == without_later.refund(tenant)
    }
  }
}

test "paying the listed debts leaves former tenants only what's held back or in an empty room" (
  turns: Turns,
) {
  var house = play(turns).0
  while house.debts().first_where(debt => debt.buyer is not none) is some(debt) {
    buyer = debt.buyer else panic("that's how it was chosen")
    buyout = Buyout { buyer, seller: debt.seller, amount: debt.amount }
    house.record(Event { date: house.latest, change: :buyout(buyout) })
  }

  for stake, _ in house.deposit.stakes {
    occupant = house.household.now.occupant(stake.room)
    expect stake.held_for is not none or occupant is none or occupant == stake.owner
  }
}

test "the reason for refusing what a newcomer accepts is true" (
  turns: Turns,
  leaver: u8,
  picks: List<u8>,
) {
  (house, diary) = play(turns)
  leaving = pick_resident(house, leaver)
  ids = diary.marks.keys() + [DamageId("roof")]
  is_open = Map.of(ids, id => {
    (id, diary.marks.get(id) is some(mark) and not mark.is_repaired and mark.bearers.has(leaving))
  })

  // Most picks are of damage that could be accepted, so that a list gets past its first item.
  open = ids.filter(id => is_open[id])
  accepts = picks.filter_map(
    number => pick(if number < 200 and not open.is_empty() { open } else { ids }, number)
  )

  _ = house.after(Event { date: house.latest, change: replaces("Gus", leaving, accepts) }) catch e {
    expect match e {
      :damage_listed_twice(id) => accepts.count(listed => listed == id) > 1
      :unknown_damage(id) => not diary.marks.has(id)
      :already_repaired(id) => diary.marks[id].is_repaired
      :not_answerable(tenant, id) => not diary.marks[id].bearers.has(tenant)
      else => false
    }

    return
  }

  expect accepts.all(id => is_open[id]) and Set.of(accepts).size == accepts.size
}

// The rooms' names are in another order than their tenants'.
fn room_for(person: Person) -> Room { Room("room {(Int(person) * 5 + 2) % 6}") }

data Unpaid { buyer: Person, seller: Person, pence: Pence }

// Six rooms allow long rings and overlapping ones, which a generated history's three don't.
test "whoever owes whom for rooms, pairs and then rings are offset, and nothing else changes" (
  unpaid: [Unpaid?; 16],
  leaver: Person?,
) {
  var house = Tenancy.new(Start {
    date: day(0),
    rooms: Person.all.map(person => Rent { room: room_for(person), rent: 500 }),
    contributions: Person.all.map(person => Contribution {
      tenant: Tenant(person.tenant),
      room: room_for(person),
      amount: 500,
    }),
  })

  if leaver is some(person) {
    house.record(on(1, :move_out(MoveOut { tenant: Tenant(person.tenant) })))
  }

  for Unpaid { buyer, seller, pence } in unpaid.filter_map(debt => debt) {
    stake = Stake { owner: Tenant(seller.tenant), room: room_for(buyer) }
    house.deposit.pay_in(stake, Money.units(pence))
  }

  after = house.after(on(2, :inspection))
  expect leading_to_rings(after.debts()) == []
  expect after.deposit.shares() == house.deposit.shares()
  for room in house.household.rooms {
    expect room_part(after.deposit, room) == room_part(house.deposit, room)
  }

  expect after.debts() == after_offsets(house.debts())
}
