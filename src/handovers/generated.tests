// Turns generated values into a history, and plays it beside a diary.
import ./deposit { Deposit }
import ./diary { Diary }
import ./events {
  Acceptance, Buyout, Change, DamageNote, Event, Handover, MoveIn, MoveOut, Payment, Rent,
  RentChange, Repair, RoomSwap,
}
import ./helpers { bills_house, day, mends, pays_back, start }
import ./repairs { RepairDebt }
import ./tenancy { Debt, Tenancy }
import ./terms { DamageId, Money, Room, Tenant }

pub table Person | tenant: Str {
  ann            | "Ann"
  bob            | "Bob"
  cat            | "Cat"
  dev            | "Dev"
  eve            | "Eve"
  fay            | "Fay"
}

pub type Place = attic | box | cellar
pub type Pence = Int where 0 <= it <= 90_000
pub type DaysAgo = Int where 0 <= it <= 5
pub type Eighths = Int where 0 <= it <= 8

// A u8 picks one of the tenants, debts or items of damage that there are at the time.
pub type Step =
  | wait
  | hand_over(leaving: u8, arriving: Person, accepts: u8)  // Each bit accepts one item.
  | move_out(u8)
  | move_in(Person, Place)
  | swap(u8, Place)
  | rent(Place, rent: Pence, payer: u8, top_up: Pence, repaid: (u8, Pence)?)
  | pay_debt(u8)
  | pay(buyer: u8, seller: Person, Pence, waives_holdback: Bool)
  | buy_holdback(buyer: u8, seller: u8, Eighths)  // and all of the seller's free money
  | accept(tenant: u8, from: Person, damage: u8)
  | accept_part(tenant: u8, from: u8, damage: u8)  // from someone who is answerable
  | repair(u8)
  | bill(damage: u8, Pence?, Person?, house_bill: Bool)
  | paid_repair(damage: u8, Pence, payer: u8)  // of damage that's open, by someone who lives here
  | house_bill(damage: u8, Pence, payer: u8)   // likewise
  | pay_back(from: Person, to: Person, Pence)
  | pay_back_part(debt: u8, Eighths)

pub data Note { estimate: Pence, room: Place?, cause: u8?, found_late: DaysAgo }
pub data Turn { step: Step, is_same_day: Bool, notes: (Note?, Note?) }

// A generated list is usually too short for anyone to leave and come back, so a long one follows.
pub data Turns { first: List<Turn>, then: [Turn; 24]? }

fn pick<T: Copy>(choices: [T], number: u8) -> T? {
  if choices.is_empty() { none } else { choices[Int(number) % choices.size] }
}

pub fn event_for(turn: Turn, house: Tenancy, today: Int) -> Event? {
  residents = house.household.now.residents.keys()
  var damage = List<DamageNote>()
  for note in [turn.notes.0, turn.notes.1].filter_map(note => note) {
    damage.push(DamageNote {
      id: DamageId("damage {house.damage.size + damage.size}"),
      estimate: Money.units(note.estimate),
      room: note.room.map(place => Room(place.name)),
      caused_by: if note.cause is some(number) { [try pick(residents, number)] } else { [] },
      happened: if note.found_late == 0 { none } else { day(today - note.found_late) },
    })
  }

  Event { date: day(today), change: try change_for(turn.step, house, today, damage), damage }
}

fn change_for(step: Step, house: Tenancy, today: Int, damage: List<DamageNote>) -> Change? {
  residents = house.household.now.residents.keys()
  everyone = house.household.everyone.keys()

  // A change can be about damage that its own event notes.
  inspected = house.after(Event { date: day(today), change: :inspection, damage }) catch _ { house }
  noted = inspected.damage.keys()
  match step {
    :wait => :inspection
    :hand_over(number, arriving, bits) => {
      leaving = try pick(residents, number)
      open = noted.filter(id => inspected.damage[id].is_open_against(leaving)).last_items(8)
      var accepts = List<DamageId>()
      for at, id in reverse open {
        if ((bits >> at) & 1) == 1 { accepts.push(id) }
      }

      :handover(Handover { leaving, arriving: Tenant(arriving.tenant), accepts })
    }
    :move_out(number) => :move_out(MoveOut { tenant: try pick(residents, number) })
    :move_in(person, place) =>
      :move_in(MoveIn { tenant: Tenant(person.tenant), room: Room(place.name) })
    :swap(number, place) =>
      :room_swap(RoomSwap { tenant: try pick(residents, number), room: Room(place.name) })
    :rent(place, rent, payer, top_up, repaid) => {
      (payee, amount) = repaid else (0, 0)
      :rent_change(RentChange {
        rents: [Rent { room: Room(place.name), rent: Money.units(rent) }],
        top_ups: [Payment { tenant: try pick(residents, payer), amount: Money.units(top_up) }],
        repayments: [Payment { tenant: try pick(everyone, payee), amount: Money.units(amount) }],
      })
    }
    :pay_debt(number) => {
      debt = try pick(house.debts(), number)
      :buyout(Buyout { buyer: try debt.buyer, seller: debt.seller, amount: debt.amount })
    }
    :pay(number, seller, amount, waives_holdback) => :buyout(Buyout {
      buyer: try pick(residents, number),
      seller: Tenant(seller.tenant),
      amount: Money.units(amount),
      waives_holdback,
    })
    :buy_holdback(number, which, eighths) => {
      holdbacks = inspected.deposit.stakes.keys().filter(stake => stake.held_for is not none)
      seller = (try pick(holdbacks, which)).owner
      held = noted.sum(id => inspected.deposit.held_back(seller, id))
      free = inspected.debts().filter(debt => debt.seller == seller).sum(debt => debt.amount)
      :buyout(Buyout {
        buyer: try pick(residents, number),
        seller,
        amount: free + Money.units(held.units * eighths / 8),
        waives_holdback: true,
      })
    }
    :accept(number, from, which) => :acceptance(Acceptance {
      tenant: try pick(residents, number),
      from: Tenant(from.tenant),
      of: try pick(noted, which),
    })
    :accept_part(number, from, which) => {
      of = try pick(noted, which)
      :acceptance(Acceptance {
        tenant: try pick(residents, number),
        from: try pick(inspected.damage[of].answerable, from),
        of,
      })
    }
    :repair(which) => :repair(Repair { of: try pick(noted, which) })
    :bill(which, cost, payer, house_bill) => :repair(Repair {
      of: try pick(noted, which),
      cost: cost.map(pence => Money.units(pence)),
      paid_by: payer.map(person => Tenant(person.tenant)),
      house_bill,
    })
    :paid_repair(which, cost, payer) => mends(
      try pick(residents, payer),
      try pick(noted.filter(id => not inspected.damage[id].is_repaired), which),
      Money.units(cost),
    )
    :house_bill(which, cost, payer) => bills_house(
      try pick(residents, payer),
      try pick(noted.filter(id => not inspected.damage[id].is_repaired), which),
      Money.units(cost),
    )
    :pay_back(from, to, amount) =>
      pays_back(Tenant(from.tenant), Tenant(to.tenant), Money.units(amount))
    :pay_back_part(which, eighths) => {
      debt = try pick(house.repair_debts(), which)
      pays_back(debt.debtor, debt.creditor, Money.units(debt.amount.units * eighths / 8))
    }
  }
}

// Compares the tenancy with the diary after each event. One that's refused is left out of the
// diary.
pub fn play(turns: Turns) -> (Tenancy, Diary) {
  var house = Tenancy.new(start()), diary = Diary.new(start()), today = 0
  var all = copy turns.first
  if turns.then is some(more) { all.extend(more) }
  for turn in all {
    if not turn.is_same_day { today += 1 }
    event = event_for(turn, house, today) else continue
    is_allowed = diary.allows(event)
    was = copy house.deposit
    house.record(event) catch _ {
      expect is_allowed != true
      continue
    }

    expect is_allowed != false
    diary.write(event)
    if event.change is :buyout(buyout) and buyout.waives_holdback {
      follow_waiver(house, edit diary, buyout)
    }

    check_holdbacks(house, diary)
    check_shares(house, diary)
    check_damage(house, diary)
    check_rooms(house, diary, was, event)
    check_debts(house, diary)
    check_repair_debts(house, diary)
    check_prices(house, diary, was, event)
  }

  (house, diary)
}

// How much of a resident's holdback is sold depends on its room, which the diary doesn't know.
fn follow_waiver(house: Tenancy, edit diary: Diary, buyout: Buyout) {
  if diary.room_of(buyout.seller) is none { return }
  still_held = house.damage.keys().sum(id => house.deposit.held_back(buyout.seller, id))
  expect 0 <= diary.all_held(buyout.seller) - still_held <= buyout.amount
  diary.cover(buyout.seller, still_held)
}

// Nothing is held back from a leaver for older damage while their part of newer damage isn't.
fn check_holdbacks(house: Tenancy, diary: Diary) {
  for stake, _ in house.deposit.stakes {
    older = stake.held_for else continue
    if diary.room_of(stake.owner) is not none { continue }
    for id, mark in diary.marks {
      if mark.happened <= diary.marks[older].happened { continue }
      expect house.deposit.held_back(stake.owner, id) == mark.part_of(mark.estimate, stake.owner)
    }
  }
}

fn check_shares(house: Tenancy, diary: Diary) {
  expect house.deposit.protected == diary.shares.values().sum()
  expect house.household.everyone.keys() == diary.shares.keys()
  debts = house.debts()
  for tenant, share in diary.shares {
    expect house.deposit.share(tenant) == share
    expect house.household.now.residents.get(tenant) == diary.room_of(tenant)
    for id, _ in diary.marks {
      expect house.deposit.held_back(tenant, id) == diary.held_for(tenant, id)
    }

    // A former tenant is offered all that isn't held back, and no more.
    offered = debts.filter(debt => debt.seller == tenant).sum(debt => debt.amount)
    if diary.room_of(tenant) is none { expect offered == share - diary.all_held(tenant) }
  }
}

fn check_damage(house: Tenancy, diary: Diary) {
  expect house.damage.keys() == diary.marks.keys()
  for id, mark in diary.marks {
    damage = house.damage[id]
    expect damage.residents == diary.residents_on(mark.happened)
    expect damage.answerable == mark.bearers and damage.is_repaired == mark.is_repaired
  }
}

pub fn part_of(deposit: Deposit, room: Room) -> Money {
  deposit.stakes.entry_list().filter(entry => entry.key.room == room).sum(entry => entry.value)
}

fn held_in(deposit: Deposit, room: Room) -> Money {
  deposit.stakes.entry_list()
    .filter(entry => entry.key.room == room and entry.key.held_for is not none)
    .sum(entry => entry.value)
}

// Only a rent change alters a room's part. It leaves a room above its rent's share only if all the
// money there is held back.
fn check_rooms(house: Tenancy, diary: Diary, was: Deposit, event: Event) {
  all_rent = diary.rents.values().sum()
  for room, rent in diary.rents {
    part = part_of(house.deposit, room)
    if event.change is not :rent_change(_) {
      expect part == part_of(was, room)
      continue
    }

    rounded_up = (house.deposit.protected.units * rent.units).ceil_div(all_rent.units)
    expect part.units <= rounded_up or part == held_in(house.deposit, room)
    if event.damage.is_empty() { expect held_in(house.deposit, room) == held_in(was, room) }
  }
}

fn check_debts(house: Tenancy, diary: Diary) {
  debts = house.debts()
  expect debts.map(debt => (debt.room, debt.seller)).is_sorted()

  // Each penny of a room's part is its occupant's, or is held back, or is listed as a debt.
  for stake, amount in house.deposit.stakes {
    expect stake.held_for is not none
      or diary.room_of(stake.owner) == stake.room
      or debts.any(
        debt => (debt.room, debt.seller, debt.amount) == (stake.room, stake.owner, amount)
      )
  }

  expect leading_to_rings(debts) == []
}

// Returns the debts that are in a ring or lead to one, by dropping those whose seller owes nothing.
pub fn leading_to_rings(debts: [Debt]) -> List<Debt> {
  onward = debts.filter(debt => debts.any(next => next.buyer == debt.seller))
  if onward.size == debts.size { onward } else { leading_to_rings(onward) }
}

fn check_repair_debts(house: Tenancy, diary: Diary) {
  var owed = List<RepairDebt>()
  for debtor, _ in diary.shares {
    for creditor, _ in diary.shares {
      amount = diary.owes(debtor, creditor)
      if amount > 0 { owed.push(RepairDebt { debtor, creditor, amount }) }
    }
  }

  expect house.repair_debts() == owed
  for RepairDebt { debtor, creditor, .. } in owed {
    if diary.room_of(debtor) is none and diary.room_of(creditor) is not none {
      expect free_money(house.deposit, debtor) == 0
    }
  }
}

// What the tenant could sell in the room, or in all rooms.
fn free_money(deposit: Deposit, tenant: Tenant, room: Room? = none) -> Money {
  deposit.stakes.entry_list()
    .filter(entry => entry.key.owner == tenant and entry.key.held_for is none)
    .filter(entry => room is none or room == entry.key.room)
    .sum(entry => entry.value)
}

// When someone leaves, or their damage is found later, whatever is set against it comes off the
// price of the room that they left, as far as that price goes. Then each repair debt that they pay
// comes off what they have in its creditor's room.
fn check_prices(house: Tenancy, diary: Diary, was: Deposit, event: Event) {
  if event.change is not :handover(_) | :move_out(_) | :move_in(_) | :inspection { return }
  for tenant, _ in diary.shares {
    if diary.room_of(tenant) is not none { continue }
    var prices = Map.of(diary.rents.keys(), room => (room, free_money(was, tenant, room)))
    paid = diary.collected.filter((people, _) => people.0 == tenant)
    set_against = free_money(was, tenant) - free_money(house.deposit, tenant) - paid.values().sum()
    take_off(edit prices, set_against, diary.last_room(tenant))
    for (_, creditor), amount in paid { take_off(edit prices, amount, diary.room_of(creditor)) }
    for room, price in prices { expect free_money(house.deposit, tenant, room) == price }
  }
}

// Takes the amount off the first room's price, and then off the others in order of name.
fn take_off(edit prices: Map<Room, Money>, amount: Money, first: Room?) {
  var left = amount
  for room in prices.keys().sorted_by(room => (room != first, room)) {
    taken = min(left, prices[room])
    prices[room] -= taken
    left -= taken
  }
}
