// Plays a generated history, and checks the tenancy against the diary after each event.
import ./deposit { Deposit }
import ./diary { Diary }
import ./events { Buyout, Event }
import ./generated { Turns, event_for }
import ./helpers { start }
import ./repairs { RepairDebt }
import ./ring_model { leading_to_rings }
import ./tenancy { Tenancy }
import ./terms { Money, Room, Tenant }

// An event that's refused is left out of the diary.
pub fn play(turns: Turns) -> (Tenancy, Diary) {
  var house = Tenancy.new(start()), diary = Diary.new(start()), today = 0
  var all = copy turns.first
  if turns.then is some(more) { all.extend(more) }
  for turn in all {
    if not turn.is_same_day { today += 1 }
    event = event_for(turn, house, today) else continue
    is_allowed = diary.allows(event)
    was = copy house.deposit
    house.record(event) catch _ {
      expect is_allowed != true
      continue
    }

    expect is_allowed != false
    diary.write(event)
    if event.change is :buyout(buyout) and buyout.waives_holdback {
      follow_waiver(house, edit diary, buyout)
    }

    check_holdbacks(house, diary)
    check_shares(house, diary)
    check_damage(house, diary)
    check_rooms(house, diary, was, event)
    check_debts(house, diary)
    check_repair_debts(house, diary)
    check_prices(house, diary, was, event)
  }

  (house, diary)
}

// How much of a resident's holdback is sold depends on its room, which the diary doesn't know.
fn follow_waiver(house: Tenancy, edit diary: Diary, buyout: Buyout) {
  if diary.room_of(buyout.seller) is none { return }
  still_held = house.damage.keys().sum(id => house.deposit.held_back(buyout.seller, id))
  expect 0 <= diary.all_held(buyout.seller) - still_held <= buyout.amount
  diary.set_holdbacks(buyout.seller, still_held)
}

// Nothing is held back from a leaver for older damage while their part of newer damage isn't.
fn check_holdbacks(house: Tenancy, diary: Diary) {
  for stake, _ in house.deposit.stakes {
    older = stake.held_for else continue
    if diary.room_of(stake.owner) is not none { continue }
    for id, mark in diary.marks {
      if mark.happened <= diary.marks[older].happened { continue }
      expect house.deposit.held_back(stake.owner, id) == mark.part_of(mark.estimate, stake.owner)
    }
  }
}

fn check_shares(house: Tenancy, diary: Diary) {
  expect house.deposit.protected == diary.shares.values().sum()
  expect house.household.everyone.keys() == diary.shares.keys()
  debts = house.debts()
  for tenant, share in diary.shares {
    expect house.deposit.share(tenant) == share
    expect house.household.now.residents.get(tenant) == diary.room_of(tenant)
    for id, _ in diary.marks {
      expect house.deposit.held_back(tenant, id) == diary.held_for(tenant, id)
    }

    // A former tenant is offered all that isn't held back, and no more.
    offered = debts.filter(debt => debt.seller == tenant).sum(debt => debt.amount)
    if diary.room_of(tenant) is none { expect offered == share - diary.all_held(tenant) }
  }
}

fn check_damage(house: Tenancy, diary: Diary) {
  expect house.damage.keys() == diary.marks.keys()
  for id, mark in diary.marks {
    damage = house.damage[id]
    expect damage.residents == diary.residents_on(mark.happened)
    expect damage.answerable == mark.bearers and damage.is_repaired == mark.is_repaired
  }
}

pub fn room_part(deposit: Deposit, room: Room) -> Money {
  deposit.stakes.entry_list().filter(entry => entry.key.room == room).sum(entry => entry.value)
}

fn held_in(deposit: Deposit, room: Room) -> Money {
  deposit.stakes.entry_list()
    .filter(entry => entry.key.room == room and entry.key.held_for is not none)
    .sum(entry => entry.value)
}

// Only a rent change alters a room's part. It leaves a room above its rent's share only if all the
// money there is held back.
fn check_rooms(house: Tenancy, diary: Diary, was: Deposit, event: Event) {
  all_rent = diary.rents.values().sum()
  for room, rent in diary.rents {
    part = room_part(house.deposit, room)
    if event.change is not :rent_change(_) {
      expect part == room_part(was, room)
      continue
    }

    rounded_up = (house.deposit.protected.units * rent.units).ceil_div(all_rent.units)
    expect part.units <= rounded_up or part == held_in(house.deposit, room)
    if event.damage.is_empty() { expect held_in(house.deposit, room) == held_in(was, room) }
  }
}

fn check_debts(house: Tenancy, diary: Diary) {
  debts = house.debts()
  expect debts.map(debt => (debt.room, debt.seller)).is_sorted()

  // Each penny of a room's part is its occupant's, or is held back, or is listed as a debt.
  for stake, amount in house.deposit.stakes {
    expect stake.held_for is not none
      or diary.room_of(stake.owner) == stake.room
      or debts.any(
        debt => (debt.room, debt.seller, debt.amount) == (stake.room, stake.owner, amount)
      )
  }

  expect leading_to_rings(debts) == []
}

fn check_repair_debts(house: Tenancy, diary: Diary) {
  var owed = List<RepairDebt>()
  for debtor, _ in diary.shares {
    for creditor, _ in diary.shares {
      amount = diary.owes(debtor, creditor)
      if amount > 0 { owed.push(RepairDebt { debtor, creditor, amount }) }
    }
  }

  expect house.repair_debts() == owed
  for RepairDebt { debtor, creditor, .. } in owed {
    if diary.room_of(debtor) is none and diary.room_of(creditor) is not none {
      expect free_money(house.deposit, debtor) == 0
    }
  }
}

// What the tenant could sell in the room, or in all rooms.
fn free_money(deposit: Deposit, tenant: Tenant, room: Room? = none) -> Money {
  deposit.stakes.entry_list()
    .filter(entry => entry.key.owner == tenant and entry.key.held_for is none)
    .filter(entry => room is none or room == entry.key.room)
    .sum(entry => entry.value)
}

// When someone leaves, or their damage is found later, whatever is set against it comes off the
// price of the room that they left, as far as that price goes. Then each repair debt that they pay
// comes off what they have in its creditor's room.
fn check_prices(house: Tenancy, diary: Diary, was: Deposit, event: Event) {
  if event.change is not :handover(_) | :move_out(_) | :move_in(_) | :inspection { return }
  for tenant, _ in diary.shares {
    if diary.room_of(tenant) is not none { continue }
    var prices = Map.of(diary.rents.keys(), room => (room, free_money(was, tenant, room)))
    paid = diary.collected.filter((people, _) => people.0 == tenant)
    set_against = free_money(was, tenant) - free_money(house.deposit, tenant) - paid.values().sum()
    take_off(edit prices, set_against, diary.last_room(tenant))
    for (_, creditor), amount in paid { take_off(edit prices, amount, diary.room_of(creditor)) }
    for room, price in prices { expect free_money(house.deposit, tenant, room) == price }
  }
}

// Takes the amount off the first room's price, and then off the others in order of name.
fn take_off(edit prices: Map<Room, Money>, amount: Money, first: Room?) {
  var left = amount
  for room in prices.keys().sorted_by(room => (room != first, room)) {
    taken = min(left, prices[room])
    prices[room] -= taken
    left -= taken
  }
}
