// A slow, plain model of a tenancy, which is kept from the events alone. It calls none of the
// library's functions, and knows each person's share but not which room's part it's in.
import time { Date }
import ./events { Buyout, Change, DamageNote, Deduction, Event, RentChange, Repair, Start }
import ./terms { DamageId, Money, Room, Tenant }

// Damage on the day of arrival is before the stay, and on the day of departure is within it.
pub data Stay { tenant: Tenant, after: Date, until: Date? = none }

pub data Move { tenant: Tenant, room: Room, after: Date }

// One item of damage.
pub data Mark { happened: Date, estimate: Money, bearers: List<Tenant>, is_repaired: Bool = false }

pub data Diary {
  began: Date,
  rents: Map<Room, Money>,
  events: List<Event> = [],
  stays: List<Stay> = [],
  moves: List<Move> = [],
  // what each person has paid, or been given for a repair or for accepting damage, less what
  // they've been paid or have given
  shares: Map<Tenant, Money> = Map(),
  marks: Map<DamageId, Mark> = Map(),
  held: Map<(Tenant, DamageId), Money> = Map(),
  accepted: Set<(Tenant, DamageId)> = Set(),
  // all that the first person has come to owe the second for repairs, less all that they've paid
  charged: Map<(Tenant, Tenant), Money> = Map(),
  // what leavers paid of their repair debts after the latest event, by debtor and then creditor
  collected: Map<(Tenant, Tenant), Money> = Map(),
}

pub fn Diary.new(start: Start) -> Diary {
  eve = start.date.plus_days(-1) else panic("the tests use ordinary dates")
  var diary = Diary {
    began: start.date,
    rents: Map.of(start.rooms, listed => (listed.room, Money(listed.rent))),
  }

  for paid in start.contributions {
    diary.arrive(paid.tenant, paid.room, eve)
    diary.credit(paid.tenant, paid.amount)
  }

  diary
}

// Lists them in the order that they arrived.
pub fn Diary.residents_on(self, date: Date) -> List<Tenant> {
  @stays.filter(stay => stay.after < date <= (stay.until else date)).map(stay => stay.tenant)
}

pub fn Diary.room_on(self, tenant: Tenant, date: Date) -> Room? {
  @moves.last_where(move => move.tenant == tenant and move.after < date)?.room
}

// Returns none for someone who doesn't live here now.
pub fn Diary.room_of(self, tenant: Tenant) -> Room? {
  if not @stays.any(stay => stay.tenant == tenant and stay.until is none) { return none }
  @last_room(tenant)
}

pub fn Diary.last_room(self, tenant: Tenant) -> Room? {
  @moves.last_where(move => move.tenant == tenant)?.room
}

fn Diary.occupant(self, room: Room) -> Tenant? {
  @shares.keys().first_where(tenant => @room_of(tenant) == room)
}

pub fn Diary.lived_through(self, tenant: Tenant, id: DamageId) -> Bool {
  @residents_on(@marks[id].happened).has(tenant)
}

pub fn Diary.may_bear(self, tenant: Tenant, id: DamageId) -> Bool {
  @lived_through(tenant, id) or @accepted.has((tenant, id))
}

// Returns the tenant's equal part of the cost. The odd pennies fall on the first bearers.
pub fn Mark.part_of(self, cost: Money, tenant: Tenant) -> Money {
  if @is_repaired { return 0 }
  var pence = 0
  for at, bearer in @bearers {
    if bearer == tenant { pence += (cost.units - at).ceil_div(@bearers.size) }
  }

  Money.units(pence)
}

pub fn Diary.held_for(self, tenant: Tenant, id: DamageId) -> Money {
  @held.get((tenant, id)) else 0
}

pub fn Diary.all_held(self, tenant: Tenant) -> Money {
  @marks.keys().sum(id => @held_for(tenant, id))
}

pub fn Diary.owes(self, debtor: Tenant, creditor: Tenant) -> Money {
  max((@charged.get((debtor, creditor)) else 0) - (@charged.get((creditor, debtor)) else 0), 0)
}

pub fn Diary.write(edit self, event: Event) {
  @write_change(event)
  @collect()
}

// Leaves out the repair debts that are paid once the event is over.
pub fn Diary.write_change(edit self, event: Event) {
  @events.push(event)
  for note in event.damage { @note(note, note.happened else event.date) }
  @hold_back()
  @change(event.change, event.date)
  @hold_back()
}

fn Diary.note(edit self, note: DamageNote, happened: Date) {
  residents = @residents_on(happened)
  named = residents.filter(tenant => note.caused_by.has(tenant))
  in_room = residents.filter(tenant => @room_on(tenant, happened) == note.room)
  bearers = if named.size > 0 { named } else if in_room.size > 0 { in_room } else { residents }
  @marks[note.id] = Mark { happened, estimate: note.estimate, bearers }
}

fn Diary.change(edit self, change: Change, date: Date) {
  match change {
    :handover(handover) => {
      room = @room_of(handover.leaving) else panic("only a resident can hand over")
      @leave(handover.leaving, date)
      @arrive(handover.arriving, room, date)
      @hold_back()
      for id in handover.accepts { @accept(handover.arriving, handover.leaving, id) }
    }
    :move_out(move) => @leave(move.tenant, date)
    :move_in(move) => @arrive(move.tenant, move.room, date)
    :room_swap(swap) => {
      room = @room_of(swap.tenant) else panic("only a resident can swap")
      if @occupant(swap.room) is some(tenant) { @moves.push(Move { tenant, room, after: date }) }
      @moves.push(Move { tenant: swap.tenant, room: swap.room, after: date })
    }
    :acceptance(acceptance) => @accept(acceptance.tenant, acceptance.from, acceptance.of)
    :buyout(buyout) => {
      @credit(buyout.buyer, buyout.amount)
      @credit(buyout.seller, -buyout.amount)
    }
    :rent_change(rents) => {
      for listed in rents.rents { @rents[listed.room] = listed.rent }
      for paid in rents.top_ups { @credit(paid.tenant, paid.amount) }
      for paid in rents.repayments { @credit(paid.tenant, -paid.amount) }
    }
    :repair(repair) => {
      if repair.paid_by is some(payer) and repair.cost is some(cost) {
        @share_bill(repair.of, payer, cost, repair.house_bill)
      }

      @marks[repair.of].is_repaired = true
      @held.retain((key, _) => key.1 != repair.of)
    }
    :payback(payback) => @charged.get_or_insert((payback.from, payback.to), 0) -= payback.amount
    :inspection | :end(_) => {}
  }
}

fn Diary.arrive(edit self, tenant: Tenant, room: Room, date: Date) {
  @stays.push(Stay { tenant, after: date })
  @moves.push(Move { tenant, room, after: date })
  @credit(tenant, 0)
}

fn Diary.leave(edit self, tenant: Tenant, date: Date) {
  for edit stay in @stays {
    if stay.tenant == tenant and stay.until is none { stay.until = date }
  }
}

fn Diary.credit(edit self, tenant: Tenant, amount: Money) {
  @shares.get_or_insert(tenant, 0) += amount
}

fn Diary.accept(edit self, tenant: Tenant, from: Tenant, id: DamageId) {
  _ = @accepted.add((tenant, id))
  for edit bearer in @marks[id].bearers {
    if bearer == from { bearer = tenant }
  }

  amount = @held.swap_remove((from, id)) else 0
  @credit(tenant, amount)
  @credit(from, -amount)
}

// Lists those who would share a house bill for the damage, in the order that they arrived.
pub fn Diary.sharers(self, id: DamageId) -> List<Tenant> {
  @stays.filter(stay => stay.until is none and @may_bear(stay.tenant, id)).map(stay => stay.tenant)
}

// Returns the damage with those who would bear a bill for it.
pub fn Diary.billed(self, id: DamageId, house_bill: Bool) -> Mark {
  if house_bill { Mark { ..@marks[id], bearers: @sharers(id) } } else { @marks[id] }
}

fn Diary.share_bill(edit self, id: DamageId, payer: Tenant, cost: Money, house_bill: Bool) {
  billed = @billed(id, house_bill)
  for tenant in @shares.keys().filter(tenant => tenant != payer) {
    part = billed.part_of(cost, tenant)
    @charged.get_or_insert((tenant, payer), 0) += part
    @pay_by_share(tenant, payer, min(part, @held_for(tenant, id)))
  }
}

fn Diary.collect(edit self) {
  @collected = Map()
  for debtor in @shares.keys().filter(tenant => not @has(tenant)) {
    for creditor in @shares.keys().filter(tenant => @has(tenant)) {
      for_sale = @shares[debtor] - @all_held(debtor)
      amount = min(for_sale, @owes(debtor, creditor))
      @pay_by_share(debtor, creditor, amount)
      @collected[(debtor, creditor)] = amount
    }
  }
}

fn Diary.pay_by_share(edit self, debtor: Tenant, creditor: Tenant, amount: Money) {
  @charged.get_or_insert((debtor, creditor), 0) -= amount
  @credit(debtor, -amount)
  @credit(creditor, amount)
}

// Works out each former tenant's holdbacks afresh.
fn Diary.hold_back(edit self) {
  for tenant in @shares.keys() {
    if @room_of(tenant) is none { @set_holdbacks(tenant, @shares[tenant]) }
  }
}

// Sets this much money against the tenant's part of each estimate, newest date first, and then in
// the order they were noted.
pub fn Diary.set_holdbacks(edit self, tenant: Tenant, amount: Money) {
  var left = amount
  for date in @newest_first() {
    for id, mark in @marks {
      if mark.happened != date { continue }
      covered = min(left, mark.part_of(mark.estimate, tenant))
      @held[(tenant, id)] = covered
      left -= covered
    }
  }
}

// Lists each date on which there was damage.
fn Diary.newest_first(self) -> List<Date> {
  Set.of(@marks.values().map(mark => mark.happened)).keys().sorted().reversed()
}

// Says whether a generated event has to be recorded or has to be refused. Returns none if that
// depends on which rooms a resident's money is in.
pub fn Diary.allows(self, event: Event) -> Bool? {
  for note in event.damage {
    happened = note.happened else event.date
    if happened < @began or not note.caused_by.all(tenant => @residents_on(happened).has(tenant)) {
      return false
    }
  }

  var inspected = copy self
  inspected.write_change(Event { ..event, change: :inspection })
  inspected.allows_change(event.change)
}

fn Diary.allows_change(self, change: Change) -> Bool? {
  match change {
    :inspection => true
    :handover(handover) => @has(handover.leaving)
      and not @has(handover.arriving)
      and handover.accepts.all(id => @is_open(id, handover.leaving))
    :move_out(move) => @has(move.tenant) and @shares.count((tenant, _) => @has(tenant)) > 1
    :move_in(move) => not @has(move.tenant) and @occupant(move.room) is none
    :room_swap(swap) => @has(swap.tenant)
    :rent_change(rents) => @allows_rents(rents)
    :buyout(buyout) => @allows_buyout(buyout)
    :acceptance(acceptance) => @has(acceptance.tenant)
      and acceptance.tenant != acceptance.from
      and @is_open(acceptance.of, acceptance.from)
    :repair(repair) => not @marks[repair.of].is_repaired and @allows_bill(repair)
    :payback(payback) => @shares.has(payback.from)
      and @shares.has(payback.to)
      and payback.from != payback.to
      and payback.amount <= @owes(payback.from, payback.to)
    :end(_) => panic("the end isn't generated")
  }
}

fn Diary.has(self, tenant: Tenant) -> Bool { @room_of(tenant) is not none }

fn Diary.is_open(self, id: DamageId, tenant: Tenant) -> Bool {
  not @marks[id].is_repaired and @marks[id].bearers.has(tenant)
}

fn Diary.allows_bill(self, repair: Repair) -> Bool {
  if repair.house_bill and (repair.cost is none or @sharers(repair.of).is_empty()) { return false }
  if repair.paid_by is some(payer) {
    @has(payer) and repair.cost is not none
  } else {
    repair.cost is none
  }
}

fn Diary.allows_rents(self, rents: RentChange) -> Bool {
  var changed = copy self
  changed.change(:rent_change(rents), @began)
  rents.top_ups.all(paid => @has(paid.tenant))
    and changed.rents.values().sum() > 0
    and changed.shares.all((tenant, share) => share >= @all_held(tenant))
}

fn Diary.allows_buyout(self, buyout: Buyout) -> Bool? {
  share = @shares.get(buyout.seller) else return false
  for_sale = if buyout.waives_holdback { share } else { share - @all_held(buyout.seller) }
  if not @has(buyout.buyer) or buyout.buyer == buyout.seller or buyout.amount > for_sale {
    return false
  }

  if @has(buyout.seller) { none } else { true }
}

// How a tenancy ends. Each list is in the order that the report gives it.
pub data Ending {
  refunds: Map<Tenant, Money>,
  deducted: List<DamageId> = [],
  covered: Map<(Tenant, Tenant), Money> = Map(),  // by debtor, and then by who covered for them
  unpaid: List<(Tenant, DamageId, Money)> = [],
}

pub fn Diary.settle(self, deductions: [Deduction]) -> Ending {
  approved = Map.of(deductions, deduction => (deduction.of, Money(deduction.amount)))
  var ending = Ending { refunds: @shares }
  for date in @newest_first() {
    items =
      @marks.keys().filter(id => @marks[id].happened == date and (approved.get(id) else 0) > 0)
    ending.deducted.extend(items)
    var gaps = Map<Tenant, Money>()
    for tenant, _ in @shares {
      due = items.sum(id => @marks[id].part_of(approved[id], tenant))
      gaps[tenant] = max(due - ending.refunds[tenant], 0)
      ending.refunds[tenant] = max(ending.refunds[tenant] - due, 0)
    }

    for tenant, gap in gaps {
      var left = gap - ending.cover_gap(tenant, gap, @residents_on(date))
      var unpaid = List<(Tenant, DamageId, Money)>()
      for _, id in reverse items {
        amount = min(left, @marks[id].part_of(approved[id], tenant))
        if amount > 0 { unpaid.insert(0, (tenant, id, amount)) }
        left -= amount
      }

      ending.unpaid.append(unpaid)
    }
  }

  ending
}

// Returns how much of the gap the residents could cover.
fn Ending.cover_gap(edit self, debtor: Tenant, gap: Money, residents: [Tenant]) -> Money {
  left = residents.map(tenant => @refunds[tenant])
  covered = min(gap, left.sum())
  parts = covered.split_by_weights(left.map(amount => amount.units)) else return 0
  for at, tenant in residents {
    @refunds[tenant] -= parts[at]
    if parts[at] > 0 { @covered.get_or_insert((debtor, tenant), 0) += parts[at] }
  }

  covered
}
