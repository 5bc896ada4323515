// Turns generated values into events that suit the tenancy so far.
import ./events {
  Acceptance, Buyout, Change, DamageNote, Event, Handover, MoveIn, MoveOut, Payment, Rent,
  RentChange, Repair, RoomSwap,
}
import ./helpers { bills_house, day, mends, pays_back }
import ./tenancy { Tenancy }
import ./terms { DamageId, Money, Room, Tenant }

pub table Person | tenant: Str {
  ann            | "Ann"
  bob            | "Bob"
  cat            | "Cat"
  dev            | "Dev"
  eve            | "Eve"
  fay            | "Fay"
}

pub type Place = attic | box | cellar
pub type Pence = Int where 0 <= it <= 90_000
pub type DaysAgo = Int where 0 <= it <= 5
pub type Eighths = Int where 0 <= it <= 8

// A u8 picks one of the tenants, debts or items of damage that there are at the time.
pub type Step =
  | wait
  | hand_over(leaving: u8, arriving: Person, accepts: u8)  // Each bit accepts one item.
  | move_out(u8)
  | move_in(Person, Place)
  | swap(u8, Place)
  | rent(Place, rent: Pence, payer: u8, top_up: Pence, repaid: (u8, Pence)?)
  | pay_debt(u8)
  | pay(buyer: u8, seller: Person, Pence, waives_holdback: Bool)
  | buy_holdback(buyer: u8, seller: u8, Eighths)  // and all of the seller's free money
  | accept(tenant: u8, from: Person, damage: u8)
  | accept_part(tenant: u8, from: u8, damage: u8)  // from someone who is answerable
  | repair(u8)
  | bill(damage: u8, Pence?, Person?, house_bill: Bool)
  | paid_repair(damage: u8, Pence, payer: u8)  // of damage that's open, by someone who lives here
  | house_bill(damage: u8, Pence, payer: u8)   // likewise
  | pay_back(from: Person, to: Person, Pence)
  | pay_back_part(debt: u8, Eighths)

pub data Note { estimate: Pence, room: Place?, cause: u8?, found_late: DaysAgo }
pub data Turn { step: Step, is_same_day: Bool, notes: (Note?, Note?) }

// A generated list is usually too short for anyone to leave and come back, so a long one follows.
pub data Turns { first: List<Turn>, then: [Turn; 24]? }

// A handover to quote once a history has been played.
pub data Proposal {
  leaver: u8,
  newcomer: Person,
  accepted: u8,
  is_same_day: Bool,
  notes: (Note?, Note?),
}

// Makes it a handover on the day of the latest event, or the day after.
pub fn Proposal.in_house(self, house: Tenancy) -> (Event, Handover) {
  step = Step.hand_over(@leaver, @newcomer, @accepted)
  latest = house.latest.day_number() - day(0).day_number()
  today = if @is_same_day { latest } else { latest + 1 }
  event = event_for(Turn { step, is_same_day: @is_same_day, notes: @notes }, house, today)
    else panic("someone always lives here")
  :handover(handover) = event.change else panic("that's the step")
  (event, handover)
}

// Returns none if there's nothing to pick.
pub fn pick<T: Copy>(choices: [T], number: u8) -> T? {
  if choices.is_empty() { none } else { choices[Int(number) % choices.size] }
}

pub fn pick_resident(house: Tenancy, number: u8) -> Tenant {
  pick(house.household.now.residents.keys(), number) else panic("someone always lives here")
}

pub fn event_for(turn: Turn, house: Tenancy, today: Int) -> Event? {
  var damage = List<DamageNote>()
  for note in [turn.notes.0, turn.notes.1].filter_map(note => note) {
    damage.push(DamageNote {
      id: DamageId("damage {house.damage.size + damage.size}"),
      estimate: Money.units(note.estimate),
      room: note.room.map(place => Room(place.name)),
      caused_by: if note.cause is some(number) { [pick_resident(house, number)] } else { [] },
      happened: if note.found_late == 0 { none } else { day(today - note.found_late) },
    })
  }

  Event { date: day(today), change: try change_for(turn.step, house, today, damage), damage }
}

fn change_for(step: Step, house: Tenancy, today: Int, damage: List<DamageNote>) -> Change? {
  everyone = house.household.everyone.keys()

  // A change can be about damage that its own event notes.
  inspected = house.after(Event { date: day(today), change: :inspection, damage }) catch _ { house }
  noted = inspected.damage.keys()
  match step {
    :wait => :inspection
    :hand_over(number, arriving, bits) => {
      leaving = pick_resident(house, number)
      open = noted.filter(id => inspected.damage[id].is_open_against(leaving)).last_items(8)
      var accepts = List<DamageId>()
      for at, id in reverse open {
        if ((bits >> at) & 1) == 1 { accepts.push(id) }
      }

      :handover(Handover { leaving, arriving: Tenant(arriving.tenant), accepts })
    }
    :move_out(number) => :move_out(MoveOut { tenant: pick_resident(house, number) })
    :move_in(person, place) =>
      :move_in(MoveIn { tenant: Tenant(person.tenant), room: Room(place.name) })
    :swap(number, place) =>
      :room_swap(RoomSwap { tenant: pick_resident(house, number), room: Room(place.name) })
    :rent(place, rent, payer, top_up, repaid) => {
      (payee, amount) = repaid else (0, 0)
      :rent_change(RentChange {
        rents: [Rent { room: Room(place.name), rent: Money.units(rent) }],
        top_ups: [Payment { tenant: pick_resident(house, payer), amount: Money.units(top_up) }],
        repayments: [Payment { tenant: try pick(everyone, payee), amount: Money.units(amount) }],
      })
    }
    :pay_debt(number) => {
      debt = try pick(house.debts(), number)
      :buyout(Buyout { buyer: try debt.buyer, seller: debt.seller, amount: debt.amount })
    }
    :pay(number, seller, amount, waives_holdback) => :buyout(Buyout {
      buyer: pick_resident(house, number),
      seller: Tenant(seller.tenant),
      amount: Money.units(amount),
      waives_holdback,
    })
    :buy_holdback(number, which, eighths) => {
      holdbacks = inspected.deposit.stakes.keys().filter(stake => stake.held_for is not none)
      seller = (try pick(holdbacks, which)).owner
      held = noted.sum(id => inspected.deposit.held_back(seller, id))
      free = inspected.debts().filter(debt => debt.seller == seller).sum(debt => debt.amount)
      :buyout(Buyout {
        buyer: pick_resident(house, number),
        seller,
        amount: free + Money.units(held.units * eighths / 8),
        waives_holdback: true,
      })
    }
    :accept(number, from, which) => :acceptance(Acceptance {
      tenant: pick_resident(house, number),
      from: Tenant(from.tenant),
      of: try pick(noted, which),
    })
    :accept_part(number, from, which) => {
      of = try pick(noted, which)
      :acceptance(Acceptance {
        tenant: pick_resident(house, number),
        from: try pick(inspected.damage[of].answerable, from),
        of,
      })
    }
    :repair(which) => :repair(Repair { of: try pick(noted, which) })
    :bill(which, cost, payer, house_bill) => :repair(Repair {
      of: try pick(noted, which),
      cost: cost.map(pence => Money.units(pence)),
      paid_by: payer.map(person => Tenant(person.tenant)),
      house_bill,
    })
    :paid_repair(which, cost, payer) => mends(
      pick_resident(house, payer),
      try pick(noted.filter(id => not inspected.damage[id].is_repaired), which),
      Money.units(cost),
    )
    :house_bill(which, cost, payer) => bills_house(
      pick_resident(house, payer),
      try pick(noted.filter(id => not inspected.damage[id].is_repaired), which),
      Money.units(cost),
    )
    :pay_back(from, to, amount) =>
      pays_back(Tenant(from.tenant), Tenant(to.tenant), Money.units(amount))
    :pay_back_part(which, eighths) => {
      debt = try pick(house.repair_debts(), which)
      pays_back(debt.debtor, debt.creditor, Money.units(debt.amount.units * eighths / 8))
    }
  }
}
