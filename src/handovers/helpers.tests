import time { Date }
import ./events {
  Buyout, Change, Contribution, DamageNote, Deduction, End, Event, Handover, Payback, Rent, Repair,
  Start,
}
import ./settlement { Settlement }
import ./tenancy { Tenancy }
import ./terms { Amount, DamageId, Tenant }

// Returns the date that's so many days into the tests' tenancy.
pub fn day(number: Int) -> Date {
  Date.of(2026, 1, 1)?.plus_days(number) else panic("the tests use ordinary dates")
}

// Three tenants, whose contributions of 600, 500 and 400 match their rents.
pub fn start() -> Start {
  Start {
    date: day(0),
    rooms: [
      Rent { room: "attic", rent: 600 },
      Rent { room: "box", rent: 500 },
      Rent { room: "cellar", rent: 400 },
    ],
    contributions: [
      Contribution { tenant: "Ann", room: "attic", amount: 600 },
      Contribution { tenant: "Bob", room: "box", amount: 500 },
      Contribution { tenant: "Cat", room: "cellar", amount: 400 },
    ],
  }
}

pub const carpet = DamageNote { id: "carpet", estimate: 80, room: "attic" }
pub const oven = DamageNote { id: "oven", estimate: 100 }

pub fn on(number: Int, change: Change, damage: List<DamageNote> = []) -> Event {
  Event { date: day(number), change, damage }
}

pub fn replaces(arriving: Tenant, leaving: Tenant, accepts: List<DamageId> = []) -> Change {
  :handover(Handover { leaving, arriving, accepts })
}

pub fn pays(buyer: Tenant, seller: Tenant, amount: Amount) -> Change {
  :buyout(Buyout { buyer, seller, amount })
}

pub fn mends(payer: Tenant, id: DamageId, cost: Amount) -> Change {
  :repair(Repair { of: id, cost, paid_by: payer })
}

pub fn bills_house(payer: Tenant, id: DamageId, cost: Amount) -> Change {
  :repair(Repair { of: id, cost, paid_by: payer, house_bill: true })
}

pub fn pays_back(from: Tenant, to: Tenant, amount: Amount) -> Change {
  :payback(Payback { from, to, amount })
}

pub fn house_after(events: [Event]) -> Tenancy {
  var house = Tenancy.new(start())
  for event in events { house.record(event) }
  house
}

// Ends the tenancy on the day of its latest event.
pub fn ended(house: Tenancy, deductions: List<Deduction> = []) -> Tenancy {
  house.after(Event { date: house.latest, change: :end(End { deductions }) })
}

pub fn settlement_of(house: Tenancy) -> Settlement { house.settlement else panic("it has ended") }

pub fn debts_of(house: Tenancy) -> List<Text> {
  house.debts().map(debt => "{debt.buyer else "nobody"} owes {debt.seller} {debt.amount}")
}

pub fn repair_debts_of(house: Tenancy) -> List<Text> {
  house.repair_debts().map(debt => "{debt.debtor} owes {debt.creditor} {debt.amount}")
}
