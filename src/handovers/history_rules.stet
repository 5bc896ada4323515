// What a replay's claims say of a whole history, in terms of its events. None of this is run.
part of history

pub spec fn up_to(events: [Event], until: Date?) -> [Event] {
  events.filter(event => event.date <= (until else event.date))
}

pub spec fn is_in_date_order(events: [Event]) -> Bool {
  every later in 0..events.size {
    every earlier in 0..later { events[earlier].date <= events[later].date }
  }
}

// Says that the tenant had arrived before the day, and hadn't left again before it.
pub spec fn lived_on(start: Start, events: [Event], tenant: Tenant, day: Date) -> Bool {
  last = events.last() else return start.houses(tenant)
  if last.date < day and last.change.brings_in(tenant) { return true }
  if last.date < day and last.change.sees_out(tenant) { return false }
  lived_on(start, events[..events.size - 1], tenant, day)
}

pub spec fn has_accepted(events: [Event], tenant: Tenant, id: DamageId) -> Bool {
  events.any(event => event.change.accepts(tenant, id))
}

// Nobody's credit is more than they've paid, less what they've received, unless they accepted
// damage. Nor is it less, unless someone accepted theirs.
pub spec fn shares_match(tenancy: Tenancy, start: Start, events: [Event]) -> Bool {
  tenancy.deposit.protected
      == start.contributions.sum(paid => paid.amount) + events.sum(event => event.change.paid_in())
    and every tenant: Tenant {
      credit = tenancy.credit(tenant)
      paid = start.paid_by(tenant) + events.sum(event => event.change.paid_by(tenant))
      (credit <= paid or events.any(event => event.change.gives_blame_to(tenant)))
        and (credit >= paid or events.any(event => event.change.takes_blame_from(tenant)))
    }
}

// Each paid repair is listed once, and without any there are no repair debts, so that a person's
// credit is just their share.
pub spec fn repairs_match(tenancy: Tenancy, events: [Event]) -> Bool {
  tenancy.paid_repairs.size == events.count(event => event.change.is_paid_repair())
    and (not tenancy.paid_repairs.is_empty() or tenancy.ledger.debts.is_empty())
    and tenancy.leavers_have_paid()
}

pub spec fn stays_match(tenancy: Tenancy, start: Start, events: [Event]) -> Bool {
  every day: Date {
    every tenant: Tenant {
      tenancy.household.residents_on(day).has(tenant) == lived_on(start, events, tenant, day)
    }
  }
}

// All the damage that was noted is there, tied to those who lived there on its date.
pub spec fn damage_matches(tenancy: Tenancy, start: Start, events: [Event]) -> Bool {
  (every event in events { keeps_notes(tenancy, event) }) and every _, damage in tenancy.damage {
    damage.happened <= tenancy.latest and people_match(damage, start, events)
  }
}

pub spec fn people_match(damage: Damage, start: Start, events: [Event]) -> Bool {
  (every tenant in damage.accepted_by { has_accepted(events, tenant, damage.id) })
    and every tenant: Tenant {
      damage.residents.has(tenant) == lived_on(start, events, tenant, damage.happened)
    }
}

pub spec fn keeps_notes(tenancy: Tenancy, event: Event) -> Bool {
  every note in event.damage {
    tenancy.damage.get(note.id) is some(damage)
      and damage.happened == (note.happened else event.date)
      and damage.happened <= event.date
  }
}

pub spec fn end_matches(tenancy: Tenancy, events: [Event]) -> Bool {
  tenancy.settles_fairly(events.last()?.change else no_change)
}

// Nobody is charged for damage, or has their share kept for it, unless they lived there when it
// happened or expressly accepted it.
pub spec fn spares_outsiders(tenancy: Tenancy, start: Start, events: [Event]) -> Bool {
  settlement = tenancy.settlement else return true
  settlement.draws.all(draw => {
    may_bear(tenancy, start, events, draw.owner, draw.damage)
      and may_bear(tenancy, start, events, draw.debtor, draw.damage)
  })
    and settlement.shortfalls.all(
      rest => may_bear(tenancy, start, events, rest.debtor, rest.damage)
    )
}

pub spec fn may_bear(
  tenancy: Tenancy,
  start: Start,
  events: [Event],
  tenant: Tenant,
  id: DamageId,
) -> Bool {
  tenancy.damage.get(id) is some(damage)
    and (lived_on(start, events, tenant, damage.happened) or has_accepted(events, tenant, id))
}
