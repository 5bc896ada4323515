// Steps that the proofs of a replay use.
part of history

proof fn shares_still_match(was: Tenancy, now: Tenancy, start: Start, done: [Event], event: Event) {
  require shares_match(was, start, done), now.moves_money_fairly(was, event)
  claim shares_match(now, start, done + [event])
}

proof fn repairs_still_match(was: Tenancy, now: Tenancy, done: [Event], event: Event) {
  require repairs_match(was, done), now.leavers_have_paid()
  require now.lists_repair(was, event.change), now.repair_debts_follow(was, event.change)
  claim repairs_match(now, done + [event])
}

proof fn stays_still_match(was: Tenancy, now: Tenancy, start: Start, done: [Event], event: Event) {
  require stays_match(was, start, done), was.household.now.began <= event.date
  require now.household.follows(was.household, event.date, event.change)
  claim stays_match(now, start, done + [event])
}

proof fn damage_still_matches(
  was: Tenancy,
  now: Tenancy,
  start: Start,
  done: [Event],
  event: Event,
) {
  require stays_match(was, start, done), damage_matches(was, start, done)
  require was.latest <= event.date, now.latest == event.date, now.blames_fairly(was, event)
  claim damage_matches(now, start, done + [event])

  prove every earlier in done { keeps_notes(now, earlier) }
  prove keeps_notes(now, event)
  prove every id, damage in now.damage {
    damage.happened <= now.latest and people_match(damage, start, done + [event])
  } by {
    if was.damage.get(id) is some(before) {
      prove damage.follows(before, event.change)
    } else if event.damage.first_where(note => note.id == id) is some(note) {
      prove damage.records(
        note,
        damage.happened,
        was.household.residents_on(damage.happened),
        event.change,
      )
    }

    prove damage.happened <= event.date
    prove every tenant: Tenant {
      damage.residents.has(tenant) == lived_on(start, done, tenant, damage.happened)
    }

    prove every tenant in damage.accepted_by {
      has_accepted(done, tenant, id) or event.change.accepts(tenant, id)
    }

    people_still_match(damage, start, done, event)
  }
}

proof fn people_still_match(damage: Damage, start: Start, done: [Event], event: Event) {
  require damage.happened <= event.date
  require every tenant: Tenant {
    damage.residents.has(tenant) == lived_on(start, done, tenant, damage.happened)
  }

  require every tenant in damage.accepted_by {
    has_accepted(done, tenant, damage.id) or event.change.accepts(tenant, damage.id)
  }

  claim people_match(damage, start, done + [event])
}

proof fn outsiders_are_spared(tenancy: Tenancy, start: Start, events: [Event]) {
  require damage_matches(tenancy, start, events), end_matches(tenancy, events)
  claim spares_outsiders(tenancy, start, events)

  prove every id, damage in tenancy.damage {
    every tenant: Tenant {
      if damage.residents.has(tenant) or damage.answerable.has(tenant) {
        may_bear(tenancy, start, events, tenant, id)
      }
    }
  }
}
