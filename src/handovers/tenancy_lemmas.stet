// Steps that the tenancy's proofs use.
part of tenancy

proof fn blame_carries_through(was: Tenancy, noted: Tenancy, changed: Tenancy, event: Event) {
  require noted.keeps_damage(was, no_change)
  require noted.notes_damage(was, event.damage, event.date, no_change)
  require changed.damage_follows(noted, event.change)
  claim changed.keeps_damage(was, event.change)
  claim changed.notes_damage(was, event.damage, event.date, event.change)
}

proof fn money_carries_through(was: Tenancy, noted: Tenancy, changed: Tenancy, event: Event) {
  require noted.keeps_damage(was, no_change)
  require noted.notes_damage(was, event.damage, event.date, no_change)
  require noted.deposit.protected == was.deposit.protected
  require every tenant: Tenant { noted.gain(was, tenant) == 0 }
  require changed.moves_money_fairly(noted, Event { date: event.date, change: event.change })
  claim changed.moves_money_fairly(was, event)

  prove every tenant: Tenant {
    every id: DamageId {
      noted.open_part(tenant, id) == was.part_once_noted(event, tenant, id)
    }
  } by {
    part_is_as_noted(was, noted, event, tenant, id)
  }
}

pub proof fn part_is_as_noted(
  was: Tenancy,
  noted: Tenancy,
  event: Event,
  tenant: Tenant,
  id: DamageId,
) {
  require noted.blames_fairly(was, Event { ..event, change: no_change })
  claim noted.open_part(tenant, id) == was.part_once_noted(event, tenant, id)

  if event.damage.first_where(note => note.id == id) is some(note) {
    residents = was.household.residents_on(note.happened else event.date)
    prove noted.damage.get(id) is some(damage) and damage.answerable == note.falls_on(residents)
  } else if was.damage.get(id) is some(before) {
    prove noted.damage.get(id) is some(damage) and damage.answerable == before.answerable
  }
}

// Accepting a handover's items one at a time leaves the damage as the handover says.
proof fn one_more_is_accepted(
  was: Tenancy,
  before: Tenancy,
  now: Tenancy,
  handover: Handover,
  at: Size,
) {
  require at < handover.accepts.size

  spec done = Change.handover(Handover { ..handover, accepts: handover.accepts[..at] })
  spec next = Change.handover(Handover { ..handover, accepts: handover.accepts[..at + 1] })
  spec step = Change.acceptance(Acceptance {
    tenant: handover.arriving,
    from: handover.leaving,
    of: handover.accepts[at],
  })

  require before.damage_follows(was, done), now.damage_follows(before, step)

  claim now.damage_follows(was, next)

  prove every id, first in was.damage {
    now.damage.get(id) is some(last) and last.follows(first, next)
  } by {
    changes_add_up(first, before.damage[id], now.damage[id], done, step, next)
  }
}

// One item follows two changes in turn just as it follows one that does both.
proof fn changes_add_up(
  first: Damage,
  middle: Damage,
  last: Damage,
  one: Change,
  other: Change,
  both: Change,
) {
  require middle.follows(first, one), last.follows(middle, other)
  require both.repairs(first.id) == (one.repairs(first.id) or other.repairs(first.id))
  require every tenant: Tenant {
    both.bearer_after(tenant, first.id)
        == other.bearer_after(one.bearer_after(tenant, first.id), first.id)
      and both.accepts(tenant, first.id)
        == (one.accepts(tenant, first.id) or other.accepts(tenant, first.id))
  }

  claim last.follows(first, both)
}

// Adding up a holdback room by room counts nothing twice.
proof fn rooms_hold_no_more(deposit: Deposit, rooms: [Room], owner: Tenant, id: DamageId) {
  require rooms.all_distinct(room => room)

  spec entries = deposit.stakes.entry_list()
  claim rooms.sum(room => deposit.balance(Stake { owner, room, held_for: id }))
    == deposit.stakes.entry_list().sum(
      entry => only_if(entry.key.is_holdback(owner, id) and rooms.has(entry.key.room), entry.value)
    )

  if rooms.last() is some(room) {
    rest = rooms[..rooms.size - 1]
    rooms_hold_no_more(deposit, rest, owner, id)
    stake = Stake { owner, room, held_for: id }
    prove not rest.has(room)
    prove deposit.balance(stake) == entries.sum(entry => only_if(entry.key == stake, entry.value))
  }
}

// A tenant's newest damage stays covered, if all that's still open against them is as it was.
proof fn newest_stays_covered(was: Tenancy, now: Tenancy, apart_from: [Tenant]) {
  require every tenant: Tenant { apart_from.has(tenant) or now.opens_nothing(was, tenant) }
  claim every tenant: Tenant {
    apart_from.has(tenant) or now.covers_newest(tenant) or not was.covers_newest(tenant)
  }
}

proof fn acceptance_opens_nothing(was: Tenancy, now: Tenancy, acceptance: Acceptance) {
  require every id: DamageId {
    id == acceptance.of or now.damage.get(id) == was.damage.get(id)
  }

  require now.damage.get(acceptance.of)?.happened == was.damage.get(acceptance.of)?.happened
  require now.open_part(acceptance.from, acceptance.of) == 0
  require every tenant: Tenant {
    tenant == acceptance.from
      or tenant == acceptance.tenant
      or now.open_part(tenant, acceptance.of) == was.open_part(tenant, acceptance.of)
  }

  require every tenant: Tenant {
    every id: DamageId {
      (tenant == acceptance.from and id == acceptance.of)
        or now.deposit.held_for(tenant, id) == was.deposit.held_for(tenant, id)
    }
  }

  claim every tenant: Tenant {
    tenant == acceptance.tenant or now.opens_nothing(was, tenant)
  }
}

proof fn only_open_damage_needs_cover(tenancy: Tenancy, tenant: Tenant) {
  claim every id, damage in tenancy.damage {
    damage.is_open_against(tenant) or tenancy.open_part(tenant, id) == 0
  }
}

// The items before this one are covered, and nothing is held back for those after it.
proof fn covered_down_to(tenancy: Tenancy, tenant: Tenant, open: [DamageId], at: Size) {
  require at < open.size, tenancy.lists_open_damage(open, tenant)
  require every done in open[..at] { tenancy.is_covered(tenant, done) }
  require every id, _ in tenancy.damage {
    rank(tenancy.damage, id) <= rank(tenancy.damage, open[at])
      or tenancy.deposit.held_for(tenant, id) == 0
  }

  claim tenancy.covers_newest(tenant)

  only_open_damage_needs_cover(tenancy, tenant)
  day = tenancy.damage[open[at]].happened
  prove every id, damage in tenancy.damage {
    damage.happened <= day or tenancy.is_covered(tenant, id)
  }

  prove every id, damage in tenancy.damage {
    damage.happened >= day or tenancy.deposit.held_for(tenant, id) == 0
  }
}

// Filling a holdback from spare money takes nothing from the damage that ranks before it. If it's
// still not full, nothing is left for the damage that ranks after it.
proof fn holdbacks_give_way_in_order(
  was: Tenancy,
  now: Tenancy,
  sources: [Stake],
  tenant: Tenant,
  id: DamageId,
  is_full: Bool,
) {
  require was.damage.has(id), was.lists_spare_money(sources, tenant, id)
  require is_full or every stake in sources { now.deposit.balance(stake) == 0 }
  require every stake: Stake {
    stake.held_for == id or now.deposit.balance(stake) <= was.deposit.balance(stake)
  }

  require every other: DamageId {
    now.deposit.held_for(tenant, other) >= was.deposit.held_for(tenant, other)
      or sources.any(stake => stake.held_for == other)
  }

  claim every other, _ in was.damage {
    held = now.deposit.held_for(tenant, other)
    if rank(was.damage, other) > rank(was.damage, id) {
      is_full or held == 0
    } else {
      held >= was.deposit.held_for(tenant, other)
    }
  }

  prove every other, _ in was.damage {
    is_full
      or rank(was.damage, other) <= rank(was.damage, id)
      or now.deposit.held_for(tenant, other) == 0
  } by {
    if not is_full and rank(was.damage, other) > rank(was.damage, id) {
      holdback_is_used_up(was.deposit, now.deposit, sources, tenant, other)
    }
  }
}

proof fn holdback_is_used_up(
  was: Deposit,
  now: Deposit,
  used: [Stake],
  owner: Tenant,
  id: DamageId,
) {
  require every stake: Stake {
    not stake.is_holdback(owner, id) or was.balance(stake) == 0 or used.has(stake)
  }

  require every stake: Stake {
    stake.held_for != id or now.balance(stake) <= was.balance(stake)
  }

  require every stake in used { now.balance(stake) == 0 }
  claim now.held_for(owner, id) == 0
}
