// Steps that the tenancy's proofs use.
part of tenancy

proof fn blame_carries_through(was: Tenancy, noted: Tenancy, changed: Tenancy, event: Event) {
  require noted.keeps_damage(was, :inspection)
  require noted.notes_damage(was, event.damage, event.date, :inspection)
  require changed.damage_follows(noted, event.change)
  claim changed.keeps_damage(was, event.change)
  claim changed.notes_damage(was, event.damage, event.date, event.change)
}

proof fn money_carries_through(was: Tenancy, noted: Tenancy, changed: Tenancy, event: Event) {
  require noted.keeps_damage(was, :inspection)
  require noted.notes_damage(was, event.damage, event.date, :inspection)
  require noted.deposit.protected == was.deposit.protected
  require every tenant: Tenant { noted.gain(was, tenant) == 0 }
  require changed.moves_money_fairly(noted, Event { date: event.date, change: event.change })
  claim changed.moves_money_fairly(was, event)

  prove every tenant: Tenant {
    every id: DamageId {
      noted.open_part(tenant, id) == was.part_once_noted(event, tenant, id)
    }
  } by {
    part_is_as_noted(was, noted, event, tenant, id)
  }
}

pub proof fn part_is_as_noted(
  was: Tenancy,
  noted: Tenancy,
  event: Event,
  tenant: Tenant,
  id: DamageId,
) {
  require noted.blames_fairly(was, Event { ..event, change: :inspection })
  claim noted.open_part(tenant, id) == was.part_once_noted(event, tenant, id)

  if event.damage.first_where(note => note.id == id) is some(note) {
    residents = was.household.residents_on(note.happened else event.date)
    prove noted.damage.get(id) is some(damage) and damage.answerable == note.falls_on(residents)
  } else if was.damage.get(id) is some(before) {
    prove noted.damage.get(id) is some(damage) and damage.answerable == before.answerable
  }
}

// Adding up a holdback room by room counts nothing twice.
proof fn rooms_hold_no_more(deposit: Deposit, rooms: [Room], owner: Tenant, id: DamageId) {
  require rooms.all_distinct(room => room)

  spec entries = deposit.stakes.entry_list()
  claim rooms.sum(room => deposit.balance(Stake { owner, room, held_for: id }))
    == deposit.stakes.entry_list().sum(
      entry => only_if(entry.key.is_holdback(owner, id) and rooms.has(entry.key.room), entry.value)
    )

  if rooms.last() is some(room) {
    rest = rooms[..rooms.size - 1]
    rooms_hold_no_more(deposit, rest, owner, id)
    stake = Stake { owner, room, held_for: id }
    prove not rest.has(room)
    prove deposit.balance(stake) == entries.sum(entry => only_if(entry.key == stake, entry.value))
  }
}

// A tenant's newest damage stays covered, if all that's still open against them is as it was.
proof fn newest_stays_covered(was: Tenancy, now: Tenancy, tenant: Tenant) {
  claim if was.covers_newest(tenant) and now.opens_nothing(was, tenant) {
    now.covers_newest(tenant)
  }
}

spec fn Tenancy.opens_nothing(self, was: Tenancy, tenant: Tenant) -> Bool {
  every id, damage in @damage {
    @open_part(tenant, id) == 0
      or (was.damage.get(id) is some(before)
        and before.happened == damage.happened
        and @open_part(tenant, id) == was.open_part(tenant, id)
        and @deposit.held_for(tenant, id) == was.deposit.held_for(tenant, id))
  }
}
