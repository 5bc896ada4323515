// Steps that the tenancy's proofs use.
part of tenancy

proof fn blame_carries_through(was: Tenancy, noted: Tenancy, changed: Tenancy, event: Event) {
  require noted.keeps_damage(was, :inspection)
  require noted.notes_damage(was, event.damage, event.date, :inspection)
  require changed.damage_follows(noted, event.change)
  claim changed.keeps_damage(was, event.change)
  claim changed.notes_damage(was, event.damage, event.date, event.change)
}

proof fn money_carries_through(was: Tenancy, noted: Tenancy, changed: Tenancy, event: Event) {
  require noted.keeps_damage(was, :inspection)
  require noted.notes_damage(was, event.damage, event.date, :inspection)
  require noted.deposit.protected == was.deposit.protected
  require every tenant: Tenant { noted.gain(was, tenant) == 0 }
  require changed.moves_money_fairly(noted, Event { date: event.date, change: event.change })
  claim changed.moves_money_fairly(was, event)

  prove every tenant: Tenant {
    every id: DamageId {
      noted.open_part(tenant, id) == was.part_once_noted(event, tenant, id)
    }
  } by {
    part_is_as_noted(was, noted, event, tenant, id)
  }
}

pub proof fn part_is_as_noted(
  was: Tenancy,
  noted: Tenancy,
  event: Event,
  tenant: Tenant,
  id: DamageId,
) {
  require noted.blames_fairly(was, Event { ..event, change: :inspection })
  claim noted.open_part(tenant, id) == was.part_once_noted(event, tenant, id)

  if event.damage.first_where(note => note.id == id) is some(note) {
    residents = was.household.residents_on(note.happened else event.date)
    prove noted.damage.get(id) is some(damage) and damage.answerable == note.falls_on(residents)
  } else if was.damage.get(id) is some(before) {
    prove noted.damage.get(id) is some(damage) and damage.answerable == before.answerable
  }
}
