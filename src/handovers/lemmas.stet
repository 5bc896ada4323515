// Steps that the tenancy's proofs use.
part of tenancy

proof fn blame_carries_through(was: Tenancy, noted: Tenancy, changed: Tenancy, event: Event) {
  require noted.keeps_damage(was, :inspection)
  require noted.notes_damage(was, event.damage, event.date, :inspection)
  require changed.damage_follows(noted, event.change)
  claim changed.keeps_damage(was, event.change)
  claim changed.notes_damage(was, event.damage, event.date, event.change)
}
