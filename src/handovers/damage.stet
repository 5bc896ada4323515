// One item of damage, and who is answerable for it.
import time { Date }
import ./events { Change, DamageNote, no_change }
import ./household { Period }
import ./refusal { Refusal }
import ./terms { Amount, DamageId, Money, Room, Tenant, only_if }

pub type Damage {
  pub readonly id: DamageId,
  pub readonly happened: Date,
  pub readonly estimate: Amount,
  pub readonly residents: List<Tenant>,   // those who lived in the house when it happened
  pub readonly answerable: List<Tenant>,  // each entry bears an equal part
  pub readonly accepted_by: List<Tenant> = [],
  pub readonly is_repaired: Bool = false,
}
  claim @answerable.size > 0
  claim every tenant in @answerable { @residents.has(tenant) or @accepted_by.has(tenant) }

// One tenant's part of what some damage costs.
pub data Part { tenant: Tenant, amount: Amount }

pub spec fn total_for(parts: [Part], tenant: Tenant) -> Money {
  parts.sum(part => only_if(part.tenant == tenant, part.amount))
}

// Blames those whom the note names, or else the room's occupant, or else the whole house.
pub fn Damage.new(note: DamageNote, happened: Date, period: Period) -> Damage {
  require not period.residents.is_empty()
  claim fails == note.caused_by.any(tenant => not period.residents.has(tenant))
  claim if succeeds { result.records(note, happened, period.residents, no_change) }

  residents = period.residents.keys()
  if note.caused_by.first_where(tenant => not residents.has(tenant)) is some(outsider) {
    fail Refusal.lived_elsewhere(outsider, note.id)
  }

  blamed = if note.caused_by.is_empty() {
    residents.filter(tenant => period.residents.get(tenant) == note.room)
  } else {
    residents.filter(tenant => note.caused_by.has(tenant))
  }

  answerable = if blamed.is_empty() { residents } else { blamed }
  Damage { id: note.id, happened, estimate: note.estimate, residents, answerable }
}

// Says that this is the damage in the note, as the change that came with the note left it.
pub spec fn Damage.records(
  self,
  note: DamageNote,
  happened: Date,
  residents: Map<Tenant, Room>,
  change: Change,
) -> Bool {
  @id == note.id
    and @happened == happened
    and @estimate == note.estimate
    and @residents == residents.keys()
    and @answerable == note.falls_on(residents).map(tenant => change.bearer_after(tenant, @id))
    and @is_repaired == change.repairs(@id)
    and every tenant in @accepted_by { change.accepts(tenant, @id) }
}

// Says that this is the same damage as before, and that only the change has accepted or repaired
// it.
pub spec fn Damage.follows(self, before: Damage, change: Change) -> Bool {
  @id == before.id
    and @happened == before.happened
    and @estimate == before.estimate
    and @residents == before.residents
    and @answerable == before.answerable.map(tenant => change.bearer_after(tenant, @id))
    and @is_repaired == (before.is_repaired or change.repairs(@id))
    and every tenant in @accepted_by {
      before.accepted_by.has(tenant) or change.accepts(tenant, @id)
    }
}

// A sort key for the order in which a share goes to damage: the newest first, and one date's as it
// was noted. Holdbacks and deductions both follow it. Otherwise old damage could use up a tenant's
// share, and leave a newcomer covering that tenant's part of something recent.
pub fn rank(noted: Map<DamageId, Damage>, id: DamageId) -> (Int, Int) {
  noted_at = noted.position(id) else panic("only damage that was noted has a rank")
  (-noted[id].happened.day_number(), noted_at)
}

pub fn Damage.is_open_against(self, tenant: Tenant) -> Bool {
  not @is_repaired and @answerable.has(tenant)
}

// Makes `to` answerable in place of `from`.
pub fn Damage.pass_on(edit self, from: Tenant, to: Tenant) {
  claim if succeeds { @answerable.has(to) and not @answerable.has(from) }
  claim every tenant: Tenant {
    tenant == from or @part_of(@estimate, tenant) >= (old self).part_of(@estimate, tenant)
  }

  claim every tenant: Tenant {
    tenant == from
      or tenant == to
      or @part_of(@estimate, tenant) == (old self).part_of(@estimate, tenant)
  }

  if @is_repaired { fail Refusal.already_repaired(@id) }
  if not @answerable.has(from) { fail Refusal.not_answerable(from, @id) }
  if from == to { fail Refusal.same_tenant(to) }
  @accepted_by.push(to)
  @answerable = @answerable.map(tenant => if tenant == from { to } else { tenant })
}

pub fn Damage.repair(edit self) {
  if @is_repaired { fail Refusal.already_repaired(@id) }
  @is_repaired = true
}

// What the claims mean by a tenant's part of a cost.
pub spec fn Damage.part_of(self, cost: Money, tenant: Tenant) -> Money {
  equal_part(@answerable, cost, tenant)
}

pub spec fn equal_part(bearers: [Tenant], cost: Money, tenant: Tenant) -> Money {
  range_list(0, bearers.size)
    .sum(at => only_if(bearers[at] == tenant, dealt_to(at, bearers.size, cost)))
}

// What the place `at` gets if the cost is dealt out a penny at a time, round `count` places.
pub spec fn dealt_to(at: Int, count: Int, cost: Money) -> Money {
  if count <= 0 { 0 } else { Money.units((cost.units + count - 1 - at) / count) }
}

// Says that the parts add up to the cost, and that no two of them differ by more than a penny.
pub spec fn is_even_split(parts: [Part], cost: Money) -> Bool {
  parts.sum(part => part.amount) == cost and every part in parts {
    every other in parts { part.amount.units - other.amount.units <= 1 }
  }
}

// Divides the cost equally. Any odd pennies fall on those who are listed first.
fn divide(cost: Amount, bearers: [Tenant]) -> List<Part> {
  require not bearers.is_empty()
  claim is_even_split(result, cost)
  claim result.map(part => part.tenant) == bearers
  claim every tenant: Tenant {
    total_for(result, tenant) == equal_part(bearers, cost, tenant)
  }

  count = bearers.size
  each_pays = cost.units / count
  odd_pennies = cost.units % count
  var parts = List<Part>()
  for at, tenant in bearers {
    invariant parts.size == at
    invariant parts.sum(part => part.amount).units == at * each_pays + min(at, odd_pennies)
    invariant every done in 0..at {
      parts[done].tenant == bearers[done] and parts[done].amount == dealt_to(done, count, cost)
    }

    amount = Money.units(if at < odd_pennies { each_pays + 1 } else { each_pays })
    parts.push(Part { tenant, amount })
  }

  parts
}

// Divides the cost among those who are answerable.
pub fn Damage.parts(self, cost: Amount) -> List<Part> {
  claim result.sum(part => part.amount) == cost
  claim every part in result { @answerable.has(part.tenant) }
  claim every tenant: Tenant { total_for(result, tenant) == @part_of(cost, tenant) }

  divide(cost, @answerable)
}

// Divides the cost with one part for each person, though someone who accepted damage may bear
// several.
pub fn Damage.parts_by_tenant(self, cost: Amount) -> List<Part> {
  claim result.sum(part => part.amount) == cost
  claim every tenant: Tenant { total_for(result, tenant) == @part_of(cost, tenant) }

  var totals = Map<Tenant, Amount>()
  parts = @parts(cost)
  for at, part in parts {
    invariant totals.values().sum() == parts[..at].sum(done => done.amount)
    invariant every tenant: Tenant {
      totals.entry_list().sum(entry => only_if(entry.key == tenant, entry.value))
        == total_for(parts[..at], tenant)
    }

    totals.get_or_insert(part.tenant, 0) += part.amount
  }

  totals.map((tenant, amount) => Part { tenant, amount })
}

// Those of the present tenants who may be asked to share a house bill, in the same order.
pub spec fn Damage.sharers(self, present: Map<Tenant, Room>) -> [Tenant] {
  present.keys().filter(tenant => @residents.has(tenant) or @accepted_by.has(tenant))
}

// Says that each of them has one equal part, in that order, and that nobody else has any.
pub spec fn Damage.splits_house_bill(
  self,
  parts: [Part],
  cost: Money,
  present: Map<Tenant, Room>,
) -> Bool {
  parts.map(part => part.tenant) == @sharers(present)
    and is_even_split(parts, cost)
    and every tenant: Tenant {
      total_for(parts, tenant) == equal_part(@sharers(present), cost, tenant)
    }
}

// Divides a house bill among the present tenants, whoever is answerable. It spares anyone who
// didn't live here when the damage happened and hasn't accepted it, as every other charge does.
pub fn Damage.house_parts(self, cost: Amount, present: Map<Tenant, Room>) -> List<Part> {
  claim fails == (@is_repaired or @sharers(present).is_empty())
  claim if succeeds { @splits_house_bill(result, cost, present) }
  claim if succeeds {
    every part in result {
      present.has(part.tenant) and (@residents.has(part.tenant) or @accepted_by.has(part.tenant))
    }
  }

  if @is_repaired { fail Refusal.already_repaired(@id) }
  bearers = present.keys().filter(tenant => @residents.has(tenant) or @accepted_by.has(tenant))
  if bearers.is_empty() { fail Refusal.nobody_to_bill(@id) }
  divide(cost, bearers)
}

// Returns the tenant's part of the estimate.
pub fn Damage.estimate_for(self, tenant: Tenant) -> Amount {
  claim result == @part_of(@estimate, tenant)

  @parts(@estimate).filter(part => part.tenant == tenant).sum(part => part.amount)
}
