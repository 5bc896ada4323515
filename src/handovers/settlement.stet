// Divides the approved deductions and the rest of the deposit at the end of a tenancy.
part settlement_proof_terms

import time { Date }
import ./damage { Damage, rank, total_for }
import ./events { Deduction }
import ./refusal { Refusal }
import ./terms { Amount, DamageId, Money, Tenant, only_if }

// Money that the landlord keeps from `owner`'s share, toward `debtor`'s part of some damage. If
// those are different people, the debtor owes it to the owner.
pub data Draw { damage: DamageId, owner: Tenant, debtor: Tenant, amount: Amount }

// What's left of a debtor's part when no share may cover it. They owe it straight to the landlord.
pub data Shortfall { damage: DamageId, debtor: Tenant, amount: Amount }

pub type Settlement {
  pub readonly shares: Map<Tenant, Amount>,
  pub readonly refunds: Map<Tenant, Amount>,
  pub readonly draws: List<Draw> = [],
  pub readonly shortfalls: List<Shortfall> = [],
  deducted: Set<DamageId>,  // newest first, and then in the order noted
}
  // Every penny goes to a tenant or to the landlord.
  claim @refunds.values().sum() + @draws.sum(draw => draw.amount) == @shares.values().sum()
  // Each tenant gets back their own share, less what was drawn from it.
  claim every tenant: Tenant {
    (@refunds.get(tenant) else 0) + @draws.sum(draw => only_if(draw.owner == tenant, draw.amount))
      == (@shares.get(tenant) else 0)
  }

pub fn Settlement.refund(self, tenant: Tenant) -> Amount { @refunds.get(tenant) else 0 }

// Returns each tenant's part of each deduction, however it's paid. The newest damage is first, and
// that of one date is in the order noted.
pub fn Settlement.charges(self) -> Map<(DamageId, Tenant), Amount> {
  var charges = Map<(DamageId, Tenant), Amount>()
  for draw in @draws {
    charges.get_or_insert((draw.damage, draw.debtor), 0) += draw.amount
  }

  for rest in @shortfalls {
    charges.get_or_insert((rest.damage, rest.debtor), 0) += rest.amount
  }

  var in_order = charges.entry_list()
  in_order.sort_by_int(charge => @deducted.position(charge.key.0) else panic("it was deducted"))
  Map.of(in_order, charge => (charge.key, charge.value))
}

// Returns what each debtor owes each housemate who covered for them.
pub fn Settlement.reimbursements(self) -> Map<(Tenant, Tenant), Amount> {
  var owed = Map<(Tenant, Tenant), Amount>()
  for draw in @draws {
    if draw.owner != draw.debtor {
      owed.get_or_insert((draw.debtor, draw.owner), 0) += draw.amount
    }
  }

  owed
}

pub spec fn Settlement.due_to_landlord(self) -> Money {
  @draws.sum(draw => draw.amount) + @shortfalls.sum(shortfall => shortfall.amount)
}

pub spec fn Settlement.charged_to(self, tenant: Tenant) -> Money {
  @draws.sum(draw => only_if(draw.debtor == tenant, draw.amount))
    + @shortfalls.sum(shortfall => only_if(shortfall.debtor == tenant, shortfall.amount))
}

// The tenant's refund, plus what housemates owe them, less what they owe anyone.
pub spec fn Settlement.leaves(self, tenant: Tenant) -> Money {
  (@refunds.get(tenant) else 0)
    + @draws.sum(draw => only_if(draw.owner == tenant and draw.debtor != tenant, draw.amount))
    - @draws.sum(draw => only_if(draw.debtor == tenant and draw.owner != tenant, draw.amount))
    - @shortfalls.sum(shortfall => only_if(shortfall.debtor == tenant, shortfall.amount))
}

// The tenant's equal part of each deduction that they're answerable for.
pub spec fn own_parts(
  noted: Map<DamageId, Damage>,
  deductions: [Deduction],
  tenant: Tenant,
) -> Money {
  deductions.sum(deduction => own_part(noted, deduction, tenant))
}

pub spec fn own_part(noted: Map<DamageId, Damage>, deduction: Deduction, tenant: Tenant) -> Money {
  if noted.get(deduction.of) is some(damage) { damage.part_of(deduction.amount, tenant) } else { 0 }
}

// Only those who are answerable for some damage are charged for it, and the only other money that
// it touches is that of people who lived there at the time.
pub spec fn Settlement.spares_outsiders(self, noted: Map<DamageId, Damage>) -> Bool {
  @draws.all(draw => may_draw(noted, draw)) and @shortfalls.all(shortfall => {
    noted.get(shortfall.damage) is some(damage) and damage.answerable.has(shortfall.debtor)
  })
}

pub spec fn may_draw(noted: Map<DamageId, Damage>, draw: Draw) -> Bool {
  noted.get(draw.damage) is some(damage)
    and damage.answerable.has(draw.debtor)
    and (draw.owner == draw.debtor or damage.residents.has(draw.owner))
}

// Nobody's share covers for a housemate unless it has paid all of their own parts of that date's
// damage.
pub spec fn Settlement.pays_own_parts_first(self, noted: Map<DamageId, Damage>) -> Bool {
  every draw in @draws {
    draw.owner == draw.debtor or not @falls_short(noted, draw.owner, date_of(noted, draw.damage))
  }
}

// Says that a housemate covers some of the tenant's damage of that date, or that some is unpaid.
pub spec fn Settlement.falls_short(
  self,
  noted: Map<DamageId, Damage>,
  tenant: Tenant,
  date: Date?,
) -> Bool {
  @draws.any(
    draw => draw.debtor == tenant and draw.owner != tenant and date_of(noted, draw.damage) == date
  ) or @shortfalls.any(rest => rest.debtor == tenant and date_of(noted, rest.damage) == date)
}

pub spec fn date_of(noted: Map<DamageId, Damage>, id: DamageId) -> Date? { noted.get(id)?.happened }

// `tenants` has everyone who has lived in the house, in the order that their gaps are covered.
pub fn Settlement.new(
  tenants: Set<Tenant>,
  shares: Map<Tenant, Amount>,
  noted: Map<DamageId, Damage>,
  deductions: [Deduction],
) -> Settlement {
  claim if succeeds {
    identical(result.shares, shares) and result.spares_outsiders(noted)
  }

  claim if succeeds { result.pays_own_parts_first(noted) }
  claim if succeeds {
    result.due_to_landlord() == deductions.sum(deduction => deduction.amount)
  }

  claim if succeeds {
    every tenant: Tenant {
      result.charged_to(tenant) == own_parts(noted, deductions, tenant)
    }
  }

  // Whoever covers for whom, nobody ends up paying more or less than their own parts.
  claim if succeeds {
    every tenant: Tenant {
      result.leaves(tenant) == (shares.get(tenant) else 0) - own_parts(noted, deductions, tenant)
    }
  }

  check_deductions(noted, deductions)

  newest_first = deductions.sorted_by(deduction => rank(noted, deduction.of))
  deducted = Set.of(newest_first.map(deduction => deduction.of))
  var settlement = Settlement { shares, refunds: shares, deducted }
  by_date = newest_first.group_by(deduction => noted.get(deduction.of)?.happened)
  days = by_date.entry_list()
  prove every day in days {
    day.value.size > 0 and every deduction in day.value { date_of(noted, deduction.of) == day.key }
  }

  proof sum_by_groups(
    newest_first,
    deduction => noted.get(deduction.of)?.happened,
    by_date,
    deduction => deduction.amount.units,
  )

  prove every tenant: Tenant {
    days.sum(day => own_parts(noted, day.value, tenant)) == own_parts(noted, newest_first, tenant)
  } by {
    sum_by_groups(
      newest_first,
      deduction => noted.get(deduction.of)?.happened,
      by_date,
      deduction => own_part(noted, deduction, tenant).units,
    )
  }

  for at, day in days {
    invariant every older in days[at..] { settlement.has_nothing_on(noted, older.key) }
    invariant settlement.due_to_landlord()
      == days[..at].sum(done => done.value.sum(deduction => deduction.amount))
    invariant every tenant: Tenant {
      settlement.charged_to(tenant) == days[..at].sum(done => own_parts(noted, done.value, tenant))
    }

    settlement.deduct(tenants, noted, day.value)
  }

  settlement
}

fn check_deductions(noted: Map<DamageId, Damage>, deductions: [Deduction]) {
  var seen = Set<DamageId>(), total: Money = 0
  for deduction in deductions {
    damage = noted.get(deduction.of) else fail Refusal.unknown_damage(deduction.of)
    if damage.is_repaired { fail Refusal.already_repaired(deduction.of) }
    if not seen.add(deduction.of) { fail Refusal.damage_listed_twice(deduction.of) }
    total = total.checked_add(deduction.amount) else fail Refusal.too_much_money
  }
}

// What a tenant's own share can't pay of one date's damage, in the order that it was noted.
type Gap = Map<DamageId, Amount>

// Pays for all the damage of one date. Everyone pays all their own parts before anyone covers for a
// housemate.
fn Settlement.deduct(
  edit self,
  tenants: Set<Tenant>,
  noted: Map<DamageId, Damage>,
  deductions: [Deduction],
) {
  spec date = date_of(noted, deductions[0].of)

  proved require @spares_outsiders(noted) and @pays_own_parts_first(noted)
  proved require deductions.size > 0 and @has_nothing_on(noted, date)
  proved require every deduction in deductions { date_of(noted, deduction.of) == date }
  claim identical(@shares, old @shares) and @spares_outsiders(noted)
  claim @pays_own_parts_first(noted) and @adds_only_on(old self, noted, date)
  claim @due_to_landlord()
    == (old self).due_to_landlord() + deductions.sum(deduction => deduction.amount)
  claim every tenant: Tenant {
    @charged_to(tenant) == (old self).charged_to(tenant) + own_parts(noted, deductions, tenant)
  }

  var gaps = Map<Tenant, Gap>()
  for at, deduction in deductions {
    invariant @nobody_covers_on(noted, date)
    invariant identical(@shares, old @shares) and @spares_outsiders(noted)
    invariant @adds_only_on(old self, noted, date)
    invariant @has_gaps(noted, date, gaps)
    invariant @due_to_landlord() + all_gaps(gaps.entry_list())
      == (old self).due_to_landlord() + deductions[..at].sum(done => done.amount)
    invariant every tenant: Tenant {
      @charged_to(tenant) + gap_of(gaps.entry_list(), tenant)
        == (old self).charged_to(tenant) + own_parts(noted, deductions[..at], tenant)
    }

    @pay_own_parts(noted, deduction, edit gaps)
  }

  spec paid = self
  in_order =
    gaps.entry_list().sorted_by(gap => tenants.position(gap.key) else panic("they lived here"))
  for at, gap in in_order {
    invariant identical(@shares, old @shares) and @spares_outsiders(noted)
    invariant @adds_only_on(old self, noted, date)
    invariant @has_gaps(noted, date, gaps)
    invariant @due_to_landlord() == paid.due_to_landlord() + all_gaps(in_order[..at])
    invariant every tenant: Tenant {
      @charged_to(tenant) == paid.charged_to(tenant) + gap_of(in_order[..at], tenant)
    }

    @cover_gap(noted, gap.key, gap.value)
  }
}

// Takes each person's part from their own share, and adds what that can't pay to their gap.
fn Settlement.pay_own_parts(
  edit self,
  noted: Map<DamageId, Damage>,
  deduction: Deduction,
  edit gaps: Map<Tenant, Gap>,
) {
  spec date = date_of(noted, deduction.of)

  proved require @spares_outsiders(noted) and @has_gaps(noted, date, gaps)
  proved require @nobody_covers_on(noted, date)
  claim @nobody_covers_on(noted, date)
  claim identical(@shares, old @shares) and @spares_outsiders(noted)
  claim @has_gaps(noted, date, gaps) and @adds_only_on(old self, noted, date)
  claim @due_to_landlord() + all_gaps(gaps.entry_list())
    == (old self).due_to_landlord() + all_gaps((old gaps).entry_list()) + deduction.amount
  claim every tenant: Tenant {
    @charged_to(tenant) + gap_of(gaps.entry_list(), tenant)
      == (old self).charged_to(tenant)
        + gap_of((old gaps).entry_list(), tenant)
        + own_part(noted, deduction, tenant)
  }

  parts = noted[deduction.of].parts(deduction.amount)
  for at, part in parts {
    invariant @nobody_covers_on(noted, date)
    invariant @has_gaps(noted, date, gaps)
    invariant @due_to_landlord() + all_gaps(gaps.entry_list())
      == (old self).due_to_landlord()
        + all_gaps((old gaps).entry_list())
        + parts[..at].sum(done => done.amount)
    invariant every tenant: Tenant {
      @charged_to(tenant) + gap_of(gaps.entry_list(), tenant)
        == (old self).charged_to(tenant)
          + gap_of((old gaps).entry_list(), tenant)
          + total_for(parts[..at], tenant)
    }

    paid = @draw(Draw {
      damage: deduction.of,
      owner: part.tenant,
      debtor: part.tenant,
      amount: part.amount,
    })

    if paid < part.amount {
      spec before = gaps
      gaps.get_or_insert(part.tenant, Map()).get_or_insert(deduction.of, 0) += part.amount - paid
      prove every tenant: Tenant {
        gap_of(gaps.entry_list(), tenant)
          == gap_of(before.entry_list(), tenant)
            + only_if(tenant == part.tenant, part.amount - paid)
      }
    }
  }
}

// Spreads a gap, as one sum, over those who lived there at the time, in proportion to what they
// have left. Their money goes to the damage that was noted first.
fn Settlement.cover_gap(edit self, noted: Map<DamageId, Damage>, debtor: Tenant, gap: Gap) {
  spec whole = gap.values().sum()

  proved require @spares_outsiders(noted)
  proved require every id, _ in gap {
    noted.get(id) is some(damage) and damage.answerable.has(debtor)
  }

  claim identical(@shares, old @shares) and @spares_outsiders(noted)
  claim @only_covers(old self, debtor, gap)
  claim @due_to_landlord() == (old self).due_to_landlord() + whole
  claim every tenant: Tenant {
    @charged_to(tenant) == (old self).charged_to(tenant) + only_if(tenant == debtor, whole)
  }

  // All the damage of one date has the same residents.
  weights = noted[gap.key_at(0)].residents.map(tenant => @refund(tenant).units)
  var asked = Money(gap.values().sum()).split_by_weights(weights) else weights.map(_ => Money(0))
  for damage, amount in gap {
    invariant @only_covers(old self, debtor, gap)
    invariant @due_to_landlord() + _rest.entry_list().sum(rest => rest.value)
      == (old self).due_to_landlord() + whole
    invariant every tenant: Tenant {
      @charged_to(tenant)
        == (old self).charged_to(tenant)
          + only_if(tenant == debtor, whole - _rest.entry_list().sum(rest => rest.value))
    }

    spec before = self
    var left: Amount = amount
    for at, owner in noted[damage].residents {
      invariant @only_covers(old self, debtor, gap)
      invariant @due_to_landlord() + left == before.due_to_landlord() + amount
      invariant every tenant: Tenant {
        @charged_to(tenant) == before.charged_to(tenant) + only_if(tenant == debtor, amount - left)
      }

      paid = @draw(Draw { damage, owner, debtor, amount: min(left, asked[at]) })
      asked[at] -= paid
      left -= paid
    }

    if left > 0 { @shortfalls.push(Shortfall { damage, debtor, amount: left }) }
  }
}

// Takes as much of the draw as its owner has left, and returns how much that was.
fn Settlement.draw(edit self, wanted: Draw) -> Amount {
  available = @refund(wanted.owner)
  amount = min(wanted.amount, available)
  if amount > 0 {
    @refunds[wanted.owner] = available - amount
    @draws.push(Draw { ..wanted, amount })
  }

  amount
}
