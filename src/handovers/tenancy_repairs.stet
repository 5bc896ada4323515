// Records repairs, divides what they cost, and collects the debts that they leave.
part of tenancy

fn Tenancy.repair(edit self, repair: Repair) {
  claim if succeeds and (old self).leavers_cover_newest() { @leavers_cover_newest() }
  claim if succeeds { @damage_follows(old self, :repair(repair)) }
  claim if succeeds { @shares_bill_fairly(old self, repair) }

  Repair { of: id, cost, paid_by, house_bill } = repair
  if house_bill and cost is none { fail Refusal.house_bill_needs_cost(id) }
  match (cost, paid_by) {
    (some(amount), some(payer)) => @share_bill(id, payer, amount, house_bill)
    (none, none) => {}
    else => fail Refusal.incomplete_bill(id)
  }

  edit damage = @damage.get(id) else fail Refusal.unknown_damage(id)
  damage.repair()
  answerable = copy damage.answerable
  @deposit.release(id)
  proof newest_stays_covered(old self, self, answerable)
  @hold_back_from_leavers(answerable)
}

// Has everyone else pay the payer their part, from what's held back for the damage or as a debt.
fn Tenancy.share_bill(edit self, id: DamageId, payer: Tenant, cost: Amount, house_bill: Bool) {
  claim if succeeds {
    @shares_bill_fairly(old self, Repair { of: id, cost, paid_by: payer, house_bill })
  }

  claim every owner: Tenant {
    every other: DamageId {
      other == id or @deposit.held_for(owner, other) == (old @deposit).held_for(owner, other)
    }
  }

  _ = @household.room_of(payer)
  damage = @damage.get(id) else fail Refusal.unknown_damage(id)
  borne_by = if house_bill {
    damage.house_parts(cost, @household.now.residents)
  } else {
    damage.parts_by_tenant(cost)
  }

  for at, part in borne_by {
    invariant every tenant: Tenant {
      @gain(old self, tenant) + total_for(borne_by[..at], tenant)
        == only_if(tenant == payer, borne_by[..at].sum(done => done.amount))
    }

    if part.tenant == payer { continue }
    paid = @pass_share(part.tenant, payer, id, part.amount)
    @ledger.charge(part.tenant, payer, part.amount - paid)
  }

  @paid_repairs.push(PaidRepair { damage: id, paid_by: payer, cost, borne_by })
}

fn Tenancy.pay_back(edit self, payback: Payback) {
  Payback { from, to, amount } = payback
  @household.check_known(from)
  @household.check_known(to)
  if from == to { fail Refusal.same_tenant(from) }
  owed = @ledger.owed(from, to)
  if amount > owed { fail Refusal.more_than_owed(from, to, owed) }
  @ledger.reduce(from, to, amount)
}

// Has anyone who has left pay their repair debts to present tenants, from what they have for sale.
fn Tenancy.collect_repair_debts(edit self) {
  claim @leavers_have_paid() and @repair_debts_follow(old self, no_change)
  claim @deposit.protected == old @deposit.protected and @deposit.has_same_holdbacks(old @deposit)
  claim @no_former_tenant_gains(old self)
  claim every tenant: Tenant { @gain(old self, tenant) == 0 }
  claim if (old self).leavers_have_paid() { identical(self, old self) }

  // The end takes nothing from a refund for them.
  if @ledger.debts.is_empty() or @settlement is not none { return }

  // Most leavers have nothing to sell, and asking each of them would go through every stake.
  var sellers = Set<Tenant>()
  for stake, _ in @deposit.stakes {
    invariant every seller in sellers {
      not @household.has(seller) and not @deposit.has_nothing_free(seller)
    }

    invariant every done, _ in @deposit.stakes {
      _rest.has(done)
        or done.held_for is not none
        or @household.has(done.owner)
        or sellers.has(done.owner)
    }

    if stake.held_for is none and not @household.has(stake.owner) { _ = sellers.add(stake.owner) }
  }

  prove every owner: Tenant {
    @household.has(owner) or sellers.has(owner) or @deposit.has_nothing_free(owner)
  }

  var due = List<(Tenant, Tenant)>()
  for (debtor, creditor), _ in @ledger.debts {
    invariant due.is_empty() or not @leavers_have_paid()
    invariant every done, _ in @ledger.debts {
      _rest.has(done) or @has_paid(done.0, done.1) or due.has(done)
    }

    if sellers.has(debtor) and @household.has(creditor) { due.push((debtor, creditor)) }
  }

  due.sort_by(((_, creditor)) => @household.place_of(creditor))
  for at, (debtor, creditor) in due {
    invariant at > 0 or identical(self, old self)
    invariant every pair in due { @collects(pair.0, pair.1) }
    invariant @repair_debts_follow(old self, no_change) and @no_former_tenant_gains(old self)
    invariant every from: Tenant {
      every to: Tenant { @has_paid(from, to) or due[at..].has((from, to)) }
    }

    paid = @pass_share(debtor, creditor, none, @ledger.owed(debtor, creditor))
    @ledger.reduce(debtor, creditor, paid)
  }
}

// Passes up to `limit` of what's held for that damage, or of free money if it's none, as if it had
// been bought. Returns how much that was.
fn Tenancy.pass_share(
  edit self,
  from: Tenant,
  to: Tenant,
  held_for: DamageId?,
  limit: Amount,
) -> Amount {
  proved require from != to
  claim result <= limit and @deposit.protected == old @deposit.protected
  claim every tenant: Tenant {
    @deposit.owned_by(tenant) + only_if(tenant == from, result)
      == (old @deposit).owned_by(tenant) + only_if(tenant == to, result)
  }

  claim every owner: Tenant {
    every id: DamageId {
      id == held_for or @deposit.held_for(owner, id) == (old @deposit).held_for(owner, id)
    }
  }

  claim result == limit or held_for is not none or @deposit.has_nothing_free(from)
  claim every owner: Tenant { owner == to or @deposit.frees_nothing(old @deposit, owner) }

  own_room = @household.now.residents.get(to)
  stakes = @deposit.stakes_of(from)
    .filter(stake => stake.held_for == held_for)
    .sorted_by(stake => stake.room != own_room)

  @deposit.sell(from, to, stakes, limit)
}
