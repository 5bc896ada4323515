// What callers are promised: the terms that a Tenancy's public claims use. None of this is run.
part of tenancy

// The tenant's part of the estimate, or 0 if there's no such damage or it has been repaired.
pub spec fn Tenancy.open_part(self, tenant: Tenant, id: DamageId) -> Money {
  damage = @damage.get(id) else return 0
  only_if(not damage.is_repaired, damage.part_of(damage.estimate, tenant))
}

// What the tenant has to show for their cash: their share, plus their own parts of the paid repairs
// and what they're owed for repairs, less what they owe for them.
pub spec fn Tenancy.credit(self, tenant: Tenant) -> Money {
  @deposit.owned_by(tenant)
    + @paid_repairs.sum(repair => total_for(repair.borne_by, tenant))
    + @ledger.balance(tenant)
}

// Each person's credit changes by just the cash that they pay or receive, unless damage is
// accepted.
pub spec fn Tenancy.moves_money_fairly(self, was: Tenancy, event: Event) -> Bool {
  @deposit.protected == was.deposit.protected + event.change.paid_in() and match event.change {
    :handover(handover) => @passes_at_most(
      was,
      handover.leaving,
      handover.arriving,
      handover.accepts.sum(id => was.part_once_noted(event, handover.leaving, id)),
    )
    :acceptance(acceptance) => @passes_at_most(
      was,
      acceptance.from,
      acceptance.tenant,
      was.part_once_noted(event, acceptance.from, acceptance.of),
    )
    else => every tenant: Tenant { @gain(was, tenant) == event.change.paid_by(tenant) }
  }
}

pub spec fn Tenancy.gain(self, was: Tenancy, tenant: Tenant) -> Money {
  @credit(tenant) - was.credit(tenant)
}

// Says that no more than `limit` went from one person to another, and that nobody else gained or
// lost.
spec fn Tenancy.passes_at_most(self, was: Tenancy, from: Tenant, to: Tenant, limit: Money) -> Bool {
  passed = @gain(was, to)
  0 <= passed <= limit and every tenant: Tenant {
    @gain(was, tenant) == only_if(tenant == to, passed) - only_if(tenant == from, passed)
  }
}

// The tenant's part of the estimate, for damage that's been noted or that the event is about to
// note.
pub spec fn Tenancy.part_once_noted(self, event: Event, tenant: Tenant, id: DamageId) -> Money {
  note = event.damage.first_where(note => note.id == id) else return @open_part(tenant, id)
  residents = @household.residents_on(note.happened else event.date)
  equal_part(note.falls_on(residents), note.estimate, tenant)
}

pub spec fn Tenancy.no_former_tenant_gains(self, was: Tenancy) -> Bool {
  every tenant: Tenant {
    @household.has(tenant) or @deposit.owned_by(tenant) <= was.deposit.owned_by(tenant)
  }
}

// A paid repair is listed once, with a payer who lives here and each person's equal part of its
// cost.
pub spec fn Tenancy.lists_repair(self, was: Tenancy, change: Change) -> Bool {
  if not change.is_paid_repair() { return @paid_repairs == was.paid_repairs }
  change is :repair(repair)
    and @paid_repairs.last() is some(listed)
    and @paid_repairs == was.paid_repairs + [listed]
    and listed.damage == repair.of
    and listed.paid_by == repair.paid_by
    and listed.cost == repair.cost
    and @household.has(listed.paid_by)
    and @damage.get(repair.of) is some(damage)
    and if repair.house_bill {
      damage.splits_house_bill(listed.borne_by, listed.cost, @household.now.residents)
    } else {
      every tenant: Tenant {
        total_for(listed.borne_by, tenant) == damage.part_of(listed.cost, tenant)
      }
    }
}

// A house bill is always paid for. Nobody who has left bears any of it, and nor does anyone who
// wasn't there for the damage and hasn't accepted it.
pub spec fn Tenancy.house_bill_spares_outsiders(self, change: Change) -> Bool {
  :repair(repair) = change else return true
  if not repair.house_bill { return true }
  change.is_paid_repair()
    and @paid_repairs.last() is some(listed)
    and @damage.get(repair.of) is some(damage)
    and every part in listed.borne_by {
      @household.has(part.tenant)
        and (damage.residents.has(part.tenant) or damage.accepted_by.has(part.tenant))
    }
}

// Unless one of the two has just paid for a repair, a repair debt falls by just what's paid back.
// The exception is a leaver's debt to a present tenant, which their share may pay more of.
pub spec fn Tenancy.repair_debts_follow(self, was: Tenancy, change: Change) -> Bool {
  every debtor: Tenant {
    every creditor: Tenant {
      left = was.ledger.owed(debtor, creditor) - change.pays_back(debtor, creditor)
      (change is :repair(repair) and (repair.paid_by == debtor or repair.paid_by == creditor))
        or @ledger.owed(debtor, creditor) == left
        or (@collects(debtor, creditor) and @ledger.owed(debtor, creditor) < left)
    }
  }
}

// No share pays a repair debt, and a payback changes no share.
pub spec fn Tenancy.collects_nothing(self, was: Tenancy, change: Change) -> Bool {
  if change is :payback(_) {
    @deposit.has_same_shares(was.deposit)
  } else {
    identical(@ledger, was.ledger)
  }
}

spec fn Tenancy.collects(self, debtor: Tenant, creditor: Tenant) -> Bool {
  not @household.has(debtor) and @household.has(creditor)
}

// Nobody who has left has anything for sale while they owe a present tenant for repairs. After the
// end, nothing is for sale at all.
pub spec fn Tenancy.leavers_have_paid(self) -> Bool {
  @settlement is not none or every debtor: Tenant {
    every creditor: Tenant { @has_paid(debtor, creditor) }
  }
}

spec fn Tenancy.has_paid(self, debtor: Tenant, creditor: Tenant) -> Bool {
  not @collects(debtor, creditor)
    or @ledger.owed(debtor, creditor) == 0
    or @deposit.has_nothing_free(debtor)
}

// Nothing is held back from anyone who has left for older damage, while their part of newer damage
// isn't fully held back.
pub spec fn Tenancy.leavers_cover_newest(self) -> Bool {
  every tenant: Tenant { @household.has(tenant) or @covers_newest(tenant) }
}

spec fn Tenancy.covers_newest(self, tenant: Tenant) -> Bool {
  every older, before in @damage {
    every newer, later in @damage {
      later.happened <= before.happened
        or @deposit.held_for(tenant, older) == 0
        or @is_covered(tenant, newer)
    }
  }
}

spec fn Tenancy.is_covered(self, tenant: Tenant, id: DamageId) -> Bool {
  @deposit.held_for(tenant, id) == @open_part(tenant, id)
}

// The seller has that much in the room's part, none of it held back, and the buyer lives in the
// room.
pub spec fn Tenancy.is_owed(self, debt: Debt) -> Bool {
  debt.amount == @deposit.balance(Stake { owner: debt.seller, room: debt.room })
    and debt.buyer != debt.seller
    and every tenant: Tenant {
      (debt.buyer == tenant) == (@household.now.residents.get(tenant) == debt.room)
    }
}

// The money isn't held back, and is in the part of a room that its owner doesn't live in.
pub spec fn Tenancy.is_for_sale(self, stake: Stake) -> Bool {
  stake.held_for is none and @household.now.residents.get(stake.owner) != stake.room
}

// After the end, there are no debts for rooms at all.
pub spec fn Tenancy.has_no_ring(self) -> Bool {
  @settlement is not none
    or every people: List<Tenant> { not is_ring(@deposit, @household.now.residents, people) }
}

// Damage is never lost or made up, and is tied for good to those who lived there when it happened.
// Blame moves only to someone whom an event names as accepting it.
pub spec fn Tenancy.blames_fairly(self, was: Tenancy, event: Event) -> Bool {
  @keeps_damage(was, event.change) and @notes_damage(was, event.damage, event.date, event.change)
}

spec fn Tenancy.keeps_damage(self, was: Tenancy, change: Change) -> Bool {
  every id, before in was.damage {
    @damage.get(id) is some(damage) and damage.follows(before, change)
  }
}

spec fn Tenancy.notes_damage(
  self,
  was: Tenancy,
  notes: [DamageNote],
  day: Date,
  change: Change,
) -> Bool {
  (every id, _ in @damage { was.damage.has(id) or notes.any(note => note.id == id) })
    and every note in notes {
      not was.damage.has(note.id) and @has_noted(note, was.household, day, change)
    }
}

spec fn Tenancy.has_noted(
  self,
  note: DamageNote,
  household: Household,
  day: Date,
  change: Change,
) -> Bool {
  happened = note.happened else day
  happened <= day
    and @damage.get(note.id) is some(damage)
    and damage.records(note, happened, household.residents_on(happened), change)
}

// The end divides the tenants' real shares, and charges just what was approved, to the right
// people.
pub spec fn Tenancy.settles_fairly(self, change: Change) -> Bool {
  :end(end) = change else return @settlement is none
  @settlement is some(settlement)
    and settlement.shares.values().sum() == @deposit.protected
    and settlement.due_to_landlord() == end.deductions.sum(deduction => deduction.amount)
    and settlement.spares_outsiders(@damage)
    and settlement.pays_own_parts_first(@damage)
    and every tenant: Tenant {
      (settlement.shares.get(tenant) else 0) == @deposit.owned_by(tenant)
        and settlement.leaves(tenant)
          == @deposit.owned_by(tenant) - own_parts(@damage, end.deductions, tenant)
    }
}
