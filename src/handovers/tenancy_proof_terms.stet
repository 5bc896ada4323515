// Terms that only the tenancy's private functions and lemmas use. None of this is run.
part of tenancy

// The damage is all still there, as the change left it, and there's no more of it.
spec fn Tenancy.damage_follows(self, was: Tenancy, change: Change) -> Bool {
  @keeps_damage(was, change) and every id, _ in @damage { was.damage.has(id) }
}

// All that an event promises about money, for a repair.
spec fn Tenancy.shares_bill_fairly(self, was: Tenancy, repair: Repair) -> Bool {
  change = Change.repair(repair)
  @moves_money_fairly(was, Event { date: @latest, change })
    and @no_former_tenant_gains(was)
    and @lists_repair(was, change)
    and @house_bill_spares_outsiders(change)
    and @repair_debts_follow(was, change)
}

// No former tenant who had nothing for sale now has some.
spec fn Tenancy.frees_nothing_for_leavers(self, was: Tenancy) -> Bool {
  every tenant: Tenant {
    @household.has(tenant) or @deposit.frees_nothing(was.deposit, tenant)
  }
}

spec fn Tenancy.keeps_others_holdbacks(self, was: Tenancy, tenant: Tenant) -> Bool {
  every other: Tenant {
    every id: DamageId {
      other == tenant or @deposit.held_for(other, id) == was.deposit.held_for(other, id)
    }
  }
}

// Each item that the tenant still has a part of was there before, with the same part and holdback.
spec fn Tenancy.opens_nothing(self, was: Tenancy, tenant: Tenant) -> Bool {
  every id, damage in @damage {
    @open_part(tenant, id) == 0
      or (was.damage.get(id) is some(before)
        and before.happened == damage.happened
        and @open_part(tenant, id) == was.open_part(tenant, id)
        and @deposit.held_for(tenant, id) == was.deposit.held_for(tenant, id))
  }
}

// Says that these are all the items that are open against the tenant, in order of rank.
spec fn Tenancy.lists_open_damage(self, ids: [DamageId], tenant: Tenant) -> Bool {
  (every id in ids {
    @damage.get(id) is some(damage) and damage.is_open_against(tenant)
  })
    and (every id, damage in @damage { ids.has(id) or not damage.is_open_against(tenant) })
    and every later in 0..ids.size {
      every earlier in 0..later { rank(@damage, ids[earlier]) <= rank(@damage, ids[later]) }
    }
}

// Says that the stakes are the tenant's, and that their holdbacks are just those for damage that
// ranks after this item.
spec fn Tenancy.lists_spare_money(self, stakes: [Stake], tenant: Tenant, id: DamageId) -> Bool {
  (every stake in stakes { stake.owner == tenant and stake.held_for != id })
    and every other, _ in @damage {
      if rank(@damage, other) > rank(@damage, id) {
        every stake: Stake {
          not stake.is_holdback(tenant, other) or @deposit.balance(stake) == 0 or stakes.has(stake)
        }
      } else {
        every stake in stakes { stake.held_for != other }
      }
    }
}

spec fn Tenancy.is_ranked_after(self, stake: Stake, id: DamageId) -> Bool {
  stake.held_for is some(other) and rank(@damage, other) > rank(@damage, id)
}
