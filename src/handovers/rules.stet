// What a Tenancy's claims say that each event does. None of this is run.
part of tenancy

// A former tenant's share never grows, and a buyout takes just what was paid off the seller's.
pub spec fn Tenancy.moves_money_fairly(self, was: Tenancy, change: Change) -> Bool {
  (change is :rent_change(_) or @deposit.protected == was.deposit.protected)
    and every tenant: Tenant {
      (@household.has(tenant) or @deposit.owned_by(tenant) <= was.deposit.owned_by(tenant))
        and if change is :buyout(buyout) {
          @deposit.owned_by(tenant) + only_if(tenant == buyout.seller, buyout.amount)
            == was.deposit.owned_by(tenant) + only_if(tenant == buyout.buyer, buyout.amount)
        }
    }
}

// Damage is tied for good to those who lived there when it happened. A Damage lets anyone else be
// answerable only if they're in `accepted_by`, which takes an event that names them and it.
pub spec fn Tenancy.blames_fairly(self, was: Tenancy, event: Event) -> Bool {
  every id, damage in @damage {
    match was.damage.get(id) {
      some(before) => damage.follows(before, id, event.change)
      none => damage.happened <= event.date
        and damage.residents == was.household.period_on(damage.happened).residents.keys()
        and every tenant in damage.accepted_by { event.change.accepts(tenant, id) }
    }
  }
}

// The end divides the tenants' real shares, and charges just what was approved, to the right
// people.
pub spec fn Tenancy.settles_fairly(self, change: Change) -> Bool {
  :end(end) = change else return @settlement is none
  @settlement is some(settlement)
    and settlement.shares.values().sum() == @deposit.protected
    and settlement.due_to_landlord() == end.deductions.sum(deduction => deduction.amount)
    and settlement.spares_outsiders(@damage)
    and every tenant: Tenant {
      (settlement.shares.get(tenant) else 0) == @deposit.owned_by(tenant)
    }
}

spec fn Tenancy.only_adds_to(self, was: Tenancy, gainer: Tenant) -> Bool {
  @deposit.protected == was.deposit.protected and every tenant: Tenant {
    tenant == gainer or @deposit.owned_by(tenant) <= was.deposit.owned_by(tenant)
  }
}

spec fn Tenancy.no_former_tenant_gains(self, was: Tenancy) -> Bool {
  every tenant: Tenant {
    @household.has(tenant) or @deposit.owned_by(tenant) <= was.deposit.owned_by(tenant)
  }
}

spec fn Tenancy.damage_follows(self, was: Tenancy, change: Change) -> Bool {
  every id, damage in @damage {
    was.damage.get(id) is some(before) and damage.follows(before, id, change)
  }
}
