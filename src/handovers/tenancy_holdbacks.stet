// Keeps a leaver's part of each damage estimate off the market.
part of tenancy

// Arranges the holdbacks of any of these people who have left. This has to be called whenever a
// former tenant may have got new damage or had money freed.
fn Tenancy.hold_back_from_leavers(edit self, tenants: [Tenant]) {
  claim @deposit.has_same_shares(old @deposit) and @frees_nothing_for_leavers(old self)
  claim every tenant: Tenant {
    @household.has(tenant)
      or @covers_newest(tenant)
      or not (tenants.has(tenant) or (old self).covers_newest(tenant))
  }

  for at, tenant in tenants {
    invariant every other: Tenant {
      @household.has(other)
        or @covers_newest(other)
        or not (tenants[..at].has(other) or (old self).covers_newest(other))
    }

    if not @household.has(tenant) { @arrange_holdbacks(tenant) }
  }
}

// Sets the tenant's money against their part of each estimate, in order of rank, as far as it goes.
// This has to be called whenever someone leaves or sells held-back money.
fn Tenancy.arrange_holdbacks(edit self, tenant: Tenant) {
  claim @covers_newest(tenant) and @keeps_others_holdbacks(old self, tenant)
  claim @frees_nothing_for_leavers(old self)
  claim @deposit.has_same_shares(old @deposit)

  last_room = @household.last_room(tenant)
  open = @open_damage(tenant)
  for at, id in open {
    invariant every done in open[..at] { @is_covered(tenant, done) }

    if not @fill_holdback(tenant, id, last_room) {
      proof covered_down_to(self, tenant, open, at)
      return  // Nor is there anything for older damage.
    }
  }

  proof only_open_damage_needs_cover(self, tenant)
  prove every id, _ in @damage { @is_covered(tenant, id) }
}

// Lists what the tenant is answerable for, in order of rank.
fn Tenancy.open_damage(self, tenant: Tenant) -> List<DamageId> {
  claim @lists_open_damage(result, tenant)

  var open = List<((Int, Int), DamageId)>()
  for id, damage in @damage {
    invariant every item in open {
      @damage.get(item.1) is some(listed)
        and listed.is_open_against(tenant)
        and item.0 == rank(@damage, item.1)
    }

    invariant every done, listed in @damage {
      _rest.has(done) or not listed.is_open_against(tenant) or open.any(item => item.1 == done)
    }

    if damage.is_open_against(tenant) { open.push((rank(@damage, id), id)) }
  }

  open.sort_by(item => item.0)
  open.map(item => item.1)
}

// Holds back the rest of the tenant's part of one item. Returns whether there was enough.
fn Tenancy.fill_holdback(edit self, tenant: Tenant, id: DamageId, last_room: Room?) -> Bool {
  proved require @damage.get(id) is some(damage) and damage.is_open_against(tenant)
  claim result == @is_covered(tenant, id)
  claim every other, _ in @damage {
    held = @deposit.held_for(tenant, other)
    if rank(@damage, other) > rank(@damage, id) {
      result or held == 0
    } else {
      held >= (old @deposit).held_for(tenant, other)
    }
  }

  claim @keeps_others_holdbacks(old self, tenant) and @frees_nothing_for_leavers(old self)
  claim @deposit.has_same_shares(old @deposit)

  wanted = @damage[id].estimate_for(tenant)
  if @held_room_by_room(tenant, id) == wanted { return true }

  sources = @spare_money(tenant, id, last_room)
  missing = @deposit.hold_back(tenant, id, wanted, sources)
  proof holdbacks_give_way_in_order(old self, self, sources, tenant, id, missing == 0)
  missing == 0
}

// Most items are covered already, and asking room by room doesn't go through every stake, as
// Deposit.held_back does.
fn Tenancy.held_room_by_room(self, tenant: Tenant, id: DamageId) -> Money {
  claim result <= @deposit.held_for(tenant, id)

  rooms = @household.rooms.keys()
  proof rooms_hold_no_more(@deposit, rooms, tenant, id)
  rooms.sum(room => @deposit.balance(Stake { owner: tenant, room, held_for: id }))
}

// Lists the stakes that the item's holdback may be taken from, in the order to take them. First is
// the tenant's free money, if they've left.
fn Tenancy.spare_money(self, tenant: Tenant, id: DamageId, last_room: Room?) -> List<Stake> {
  claim @lists_spare_money(result, tenant, id)

  // Money in the room that they left goes first, since that's what lowers the newcomer's price.
  var stakes = @deposit.stakes_of(tenant)
  stakes.sort_by(stake => stake.room != last_room)

  free = stakes.filter(stake => stake.held_for is none and not @household.has(tenant))
  free + @holdbacks_ranked_after(stakes, id)
}

// Picks out the stakes that are held for damage that ranks after this item, from the last in rank.
fn Tenancy.holdbacks_ranked_after(self, stakes: [Stake], id: DamageId) -> List<Stake> {
  claim every stake in result { stakes.has(stake) and @is_ranked_after(stake, id) }
  claim every stake in stakes { result.has(stake) or not @is_ranked_after(stake, id) }

  own_rank = rank(@damage, id)
  var held = List<((Int, Int), Stake)>()
  for at, stake in stakes {
    invariant every item in held { stakes.has(item.1) and @is_ranked_after(item.1, id) }
    invariant every done in stakes[..at] {
      not @is_ranked_after(done, id) or held.any(item => item.1 == done)
    }

    other_rank = rank(@damage, stake.held_for else continue)
    if other_rank > own_rank { held.push((other_rank, stake)) }
  }

  held.sort_with((a, b) => a.0 > b.0)
  held.map(item => item.1)
}
