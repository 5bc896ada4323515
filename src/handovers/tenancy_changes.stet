// What a handover, a rent change, a buyout, a note of damage and an acceptance each do.
part of tenancy

fn Tenancy.hand_over(edit self, handover: Handover) {
  claim if succeeds and (old self).leavers_cover_newest() { @leavers_cover_newest() }
  claim if succeeds {
    @household.follows(old @household, @latest, :handover(handover))
  }

  claim if succeeds { @damage_follows(old self, :handover(handover)) }
  claim if succeeds {
    @household.has(handover.arriving)
      and @deposit.protected == old @deposit.protected
      and @passes_at_most(
        old self,
        handover.leaving,
        handover.arriving,
        handover.accepts.sum(id => (old self).open_part(handover.leaving, id)),
      )
  }

  @household.hand_over(@latest, handover.leaving, handover.arriving)

  // Accepted damage is held back for too, since that money is what the newcomer gets for it.
  @arrange_holdbacks(handover.leaving)
  var accepted = Set<DamageId>()
  for at, id in handover.accepts {
    invariant @leavers_cover_newest() or not (old self).leavers_cover_newest()
    invariant @damage_follows(old self, :handover(Handover {
      ..handover,
      accepts: handover.accepts[..at],
    }))

    invariant every other: DamageId {
      @open_part(handover.leaving, other) <= (old self).open_part(handover.leaving, other)
    }

    invariant @passes_at_most(
      old self,
      handover.leaving,
      handover.arriving,
      handover.accepts[..at].sum(done => (old self).open_part(handover.leaving, done)),
    )

    if not accepted.add(id) { fail Refusal.damage_listed_twice(id) }
    spec before = self
    @accept(Acceptance { tenant: handover.arriving, from: handover.leaving, of: id })
    proof one_more_is_accepted(old self, before, self, handover, at)
  }
}

fn Tenancy.change_rents(edit self, change: RentChange) {
  claim if succeeds and (old self).leavers_cover_newest() { @leavers_cover_newest() }
  claim @frees_nothing_for_leavers(old self)
  claim if succeeds { @no_former_tenant_gains(old self) }
  claim if succeeds {
    @moves_money_fairly(old self, Event { date: @latest, change: :rent_change(change) })
  }

  var changed = Set<Room>()
  for listed in change.rents {
    if not changed.add(listed.room) { fail Refusal.room_listed_twice(listed.room) }
    if not @rents.has(listed.room) { fail Refusal.unknown_room(listed.room) }
    @rents[listed.room] = listed.rent
  }

  for at, paid in change.top_ups {
    invariant @deposit.has_same_holdbacks(old @deposit)
    invariant @deposit.protected
      == old @deposit.protected + change.top_ups[..at].sum(done => done.amount)
    invariant every tenant: Tenant {
      @gain(old self, tenant) == total_of(change.top_ups[..at], tenant)
    }

    @deposit.pay_in(
      Stake { owner: paid.tenant, room: @household.room_of(paid.tenant) },
      paid.amount,
    )
  }

  spec topped_up = self
  for at, paid in change.repayments {
    invariant @deposit.has_same_holdbacks(old @deposit)
    invariant @deposit.protected
      == topped_up.deposit.protected - change.repayments[..at].sum(done => done.amount)
    invariant every tenant: Tenant {
      @gain(topped_up, tenant) == -total_of(change.repayments[..at], tenant)
    }

    @household.check_known(paid.tenant)
    repaid = @deposit.repay(paid.tenant, paid.amount)
    if repaid < paid.amount { fail Refusal.more_than_free(paid.tenant, repaid) }
  }

  @divide_by_rent()
  prove @deposit.has_same_holdbacks(old @deposit)
}

fn Tenancy.divide_by_rent(edit self) {
  claim @frees_nothing_for_leavers(old self)
  claim @deposit.has_same_shares(old @deposit) and @deposit.has_same_holdbacks(old @deposit)

  parts = Money(@deposit.protected).split_by_weights(@rents.values().map(rent => rent.units))
    else fail Refusal.no_rent
  var targets = Map<Room, Money>()
  for at, room in @rents.keys() { targets[room] = parts[at] }

  // An occupant's own money moves first, so that buyouts stay as they were quoted where they can.
  movable = @deposit.stakes.keys()
    .filter(stake => stake.held_for is none)
    .sorted_by(
      stake => (@household.now.residents.get(stake.owner) != stake.room, stake.room, stake.owner)
    )

  @deposit.divide(targets, movable)
}

fn Tenancy.buy_out(edit self, buyout: Buyout) {
  claim if succeeds and (old self).leavers_cover_newest() { @leavers_cover_newest() }
  claim @frees_nothing_for_leavers(old self)
  claim if succeeds { @household.has(buyout.buyer) }
  claim if succeeds {
    @moves_money_fairly(old self, Event { date: @latest, change: :buyout(buyout) })
  }

  Buyout { buyer, seller, amount, waives_holdback } = buyout
  buyers_room = @household.room_of(buyer)
  @household.check_known(seller)
  if buyer == seller { fail Refusal.same_tenant(buyer) }

  // A payment clears the buyer's own debt first, and then pays on behalf of other rooms.
  sellers_room = @household.now.residents.get(seller)
  for_sale = @deposit.stakes_of(seller)
    .filter(stake => stake.room != sellers_room and (waives_holdback or stake.held_for is none))
    .sorted_by(stake => (stake.room != buyers_room, stake.held_for is not none))

  sold = @deposit.sell(seller, buyer, for_sale, amount)
  if sold < amount { fail Refusal.more_than_for_sale(seller, sold) }
  if waives_holdback { @arrange_holdbacks(seller) }
}

fn Tenancy.note_all(edit self, notes: [DamageNote]) {
  claim if succeeds and (old self).leavers_cover_newest() { @leavers_cover_newest() }
  claim @frees_nothing_for_leavers(old self)
  claim if notes.is_empty() { identical(self, old self) }
  claim @deposit.has_same_shares(old @deposit)
  claim if succeeds { @keeps_damage(old self, no_change) }
  claim if succeeds { @notes_damage(old self, notes, @latest, no_change) }

  for at, note in notes {
    invariant @keeps_damage(old self, no_change)
    invariant @notes_damage(old self, notes[..at], @latest, no_change)

    @note_damage(note)
  }
}

fn Tenancy.note_damage(edit self, note: DamageNote) {
  claim if succeeds and (old self).leavers_cover_newest() { @leavers_cover_newest() }
  claim @frees_nothing_for_leavers(old self)
  claim if succeeds {
    not (old @damage).has(note.id)
      and every id: DamageId { id == note.id or @damage.get(id) == (old @damage).get(id) }
  }

  claim if succeeds { @has_noted(note, @household, @latest, no_change) }
  claim @deposit.has_same_shares(old @deposit)

  if @damage.has(note.id) { fail Refusal.damage_listed_twice(note.id) }
  if note.room is some(room) and not @household.rooms.has(room) { fail Refusal.unknown_room(room) }
  happened = note.happened else @latest
  if not @household.first_period().began <= happened <= @latest {
    fail Refusal.impossible_date(note.id)
  }

  damage = Damage.new(note, happened, @household.period_on(happened))
  @damage[note.id] = damage
  proof newest_stays_covered(old self, self, damage.answerable)
  @hold_back_from_leavers(damage.answerable)
}

fn Tenancy.accept(edit self, acceptance: Acceptance) {
  claim if succeeds and (old self).leavers_cover_newest() { @leavers_cover_newest() }
  claim @frees_nothing_for_leavers(old self)
  claim if succeeds { @damage_follows(old self, :acceptance(acceptance)) }
  claim if succeeds {
    @household.has(acceptance.tenant) and @deposit.protected == old @deposit.protected
  }

  claim if succeeds {
    held = (old @deposit).held_for(acceptance.from, acceptance.of)
    @gain(old self, acceptance.tenant) == held
      and @passes_at_most(old self, acceptance.from, acceptance.tenant, held)
  }

  claim if succeeds {
    every id: DamageId {
      @open_part(acceptance.from, id) <= (old self).open_part(acceptance.from, id)
    }
  }

  Acceptance { tenant, from, of: id } = acceptance
  _ = @household.room_of(tenant)
  edit damage = @damage.get(id) else fail Refusal.unknown_damage(id)
  damage.pass_on(from, tenant)
  @deposit.pass_on(from, tenant, id)
  proof acceptance_opens_nothing(old self, self, acceptance)
  proof newest_stays_covered(old self, self, [tenant])
}
