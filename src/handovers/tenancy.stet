// A shared tenancy, from its first contributions to its settlement. Callers start here, and
// tenancy_rules.stet defines what the claims promise them.
part tenancy_changes, tenancy_holdbacks, tenancy_repairs
part tenancy_rules, tenancy_proof_terms, tenancy_lemmas

import time { Date }
import ./damage { Damage, equal_part, rank, total_for }
import ./deposit { Deposit, Stake }
import ./events {
  Acceptance, Buyout, Change, DamageNote, Event, Handover, Payback, RentChange, Repair, Start,
  no_change, total_of,
}
import ./household { Household }
import ./refusal { Refusal }
import ./repairs { PaidRepair, RepairDebt, RepairLedger }
import ./rings { is_ring, only_offsets }
import ./settlement { Settlement, own_parts }
import ./terms { Amount, DamageId, Money, Room, Tenant, only_if }

pub type Tenancy {
  pub readonly household: Household,
  pub readonly rents: Map<Room, Amount>,
  pub readonly deposit: Deposit,
  pub readonly damage: Map<DamageId, Damage> = Map(),  // in the order it was noted
  pub readonly paid_repairs: List<PaidRepair> = [],    // in the order they were recorded
  pub readonly ledger: RepairLedger = RepairLedger.empty(),
  pub readonly latest: Date,                    // the date of the latest event
  pub readonly settlement: Settlement? = none,  // none until the tenancy ends
}
  claim @household.now.began <= @latest
  claim every id, damage in @damage { damage.id == id }
  // No more is held back from anyone than their part of the estimate.
  claim every tenant: Tenant {
    every id: DamageId { @deposit.held_for(tenant, id) <= @open_part(tenant, id) }
  }

// Money in a room's part of the deposit that its occupant has yet to buy. If the room is empty,
// there's no buyer until someone moves in.
pub data Debt { room: Room, seller: Tenant, buyer: Tenant?, amount: Amount }

pub fn Debt.stake(self) -> Stake { Stake { owner: @seller, room: @room } }

pub fn Tenancy.new(start: Start) -> Tenancy {
  claim if succeeds {
    result.deposit.protected == start.contributions.sum(paid => paid.amount)
  }

  claim if succeeds {
    every tenant: Tenant {
      result.deposit.owned_by(tenant) == start.paid_by(tenant)
        and result.household.has(tenant) == start.houses(tenant)
    }
  }

  claim if succeeds {
    every paid in start.contributions {
      result.household.now.residents.get(paid.tenant) == paid.room
    }
  }

  claim if succeeds {
    result.household.earlier.is_empty() and result.damage.is_empty() and result.settlement is none
  }

  claim if succeeds {
    result.paid_repairs.is_empty() and result.ledger.debts.is_empty()
  }

  household = Household.new(
    start.date,
    start.rooms.map(listed => listed.room),
    start.contributions.map(paid => (paid.tenant, paid.room)),
  )

  var deposit = Deposit.empty()
  for at, paid in start.contributions {
    // The prover takes a long search to find this by itself.
    invariant every tenant: Tenant {
      deposit.owned_by(tenant)
        == start.contributions[..at].sum(done => only_if(done.tenant == tenant, done.amount))
    }

    deposit.pay_in(Stake { owner: paid.tenant, room: paid.room }, paid.amount)
  }

  rents = Map.of(start.rooms, listed => (listed.room, listed.rent))
  Tenancy { household, rents, deposit, latest: start.date }
}

// Records the next event, or fails with a Refusal.
pub fn Tenancy.record(edit self, event: Event) {
  claim if fails { identical(self, old self) }
  claim if (old self).after(event) returns next {
    succeeds and identical(self, next)
  } else {
    fails
  }

  // An event may be refused halfway through, so it's tried on a copy.
  self = (copy self).after(event)
}

// Returns the tenancy as it would be after the event. This copies the tenancy only if the caller
// goes on using it, so it's the quick way to replay a long history.
pub fn Tenancy.after(take self, event: Event) -> Tenancy {
  claim if (old self).settlement is not none { fails }
  claim if succeeds {
    (old self).latest <= event.date and result.latest == event.date
  }

  claim if succeeds {
    result.household.follows((old self).household, event.date, event.change)
  }

  claim if succeeds { result.moves_money_fairly(old self, event) }
  claim if succeeds { result.no_former_tenant_gains(old self) }
  claim if succeeds and event.change is :acceptance(acceptance) and event.damage.is_empty() {
    result.gain(old self, acceptance.tenant)
      == (old self).deposit.held_for(acceptance.from, acceptance.of)
  }

  claim if succeeds { result.lists_repair(old self, event.change) }
  claim if succeeds { result.house_bill_spares_outsiders(event.change) }
  claim if succeeds { result.repair_debts_follow(old self, event.change) }
  claim if succeeds { result.leavers_have_paid() }
  claim if succeeds and (old self).leavers_have_paid() {
    event.change.is_move_or_repair() or result.collects_nothing(old self, event.change)
  }

  claim if succeeds and (old self).leavers_cover_newest() { result.leavers_cover_newest() }
  claim if succeeds { result.has_no_ring() }
  claim if succeeds { result.blames_fairly(old self, event) }
  claim if succeeds { result.settles_fairly(event.change) }

  if @settlement is not none { fail Refusal.already_ended }
  if event.date < @latest { fail Refusal.out_of_order(@latest) }
  @latest = event.date
  @note_all(event.damage)
  spec noted = self
  @apply(event.change)
  spec applied = self

  // The prover takes a long search to find this by itself.
  prove noted.leavers_cover_newest() or not (old self).leavers_cover_newest()
  @collect_repair_debts()
  @offset_debts()
  proof newest_stays_covered(applied, self, [])
  proof blame_carries_through(old self, noted, self, event)
  proof money_carries_through(old self, noted, self, event)
  self
}

// Lists who should pay whom, by room and then by seller. At the end these lapse, since each
// seller is then refunded from the deposit.
pub fn Tenancy.debts(self) -> List<Debt> {
  claim if @settlement is not none { result.is_empty() }
  claim every debt in result { @is_owed(debt) }
  claim @settlement is not none or every stake, _ in @deposit.stakes {
    not @is_for_sale(stake) or result.any(debt => debt.stake() == stake)
  }

  if @settlement is not none { return [] }
  var debts = List<Debt>()
  for stake, amount in @deposit.stakes {
    if stake.held_for is not none { continue }
    buyer = @household.now.occupant(stake.room)
    if buyer != stake.owner {
      debts.push(Debt { room: stake.room, seller: stake.owner, buyer, amount })
    }
  }

  debts.sorted_by(debt => (debt.room, debt.seller))
}

// Lists them by debtor and then by creditor, both in order of arrival. They outlast the end.
pub fn Tenancy.repair_debts(self) -> List<RepairDebt> {
  claim every debt: RepairDebt {
    result.has(debt)
      == (debt.amount > 0 and debt.amount == @ledger.owed(debt.debtor, debt.creditor))
  }

  @ledger.debts
    .map(((debtor, creditor), amount) => RepairDebt { debtor, creditor, amount })
    .sorted_by(debt => (@household.place_of(debt.debtor), @household.place_of(debt.creditor)))
}

fn Tenancy.apply(edit self, change: Change) {
  proved require @settlement is none
  claim if succeeds and (old self).leavers_cover_newest() { @leavers_cover_newest() }
  claim if succeeds { @household.follows(old @household, @latest, change) }
  claim if succeeds { @damage_follows(old self, change) }
  claim if succeeds {
    @moves_money_fairly(old self, Event { date: @latest, change }) and @settles_fairly(change)
  }

  claim if succeeds { @no_former_tenant_gains(old self) }
  claim if succeeds {
    @lists_repair(old self, change) and @repair_debts_follow(old self, change)
  }

  claim if succeeds { @house_bill_spares_outsiders(change) }
  claim if succeeds and not change.is_move_or_repair() {
    @frees_nothing_for_leavers(old self) and @collects_nothing(old self, change)
  }

  claim if succeeds and change is :acceptance(acceptance) {
    @gain(old self, acceptance.tenant) == (old @deposit).held_for(acceptance.from, acceptance.of)
  }

  day = @latest
  match change {
    :inspection => {}
    :handover(handover) => @hand_over(handover)
    :move_out(move) => {
      @household.move_out(day, move.tenant)
      @arrange_holdbacks(move.tenant)
    }
    :move_in(move) => @household.move_in(day, move.tenant, move.room)
    :room_swap(swap) => @household.swap_rooms(day, swap.tenant, swap.room)
    :rent_change(rents) => @change_rents(rents)
    :buyout(buyout) => @buy_out(buyout)
    :acceptance(acceptance) => @accept(acceptance)
    :repair(repair) => @repair(repair)
    :payback(payback) => @pay_back(payback)
    :end(end) => {
      @settlement = Settlement.new(@household.everyone, @deposit.shares(), @damage, end.deductions)
    }
  }
}

fn Tenancy.offset_debts(edit self) {
  claim @has_no_ring()
  claim only_offsets(@deposit, old @deposit, @household.now.residents)

  if @settlement is none {
    rings.offset_debts(edit @deposit, @household.now.residents, @debts())
  }
}
