// A shared tenancy, from its first contributions to its settlement. Callers start here.
import time { Date }
import ./deposit { Deposit, Stake }
import ./events { Buyout, Event, Start }
import ./household { Household }
import ./refusal { Refusal }
import ./terms { Amount, Room, Tenant }

pub type Tenancy {
  pub readonly household: Household,
  pub readonly deposit: Deposit,
  pub readonly latest: Date,  // the date of the latest event
}

// Money in a room's part of the deposit that its occupant has yet to buy. If the room is empty,
// there's no buyer until someone moves in.
pub data Debt { room: Room, seller: Tenant, buyer: Tenant?, amount: Amount }

pub fn Tenancy.new(start: Start) -> Tenancy {
  claim if succeeds {
    result.deposit.protected == start.contributions.sum(paid => paid.amount)
  }

  household = Household.new(
    start.date,
    start.rooms.map(listed => listed.room),
    start.contributions.map(paid => (paid.tenant, paid.room)),
  )

  var deposit = Deposit.empty()
  for paid in start.contributions {
    deposit.pay_in(Stake { owner: paid.tenant, room: paid.room }, paid.amount)
  }

  Tenancy { household, deposit, latest: start.date }
}

// Records the next event, or fails with a Refusal.
pub fn Tenancy.record(edit self, event: Event) {
  claim if fails { identical(self, old self) }

  // An event may be refused halfway through, so it's tried on a copy.
  self = (copy self).after(event)
}

// Returns the tenancy as it would be after the event. This copies the tenancy only if the caller
// goes on using it, so it's the quick way to replay a long history.
pub fn Tenancy.after(take self, event: Event) -> Tenancy {
  day = event.date
  if day < @latest { fail Refusal.out_of_order(@latest) }
  @latest = day

  match event.change {
    :handover(handover) => @household.hand_over(day, handover.leaving, handover.arriving)
    :move_out(move) => @household.move_out(day, move.tenant)
    :move_in(move) => @household.move_in(day, move.tenant, move.room)
    :buyout(buyout) => @buy_out(buyout)
  }

  self
}

// Lists who should pay whom, by room and then by seller.
pub fn Tenancy.debts(self) -> List<Debt> {
  var debts = List<Debt>()
  for stake, amount in @deposit.stakes {
    buyer = @household.now.occupant(stake.room)
    if stake.held_for is none and buyer != stake.owner {
      debts.push(Debt { room: stake.room, seller: stake.owner, buyer, amount })
    }
  }

  debts.sorted_by(debt => (debt.room, debt.seller))
}

fn Tenancy.buy_out(edit self, buyout: Buyout) {
  Buyout { buyer, seller, amount } = buyout
  buyers_room = @household.room_of(buyer)
  if not @household.everyone.has(seller) { fail Refusal.unknown_tenant(seller) }
  if buyer == seller { fail Refusal.buyer_is_seller(buyer) }

  // A payment clears the buyer's own debt first, and then pays on behalf of other rooms.
  sellers_room = @household.now.residents.get(seller)
  for_sale = @deposit.stakes_of(seller)
    .filter(stake => stake.room != sellers_room)
    .sorted_by(stake => stake.room != buyers_room)

  sold = @deposit.sell(seller, buyer, for_sale, amount)
  if sold < amount { fail Refusal.more_than_for_sale(seller, sold) }
}
