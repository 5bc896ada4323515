// What the protection service is told about a tenancy.
import json { Json }
import time { Date }
import ./terms { Amount, DamageId, Money, Room, Tenant, only_if }

pub data Start is Json { date: Date, rooms: List<Rent>, contributions: List<Contribution> }
pub data Rent is Json { room: Room, rent: Amount }
pub data Contribution is Json { tenant: Tenant, room: Room, amount: Amount }

pub spec fn Start.paid_by(self, tenant: Tenant) -> Money {
  @contributions.sum(paid => only_if(paid.tenant == tenant, paid.amount))
}

pub spec fn Start.houses(self, tenant: Tenant) -> Bool {
  @contributions.any(paid => paid.tenant == tenant)
}

// The damage is noted just before the change takes effect.
pub data Event { date: Date, change: Change, damage: List<DamageNote> = [] }

pub data DamageNote is Json {
  id: DamageId,  // a label of the caller's choosing, such as "attic carpet"
  estimate: Amount,
  room: Room? = none,  // none for a shared area
  caused_by: List<Tenant> = [],
  happened: Date? = none,  // for damage that's found late
}

// Those whom the note makes answerable, of the people who lived there when the damage happened.
pub spec fn DamageNote.falls_on(self, residents: Map<Tenant, Room>) -> [Tenant] {
  everyone = residents.keys()
  if not @caused_by.is_empty() {
    everyone.filter(tenant => @caused_by.has(tenant))
  } else if everyone.any(tenant => residents.get(tenant) == @room) {
    everyone.filter(tenant => residents.get(tenant) == @room)
  } else {
    everyone
  }
}

pub type Change =
  | inspection
  | handover(Handover)
  | move_out(MoveOut)
  | move_in(MoveIn)
  | room_swap(RoomSwap)
  | rent_change(RentChange)
  | buyout(Buyout)
  | acceptance(Acceptance)
  | repair(Repair)
  | payback(Payback)
  | end(End)

pub Change is Json { tag = :member("type") }

// An inspection does nothing apart from noting its event's damage. So a claim passes this to a rule
// about changes, to say that the rule holds with no change at all.
pub const no_change: Change = :inspection

pub spec fn Change.brings_in(self, tenant: Tenant) -> Bool {
  match self {
    :handover(handover) => handover.arriving == tenant
    :move_in(move) => move.tenant == tenant
    else => false
  }
}

pub spec fn Change.sees_out(self, tenant: Tenant) -> Bool {
  match self {
    :handover(handover) => handover.leaving == tenant
    :move_out(move) => move.tenant == tenant
    else => false
  }
}

// The room that the tenant has after the change, or none if they don't live in the house then.
pub spec fn Change.room_after(self, tenant: Tenant, before: Map<Tenant, Room>) -> Room? {
  match self {
    :handover(handover) if tenant == handover.leaving => none
    :handover(handover) if tenant == handover.arriving => before.get(handover.leaving)
    :move_out(move) if tenant == move.tenant => none
    :move_in(move) if tenant == move.tenant => move.room
    :room_swap(swap) if tenant == swap.tenant => swap.room
    :room_swap(swap) if before.get(tenant) == swap.room => before.get(swap.tenant)
    else => before.get(tenant)
  }
}

// What counts as expressly accepting some damage.
pub spec fn Change.accepts(self, tenant: Tenant, id: DamageId) -> Bool {
  match self {
    :handover(handover) => handover.arriving == tenant and handover.accepts.has(id)
    :acceptance(acceptance) => acceptance.tenant == tenant and acceptance.of == id
    else => false
  }
}

pub spec fn Change.gives_blame_to(self, tenant: Tenant) -> Bool {
  match self {
    :handover(handover) => handover.arriving == tenant and not handover.accepts.is_empty()
    :acceptance(acceptance) => acceptance.tenant == tenant
    else => false
  }
}

pub spec fn Change.takes_blame_from(self, tenant: Tenant) -> Bool {
  match self {
    :handover(handover) => handover.leaving == tenant and not handover.accepts.is_empty()
    :acceptance(acceptance) => acceptance.from == tenant
    else => false
  }
}

// Who bears the tenant's part of some damage after the change.
pub spec fn Change.bearer_after(self, tenant: Tenant, id: DamageId) -> Tenant {
  match self {
    :handover(handover) if tenant == handover.leaving and handover.accepts.has(id) =>
      handover.arriving
    :acceptance(acceptance) if tenant == acceptance.from and id == acceptance.of =>
      acceptance.tenant
    else => tenant
  }
}

pub spec fn Change.repairs(self, id: DamageId) -> Bool {
  self is :repair(repair) and repair.of == id
}

// The cash that the tenant pays in the change, less what they receive.
pub spec fn Change.paid_by(self, tenant: Tenant) -> Money {
  match self {
    :buyout(buyout) => only_if(tenant == buyout.buyer, buyout.amount)
      - only_if(tenant == buyout.seller, buyout.amount)
    :rent_change(rents) => total_of(rents.top_ups, tenant) - total_of(rents.repayments, tenant)
    :repair(repair) => only_if(repair.paid_by == tenant, repair.cost else 0)
    :payback(payback) => only_if(tenant == payback.from, payback.amount)
      - only_if(tenant == payback.to, payback.amount)
    else => 0
  }
}

pub spec fn Change.is_paid_repair(self) -> Bool {
  self is :repair(repair) and repair.paid_by is not none
}

// Only these changes can leave a former tenant with something to pay a repair debt from, or with a
// present tenant to pay.
pub spec fn Change.is_move_or_repair(self) -> Bool {
  self is :handover(_) | :move_out(_) | :move_in(_) | :repair(_)
}

// The cash that the change pays toward that repair debt.
pub spec fn Change.pays_back(self, debtor: Tenant, creditor: Tenant) -> Money {
  :payback(payback) = self else return 0
  only_if(payback.from == debtor and payback.to == creditor, payback.amount)
}

// The cash that goes into protection, less what comes out.
pub spec fn Change.paid_in(self) -> Money {
  :rent_change(rents) = self else return 0
  rents.top_ups.sum(paid => paid.amount) - rents.repayments.sum(paid => paid.amount)
}

pub data Handover is Json {
  leaving: Tenant,
  arriving: Tenant,
  accepts: List<DamageId> = [],  // the newcomer expressly takes on the leaver's part of these
}

// A departure that leaves the room empty.
pub data MoveOut is Json { tenant: Tenant }

// An arrival in an empty room.
pub data MoveIn is Json { tenant: Tenant, room: Room }

// The tenant moves to this room, and anyone who lives in it takes the tenant's old one.
pub data RoomSwap is Json { tenant: Tenant, room: Room }

// New rents for some rooms, and any money that goes into or out of protection with them.
pub data RentChange is Json {
  rents: List<Rent> = [],
  top_ups: List<Payment> = [],
  repayments: List<Payment> = [],
}

pub data Payment is Json { tenant: Tenant, amount: Amount }

pub spec fn total_of(payments: [Payment], tenant: Tenant) -> Money {
  payments.sum(paid => only_if(paid.tenant == tenant, paid.amount))
}

// A private payment, which buys this much of the seller's share.
pub data Buyout is Json {
  buyer: Tenant,
  seller: Tenant,
  amount: Amount,
  // lets it buy money that's held back, though the seller stays answerable
  waives_holdback: Bool = false,
}

// The tenant expressly takes on someone's part of some damage, and gets what was held back for it.
pub data Acceptance is Json { tenant: Tenant, from: Tenant, of: DamageId }

// The damage has been put right, so nobody is answerable for it any more. If a tenant paid for
// that, give both the cost and who they are.
pub data Repair is Json {
  of: DamageId,
  cost: Amount? = none,
  paid_by: Tenant? = none,
  // divides the cost among those who live here, in place of those who were answerable
  house_bill: Bool = false,
}

// Cash that's paid toward a repair debt. Either person may have left.
pub data Payback is Json { from: Tenant, to: Tenant, amount: Amount }

// The tenancy is over. A deduction for anything else, such as cleaning, is noted as damage first.
pub data End is Json { deductions: List<Deduction> = [] }
pub data Deduction is Json { of: DamageId, amount: Amount }
