// Works out the terms of a handover, without recording it.
import time { Date }
import ./deposit { Stake }
import ./events { DamageNote, Event, Handover, no_change }
import ./repairs { RepairDebt }
import ./tenancy { Debt, Tenancy, part_is_as_noted }
import ./terms { Amount, DamageId, Room, Tenant }

pub data Quote {
  share: Amount,  // what the leaver has in the deposit before the handover
  owed: List<Debt>,  // what the newcomer owes the leaver, and anyone else with money in that room
  elsewhere: List<ChangedDebt> = [],  // in other rooms' parts, by room and then by seller
  unchanged: List<Debt> = [],  // the rest that the leaver is owed in those rooms, by room
  repair_debts: List<ChangedRepairDebt> = [],  // in the order of Tenancy.repair_debts
  liabilities: List<Liability>,
}

// A debt as the handover leaves it, which is for 0 if the handover clears it.
pub data ChangedDebt { debt: Debt, was: Amount }
pub data ChangedRepairDebt { debt: RepairDebt, was: Amount }

// Damage that the leaver is answerable for.
pub data Liability {
  damage: DamageId,
  estimate: Amount,   // the leaver's part
  covered: Amount,    // how much of the leaver's share is set against it, and so is off the price
  is_accepted: Bool,  // if so it passes to the newcomer with that money, and if not it's held back
}

// Fails with the Refusal that recording the handover would.
pub fn Quote.new(
  tenancy: Tenancy,
  date: Date,
  handover: Handover,
  noted: List<DamageNote> = [],
) -> Quote {
  spec event = Event { date, change: :handover(handover), damage: noted }

  claim if succeeds { result.share == tenancy.deposit.owned_by(handover.leaving) }

  // The prices are the newcomer's debts once the handover is recorded.
  claim if succeeds {
    tenancy.after(event) returns recorded and every debt: Debt {
      result.owed.has(debt) == (debt.buyer == handover.arriving and recorded.debts().has(debt))
    }
  }

  claim if succeeds {
    tenancy.after(event) returns recorded
      and tenancy.household.now.residents.get(handover.leaving) is some(room)
      and lists_changes(result.elsewhere, tenancy, recorded, room)
  }

  // Each debt to the leaver that stays as it was in another room is listed, and no other is.
  claim if succeeds {
    tenancy.after(event) returns recorded and every debt: Debt {
      result.unchanged.has(debt)
        == (debt.seller == handover.leaving
          and debt.buyer != handover.arriving
          and debt.amount == tenancy.deposit.balance(debt.stake())
          and recorded.debts().has(debt))
    }
  }

  // Each repair debt that changes is listed with its real amounts, and no other is.
  claim if succeeds {
    tenancy.after(event) returns recorded
      and lists_repair_changes(result.repair_debts, tenancy, recorded)
  }

  // No more comes off the price than the leaver's real part of an estimate.
  claim if succeeds {
    every liability in result.liabilities {
      liability.estimate == tenancy.part_once_noted(event, handover.leaving, liability.damage)
        and liability.covered <= liability.estimate
        and liability.is_accepted == handover.accepts.has(liability.damage)
    }
  }

  // No damage that the leaver has a part of is left out.
  claim if succeeds {
    every id: DamageId {
      tenancy.part_once_noted(event, handover.leaving, id) == 0
        or result.liabilities.any(liability => liability.damage == id)
    }
  }

  agreed = tenancy.after(Event { date, change: :handover(handover), damage: noted })
  nothing_accepted = Handover { ..handover, accepts: [] }
  held = tenancy.after(Event { date, change: :handover(nothing_accepted), damage: noted })

  prove held.blames_fairly(tenancy, Event { ..event, change: no_change })
  prove every id: DamageId {
    held.open_part(handover.leaving, id) == tenancy.part_once_noted(event, handover.leaving, id)
  } by {
    part_is_as_noted(tenancy, held, event, handover.leaving, id)
  }

  var liabilities = List<Liability>()
  for id, damage in held.damage {
    invariant every done: DamageId {
      _rest.has(done)
        or held.open_part(handover.leaving, done) == 0
        or liabilities.any(liability => liability.damage == done)
    }

    if not damage.is_open_against(handover.leaving) { continue }
    liabilities.push(Liability {
      damage: id,
      estimate: damage.estimate_for(handover.leaving),
      covered: held.deposit.held_back(handover.leaving, id),
      is_accepted: handover.accepts.has(id),
    })
  }

  debts = agreed.debts()
  Quote {
    share: tenancy.deposit.share(handover.leaving),
    owed: debts.filter(debt => debt.buyer == handover.arriving),
    elsewhere: changed_debts(tenancy, agreed, tenancy.household.room_of(handover.leaving)),
    unchanged: debts
      .filter(debt => debt.seller == handover.leaving and debt.buyer != handover.arriving)
      .filter(debt => debt.amount == tenancy.deposit.balance(debt.stake())),
    repair_debts: changed_repair_debts(tenancy, agreed),
    liabilities,
  }
}

// Says that the list has each debt outside that room whose amount differs, with its real amounts,
// and has no others.
spec fn lists_changes(
  changes: [ChangedDebt],
  before: Tenancy,
  after: Tenancy,
  handed_over: Room,
) -> Bool {
  (every change in changes {
    change.debt.room != handed_over
      and after.is_owed(change.debt)
      and change.was == before.deposit.balance(change.debt.stake())
      and change.was != change.debt.amount
  })
    and every stake: Stake {
      stake.room == handed_over
        or not after.is_for_sale(stake)
        or after.deposit.balance(stake) == before.deposit.balance(stake)
        or changes.any(change => change.debt.stake() == stake)
    }
}

fn changed_debts(before: Tenancy, after: Tenancy, handed_over: Room) -> List<ChangedDebt> {
  proved require before.settlement is none and after.settlement is none
  proved require every tenant: Tenant {
    every room: Room {
      room == handed_over
        or (before.household.now.residents.get(tenant) == room)
          == (after.household.now.residents.get(tenant) == room)
    }
  }

  claim lists_changes(result, before, after, handed_over)

  cleared = before.debts()
    .filter(debt => after.deposit.balance(debt.stake()) == 0)
    .map(debt => Debt { ..debt, amount: 0 })

  prove every debt in cleared { debt.room == handed_over or after.is_owed(debt) }
  debts = after.debts() + cleared
  prove every stake: Stake {
    stake.room == handed_over
      or not after.is_for_sale(stake)
      or after.deposit.balance(stake) == before.deposit.balance(stake)
      or debts.any(debt => debt.stake() == stake)
  }

  changes = debts
    .map(debt => ChangedDebt { debt, was: before.deposit.balance(debt.stake()) })
    .filter(change => change.debt.room != handed_over and change.was != change.debt.amount)
  prove lists_changes(changes, before, after, handed_over)
  changes.sorted_by(change => (change.debt.room, change.debt.seller))
}

spec fn lists_repair_changes(
  changes: [ChangedRepairDebt],
  before: Tenancy,
  after: Tenancy,
) -> Bool {
  every change: ChangedRepairDebt {
    RepairDebt { debtor, creditor, amount } = change.debt
    changes.has(change)
      == (change.was == before.ledger.owed(debtor, creditor)
        and amount == after.ledger.owed(debtor, creditor)
        and amount != change.was)
  }
}

fn changed_repair_debts(before: Tenancy, after: Tenancy) -> List<ChangedRepairDebt> {
  // A handover can lower a repair debt, but can't make one.
  proved require after.repair_debts_follow(before, no_change)
  claim lists_repair_changes(result, before, after)

  debts = before.repair_debts()
  prove every change: ChangedRepairDebt {
    change.was == 0
      or change.was != before.ledger.owed(change.debt.debtor, change.debt.creditor)
      or debts.has(RepairDebt { ..change.debt, amount: change.was })
  }

  debts
    .map(debt => ChangedRepairDebt {
      debt: RepairDebt { ..debt, amount: after.ledger.owed(debt.debtor, debt.creditor) },
      was: debt.amount,
    })
    .filter(change => change.was != change.debt.amount)
}
