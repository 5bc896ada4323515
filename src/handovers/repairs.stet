// The repairs that tenants have paid for, and what people owe each other for them.
import ./damage { Part }
import ./refusal { Refusal }
import ./terms { Amount, DamageId, Tenant }

// `borne_by` has one part for each person who was answerable.
pub data PaidRepair { damage: DamageId, paid_by: Tenant, cost: Amount, borne_by: List<Part> }

// This is between two people, so it doesn't go with a room.
pub data RepairDebt { debtor: Tenant, creditor: Tenant, amount: Amount }

// Two people have one balance, which is kept by debtor and then creditor until it's cleared.
pub type RepairLedger { pub readonly debts: Map<(Tenant, Tenant), Amount> = Map() }

pub fn RepairLedger.empty() -> RepairLedger { RepairLedger {} }

pub fn RepairLedger.owed(self, debtor: Tenant, creditor: Tenant) -> Amount {
  @debts.get((debtor, creditor)) else 0
}

// Adds to a debt, once anything that's owed the other way has been offset.
pub fn RepairLedger.charge(edit self, debtor: Tenant, creditor: Tenant, amount: Amount) {
  offset = min(amount, @owed(creditor, debtor))
  total = @owed(debtor, creditor).checked_add(amount - offset) else fail Refusal.too_much_money
  @reduce(creditor, debtor, offset)
  if total > 0 { @debts[(debtor, creditor)] = total }
}

pub fn RepairLedger.reduce(edit self, debtor: Tenant, creditor: Tenant, amount: Amount) {
  require amount <= @owed(debtor, creditor)

  left = @owed(debtor, creditor) - amount
  if left == 0 {
    _ = @debts.swap_remove((debtor, creditor))
  } else {
    @debts[(debtor, creditor)] = left
  }
}
