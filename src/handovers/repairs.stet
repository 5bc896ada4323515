// The repairs that tenants have paid for, and what people owe each other for them.
import ./damage { Part }
import ./refusal { Refusal }
import ./terms { Amount, DamageId, Money, Tenant, only_if }

// `borne_by` has one part for each person who was answerable, or who shares a house bill.
pub data PaidRepair { damage: DamageId, paid_by: Tenant, cost: Amount, borne_by: List<Part> }

// This is between two people, so it doesn't go with a room.
pub data RepairDebt { debtor: Tenant, creditor: Tenant, amount: Amount }

// Two people have one balance, which is kept by debtor and then creditor until it's cleared.
pub type RepairLedger { pub readonly debts: Map<(Tenant, Tenant), Amount> = Map() }
  claim every debtor: Tenant {
    every creditor: Tenant { @owed(debtor, creditor) == 0 or @owed(creditor, debtor) == 0 }
  }
  claim every _, amount in @debts { amount > 0 }

pub fn RepairLedger.empty() -> RepairLedger { RepairLedger {} }

pub fn RepairLedger.owed(self, debtor: Tenant, creditor: Tenant) -> Amount {
  @debts.get((debtor, creditor)) else 0
}

// What the tenant is owed, less what they owe.
pub spec fn RepairLedger.balance(self, tenant: Tenant) -> Money {
  @debts.entry_list().sum(
    entry => only_if(entry.key.1 == tenant, entry.value)
      - only_if(entry.key.0 == tenant, entry.value)
  )
}

// Says that the debtor is that much further in debt to the creditor, and that nothing else changed.
spec fn RepairLedger.shifts(
  self,
  was: RepairLedger,
  debtor: Tenant,
  creditor: Tenant,
  amount: Money,
) -> Bool {
  (every tenant: Tenant {
    @balance(tenant) + only_if(tenant == debtor, amount)
      == was.balance(tenant) + only_if(tenant == creditor, amount)
  })
    and every from: Tenant {
      every to: Tenant {
        @owed(from, to)
          == if (from, to) == (debtor, creditor) {
            max(was.owed(from, to) - was.owed(to, from) + amount, 0)
          } else if (to, from) == (debtor, creditor) {
            max(was.owed(from, to) - was.owed(to, from) - amount, 0)
          } else {
            was.owed(from, to)
          }
      }
    }
}

// Adds to a debt, once anything that's owed the other way has been offset.
pub fn RepairLedger.charge(edit self, debtor: Tenant, creditor: Tenant, amount: Amount) {
  proved require debtor != creditor
  claim if succeeds { @shifts(old self, debtor, creditor, amount) }

  offset = min(amount, @owed(creditor, debtor))
  total = @owed(debtor, creditor).checked_add(amount - offset) else fail Refusal.too_much_money
  @reduce(creditor, debtor, offset)
  if total > 0 { @debts[(debtor, creditor)] = total }
}

pub fn RepairLedger.reduce(edit self, debtor: Tenant, creditor: Tenant, amount: Amount) {
  require amount <= @owed(debtor, creditor)
  claim @shifts(old self, debtor, creditor, -amount)

  left = @owed(debtor, creditor) - amount
  if left == 0 {
    _ = @debts.swap_remove((debtor, creditor))
  } else {
    @debts[(debtor, creditor)] = left
  }
}
