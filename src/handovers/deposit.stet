// The protected deposit, and whose money each penny of it is.
import ./terms { Amount, DamageId, Money, Room, Tenant }

// The deposit is divided by owner, by the room whose part it is, and by the damage that it's held
// back for. Money that isn't held back is called free.
pub data Stake { owner: Tenant, room: Room, held_for: DamageId? = none }

pub type Deposit {
  pub readonly protected: Amount = 0,
  pub readonly stakes: Map<Stake, Amount> = Map(),
}
  claim @stakes.values().sum() == @protected

pub fn Deposit.empty() -> Deposit { Deposit {} }

pub fn Deposit.balance(self, stake: Stake) -> Amount { @stakes.get(stake) else 0 }

pub fn Deposit.share(self, tenant: Tenant) -> Money {
  @stakes.entry_list().sum(entry => if entry.key.owner == tenant { entry.value } else { 0 })
}

// Lists everyone who has money in the deposit.
pub fn Deposit.shares(self) -> Map<Tenant, Amount> {
  claim result.values().sum() == @protected
  claim every tenant: Tenant { (result.get(tenant) else 0) == @share(tenant) }

  var shares = Map<Tenant, Amount>()
  entries = @stakes.entry_list()
  for at, entry in entries {
    invariant shares.values().sum() == entries[..at].sum(done => done.value)
    invariant every tenant: Tenant {
      (shares.get(tenant) else 0)
        == entries[..at].sum(done => if done.key.owner == tenant { done.value } else { 0 })
    }

    shares.get_or_insert(entry.key.owner, 0) += entry.value
  }

  shares
}

pub fn Deposit.pay_in(edit self, stake: Stake, amount: Amount) {
  claim @protected == old @protected + amount
  claim every tenant: Tenant {
    @share(tenant) == (old self).share(tenant) + if tenant == stake.owner { amount } else { 0 }
  }

  if amount == 0 { return }
  @protected += amount
  @stakes.get_or_insert(stake, 0) += amount
}

// Takes as much of `limit` as the stake has, and returns how much that was.
pub fn Deposit.pay_out(edit self, stake: Stake, limit: Amount) -> Amount {
  claim result == min(limit, (old self).balance(stake))
  claim @protected == old @protected - result
  claim every tenant: Tenant {
    @share(tenant) == (old self).share(tenant) - if tenant == stake.owner { result } else { 0 }
  }

  balance = @balance(stake)
  amount = min(limit, balance)
  if amount == balance { _ = @stakes.swap_remove(stake) } else { @stakes[stake] = balance - amount }
  @protected -= amount
  amount
}

// Moves as much of `limit` as `from` has, and returns how much that was.
pub fn Deposit.move(edit self, from: Stake, to: Stake, limit: Amount) -> Amount {
  amount = @pay_out(from, limit)
  @pay_in(to, amount)
  amount
}
