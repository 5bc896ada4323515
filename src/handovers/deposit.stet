// The protected deposit, and whose money each penny of it is.
import ./refusal { Refusal }
import ./terms { Amount, DamageId, Money, Room, Tenant, only_if }

// The deposit is divided by owner, by the room whose part it is, and by the damage that it's held
// back for. Money that isn't held back is called free.
pub data Stake { owner: Tenant, room: Room, held_for: DamageId? = none }

pub type Deposit {
  pub readonly protected: Amount = 0,
  // Their order decides which of a room's holdbacks a waiver buys first, and that can show in a
  // later report. So adding or removing stakes in another order may change answers.
  pub readonly stakes: Map<Stake, Amount> = Map(),
}
  claim @stakes.values().sum() == @protected
  claim every _, amount in @stakes { amount > 0 }

pub fn Deposit.empty() -> Deposit { Deposit {} }

pub fn Deposit.balance(self, stake: Stake) -> Amount { @stakes.get(stake) else 0 }

// What the claims mean by a tenant's share.
pub spec fn Deposit.owned_by(self, tenant: Tenant) -> Money {
  @stakes.entry_list().sum(entry => if entry.key.owner == tenant { entry.value } else { 0 })
}

pub spec fn Deposit.has_same_shares(self, other: Deposit) -> Bool {
  @protected == other.protected
    and every tenant: Tenant { @owned_by(tenant) == other.owned_by(tenant) }
}

// What the claims mean by a room's part.
pub spec fn Deposit.room_part(self, room: Room) -> Money {
  @stakes.entry_list().sum(entry => only_if(entry.key.room == room, entry.value))
}

pub spec fn Deposit.has_same_room_parts(self, other: Deposit) -> Bool {
  every room: Room { @room_part(room) == other.room_part(room) }
}

// What the claims mean by a holdback.
pub spec fn Deposit.held_for(self, owner: Tenant, damage: DamageId) -> Money {
  @stakes.entry_list().sum(entry => only_if(entry.key.is_holdback(owner, damage), entry.value))
}

pub spec fn Stake.is_holdback(self, owner: Tenant, damage: DamageId) -> Bool {
  @owner == owner and @held_for == damage
}

pub spec fn Deposit.has_same_holdbacks(self, other: Deposit) -> Bool {
  every owner: Tenant {
    every id: DamageId { @held_for(owner, id) == other.held_for(owner, id) }
  }
}

pub spec fn Deposit.holds_back_no_more(self, other: Deposit) -> Bool {
  every owner: Tenant {
    every id: DamageId { @held_for(owner, id) <= other.held_for(owner, id) }
  }
}

pub spec fn Deposit.has_nothing_free(self, owner: Tenant) -> Bool {
  every room: Room { @balance(Stake { owner, room }) == 0 }
}

// Says that if the owner had no free money, they still have none.
pub spec fn Deposit.frees_nothing(self, was: Deposit, owner: Tenant) -> Bool {
  not was.has_nothing_free(owner) or @has_nothing_free(owner)
}

pub fn Deposit.share(self, tenant: Tenant) -> Amount {
  claim result == @owned_by(tenant)

  @shares().get(tenant) else 0
}

// Lists everyone who has money in the deposit.
pub fn Deposit.shares(self) -> Map<Tenant, Amount> {
  claim result.values().sum() == @protected
  claim every tenant: Tenant { (result.get(tenant) else 0) == @owned_by(tenant) }

  var shares = Map<Tenant, Amount>()
  entries = @stakes.entry_list()
  for at, entry in entries {
    invariant shares.values().sum() == entries[..at].sum(done => done.value)
    invariant every tenant: Tenant {
      (shares.get(tenant) else 0)
        == entries[..at].sum(done => if done.key.owner == tenant { done.value } else { 0 })
    }

    shares.get_or_insert(entry.key.owner, 0) += entry.value
  }

  shares
}

// Lists the tenant's stakes, in the order of their rooms' names.
pub fn Deposit.stakes_of(self, owner: Tenant) -> List<Stake> {
  claim every stake in result { stake.owner == owner }
  claim every stake: Stake {
    stake.owner != owner or @balance(stake) == 0 or result.has(stake)
  }

  @stakes.keys().filter(stake => stake.owner == owner).sorted_by(stake => stake.room)
}

pub fn Deposit.pay_in(edit self, stake: Stake, amount: Amount) {
  claim if stake.held_for is none { @has_same_holdbacks(old self) }
  claim if succeeds { @protected == old @protected + amount }
  claim if succeeds {
    every tenant: Tenant {
      @owned_by(tenant) == (old self).owned_by(tenant) + only_if(tenant == stake.owner, amount)
    }
  }

  if @protected.checked_add(amount) is none { fail Refusal.too_much_money }
  @add(stake, amount)
}

fn Deposit.add(edit self, stake: Stake, amount: Amount) {
  claim @protected == old @protected + amount
  claim every tenant: Tenant {
    @owned_by(tenant) == (old self).owned_by(tenant) + only_if(tenant == stake.owner, amount)
  }

  claim every owner: Tenant {
    every id: DamageId {
      @held_for(owner, id)
        == (old self).held_for(owner, id) + only_if(stake.is_holdback(owner, id), amount)
    }
  }

  claim every room: Room {
    @room_part(room) == (old self).room_part(room) + only_if(room == stake.room, amount)
  }

  if amount == 0 { return }
  @protected += amount
  @stakes.get_or_insert(stake, 0) += amount
}

// Takes as much of `limit` as the stake has, and returns how much that was.
pub fn Deposit.pay_out(edit self, stake: Stake, limit: Amount) -> Amount {
  claim result == min(limit, (old self).balance(stake))
  claim @protected == old @protected - result
  claim every tenant: Tenant {
    @owned_by(tenant) == (old self).owned_by(tenant) - only_if(tenant == stake.owner, result)
  }

  claim every owner: Tenant {
    every id: DamageId {
      @held_for(owner, id)
        == (old self).held_for(owner, id) - only_if(stake.is_holdback(owner, id), result)
    }
  }

  claim every room: Room {
    @room_part(room) == (old self).room_part(room) - only_if(room == stake.room, result)
  }

  balance = @balance(stake)
  amount = min(limit, balance)
  if amount == balance { _ = @stakes.swap_remove(stake) } else { @stakes[stake] = balance - amount }
  @protected -= amount
  amount
}

// Moves as much of `limit` as `from` has, and returns how much that was.
pub fn Deposit.move(edit self, from: Stake, to: Stake, limit: Amount) -> Amount {
  claim result == min(limit, (old self).balance(from))
  claim @protected == old @protected
  claim every tenant: Tenant {
    @owned_by(tenant) + only_if(tenant == from.owner, result)
      == (old self).owned_by(tenant) + only_if(tenant == to.owner, result)
  }

  claim every stake: Stake {
    @balance(stake) + only_if(stake == from, result)
      == (old self).balance(stake) + only_if(stake == to, result)
  }

  claim every owner: Tenant {
    every id: DamageId {
      @held_for(owner, id) + only_if(from.is_holdback(owner, id), result)
        == (old self).held_for(owner, id) + only_if(to.is_holdback(owner, id), result)
    }
  }

  claim every room: Room {
    @room_part(room) + only_if(room == from.room, result)
      == (old self).room_part(room) + only_if(room == to.room, result)
  }

  amount = @pay_out(from, limit)
  @add(to, amount)
  amount
}

// Gives the buyer up to `limit` from these stakes of the seller's, in order, and returns how much.
pub fn Deposit.sell(
  edit self,
  seller: Tenant,
  buyer: Tenant,
  stakes: [Stake],
  limit: Amount,
) -> Amount {
  require every stake in stakes { stake.owner == seller }
  claim result <= limit
  claim @protected == old @protected
  claim @holds_back_no_more(old self)
  claim every tenant: Tenant {
    @owned_by(tenant) + only_if(tenant == seller, result)
      == (old self).owned_by(tenant) + only_if(tenant == buyer, result)
  }

  // It stops short only when the stakes run out, and only the buyer has more to sell afterward.
  claim result == limit or seller == buyer or every stake in stakes { @balance(stake) == 0 }
  claim every stake: Stake {
    stake.owner == buyer or @balance(stake) <= (old self).balance(stake)
  }

  claim every owner: Tenant {
    every id: DamageId {
      @held_for(owner, id) == (old self).held_for(owner, id)
        or stakes.any(stake => stake.is_holdback(owner, id))
    }
  }

  var sold: Amount = 0
  for stake in stakes {
    sold += @move(stake, Stake { owner: buyer, room: stake.room }, limit - sold)
  }

  sold
}

pub fn Deposit.held_back(self, owner: Tenant, damage: DamageId) -> Amount {
  claim result == @held_for(owner, damage)

  var held: Amount = 0
  for stake, amount in @stakes {
    if stake.owner == owner and stake.held_for == damage { held += amount }
  }

  held
}

// Holds back money from these stakes of the owner's, in order, until `wanted` is held for the
// damage or none is left. Returns how much is still missing.
pub fn Deposit.hold_back(
  edit self,
  owner: Tenant,
  damage: DamageId,
  wanted: Amount,
  sources: [Stake],
) -> Amount {
  require every stake in sources { stake.owner == owner and stake.held_for != damage }
  claim @has_same_shares(old self)
  claim every tenant: Tenant {
    every id: DamageId {
      @held_for(tenant, id)
        <= max((old self).held_for(tenant, id), only_if(tenant == owner and id == damage, wanted))
    }
  }

  claim every tenant: Tenant { @frees_nothing(old self, tenant) }
  claim @held_for(owner, damage) + result == max((old self).held_for(owner, damage), wanted)
  claim result == 0 or every stake in sources { @balance(stake) == 0 }
  claim every stake: Stake {
    stake.held_for == damage or @balance(stake) <= (old self).balance(stake)
  }

  claim every tenant: Tenant {
    every id: DamageId {
      @held_for(tenant, id) == (old self).held_for(tenant, id)
        or (tenant == owner and (id == damage or sources.any(stake => stake.held_for == id)))
    }
  }

  var missing: Amount = max(wanted - @held_back(owner, damage), 0)
  for at, stake in sources {
    invariant @held_for(owner, damage) + missing == max((old self).held_for(owner, damage), wanted)
    invariant missing == 0 or every done in sources[..at] { @balance(done) == 0 }

    missing -= @move(stake, Stake { ..stake, held_for: damage }, missing)
  }

  missing
}

// Frees all that's held back for the damage.
pub fn Deposit.release(edit self, damage: DamageId) {
  claim @has_same_shares(old self) and @holds_back_no_more(old self)
  claim every owner: Tenant { @held_for(owner, damage) == 0 }
  claim every owner: Tenant {
    every id: DamageId {
      id == damage or @held_for(owner, id) == (old self).held_for(owner, id)
    }
  }

  held = @stakes.entry_list().filter(entry => entry.key.held_for == damage)
  for at, entry in held {
    invariant every rest in held[at..] { @balance(rest.key) == rest.value }
    invariant every owner: Tenant {
      @held_for(owner, damage)
        == held[at..].sum(rest => only_if(rest.key.owner == owner, rest.value))
    }

    _ = @move(entry.key, Stake { ..entry.key, held_for: none }, entry.value)
  }
}

// Gives `to` all that's held back from `from` for the damage, as free money.
pub fn Deposit.pass_on(edit self, from: Tenant, to: Tenant, damage: DamageId) {
  spec amount = (old self).held_for(from, damage)

  claim @protected == old @protected and @holds_back_no_more(old self)
  claim @held_for(from, damage) == 0
  claim every owner: Tenant {
    every id: DamageId {
      (owner == from and id == damage) or @held_for(owner, id) == (old self).held_for(owner, id)
    }
  }

  claim every tenant: Tenant {
    @owned_by(tenant) + only_if(tenant == from, amount)
      == (old self).owned_by(tenant) + only_if(tenant == to, amount)
  }

  claim every tenant: Tenant { tenant == to or @frees_nothing(old self, tenant) }

  held =
    @stakes.entry_list().filter(entry => entry.key.owner == from and entry.key.held_for == damage)
  for at, entry in held {
    invariant every rest in held[at..] { @balance(rest.key) == rest.value }
    invariant @held_for(from, damage) == held[at..].sum(rest => rest.value)
    invariant every tenant: Tenant {
      @owned_by(tenant) + only_if(tenant == from, amount - @held_for(from, damage))
        == (old self).owned_by(tenant) + only_if(tenant == to, amount - @held_for(from, damage))
    }

    _ = @move(entry.key, Stake { owner: to, room: entry.key.room }, entry.value)
  }
}

// Returns up to `limit` of the owner's free money to them, and says how much that was.
pub fn Deposit.repay(edit self, owner: Tenant, limit: Amount) -> Amount {
  claim result <= limit and @protected == old @protected - result
  claim @has_same_holdbacks(old self)
  claim every tenant: Tenant {
    @owned_by(tenant) == (old self).owned_by(tenant) - only_if(tenant == owner, result)
  }

  claim every tenant: Tenant { @frees_nothing(old self, tenant) }

  var repaid: Amount = 0
  for stake in @stakes_of(owner) {
    if stake.held_for is none { repaid += @pay_out(stake, limit - repaid) }
  }

  repaid
}

// Moves each stake to the next one's room, and the last to the first's, as far as the smallest
// goes. If each one's owner lives in that room, this offsets a ring of debts.
pub fn Deposit.offset(edit self, ring: [Stake]) {
  proved require has_distinct_rooms(ring)
  claim @has_same_shares(old self)
    and @has_same_holdbacks(old self)
    and @has_same_room_parts(old self)
  claim @rotates(old self, ring)

  smallest = ring.map(stake => @balance(stake)).min() else return
  for at, stake in ring {
    invariant every rest in ring[at..] { @balance(rest) >= smallest }
    invariant every room: Room {
      @room_part(room) + only_if(room == ring[0].room, smallest)
        == (old self).room_part(room) + only_if(room == (ring.get(at) else ring[0]).room, smallest)
    }

    next = ring.get(at + 1) else ring[0]
    _ = @move(stake, Stake { ..stake, room: next.room }, smallest)
  }
}

pub spec fn has_distinct_rooms(stakes: [Stake]) -> Bool {
  every later in 0..stakes.size {
    every earlier in 0..later { stakes[earlier].room != stakes[later].room }
  }
}

// Says that money has only left the ring's stakes, and only gone to each one's owner in the next
// room.
spec fn Deposit.rotates(self, was: Deposit, ring: [Stake]) -> Bool {
  every stake: Stake {
    @balance(stake) == was.balance(stake)
      or (@balance(stake) < was.balance(stake) and ring.has(stake))
      or any at in 0..ring.size {
        stake.owner == ring[at].owner and stake.room == (ring.get(at + 1) else ring[0]).room
      }
  }
}

// Brings each room's part toward its target, by moving the `movable` stakes in that order.
pub fn Deposit.divide(edit self, targets: Map<Room, Money>, movable: [Stake]) {
  claim @has_same_shares(old self) and @has_same_holdbacks(old self)
  claim every tenant: Tenant { @frees_nothing(old self, tenant) }

  var missing = copy targets  // This is negative for a room that has too much.
  for stake, amount in @stakes { missing[stake.room] -= amount }
  for room, _ in targets {
    for stake in movable {
      limit = min(missing[room], -missing[stake.room])
      if limit <= 0 { continue }
      moved = @move(stake, Stake { ..stake, room }, limit)
      missing[room] -= moved
      missing[stake.room] += moved
    }
  }
}
