// Steps and terms that the proofs about rings use.
part of rings

// The debt's buyer is whoever lives in its room, and isn't its seller.
spec fn names_buyer(homes: Map<Tenant, Room>, debt: Debt) -> Bool {
  debt.buyer != debt.seller
    and every tenant: Tenant { (debt.buyer == tenant) == (homes.get(tenant) == debt.room) }
}

// Each stake is listed under its own room, and its owner lives in the house.
spec fn are_housemates_stakes(homes: Map<Tenant, Room>, owed: Map<Room, List<Stake>>) -> Bool {
  every room, stakes in owed {
    every stake in stakes { stake.room == room and homes.has(stake.owner) }
  }
}

spec fn lists(owed: Map<Room, List<Stake>>, stake: Stake) -> Bool {
  owed.get(stake.room) is some(stakes) and stakes.has(stake)
}

// Says that nobody who lives in one of these rooms is in a ring.
spec fn are_in_no_ring(deposit: Deposit, homes: Map<Tenant, Room>, rooms: Set<Room>) -> Bool {
  every people: List<Tenant> {
    not is_ring(deposit, homes, people) or every tenant in people { not rooms.has(homes[tenant]) }
  }
}

proof fn offsets_make_no_ring(
  deposit: Deposit,
  was: Deposit,
  homes: Map<Tenant, Room>,
  rooms: Set<Room>,
) {
  require only_offsets(deposit, was, homes), are_in_no_ring(was, homes, rooms)
  claim are_in_no_ring(deposit, homes, rooms)
}

proof fn dead_end_is_in_no_ring(
  deposit: Deposit,
  homes: Map<Tenant, Room>,
  before: Set<Room>,
  after: Set<Room>,
  room: Room,
) {
  require are_in_no_ring(deposit, homes, before)
  require every other: Room { after.has(other) == (other == room or before.has(other)) }
  require every owner: Tenant {
    not is_debt(deposit, homes, Stake { owner, room }) or before.has(homes[owner])
  }

  claim are_in_no_ring(deposit, homes, after)
}
