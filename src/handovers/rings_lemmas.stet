// Steps that the proof about rings uses.
part of rings

// Says that nobody who lives in one of these rooms is in a ring.
spec fn are_in_no_ring(deposit: Deposit, homes: Map<Tenant, Room>, rooms: Set<Room>) -> Bool {
  every people: List<Tenant> {
    not is_ring(deposit, homes, people) or every tenant in people { not rooms.has(homes[tenant]) }
  }
}

proof fn offsets_make_no_ring(
  deposit: Deposit,
  was: Deposit,
  homes: Map<Tenant, Room>,
  rooms: Set<Room>,
) {
  require only_offsets(deposit, was, homes), are_in_no_ring(was, homes, rooms)
  claim are_in_no_ring(deposit, homes, rooms)
}

proof fn dead_end_is_in_no_ring(
  deposit: Deposit,
  homes: Map<Tenant, Room>,
  before: Set<Room>,
  after: Set<Room>,
  room: Room,
) {
  require are_in_no_ring(deposit, homes, before)
  require every other: Room { after.has(other) == (other == room or before.has(other)) }
  require every owner: Tenant {
    not is_debt(deposit, homes, Stake { owner, room }) or before.has(homes[owner])
  }

  claim are_in_no_ring(deposit, homes, after)
}
