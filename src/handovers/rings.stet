// Offsets housemates' debts for rooms that go round in a ring.
import ./deposit { Deposit, Stake }
import ./terms { Room, Tenant }

// Offsets each ring by its smallest debt. `owed` has the stakes in each room's part that its
// occupant has yet to buy from housemates. Where rings overlap, those that its order leads to first
// go first.
pub fn offset_rings(edit deposit: Deposit, homes: Map<Tenant, Room>, owed: Map<Room, List<Stake>>) {
  var cleared = Set<Room>()  // No debt for one of these rooms leads to a ring.
  for first, _ in owed {
    // Each debt in the chain is owed to the buyer of the next, and the last to this room's
    // occupant.
    var chain = List<Stake>(), room = first
    loop {
      onward = owed.get(room)?.first_where(stake => {
        deposit.balance(stake) > 0 and not cleared.has(homes[stake.owner])
      })

      if onward is some(stake) {
        chain.push(stake)
        room = homes[stake.owner]
        if chain.find_where(link => link.room == room) is some(at) {
          deposit.offset(chain.split_off(at))
        }
      } else {
        _ = cleared.add(room)
        dead_end = chain.pop() else break
        room = dead_end.room
      }
    }
  }
}
