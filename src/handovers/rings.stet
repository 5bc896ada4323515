// Offsets housemates' debts for rooms that go round in a ring, of two people or of more.
part rings_lemmas

import ./deposit { Deposit, Stake, has_distinct_rooms }
import ./tenancy { Debt }
import ./terms { Room, Tenant }

// The money is for sale in the part of a room that someone lives in, and its owner lives in
// another.
pub spec fn is_debt(deposit: Deposit, homes: Map<Tenant, Room>, stake: Stake) -> Bool {
  stake.held_for is none
    and deposit.balance(stake) > 0
    and homes.has(stake.owner)
    and homes.get(stake.owner) != stake.room
    and any buyer: Tenant { homes.get(buyer) == stake.room }
}

// There's someone in the list, and each of them owes another of them for a room, as the people in a
// ring of any length do.
pub spec fn is_ring(deposit: Deposit, homes: Map<Tenant, Room>, people: [Tenant]) -> Bool {
  not people.is_empty() and every debtor in people {
    homes.get(debtor) is some(room)
      and any owner in people { is_debt(deposit, homes, Stake { owner, room }) }
  }
}

// Says that no debt is new or larger, and that only the housemates' money has changed rooms.
pub spec fn only_offsets(deposit: Deposit, was: Deposit, homes: Map<Tenant, Room>) -> Bool {
  deposit.has_same_shares(was)
    and deposit.has_same_holdbacks(was)
    and deposit.has_same_room_parts(was)
    and every stake: Stake {
      deposit.balance(stake) == was.balance(stake)
        or homes.get(stake.owner) == stake.room
        or (homes.has(stake.owner) and deposit.balance(stake) < was.balance(stake))
    }
}

// Where two housemates owe each other, leaves only the difference. Then does the same for longer
// rings. The order of the debts decides between rings that overlap.
pub fn offset_debts(edit deposit: Deposit, homes: Map<Tenant, Room>, debts: [Debt]) {
  proved require every debt in debts { names_buyer(homes, debt) }
  proved require every stake: Stake {
    not is_debt(deposit, homes, stake) or debts.any(debt => debt.stake() == stake)
  }

  claim only_offsets(deposit, old deposit, homes)
  claim every people: List<Tenant> { not is_ring(deposit, homes, people) }

  offset_pairs(edit deposit, homes, debts)
  offset_rings(edit deposit, homes, owed_to_housemates(homes, debts))
}

fn offset_pairs(edit deposit: Deposit, homes: Map<Tenant, Room>, debts: [Debt]) {
  proved require every debt in debts { names_buyer(homes, debt) }
  claim only_offsets(deposit, old deposit, homes)

  for debt in debts {
    invariant only_offsets(deposit, old deposit, homes)

    buyer = debt.buyer else continue
    sellers_room = homes.get(debt.seller) else continue
    deposit.offset([debt.stake(), Stake { owner: buyer, room: sellers_room }])
  }
}

// Lists the stakes in each room's part that its occupant has yet to buy from housemates.
fn owed_to_housemates(homes: Map<Tenant, Room>, debts: [Debt]) -> Map<Room, List<Stake>> {
  claim are_housemates_stakes(homes, result)
  claim every debt in debts {
    debt.buyer is none or not homes.has(debt.seller) or lists(result, debt.stake())
  }

  var owed = Map<Room, List<Stake>>()
  for at, debt in debts {
    invariant every done in debts[..at] {
      done.buyer is none or not homes.has(done.seller) or lists(owed, done.stake())
    }

    if debt.buyer is not none and homes.has(debt.seller) {
      owed.get_or_insert(debt.room, []).push(debt.stake())
    }
  }

  owed
}

// Follows the debts from room to room, and offsets each ring that closes by its smallest debt.
fn offset_rings(edit deposit: Deposit, homes: Map<Tenant, Room>, owed: Map<Room, List<Stake>>) {
  proved require are_housemates_stakes(homes, owed)
  proved require every stake: Stake { not is_debt(deposit, homes, stake) or lists(owed, stake) }
  claim only_offsets(deposit, old deposit, homes)
  claim every people: List<Tenant> { not is_ring(deposit, homes, people) }

  var cleared = Set<Room>()  // No debt for one of these rooms leads to a ring.
  for first, _ in owed {
    invariant only_offsets(deposit, old deposit, homes)
    invariant are_in_no_ring(deposit, homes, cleared)
    invariant every done, _ in owed { _rest.has(done) or cleared.has(done) }

    var chain = List<Stake>(), room = first
    spec was_cleared = cleared
    loop {
      // This is what the search establishes, a room at a time.
      invariant are_in_no_ring(deposit, homes, cleared)
      invariant only_offsets(deposit, old deposit, homes)
      invariant every done in was_cleared { cleared.has(done) }
      invariant (chain.first()?.room else room) == first
      invariant has_distinct_rooms(chain) and every link in chain { link.room != room }

      // Each debt in the chain is owed to the buyer of the next, and the last to the room's.
      invariant every at in 0..chain.size {
        homes.get(chain[at].owner) == (chain.get(at + 1)?.room else room)
      }

      onward = owed.get(room)?.first_where(stake => {
        deposit.balance(stake) > 0 and not cleared.has(homes[stake.owner])
      })

      if onward is some(stake) {
        chain.push(stake)
        room = homes[stake.owner]
        if chain.find_where(link => link.room == room) is some(at) {
          spec before = deposit
          deposit.offset(chain.split_off(at))
          proof offsets_make_no_ring(deposit, before, homes, cleared)
        }
      } else {
        // No debt from here leads to a ring, so step back.
        prove every owner: Tenant {
          not is_debt(deposit, homes, Stake { owner, room })
            or (owed.get(room) else []).has(Stake { owner, room })
        }

        spec before = cleared
        _ = cleared.add(room)
        proof dead_end_is_in_no_ring(deposit, homes, before, cleared, room)
        dead_end = chain.pop() else break
        room = dead_end.room
      }
    }
  }

  prove every stake: Stake {
    not is_debt(deposit, homes, stake) or cleared.has(stake.room)
  }
}
