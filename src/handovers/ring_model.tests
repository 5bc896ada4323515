// A slow, plain model of offsetting debts for rooms. It works on a list of debts alone, and calls
// none of the library's functions.
import ./tenancy { Debt }

// Returns what's left once each pair is offset, and then each longer ring. The debts are in the
// report's order.
pub fn after_offsets(before: [Debt]) -> List<Debt> {
  var debts = copy before
  for debt in before {
    people = (debt.buyer else continue, debt.seller)
    pair = debts.filter(other => {
      (other.buyer == people.0 and other.seller == people.1)
        or (other.buyer == people.1 and other.seller == people.0)
    })

    if pair.size == 2 { offset_ring(edit debts, pair) }
  }

  while first_ring(debts) is some(ring) { offset_ring(edit debts, ring) }
  debts
}

// Lowers each debt in the ring by the smallest of them.
fn offset_ring(edit debts: List<Debt>, ring: [Debt]) {
  smallest = ring.map(debt => debt.amount).min() else panic("a ring has debts")
  for edit debt in debts {
    if ring.has(debt) { debt.amount -= smallest }
  }

  debts.retain(debt => debt.amount > 0)
}

// Starts from the first debt that leads to a ring, and goes on by each person's first such debt.
fn first_ring(debts: [Debt]) -> List<Debt>? {
  leads = leading_to_rings(debts).filter(debt => debt.buyer is not none)
  var next = try leads.first(), followed = List<Debt>()
  while not followed.has(next) {
    followed.push(next)
    next = leads.first_where(debt => debt.buyer == next.seller) else panic("it leads to a ring")
  }

  followed.split_off(followed.find(next) else panic("it came up twice"))
}

// Returns the debts that are in a ring or lead to one, by dropping those whose seller owes nothing.
pub fn leading_to_rings(debts: [Debt]) -> List<Debt> {
  onward = debts.filter(debt => debts.any(next => next.buyer == debt.seller))
  if onward.size == debts.size { onward } else { leading_to_rings(onward) }
}
