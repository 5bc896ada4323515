import ./handovers/deposit { Stake }
import ./handovers/generated { Proposal, Turns }
import ./handovers/play { play }

test "a quote ends with the newcomer's debts, and then each other debt that changes or is to the leaver" (
  turns: Turns,
  proposal: Proposal,
) {
  before = play(turns).0
  (event, handover) = proposal.in_house(before)
  after = before.after(event) catch _ { return }

  // This goes through everyone's money in every room, and not through the lists of debts.
  var prices = List<Text>(), changed = List<Text>(), unchanged = List<Text>()
  for room in after.household.rooms.keys().sorted() {
    buyer = after.household.now.occupant(room)
    owes = if buyer is some(name) { "{name} owes" } else { "The next tenant of {room} will owe" }
    for owner in after.household.everyone.keys().sorted() {
      if owner == buyer { continue }
      was = before.deposit.balance(Stake { owner, room })
      now = after.deposit.balance(Stake { owner, room })
      if buyer == handover.arriving {
        if now > 0 { prices.push("{owes} {owner} {now}") }
      } else if now != was {
        changed.push("{owes} {owner} {now} (was {was})")
      } else if owner == handover.leaving and now > 0 {
        unchanged.push("{owes} {owner} {now}")
      }
    }
  }

  var repairs = List<Text>()
  for debtor in after.household.everyone {
    for creditor in after.household.everyone {
      was = before.ledger.owed(debtor, creditor)
      now = after.ledger.owed(debtor, creditor)
      if now != was {
        repairs.push("{debtor} owes {creditor} {now} for repairs (was {was})")
      }
    }
  }

  if prices.is_empty() { prices.push("{handover.arriving} owes nothing") }
  printed = of_quote(handover, Quote.new(before, event.date, handover, event.damage))
  expect printed.split_text("\n\n").last()
    == (prices + changed + unchanged + repairs).join("\n") + "\n"
}

fn money(word: Str) -> Money { Money.read(word) else panic("that's an amount") }

test "a printed quote accounts for every penny of the leaver's share" (
  turns: Turns,
  proposal: Proposal,
) {
  (house, diary) = play(turns)
  (event, handover) = proposal.in_house(house)
  quote = Quote.new(house, event.date, handover, event.damage) catch _ { return }
  leaver = "{handover.leaving}"
  var accounted: Money = 0
  for line in of_quote(handover, quote).lines() {
    accounted += match line.replace("(was", "").replace(")", "").words().list() {
      ["damage", _, _, off_the_price, ..] => money(off_the_price)
      [debtor, "owes", _, now, "for", "repairs", was] if debtor == leaver => money(was) - money(now)
      [_, "owes", seller, amount, ..] if seller == leaver => money(amount)
      ["The", "next", "tenant", "of", _, "will", "owe", seller, amount, ..] if seller == leaver =>
        money(amount)
      else => 0
    }
  }

  expect accounted == diary.shares[handover.leaving]
}
