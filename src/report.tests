import ./handovers/deposit { Stake }
import ./handovers/generated { Note, Person, Turn, Turns, event_for, play }
import ./handovers/helpers { day }

test "a quote ends with the newcomer's debts, and then each other debt that changes" (
  turns: Turns,
  leaver: u8,
  newcomer: Person,
  accepted: u8,
  notes: (Note?, Note?),
) {
  before = play(turns).0
  turn = Turn { step: :hand_over(leaver, newcomer, accepted), is_same_day: false, notes }
  today = before.latest.day_number() - day(0).day_number() + 1
  event = event_for(turn, before, today) else panic("someone always lives here")
  :handover(handover) = event.change else panic("that's the step")
  after = before.after(event) catch _ { return }

  // This goes through everyone's money in every room, and not through the lists of debts.
  var prices = List<Text>(), others = List<Text>()
  for room in after.household.rooms.keys().sorted() {
    buyer = after.household.now.occupant(room)
    owes = if buyer is some(name) { "{name} owes" } else { "The next tenant of {room} will owe" }
    for owner in after.household.everyone.keys().sorted() {
      if owner == buyer { continue }
      was = before.deposit.balance(Stake { owner, room })
      now = after.deposit.balance(Stake { owner, room })
      if buyer == handover.arriving {
        if now > 0 { prices.push("{owes} {owner} {now}") }
      } else if now != was {
        others.push("{owes} {owner} {now} (was {was})")
      }
    }
  }

  for debtor in after.household.everyone {
    for creditor in after.household.everyone {
      was = before.ledger.owed(debtor, creditor)
      now = after.ledger.owed(debtor, creditor)
      if now != was {
        others.push("{debtor} owes {creditor} {now} for repairs (was {was})")
      }
    }
  }

  if prices.is_empty() { prices.push("{handover.arriving} owes nothing") }
  printed = of_quote(handover, Quote.new(before, event.date, handover, event.damage))
  expect printed.split_text("\n\n").last() == (prices + others).join("\n") + "\n"
}
