// Works out the terms of a handover, without recording it.
import time { Date }
import ./events { DamageNote, Event, Handover }
import ./tenancy { Debt, Tenancy }
import ./terms { Amount, DamageId }

pub data Quote {
  share: Amount,     // what the leaver has in the deposit
  owed: List<Debt>,  // what the newcomer owes the leaver, and anyone else with money in that room
  liabilities: List<Liability>,
}

// Damage that the leaver is answerable for.
pub data Liability {
  damage: DamageId,
  estimate: Amount,   // the leaver's part
  covered: Amount,    // how much of the leaver's share is set against it, and so is off the price
  is_accepted: Bool,  // if so it passes to the newcomer with that money, and if not it's held back
}

// Fails with the Refusal that recording the handover would.
pub fn Quote.new(
  tenancy: Tenancy,
  date: Date,
  handover: Handover,
  noted: List<DamageNote> = [],
) -> Quote {
  agreed = tenancy.after(Event { date, change: :handover(handover), damage: noted })
  nothing_accepted = Handover { ..handover, accepts: [] }
  held = tenancy.after(Event { date, change: :handover(nothing_accepted), damage: noted })

  var liabilities = List<Liability>()
  for id, damage in held.damage {
    if not damage.is_open_against(handover.leaving) { continue }
    liabilities.push(Liability {
      damage: id,
      estimate: damage.estimate_for(handover.leaving),
      covered: held.deposit.held_back(handover.leaving, id),
      is_accepted: handover.accepts.has(id),
    })
  }

  Quote {
    share: held.deposit.share(handover.leaving),
    owed: agreed.debts().filter(debt => debt.buyer == handover.arriving),
    liabilities,
  }
}
