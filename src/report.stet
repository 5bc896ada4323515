// Writes the library's answers for people to read.
import printf
import unicode { Align }
import ./handovers/damage { Part }
import ./handovers/events { Event, Handover }
import ./handovers/quote { Quote }
import ./handovers/repairs { RepairDebt }
import ./handovers/settlement { Settlement }
import ./handovers/tenancy { Debt, Tenancy }
import ./handovers/terms { Money, Tenant }

pub fn of_tenancy(tenancy: Tenancy) -> Text {
  if tenancy.settlement is some(settlement) { return of_settlement(tenancy, settlement) }
  paragraphs([
    lines(["Protected deposit: {tenancy.deposit.protected}"]),
    shares_table(tenancy),
    damage_table(tenancy),
    repairs_table(tenancy),
    lines(tenancy.debts().map(debt => describe(debt)) + repair_debt_lines(tenancy)),
  ])
}

pub fn of_quote(handover: Handover, quote: Quote) -> Text {
  Handover { leaving, arriving, .. } = handover
  liabilities = quote.liabilities.map(liability => {
    outcome = if liability.is_accepted {
      "passes to {arriving}"
    } else {
      "held back from {leaving}"
    }

    ["{liability.damage}", "{liability.estimate}", "{liability.covered}", outcome]
  })

  owed: List<Text> = if quote.owed.is_empty() {
    ["{arriving} owes nothing"]
  } else {
    quote.owed.map(debt => describe(debt))
  }

  elsewhere = quote.elsewhere.map(change => "{describe(change.debt)} (was {change.was})")
  unchanged = quote.unchanged.map(debt => describe(debt))
  repairs =
    quote.repair_debts.map(change => "{describe_repair_debt(change.debt)} (was {change.was})")
  paragraphs([
    lines(["{leaving}'s share: {quote.share}"]),
    grid(
      ["Damage", "{leaving}'s part", "Off the price", "Outcome"],
      [:left, :right, :right],
      liabilities,
    ),
    lines(owed + elsewhere + unchanged + repairs),
  ])
}

// Ends a report or a quote with a word about any events that it takes no account of.
pub fn with_left_out(answer: Text, left_out: [Event]) -> Text {
  first = left_out.first() else return answer
  paragraphs([answer, lines(["Later events left out: {left_out.size}, starting {first.date}"])])
}

fn shares_table(tenancy: Tenancy) -> Text {
  var held = Map<Tenant, Money>()
  for stake, amount in tenancy.deposit.stakes {
    if stake.held_for is not none { held.get_or_insert(stake.owner, 0) += amount }
  }

  shares = tenancy.deposit.shares()
  rows = tenancy.household.everyone.map(tenant => {
    room = tenancy.household.now.residents.get(tenant) else "(left)"
    ["{tenant}", "{room}", "{shares.get(tenant) else 0}", "{held.get(tenant) else 0}"]
  })

  grid(["Tenant", "Room", "Share", "Held back"], [:left, :left, :right, :right], rows)
}

fn damage_table(tenancy: Tenancy) -> Text {
  rows = tenancy.damage.values().filter(damage => not damage.is_repaired).map(damage => {
    parts = describe_parts(damage.parts_by_tenant(damage.estimate))
    ["{damage.id}", "{damage.happened}", "{damage.estimate}", parts]
  })

  grid(["Damage", "Dated", "Estimate", "Answerable"], [:left, :left, :right], rows)
}

fn repairs_table(tenancy: Tenancy) -> Text {
  rows = tenancy.paid_repairs.map(repair => {
    ["{repair.damage}", "{repair.paid_by}", "{repair.cost}", describe_parts(repair.borne_by)]
  })

  grid(["Repair", "Paid by", "Cost", "Borne by"], [:left, :left, :right], rows)
}

fn describe_parts(parts: [Part]) -> Text {
  parts.map(part => "{part.tenant} {part.amount}").join(", ")
}

fn repair_debt_lines(tenancy: Tenancy) -> List<Text> {
  tenancy.repair_debts().map(debt => describe_repair_debt(debt))
}

fn describe_repair_debt(debt: RepairDebt) -> Text {
  "{debt.debtor} owes {debt.creditor} {debt.amount} for repairs"
}

fn describe(debt: Debt) -> Text {
  match debt.buyer {
    some(buyer) => "{buyer} owes {debt.seller} {debt.amount}"
    none => "The next tenant of {debt.room} will owe {debt.seller} {debt.amount}"
  }
}

fn of_settlement(tenancy: Tenancy, settlement: Settlement) -> Text {
  refunds = tenancy.household.everyone.map(tenant => {
    share = settlement.shares.get(tenant) else 0
    refund = settlement.refund(tenant)
    ["{tenant}", "{share}", "{share - refund}", "{refund}"]
  })

  charges =
    settlement.charges().map(((damage, tenant), amount) => ["{damage}", "{tenant}", "{amount}"])
  owed =
    settlement.reimbursements().map(((debtor, owner), amount) => "{debtor} owes {owner} {amount}")
  unpaid = settlement.shortfalls.map(shortfall => {
    "{shortfall.debtor} owes the landlord {shortfall.amount} for {shortfall.damage}"
  })

  paragraphs([
    lines([
      "Protected deposit: {tenancy.deposit.protected}",
      "Kept by the landlord: {settlement.draws.sum(draw => draw.amount)}",
    ]),
    grid(["Tenant", "Share", "Kept", "Refund"], [:left, :right, :right, :right], refunds),
    grid(["Deduction", "Charged to", "Amount"], [:left, :left, :right], charges),
    repairs_table(tenancy),
    lines(owed + unpaid + repair_debt_lines(tenancy)),
  ])
}

// A table with no rows is left out, along with its headings.
fn grid<n>(headings: [Text; n], alignments: [Align], rows: [[Text; n]]) -> Text {
  if rows.is_empty() { return "" }
  var cells: List<List<Text>> = [copy headings[..]]
  for row in rows { cells.push(copy row[..]) }
  unicode.format_table(cells, alignments)
}

// Names come from the input, so they may hold line breaks or a terminal's escapes.
fn lines(texts: [Text]) -> Text {
  texts.map(text => printf.replace_control_chars(text) + "\n").join("")
}

fn paragraphs(texts: [Text]) -> Text { texts.filter(text => not text.is_empty()).join("\n") }
