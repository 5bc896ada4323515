// Terms that the settlement's proofs use. None of this is run.
part of settlement

spec fn all_gaps(gaps: [MapEntry<Tenant, Gap>]) -> Money {
  gaps.sum(gap => gap.value.values().sum())
}

spec fn gap_of(gaps: [MapEntry<Tenant, Gap>], tenant: Tenant) -> Money {
  gaps.sum(gap => only_if(gap.key == tenant, gap.value.values().sum()))
}

spec fn Settlement.has_nothing_on(self, noted: Map<DamageId, Damage>, date: Date?) -> Bool {
  (every draw in @draws { date_of(noted, draw.damage) != date })
    and every rest in @shortfalls { date_of(noted, rest.damage) != date }
}

spec fn Settlement.adds_only_on(
  self,
  was: Settlement,
  noted: Map<DamageId, Damage>,
  date: Date?,
) -> Bool {
  (every draw in @draws { was.draws.has(draw) or date_of(noted, draw.damage) == date })
    and every rest in @shortfalls {
      was.shortfalls.has(rest) or date_of(noted, rest.damage) == date
    }
}

// Those with a gap on that date have nothing left. Only they fall short then, and only others
// cover.
spec fn Settlement.has_gaps(
  self,
  noted: Map<DamageId, Damage>,
  date: Date?,
  gaps: Map<Tenant, Gap>,
) -> Bool {
  (every debtor, gap in gaps {
    @refund(debtor) == 0 and every id, _ in gap {
      noted.get(id) is some(damage) and damage.happened == date and damage.answerable.has(debtor)
    }
  })
    and (every draw in @draws {
      draw.owner == draw.debtor
        or date_of(noted, draw.damage) != date
        or (gaps.has(draw.debtor) and not gaps.has(draw.owner))
    })
    and every rest in @shortfalls { date_of(noted, rest.damage) != date or gaps.has(rest.debtor) }
}

// All that's new is for this gap, and is paid by those who had money left.
spec fn Settlement.only_covers(self, was: Settlement, debtor: Tenant, gap: Gap) -> Bool {
  (every tenant: Tenant { @refund(tenant) <= was.refund(tenant) })
    and (every draw in @draws {
      was.draws.has(draw)
        or (draw.debtor == debtor and gap.has(draw.damage) and was.refund(draw.owner) > 0)
    })
    and every rest in @shortfalls {
      was.shortfalls.has(rest) or (rest.debtor == debtor and gap.has(rest.damage))
    }
}

spec fn Settlement.nobody_covers_on(self, noted: Map<DamageId, Damage>, date: Date?) -> Bool {
  every draw in @draws {
    draw.owner == draw.debtor or date_of(noted, draw.damage) != date
  }
}
