// Writes the histories that the command's tests read. There's a function for each type of event,
// whose parameters are its fields. They spell out the JSON, so that a test fails if the library
// renames a field.
import json
import ../handovers/terms { Money }

// A room as the tenancy starts. Its tenant, if it has one, contributes as much as its rent.
pub data FirstRoom { room: Text, rent: Money, tenant: Text? = none }

pub const usual_house: List<FirstRoom> = [
  FirstRoom { room: "attic", rent: 600, tenant: "Ann" },
  FirstRoom { room: "box", rent: 400, tenant: "Bob" },
  FirstRoom { room: "garden", rent: 500, tenant: "Cat" },
]

pub const house_with_dearer_box: List<FirstRoom> = [
  FirstRoom { room: "attic", rent: 600, tenant: "Ann" },
  FirstRoom { room: "box", rent: 500, tenant: "Bob" },
  FirstRoom { room: "garden", rent: 400, tenant: "Cat" },
]

// The tenancy starts on 2025-09-01.
pub fn history_of(house: [FirstRoom], events: [Text]) -> Text {
  rooms = house.map(first => object([text("room", first.room), money("rent", first.rent)]))
  contributions = house.filter(first => first.tenant is not none).map(first => object([
    text("tenant", first.tenant),
    text("room", first.room),
    money("amount", first.rent),
  ]))

  start =
    object([text("date", "2025-09-01"), list("rooms", rooms), list("contributions", contributions)])
  json.object().raw("start", start).raw_list("events", events).finish()
}

// One item for an event's `damage`.
pub fn note(
  id: Str,
  estimate: Money,
  room: Str? = none,
  caused_by: [Str] = [],
  happened: Str? = none,
) -> Text {
  object([
    text("id", id),
    money("estimate", estimate),
    text("room", room),
    texts("caused_by", caused_by),
    text("happened", happened),
  ])
}

pub fn inspection(date: Str, damage: [Text] = []) -> Text { event(date, "inspection", damage, []) }

pub fn handover(
  date: Str,
  leaving: Str,
  arriving: Str,
  accepts: [Str] = [],
  damage: [Text] = [],
) -> Text {
  fields = [text("leaving", leaving), text("arriving", arriving), texts("accepts", accepts)]
  event(date, "handover", damage, fields)
}

pub fn move_out(date: Str, tenant: Str, damage: [Text] = []) -> Text {
  event(date, "move_out", damage, [text("tenant", tenant)])
}

pub fn move_in(date: Str, tenant: Str, room: Str) -> Text {
  event(date, "move_in", [], [text("tenant", tenant), text("room", room)])
}

pub fn room_swap(date: Str, tenant: Str, room: Str, damage: [Text] = []) -> Text {
  event(date, "room_swap", damage, [text("tenant", tenant), text("room", room)])
}

pub fn rent_change(
  date: Str,
  rents: [(Str, Money)] = [],
  top_ups: [(Str, Money)] = [],
  repayments: [(Str, Money)] = [],
) -> Text {
  event(
    date,
    "rent_change",
    [],
    [
      list("rents", amounts("room", "rent", rents)),
      list("top_ups", amounts("tenant", "amount", top_ups)),
      list("repayments", amounts("tenant", "amount", repayments)),
    ],
  )
}

pub fn buyout(
  date: Str,
  buyer: Str,
  seller: Str,
  amount: Money,
  waives_holdback: Bool? = none,
) -> Text {
  event(
    date,
    "buyout",
    [],
    [
      text("buyer", buyer),
      text("seller", seller),
      money("amount", amount),
      flag("waives_holdback", waives_holdback),
    ],
  )
}

pub fn acceptance(date: Str, tenant: Str, from: Str, of: Str) -> Text {
  event(date, "acceptance", [], [text("tenant", tenant), text("from", from), text("of", of)])
}

pub fn repair(
  date: Str,
  of: Str,
  cost: Money? = none,
  paid_by: Str? = none,
  house_bill: Bool? = none,
  damage: [Text] = [],
) -> Text {
  event(date, "repair", damage, [
    text("of", of),
    money("cost", cost),
    text("paid_by", paid_by),
    flag("house_bill", house_bill),
  ])
}

pub fn payback(date: Str, from: Str, to: Str, amount: Money) -> Text {
  event(date, "payback", [], [text("from", from), text("to", to), money("amount", amount)])
}

pub fn end(date: Str, damage: [Text] = [], deductions: [(Str, Money)] = []) -> Text {
  event(date, "end", damage, [list("deductions", amounts("of", "amount", deductions))])
}

// A field with no value is left out, as a person would leave it out.
data Field { name: Text, json: Text? }

fn event(date: Str, kind: Str, damage: [Text], fields: [Field]) -> Text {
  object([text("date", date), text("type", kind)] + fields + [list("damage", damage)])
}

fn object(fields: [Field]) -> Text {
  members = fields.filter_map(field => "{json.quote(field.name)}: {try field.json}")
  "\{{members.join(", ")}\}"
}

fn text(name: Str, value: Str?) -> Field { Field { name, json: value.map(json.quote) } }

fn flag(name: Str, value: Bool?) -> Field { Field { name, json: value.map(is_set => "{is_set}") } }

fn money(name: Str, value: Money?) -> Field {
  Field { name, json: value.map(amount => amount.text().without_trailing_zeros()) }
}

fn list(name: Str, items: [Text]) -> Field {
  Field { name, json: if items.is_empty() { none } else { json.raw_list(items) } }
}

fn texts(name: Str, items: [Str]) -> Field { list(name, items.map(json.quote)) }

fn amounts(key: Str, amount_key: Str, items: [(Str, Money)]) -> List<Text> {
  items.map(((name, amount)) => object([text(key, name), money(amount_key, amount)]))
}
