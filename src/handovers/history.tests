import ./generated { Turns, pick }
import ./helpers { day, house_after, on, replaces, start }
import ./play { play }

const example: [u8] = embed "../../examples/elm-road.json"

fn edited(from: Str, to: Str) -> History { History.read(example.replace(from, to)) }

test "a history is replayed to its end, or to a given day" {
  history = History.read(example)
  expect history.replay().settlement is not none
  expect history.replay(day(30)).household.has("Ann")
  expect history.replay(day(31)).deposit.held_back("Ann", "carpet") == 80
  expect history.replay(day(-200)) fails Refusal.not_started(_)
}

test "a refusal says which event it was" {
  expect edited("490", "491").replay() fails RefusedEvent {
    number: 2,
    reason: :more_than_for_sale("Ann", 490),
    ..,
  }
}

test "a misspelled field, a negative amount and a fraction of a penny are errors" {
  expect edited("accepts", "accept") fails json.Error { .. }
  expect edited(`"damage"`, `"damages"`) fails json.Error { .. }
  expect edited("490", each("-490", "489.999", "1e30")) fails json.Error { .. }
}

test "the kinds of event that the example lacks can be read too" {
  more = [
    `{"date": "2025-10-01", "type": "inspection", "damage": [`,
    `  {"id": "door", "estimate": 9.99, "caused_by": ["Bob"], "happened": "2025-09-15"}]},`,
    `{"date": "2025-10-02", "type": "move_out", "tenant": "Bob"},`,
    `{"date": "2025-10-03", "type": "acceptance", "tenant": "Cat", "from": "Bob", "of": "door"},`,
    `{"date": "2025-10-04", "type": "repair", "of": "door"},`,
    `{"date": "2025-10-05", "type": "move_in", "tenant": "Bob", "room": "box"},`,
  ]

  history = edited(`"events": [`, `"events": [` + more.join("\n"))
  expect history.replay().damage["door"].accepted_by == ["Cat"]
}

test "a replay gives the same tenancy as recording each event up to that day" (
  turns: Turns,
  last_day: u8,
) {
  (house, diary) = play(turns)
  history = History { start: start(), events: diary.events }
  expect history.replay() == house

  until = day(last_day % 16)
  expect history.replay(until) == house_after(diary.events.filter(event => event.date <= until))
}

test "a history with a date out of order is refused, whatever day it's replayed to" (
  turns: Turns,
  which: u8,
  mistyped: u8,
  last_day: u8,
) {
  var events = play(turns).1.events
  at = pick(List.filled_by(events.size, place => place), which) else return
  events[at].date = day(mistyped % 32)
  if events.map(event => event.date).is_sorted() { return }
  expect History { start: start(), events }.replay(day(last_day % 32)) fails RefusedEvent { .. }
}

test "events out of order are refused, even if the later one is left out" {
  events = [on(20, replaces("Dev", "Ann")), on(10, replaces("Eve", "Bob"))]
  history = History { start: start(), events }
  expect history.replay() fails RefusedEvent { number: 2, reason: :out_of_order(_), .. }
  expect history.replay(day(10)) fails RefusedEvent { number: 2, reason: :out_of_order(_), .. }
}

test "a history can be replayed to the day before an event that's refused" {
  events = [on(10, replaces("Dev", "Ann")), on(20, replaces("Eve", "Ann"))]
  history = History { start: start(), events }
  expect history.replay() fails RefusedEvent { number: 2, reason: :not_living_here("Ann"), .. }
  expect history.replay(day(19)) == house_after([events[0]])
}
