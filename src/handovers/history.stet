// Reads a tenancy's history from JSON, and replays it.
part history_rules, history_lemmas

import format { Flat }
import json { Json }
import time { Date }
import ./damage { Damage }
import ./events { Change, DamageNote, Event, Start, no_change }
import ./refusal { Refusal }
import ./tenancy { Tenancy }
import ./terms { DamageId, Money, Tenant }

pub data History { start: Start, events: List<Event> }

// Events are numbered from 1.
pub data RefusedEvent { number: Int, date: Date, reason: Refusal }

pub RefusedEvent is Shown {
  fn text(self) -> Text { "event {@number}, on {@date}: {@reason}" }
}

// In JSON, a change's fields stand beside its date.
data Document is Json { start: Start, events: List<Entry> = [] }
data Entry is Json { date: Date, change: Flat<Change>, damage: List<DamageNote> = [] }

// An unknown field is an error, since a misspelled `accepts` or `damage` would move money.
pub fn History.read(source: [u8]) -> History {
  Document { start, events } = json.decode_strict<Document>(source)
  History {
    start,
    events: events.map(entry => Event {
      date: entry.date,
      change: entry.change.value,
      damage: entry.damage,
    }),
  }
}

// Leaves out any events after `until`, though they still have to be in date order.
pub fn History.replay(self, until: Date? = none) -> Tenancy {
  spec events = up_to(@events, until)

  // What's left out is only the end of the history, and never an event from its middle.
  claim if succeeds { is_in_date_order(@events) }

  claim if succeeds { shares_match(result, @start, events) }
  claim if succeeds { repairs_match(result, events) }
  claim if succeeds { stays_match(result, @start, events) }
  claim if succeeds { damage_matches(result, @start, events) }
  claim if succeeds { result.leavers_cover_newest() }
  claim if succeeds { end_matches(result, events) }
  claim if succeeds { spares_outsiders(result, @start, events) }

  if until is some(last_day) and last_day < @start.date { fail Refusal.not_started(@start.date) }
  check_date_order(@events)
  var tenancy = Tenancy.new(@start)
  for at, event in @events {
    invariant shares_match(tenancy, @start, up_to(@events[..at], until))
    invariant repairs_match(tenancy, up_to(@events[..at], until))
    invariant stays_match(tenancy, @start, up_to(@events[..at], until))
    invariant damage_matches(tenancy, @start, up_to(@events[..at], until))
    invariant tenancy.leavers_cover_newest()
    invariant end_matches(tenancy, up_to(@events[..at], until))

    if until is some(last_day) and event.date > last_day { continue }
    spec was = tenancy
    spec done = up_to(@events[..at], until)
    tenancy = tenancy.after(event) catch reason {
      fail RefusedEvent { number: at + 1, date: event.date, reason }
    }

    prove up_to(@events[..at + 1], until) == done + [event]
    proof shares_still_match(was, tenancy, @start, done, event)
    proof repairs_still_match(was, tenancy, done, event)
    proof stays_still_match(was, tenancy, @start, done, event)
    proof damage_still_matches(was, tenancy, @start, done, event)
  }

  proof outsiders_are_spared(tenancy, @start, events)
  tenancy
}

// Lists the events that a replay up to that day leaves out. Tell the user of any, since one may
// just have a mistyped date.
pub fn History.left_out(self, until: Date?) -> List<Event> {
  // Each event is either replayed or listed here.
  claim result.size + up_to(@events, until).size == @events.size
  claim every event: Event {
    result.has(event) == (@events.has(event) and not up_to(@events, until).has(event))
  }

  claim if is_in_date_order(@events) {
    every event in result { result[0].date <= event.date }
  }

  @events.filter(event => until is some(last_day) and event.date > last_day)
}

// A mistyped date could otherwise hide an event, such as a buyout, from a replay up to some day.
fn check_date_order(events: [Event]) {
  claim succeeds == is_in_date_order(events)

  for at, event in events {
    previous = events[..at].last() else continue
    if event.date < previous.date {
      fail RefusedEvent { number: at + 1, date: event.date, reason: :out_of_order(previous.date) }
    }
  }
}
