// Reads a tenancy's history from JSON, and replays it.
import format { Flat }
import json { Json }
import time { Date }
import ./events { Change, DamageNote, Event, Start }
import ./refusal { Refusal }
import ./tenancy { Tenancy }

pub data History { start: Start, events: List<Event> }

// Events are numbered from 1.
pub data RefusedEvent { number: Int, date: Date, reason: Refusal }

pub RefusedEvent is Shown {
  fn text(self) -> Text { "event {@number}, on {@date}: {@reason}" }
}

// In JSON, a change's fields stand beside its date.
data Document is Json { start: Start, events: List<Entry> = [] }
data Entry is Json { date: Date, change: Flat<Change>, damage: List<DamageNote> = [] }

// An unknown field is an error, since a misspelled `accepts` or `damage` would move money.
pub fn History.read(source: [u8]) -> History {
  Document { start, events } = json.decode_strict<Document>(source)
  History {
    start,
    events: events.map(entry => Event {
      date: entry.date,
      change: entry.change.value,
      damage: entry.damage,
    }),
  }
}

// Leaves out any events after `until`.
pub fn History.replay(self, until: Date? = none) -> Tenancy {
  if until is some(last_day) and last_day < @start.date { fail Refusal.not_started(@start.date) }
  var tenancy = Tenancy.new(@start)
  for at, event in @events {
    if until is some(last_day) and event.date > last_day { continue }
    tenancy = tenancy.after(event) catch reason {
      fail RefusedEvent { number: at + 1, date: event.date, reason }
    }
  }

  tenancy
}
