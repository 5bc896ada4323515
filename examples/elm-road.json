{
  "start": {
    "date": "2025-09-01",
    "rooms": [
      {"room": "attic", "rent": 600},
      {"room": "box", "rent": 400},
      {"room": "garden", "rent": 500}
    ],
    "contributions": [
      {"tenant": "Ann", "room": "attic", "amount": 600},
      {"tenant": "Bob", "room": "box", "amount": 400},
      {"tenant": "Cat", "room": "garden", "amount": 500}
    ]
  },
  "events": [
    {"date": "2026-02-01", "type": "handover", "leaving": "Ann", "arriving": "Dev",
     "damage": [{"id": "carpet", "room": "attic", "estimate": 80}, {"id": "oven", "estimate": 90}],
     "accepts": ["oven"]},
    {"date": "2026-02-03", "type": "buyout", "buyer": "Dev", "seller": "Ann", "amount": 490},
    {"date": "2026-05-01", "type": "room_swap", "tenant": "Bob", "room": "garden",
     "damage": [{"id": "blind", "room": "garden", "estimate": 25}]},
    {"date": "2026-05-02", "type": "buyout", "buyer": "Bob", "seller": "Cat", "amount": 100},
    {"date": "2026-09-01", "type": "rent_change", "rents": [{"room": "attic", "rent": 650}],
     "top_ups": [{"tenant": "Dev", "amount": 50}]},
    {"date": "2026-10-01", "type": "handover", "leaving": "Cat", "arriving": "Eve"},
    {"date": "2026-10-01", "type": "buyout", "buyer": "Eve", "seller": "Cat", "amount": 300},
    {"date": "2026-12-31", "type": "end", "damage": [{"id": "cleaning", "estimate": 100}],
     "deductions": [
       {"of": "carpet", "amount": 120},
       {"of": "oven", "amount": 60},
       {"of": "cleaning", "amount": 100}
     ]}
  ]
}
