{
  "start": {
    "date": "2025-09-01",
    "rooms": [{"room": "attic", "rent": 600}, {"room": "box", "rent": 400}],
    "contributions": [
      {"tenant": "Ann", "room": "attic", "amount": 600},
      {"tenant": "Bob", "room": "box", "amount": 400}
    ]
  },
  "events": [
    {"date": "2026-01-31", "type": "inspection", "damage": [
      {"id": "carpet", "room": "attic", "estimate": 80},
      {"id": "oven", "estimate": 60}
    ]},
    {"date": "2026-02-01", "type": "handover", "leaving": "Ann", "arriving": "Dev", "accepts": ["oven"]},
    {"date": "2026-02-03", "type": "buyout", "buyer": "Dev", "seller": "Ann", "amount": 490},
    {"date": "2026-08-31", "type": "end", "deductions": [
      {"of": "carpet", "amount": 50},
      {"of": "oven", "amount": 60}
    ]}
  ]
}
