import server/scenarios { CommandResult, run_command }

const example: [u8] = embed "../examples/elm-road.json"

pub fn example_text() -> Text { example.utf8() else panic("the example is text") }

// Runs the scene on a machine that has the command, and the example as house.json.
pub fn with_tool(scene: fn()) {
  scenarios.run(main, autostart: false, files: [("house.json", example_text())], scene)
}

test "a report on a running tenancy" with scenarios {
  with_tool(() => {
    expect run_command("report house.json --on 2026-10-01") == CommandResult {
      stdout: """
        Protected deposit: 1550.00

        Tenant  Room     Share  Held back
        Ann     (left)   80.00      80.00
        Bob     garden  500.00       0.00
        Cat     (left)  100.00      55.00
        Dev     attic   570.00       0.00
        Eve     box     300.00       0.00

        Damage  Dated       Estimate  Answerable
        carpet  2026-02-01     80.00  Ann 80.00
        oven    2026-02-01     90.00  Dev 30.00, Bob 30.00, Cat 30.00
        blind   2026-05-01     25.00  Cat 25.00

        Eve owes Cat 45.00

        Later events left out: 1, starting 2026-12-31

        """,
    }
  })
}

test "a report on a tenancy that has ended" with scenarios {
  with_tool(() => {
    expect run_command("report house.json") == CommandResult {
      stdout: """
        Protected deposit: 1550.00
        Kept by the landlord: 280.00

        Tenant   Share   Kept  Refund
        Ann      80.00  80.00    0.00
        Bob     500.00  87.26  412.74
        Cat     100.00  26.08   73.92
        Dev     570.00  53.33  516.67
        Eve     300.00  33.33  266.67

        Deduction  Charged to  Amount
        cleaning   Bob          33.34
        cleaning   Dev          33.33
        cleaning   Eve          33.33
        carpet     Ann         120.00
        oven       Dev          20.00
        oven       Bob          20.00
        oven       Cat          20.00

        Ann owes Bob 33.92
        Ann owes Cat 6.08

        """,
    }

    dearer = example_text().replace(`"amount": 120`, `"amount": 1000`)
    expect run_command("report -", input: dearer).stdout.lines().last_items(4) == [
      "",
      "Ann owes Bob 446.66",
      "Ann owes Cat 80.00",
      "Ann owes the landlord 393.34 for carpet",
    ]
  })
}

test "a quote" with scenarios {
  with_tool(() => {
    arguments = "quote house.json --on 2026-09-30 --leaving Cat --arriving Eve --accept blind"
    expect run_command(arguments) == CommandResult {
      stdout: """
        Cat's share: 400.00

        Damage  Cat's part  Off the price  Outcome
        oven         30.00          30.00  held back from Cat
        blind        25.00          25.00  passes to Eve

        Eve owes Cat 345.00

        Later events left out: 3, starting 2026-10-01

        """,
    }
  })
}

// Replaces the example's last event, which is the end.
fn example_ending_in(events: Str) -> Text {
  "{example_text().cut_text(`{"date": "2026-12-31"`).0}{events}]\}"
}

test "a report leaves out repaired damage, adds up accepted parts and shows an empty room"
    with scenarios {
  with_tool(() => {
    history = example_ending_in(
      `{"date": "2026-11-01", "type": "repair", "of": "blind"},`
        + `{"date": "2026-11-01", "type": "acceptance", "tenant": "Dev", "from": "Cat", "of": "oven"},`
        + `{"date": "2026-11-02", "type": "move_out", "tenant": "Eve"}`
    )

    expect run_command("report -", input: history).stdout.lines().last_items(7) == [
      "Damage  Dated       Estimate  Answerable",
      "carpet  2026-02-01     80.00  Ann 80.00",
      "oven    2026-02-01     90.00  Dev 60.00, Bob 30.00",
      "",
      "The next tenant of box will owe Cat 70.00",
      "The next tenant of box will owe Dev 30.00",
      "The next tenant of box will owe Eve 300.00",
    ]
  })
}

test "a quote for a leaver whose share doesn't cover their damage" with scenarios {
  with_tool(() => {
    history = example_text().replace(`"estimate": 25`, `"estimate": 900`)
    result = run_command("quote - --on 2026-09-30 --leaving Cat --arriving Eve", input: history)
    expect result.stdout.lines().last_items(6) == [
      "oven         30.00           0.00  held back from Cat",
      "blind       900.00         400.00  held back from Cat",
      "",
      "Eve owes nothing",
      "",
      "Later events left out: 3, starting 2026-10-01",
    ]
  })
}

test "a name can't send escapes to the terminal" with scenarios {
  with_tool(() => {
    hostile = example_text().replace("Ann", `A\u001bnn`)
    result = run_command("report -", input: hostile)
    expect result.exit_code == 0 and not result.stdout.bytes.has(27)
  })
}

// Here Bob starts with 400.00 and Cat with 500.00.
fn repairs_history(events: [Text]) -> Text {
  start = `{"date": "2025-09-01", "rooms": [{"room": "attic", "rent": 600},`
    + `{"room": "box", "rent": 400}, {"room": "garden", "rent": 500}], "contributions": [`
    + `{"tenant": "Ann", "room": "attic", "amount": 600},`
    + `{"tenant": "Bob", "room": "box", "amount": 400},`
    + `{"tenant": "Cat", "room": "garden", "amount": 500}]}`
  `{"start": ` + start + `, "events": [` + events.join(", ") + "]}"
}

const cat_damages_floor = `{"date": "2025-10-01", "type": "inspection",`
  + ` "damage": [{"id": "floor", "room": "garden", "estimate": 500}]}`

const dev_arrives_after_floor: List<Text> = [
  cat_damages_floor,
  `{"date": "2026-01-01", "type": "handover", "leaving": "Ann", "arriving": "Dev"}`,
  `{"date": "2026-01-01", "type": "buyout", "buyer": "Dev", "seller": "Ann", "amount": 600}`,
]

const eve_replaces_cat =
  `{"date": "2026-06-01", "type": "handover", "leaving": "Cat", "arriving": "Eve"}`

const cat_leaves_door =
  eve_replaces_cat.replace("}", `, "damage": [{"id": "door", "room": "garden", "estimate": 300}]}`)

test "repairing a leaver's older damage doesn't use up what covers their newer damage"
    with scenarios {
  with_tool(() => {
    history = repairs_history(
      dev_arrives_after_floor + [
        cat_leaves_door,
        `{"date": "2026-06-05", "type": "repair", "of": "floor", "cost": 500, "paid_by": "Bob"}`,
        `{"date": "2026-12-31", "type": "end", "deductions": [{"of": "door", "amount": 300}]}`,
      ]
    )

    expect run_command("report -", input: history) == CommandResult {
      stdout: """
        Protected deposit: 1500.00
        Kept by the landlord: 300.00

        Tenant   Share    Kept  Refund
        Ann       0.00    0.00    0.00
        Bob     600.00    0.00  600.00
        Cat     300.00  300.00    0.00
        Dev     600.00    0.00  600.00
        Eve       0.00    0.00    0.00

        Deduction  Charged to  Amount
        door       Cat         300.00

        Repair  Paid by    Cost  Borne by
        floor   Bob      500.00  Cat 500.00

        Cat owes Bob 300.00 for repairs

        """,
    }
  })
}

test "accepting a leaver's older damage doesn't take what covers their newer damage"
    with scenarios {
  with_tool(() => {
    history = repairs_history(
      dev_arrives_after_floor + [
        cat_leaves_door.replace("]", `], "accepts": ["floor"]`),
        `{"date": "2026-12-31", "type": "end",`
          + ` "deductions": [{"of": "door", "amount": 300}, {"of": "floor", "amount": 500}]}`,
      ]
    )

    expect run_command("report -", input: history) == CommandResult {
      stdout: """
        Protected deposit: 1500.00
        Kept by the landlord: 800.00

        Tenant   Share    Kept  Refund
        Ann       0.00    0.00    0.00
        Bob     400.00  300.00  100.00
        Cat     300.00  300.00    0.00
        Dev     600.00    0.00  600.00
        Eve     200.00  200.00    0.00

        Deduction  Charged to  Amount
        door       Cat         300.00
        floor      Eve         500.00

        Eve owes Bob 300.00

        """,
    }
  })
}

test "a quote covers the newest damage first, and lists it as it was noted" with scenarios {
  with_tool(() => {
    inspection = `{"date": "2026-06-01", "type": "inspection", "damage": [`
      + `{"id": "door", "room": "garden", "estimate": 300},`
      + `{"id": "blind", "room": "garden", "estimate": 250},`
      + `{"id": "stain", "room": "garden", "estimate": 40, "happened": "2026-02-01"}]}`
    arguments = "quote - --on 2026-06-01 --leaving Cat --arriving Eve --accept blind"
    expect run_command(arguments, input: repairs_history([cat_damages_floor, inspection]))
      == CommandResult {
        stdout: """
          Cat's share: 500.00

          Damage  Cat's part  Off the price  Outcome
          floor       500.00           0.00  held back from Cat
          door        300.00         300.00  held back from Cat
          blind       250.00         200.00  passes to Eve
          stain        40.00           0.00  held back from Cat

          Eve owes nothing

          """,
      }
  })
}

test "newer damage that's noted by its repair is paid from what was held for older damage"
    with scenarios {
  with_tool(() => {
    repair = `{"date": "2026-06-05", "type": "repair", "of": "door", "cost": 300, "paid_by": "Dev",`
      + ` "damage": [{"id": "door", "room": "garden", "estimate": 300, "happened": "2026-06-01"}]}`
    history = repairs_history(dev_arrives_after_floor + [eve_replaces_cat, repair])
    expect run_command("report -", input: history) == CommandResult {
      stdout: """
        Protected deposit: 1500.00

        Tenant  Room     Share  Held back
        Ann     (left)    0.00       0.00
        Bob     box     400.00       0.00
        Cat     (left)  200.00     200.00
        Dev     attic   900.00       0.00
        Eve     garden    0.00       0.00

        Damage  Dated       Estimate  Answerable
        floor   2025-10-01    500.00  Cat 500.00

        Repair  Paid by    Cost  Borne by
        door    Dev      300.00  Cat 300.00

        Eve owes Dev 300.00

        """,
    }
  })
}

test "older damage can change a housemate's share, and they owe the newcomer who covers for them"
    with scenarios {
  with_tool(() => {
    history = repairs_history(
      dev_arrives_after_floor + [
        `{"date": "2026-03-01", "type": "repair", "of": "hob", "cost": 300, "paid_by": "Bob",`
          + ` "damage": [{"id": "hob", "caused_by": ["Cat"], "estimate": 300}]}`,
        eve_replaces_cat,
        `{"date": "2026-12-31", "type": "end",`
          + ` "damage": [{"id": "wall", "room": "box", "estimate": 700}],`
          + ` "deductions": [{"of": "wall", "amount": 700}]}`,
      ]
    )

    expect run_command("report -", input: history) == CommandResult {
      stdout: """
        Protected deposit: 1500.00
        Kept by the landlord: 700.00

        Tenant   Share    Kept  Refund
        Ann       0.00    0.00    0.00
        Bob     400.00  400.00    0.00
        Cat     500.00    0.00  500.00
        Dev     600.00  300.00  300.00
        Eve       0.00    0.00    0.00

        Deduction  Charged to  Amount
        wall       Bob         700.00

        Repair  Paid by    Cost  Borne by
        hob     Bob      300.00  Cat 300.00

        Bob owes Dev 300.00
        Cat owes Bob 300.00 for repairs

        """,
    }
  })
}
