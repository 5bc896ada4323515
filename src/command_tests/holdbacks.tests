// What's held back when a leaver's share can't cover all of their damage.
import server/scenarios { CommandResult, run_command }
import ../main { with_tool }
import ./histories {
  buyout, end, handover, history_of, inspection, note, rent_change, repair, room_swap, usual_house,
}

test "a quote for a leaver whose share doesn't cover their damage" with scenarios {
  with_tool(() => {
    history = history_of(usual_house, [
      handover("2026-02-01", leaving: "Ann", arriving: "Dev", accepts: ["oven"], damage: [
        note("carpet", 80, room: "attic"),
        note("oven", 90),
      ]),
      buyout("2026-02-03", buyer: "Dev", seller: "Ann", amount: 490),
      room_swap("2026-05-01", tenant: "Bob", room: "garden", damage: [
        note("blind", 900, room: "garden"),
      ]),
      buyout("2026-05-02", buyer: "Bob", seller: "Cat", amount: 100),
      rent_change("2026-09-01", rents: [("attic", 650)], top_ups: [("Dev", 50)]),
      handover("2026-10-01", leaving: "Cat", arriving: "Eve"),
      buyout("2026-10-01", buyer: "Eve", seller: "Cat", amount: 300),
      end("2026-12-31", damage: [note("cleaning", 100)], deductions: [
        ("carpet", 120),
        ("oven", 60),
        ("cleaning", 100),
      ]),
    ])

    result = run_command("quote - --on 2026-09-30 --leaving Cat --arriving Eve", input: history)
    expect result.stdout.lines().last_items(6) == [
      "oven         30.00           0.00  held back from Cat",
      "blind       900.00         400.00  held back from Cat",
      "",
      "Eve owes nothing",
      "",
      "Later events left out: 3, starting 2026-10-01",
    ]
  })
}

test "a quote covers the newest damage first, and lists it as it was noted" with scenarios {
  with_tool(() => {
    history = history_of(usual_house, [
      inspection("2025-10-01", [note("floor", 500, room: "garden")]),
      inspection("2026-06-01", [
        note("door", 300, room: "garden"),
        note("blind", 250, room: "garden"),
        note("stain", 40, room: "garden", happened: "2026-02-01"),
      ]),
    ])

    arguments = "quote - --on 2026-06-01 --leaving Cat --arriving Eve --accept blind"
    expect run_command(arguments, input: history) == CommandResult {
      stdout: """
        Cat's share: 500.00

        Damage  Cat's part  Off the price  Outcome
        floor       500.00           0.00  held back from Cat
        door        300.00         300.00  held back from Cat
        blind       250.00         200.00  passes to Eve
        stain        40.00           0.00  held back from Cat

        Eve owes nothing

        """,
    }
  })
}

test "repairing a leaver's older damage doesn't use up what covers their newer damage"
    with scenarios {
  with_tool(() => {
    history = history_of(usual_house, [
      inspection("2025-10-01", [note("floor", 500, room: "garden")]),
      handover("2026-01-01", leaving: "Ann", arriving: "Dev"),
      buyout("2026-01-01", buyer: "Dev", seller: "Ann", amount: 600),
      handover("2026-06-01", leaving: "Cat", arriving: "Eve", damage: [
        note("door", 300, room: "garden"),
      ]),
      repair("2026-06-05", of: "floor", cost: 500, paid_by: "Bob"),
      end("2026-12-31", deductions: [("door", 300)]),
    ])

    expect run_command("report -", input: history) == CommandResult {
      stdout: """
        Protected deposit: 1500.00
        Kept by the landlord: 300.00

        Tenant   Share    Kept  Refund
        Ann       0.00    0.00    0.00
        Bob     600.00    0.00  600.00
        Cat     300.00  300.00    0.00
        Dev     600.00    0.00  600.00
        Eve       0.00    0.00    0.00

        Deduction  Charged to  Amount
        door       Cat         300.00

        Repair  Paid by    Cost  Borne by
        floor   Bob      500.00  Cat 500.00

        Cat owes Bob 300.00 for repairs

        """,
    }
  })
}

test "accepting a leaver's older damage doesn't take what covers their newer damage"
    with scenarios {
  with_tool(() => {
    history = history_of(usual_house, [
      inspection("2025-10-01", [note("floor", 500, room: "garden")]),
      handover("2026-01-01", leaving: "Ann", arriving: "Dev"),
      buyout("2026-01-01", buyer: "Dev", seller: "Ann", amount: 600),
      handover("2026-06-01", leaving: "Cat", arriving: "Eve", accepts: ["floor"], damage: [
        note("door", 300, room: "garden"),
      ]),
      end("2026-12-31", deductions: [("door", 300), ("floor", 500)]),
    ])

    expect run_command("report -", input: history) == CommandResult {
      stdout: """
        Protected deposit: 1500.00
        Kept by the landlord: 800.00

        Tenant   Share    Kept  Refund
        Ann       0.00    0.00    0.00
        Bob     400.00  300.00  100.00
        Cat     300.00  300.00    0.00
        Dev     600.00    0.00  600.00
        Eve     200.00  200.00    0.00

        Deduction  Charged to  Amount
        door       Cat         300.00
        floor      Eve         500.00

        Eve owes Bob 300.00

        """,
    }
  })
}

test "newer damage that's noted by its repair is paid from what was held for older damage"
    with scenarios {
  with_tool(() => {
    history = history_of(usual_house, [
      inspection("2025-10-01", [note("floor", 500, room: "garden")]),
      handover("2026-01-01", leaving: "Ann", arriving: "Dev"),
      buyout("2026-01-01", buyer: "Dev", seller: "Ann", amount: 600),
      handover("2026-06-01", leaving: "Cat", arriving: "Eve"),
      repair("2026-06-05", of: "door", cost: 300, paid_by: "Dev", damage: [
        note("door", 300, room: "garden", happened: "2026-06-01"),
      ]),
    ])

    expect run_command("report -", input: history) == CommandResult {
      stdout: """
        Protected deposit: 1500.00

        Tenant  Room     Share  Held back
        Ann     (left)    0.00       0.00
        Bob     box     400.00       0.00
        Cat     (left)  200.00     200.00
        Dev     attic   900.00       0.00
        Eve     garden    0.00       0.00

        Damage  Dated       Estimate  Answerable
        floor   2025-10-01    500.00  Cat 500.00

        Repair  Paid by    Cost  Borne by
        door    Dev      300.00  Cat 300.00

        Eve owes Dev 300.00

        """,
    }
  })
}

test "older damage can change a housemate's share, and they owe the newcomer who covers for them"
    with scenarios {
  with_tool(() => {
    history = history_of(usual_house, [
      inspection("2025-10-01", [note("floor", 500, room: "garden")]),
      handover("2026-01-01", leaving: "Ann", arriving: "Dev"),
      buyout("2026-01-01", buyer: "Dev", seller: "Ann", amount: 600),
      repair("2026-03-01", of: "hob", cost: 300, paid_by: "Bob", damage: [
        note("hob", 300, caused_by: ["Cat"]),
      ]),
      handover("2026-06-01", leaving: "Cat", arriving: "Eve"),
      end("2026-12-31", damage: [note("wall", 700, room: "box")], deductions: [("wall", 700)]),
    ])

    expect run_command("report -", input: history) == CommandResult {
      stdout: """
        Protected deposit: 1500.00
        Kept by the landlord: 700.00

        Tenant   Share    Kept  Refund
        Ann       0.00    0.00    0.00
        Bob     400.00  400.00    0.00
        Cat     500.00    0.00  500.00
        Dev     600.00  300.00  300.00
        Eve       0.00    0.00    0.00

        Deduction  Charged to  Amount
        wall       Bob         700.00

        Repair  Paid by    Cost  Borne by
        hob     Bob      300.00  Cat 300.00

        Bob owes Dev 300.00
        Cat owes Bob 300.00 for repairs

        """,
    }
  })
}

test "after a waiver, a returning tenant's holdback covers damage from their new stay"
    with scenarios {
  with_tool(() => {
    history = history_of(usual_house, [
      handover("2026-02-01", leaving: "Ann", arriving: "Dev", damage: [
        note("carpet", 80, room: "attic"),
      ]),
      buyout("2026-02-03", buyer: "Dev", seller: "Ann", amount: 520),
      handover("2026-04-01", leaving: "Bob", arriving: "Ann"),
      inspection("2026-05-01", [note("door", 50, room: "box")]),
      buyout("2026-05-02", buyer: "Dev", seller: "Ann", amount: 20, waives_holdback: true),
      repair("2026-05-09", of: "door", cost: 50, paid_by: "Cat"),
    ])

    expect run_command("report -", input: history) == CommandResult {
      stdout: """
        Protected deposit: 1500.00

        Tenant  Room     Share  Held back
        Ann     box      10.00      10.00
        Bob     (left)  400.00       0.00
        Cat     garden  550.00       0.00
        Dev     attic   540.00       0.00

        Damage  Dated       Estimate  Answerable
        carpet  2026-02-01     80.00  Ann 80.00

        Repair  Paid by   Cost  Borne by
        door    Cat      50.00  Ann 50.00

        Dev owes Cat 50.00
        Ann owes Bob 400.00

        """,
    }
  })
}
