// Reports on a tenancy that has ended.
import server/scenarios { CommandResult, run_command }
import ../main { with_tool }
import ./histories {
  buyout, end, handover, history_of, house_with_dearer_box, move_out, note, rent_change, room_swap,
  usual_house,
}

test "renaming damage doesn't change a refund" with scenarios {
  with_tool(() => {
    id = each("bedroom wall", "wall by door")
    history = history_of(house_with_dearer_box, [
      end(
        "2026-08-31",
        damage: [note(id, 600, room: "box"), note("carpet", 300, room: "attic")],
        deductions: [(id, 600), ("carpet", 300)],
      ),
    ])

    expect run_command("report -", input: history) == CommandResult {
      stdout: """
        Protected deposit: 1500.00
        Kept by the landlord: 900.00

        Tenant   Share    Kept  Refund
        Ann     600.00  342.86  257.14
        Bob     500.00  500.00    0.00
        Cat     400.00   57.14  342.86

        Deduction     Charged to  Amount
        {id}  Bob         600.00
        carpet        Ann         300.00

        Bob owes Ann 42.86
        Bob owes Cat 57.14

        """,
    }
  })
}

test "someone whose share covers their own damage doesn't owe the landlord" with scenarios {
  with_tool(() => {
    history = history_of(house_with_dearer_box, [
      end(
        "2026-08-31",
        damage: [note("bedroom wall", 1400, room: "box"), note("carpet", 300, room: "attic")],
        deductions: [("bedroom wall", 1400), ("carpet", 300)],
      ),
    ])

    expect run_command("report -", input: history) == CommandResult {
      stdout: """
        Protected deposit: 1500.00
        Kept by the landlord: 1500.00

        Tenant   Share    Kept  Refund
        Ann     600.00  600.00    0.00
        Bob     500.00  500.00    0.00
        Cat     400.00  400.00    0.00

        Deduction     Charged to   Amount
        bedroom wall  Bob         1400.00
        carpet        Ann          300.00

        Bob owes Ann 300.00
        Bob owes Cat 400.00
        Bob owes the landlord 200.00 for bedroom wall

        """,
    }
  })
}

test "gaps are covered in the tenants' order, and what's unpaid is the damage noted last"
    with scenarios {
  with_tool(() => {
    history = history_of(house_with_dearer_box, [
      end(
        "2026-08-31",
        damage: [
          note("window", 450, room: "box"),
          note("carpet", 900, room: "attic"),
          note("door", 350, room: "box"),
        ],
        deductions: [("carpet", 900), ("door", 350), ("window", 450)],
      ),
    ])

    expect run_command("report -", input: history) == CommandResult {
      stdout: """
        Protected deposit: 1500.00
        Kept by the landlord: 1500.00

        Tenant   Share    Kept  Refund
        Ann     600.00  600.00    0.00
        Bob     500.00  500.00    0.00
        Cat     400.00  400.00    0.00

        Deduction  Charged to  Amount
        window     Bob         450.00
        carpet     Ann         900.00
        door       Bob         350.00

        Ann owes Cat 300.00
        Bob owes Cat 100.00
        Bob owes the landlord 200.00 for door

        """,
    }
  })
}

test "what a leaver's old housemates can't cover is owed to the landlord" with scenarios {
  with_tool(() => {
    history = history_of(usual_house, [
      handover("2026-02-01", leaving: "Ann", arriving: "Dev", accepts: ["oven"], damage: [
        note("carpet", 80, room: "attic"),
        note("oven", 90),
      ]),
      buyout("2026-02-03", buyer: "Dev", seller: "Ann", amount: 490),
      room_swap("2026-05-01", tenant: "Bob", room: "garden", damage: [
        note("blind", 25, room: "garden"),
      ]),
      buyout("2026-05-02", buyer: "Bob", seller: "Cat", amount: 100),
      rent_change("2026-09-01", rents: [("attic", 650)], top_ups: [("Dev", 50)]),
      handover("2026-10-01", leaving: "Cat", arriving: "Eve"),
      buyout("2026-10-01", buyer: "Eve", seller: "Cat", amount: 300),
      end("2026-12-31", damage: [note("cleaning", 100)], deductions: [
        ("carpet", 1000),
        ("oven", 60),
        ("cleaning", 100),
      ]),
    ])

    expect run_command("report -", input: history).stdout.lines().last_items(4) == [
      "",
      "Ann owes Bob 446.66",
      "Ann owes Cat 80.00",
      "Ann owes the landlord 393.34 for carpet",
    ]
  })
}

test "the check-out's damage falls on earlier leavers only if it says when it happened"
    with scenarios {
  with_tool(() => {
    history = history_of(usual_house, [
      move_out("2026-08-30", tenant: "Ann"),
      move_out("2026-08-30", tenant: "Bob"),
      end(
        "2026-08-31",
        damage: [note("cleaning", 300, happened: "2026-08-30"), note("keys", 60)],
        deductions: [("cleaning", 300), ("keys", 60)],
      ),
    ])

    expect run_command("report -", input: history) == CommandResult {
      stdout: """
        Protected deposit: 1500.00
        Kept by the landlord: 360.00

        Tenant   Share    Kept  Refund
        Ann     600.00  100.00  500.00
        Bob     400.00  100.00  300.00
        Cat     500.00  160.00  340.00

        Deduction  Charged to  Amount
        keys       Cat          60.00
        cleaning   Ann         100.00
        cleaning   Bob         100.00
        cleaning   Cat         100.00

        """,
    }
  })
}
