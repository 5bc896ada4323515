// Reports on a tenancy that has ended.
import server/scenarios { CommandResult, run_command }
import ../main { with_tool }
import ./histories { end, history_of, house_with_dearer_box, note }

test "renaming damage doesn't change a refund" with scenarios {
  with_tool(() => {
    id = each("bedroom wall", "wall by door")
    history = history_of(house_with_dearer_box, [
      end(
        "2026-08-31",
        damage: [note(id, 600, room: "box"), note("carpet", 300, room: "attic")],
        deductions: [(id, 600), ("carpet", 300)],
      ),
    ])

    expect run_command("report -", input: history) == CommandResult {
      stdout: """
        Protected deposit: 1500.00
        Kept by the landlord: 900.00

        Tenant   Share    Kept  Refund
        Ann     600.00  342.86  257.14
        Bob     500.00  500.00    0.00
        Cat     400.00   57.14  342.86

        Deduction     Charged to  Amount
        {id}  Bob         600.00
        carpet        Ann         300.00

        Bob owes Ann 42.86
        Bob owes Cat 57.14

        """,
    }
  })
}

test "someone whose share covers their own damage doesn't owe the landlord" with scenarios {
  with_tool(() => {
    history = history_of(house_with_dearer_box, [
      end(
        "2026-08-31",
        damage: [note("bedroom wall", 1400, room: "box"), note("carpet", 300, room: "attic")],
        deductions: [("bedroom wall", 1400), ("carpet", 300)],
      ),
    ])

    expect run_command("report -", input: history) == CommandResult {
      stdout: """
        Protected deposit: 1500.00
        Kept by the landlord: 1500.00

        Tenant   Share    Kept  Refund
        Ann     600.00  600.00    0.00
        Bob     500.00  500.00    0.00
        Cat     400.00  400.00    0.00

        Deduction     Charged to   Amount
        bedroom wall  Bob         1400.00
        carpet        Ann          300.00

        Bob owes Ann 300.00
        Bob owes Cat 400.00
        Bob owes the landlord 200.00 for bedroom wall

        """,
    }
  })
}

test "gaps are covered in the tenants' order, and what's unpaid is the damage noted last"
    with scenarios {
  with_tool(() => {
    history = history_of(house_with_dearer_box, [
      end(
        "2026-08-31",
        damage: [
          note("window", 450, room: "box"),
          note("carpet", 900, room: "attic"),
          note("door", 350, room: "box"),
        ],
        deductions: [("carpet", 900), ("door", 350), ("window", 450)],
      ),
    ])

    expect run_command("report -", input: history) == CommandResult {
      stdout: """
        Protected deposit: 1500.00
        Kept by the landlord: 1500.00

        Tenant   Share    Kept  Refund
        Ann     600.00  600.00    0.00
        Bob     500.00  500.00    0.00
        Cat     400.00  400.00    0.00

        Deduction  Charged to  Amount
        window     Bob         450.00
        carpet     Ann         900.00
        door       Bob         350.00

        Ann owes Cat 300.00
        Bob owes Cat 100.00
        Bob owes the landlord 200.00 for door

        """,
    }
  })
}
