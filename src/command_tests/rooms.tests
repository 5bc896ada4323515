// Debts for rooms after swaps and rent changes, as quotes and reports give them.
import server/scenarios { CommandResult, run_command }
import ../main { with_tool }
import ./histories {
  FirstRoom, acceptance, buyout, handover, history_of, house_with_dearer_box, inspection, move_in,
  move_out, note, rent_change, repair, room_swap, usual_house,
}

test "a quote shows the money that moves in another room" with scenarios {
  with_tool(() => {
    // After the swap, Cat owes Ann 200.00 for the attic.
    history = history_of(house_with_dearer_box, [
      room_swap("2026-01-10", tenant: "Ann", room: "garden"),
      inspection("2026-03-01", [note("flood", 450, room: "garden")]),
    ])

    arguments = "quote - --on 2026-03-31 --leaving Ann --arriving Dev --accept flood"
    expect run_command(arguments, input: history) == CommandResult {
      stdout: """
        Ann's share: 600.00

        Damage  Ann's part  Off the price  Outcome
        flood       450.00         450.00  passes to Dev

        Dev owes nothing
        Cat owes Ann 150.00 (was 200.00)
        Cat owes Dev 50.00 (was 0.00)

        """,
    }
  })
}

test "a quote shows a debt that's cleared, in a room that's empty" with scenarios {
  with_tool(() => {
    history = history_of(house_with_dearer_box, [
      room_swap("2026-01-10", tenant: "Ann", room: "garden"),
      inspection("2026-03-01", [note("flood", 700, room: "garden")]),
      move_out("2026-03-02", tenant: "Cat"),
    ])

    result = run_command("quote - --on 2026-03-31 --leaving Ann --arriving Dev", input: history)
    expect result.stdout.lines().last_items(3)
      == ["", "Dev owes nothing", "The next tenant of attic will owe Ann 0.00 (was 200.00)"]
  })
}

test "a quote shows the share that the leaver still has in an empty room" with scenarios {
  with_tool(() => {
    house = usual_house + [FirstRoom { room: "den", rent: 450 }]
    history = history_of(house, [room_swap("2025-10-01", tenant: "Ann", room: "den")])

    expect run_command("quote - --on 2026-01-01 --leaving Ann --arriving Dev", input: history)
      == CommandResult {
        stdout: """
          Ann's share: 600.00

          Dev owes nothing
          The next tenant of attic will owe Ann 600.00

          """,
      }
  })
}

test "a quote lists unchanged debts to the leaver after changed ones, and before repair debts"
    with scenarios {
  with_tool(() => {
    history = history_of(usual_house, [
      rent_change("2025-10-01", rents: [("attic", 400), ("box", 500), ("garden", 600)]),
      repair("2025-11-01", of: "hob", cost: 20, paid_by: "Cat", damage: [
        note("hob", 20, caused_by: ["Ann"]),
      ]),
      inspection("2026-01-01", [note("flood", 400, room: "attic")]),
    ])

    expect run_command("quote - --on 2026-01-01 --leaving Ann --arriving Dev", input: history)
      == CommandResult {
        stdout: """
          Ann's share: 600.00

          Damage  Ann's part  Off the price  Outcome
          flood       400.00         400.00  held back from Ann

          Dev owes nothing
          Cat owes Ann 80.00 (was 100.00)
          Bob owes Ann 100.00
          Ann owes Cat 0.00 for repairs (was 20.00)

          """,
      }
  })
}

test "nobody owes anything once the rents are back as they began" with scenarios {
  with_tool(() => {
    history = history_of(usual_house, [
      rent_change("2025-10-01", rents: [("attic", 700), ("box", 300), ("garden", 500)]),
      rent_change("2025-11-01", rents: [("attic", 600), ("box", 300), ("garden", 600)]),
      rent_change("2025-12-01", rents: [("attic", 600), ("box", 400), ("garden", 500)]),
    ])

    expect run_command("report -", input: history) == CommandResult {
      stdout: """
        Protected deposit: 1500.00

        Tenant  Room     Share  Held back
        Ann     attic   600.00       0.00
        Bob     box     400.00       0.00
        Cat     garden  500.00       0.00

        """,
    }
  })
}

test "a report leaves out repaired damage, adds up accepted parts and shows an empty room"
    with scenarios {
  with_tool(() => {
    history = history_of(usual_house, [
      handover("2026-02-01", leaving: "Ann", arriving: "Dev", accepts: ["oven"], damage: [
        note("carpet", 80, room: "attic"),
        note("oven", 90),
      ]),
      buyout("2026-02-03", buyer: "Dev", seller: "Ann", amount: 490),
      room_swap("2026-05-01", tenant: "Bob", room: "garden", damage: [
        note("blind", 25, room: "garden"),
      ]),
      buyout("2026-05-02", buyer: "Bob", seller: "Cat", amount: 100),
      rent_change("2026-09-01", rents: [("attic", 650)], top_ups: [("Dev", 50)]),
      handover("2026-10-01", leaving: "Cat", arriving: "Eve"),
      buyout("2026-10-01", buyer: "Eve", seller: "Cat", amount: 300),
      repair("2026-11-01", of: "blind"),
      acceptance("2026-11-01", tenant: "Dev", from: "Cat", of: "oven"),
      move_out("2026-11-02", tenant: "Eve"),
    ])

    expect run_command("report -", input: history).stdout.lines().last_items(7) == [
      "Damage  Dated       Estimate  Answerable",
      "carpet  2026-02-01     80.00  Ann 80.00",
      "oven    2026-02-01     90.00  Dev 60.00, Bob 30.00",
      "",
      "The next tenant of box will owe Cat 70.00",
      "The next tenant of box will owe Dev 30.00",
      "The next tenant of box will owe Eve 300.00",
    ]
  })
}

test "overlapping rings of debts are offset in the report's order" with scenarios {
  with_tool(() => {
    house = [("attic", "Ann"), ("box", "Bob"), ("den", "Dev"), ("garden", "Cat")].map(
      ((room, tenant)) => FirstRoom { room, rent: 500, tenant }
    )
    history = history_of(house, [
      rent_change("2026-01-01", rents: [
        ("attic", 500),
        ("box", 400),
        ("den", 400),
        ("garden", 700),
      ]),
      rent_change("2026-02-01", rents: [
        ("attic", 300),
        ("box", 600),
        ("den", 600),
        ("garden", 500),
      ]),
      rent_change("2026-03-01", rents: [
        ("attic", 700),
        ("box", 500),
        ("den", 400),
        ("garden", 400),
      ]),
    ])

    expect run_command("report -", input: history) == CommandResult {
      stdout: """
        Protected deposit: 2000.00

        Tenant  Room     Share  Held back
        Ann     attic   500.00       0.00
        Bob     box     500.00       0.00
        Dev     den     500.00       0.00
        Cat     garden  500.00       0.00

        Ann owes Dev 200.00
        Dev owes Cat 100.00

        """,
    }
  })
}

test "a room's next tenant owes everyone who came to own its part while it was empty"
    with scenarios {
  with_tool(() => {
    history = history_of(usual_house, [
      move_out("2026-02-01", tenant: "Ann", damage: [
        note("carpet", 80, room: "attic"),
        note("oven", 90),
      ]),
      buyout("2026-02-03", buyer: "Bob", seller: "Ann", amount: 200),
      move_in("2026-03-01", tenant: "Dev", room: "attic"),
      acceptance("2026-03-02", tenant: "Cat", from: "Ann", of: "oven"),
      repair("2026-03-09", of: "carpet"),
    ])

    expect run_command("report -", input: history) == CommandResult {
      stdout: """
        Protected deposit: 1500.00

        Tenant  Room     Share  Held back
        Ann     (left)  370.00       0.00
        Bob     box     600.00       0.00
        Cat     garden  530.00       0.00
        Dev     attic     0.00       0.00

        Damage  Dated       Estimate  Answerable
        oven    2026-02-01     90.00  Cat 60.00, Bob 30.00

        Dev owes Ann 370.00
        Dev owes Bob 200.00
        Dev owes Cat 30.00

        """,
    }
  })
}

test "a rent change can repay a leaver, and leaves their holdback alone" with scenarios {
  with_tool(() => {
    history = history_of(usual_house, [
      handover("2026-02-01", leaving: "Ann", arriving: "Dev", damage: [
        note("carpet", 80, room: "attic"),
      ]),
      rent_change(
        "2026-03-01",
        rents: [("attic", 500), ("box", 450)],
        top_ups: [("Bob", 50)],
        repayments: [("Ann", 100)],
      ),
    ])

    expect run_command("report -", input: history) == CommandResult {
      stdout: """
        Protected deposit: 1450.00

        Tenant  Room     Share  Held back
        Ann     (left)  500.00      80.00
        Bob     box     450.00       0.00
        Cat     garden  500.00       0.00
        Dev     attic     0.00       0.00

        Damage  Dated       Estimate  Answerable
        carpet  2026-02-01     80.00  Ann 80.00

        Dev owes Ann 420.00

        """,
    }
  })
}
