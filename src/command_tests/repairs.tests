// Paid repairs and repair debts, as reports and quotes give them.
import server/scenarios { CommandResult, run_command }
import ../main { with_tool }
import ./histories {
  buyout, end, handover, history_of, inspection, move_out, note, payback, repair, usual_house,
}

test "a report on a repair that cost less than was held back" with scenarios {
  with_tool(() => {
    history = history_of(usual_house, [
      handover("2026-02-01", leaving: "Ann", arriving: "Dev", damage: [
        note("carpet", 80, room: "attic"),
      ]),
      buyout("2026-02-03", buyer: "Dev", seller: "Ann", amount: 520),
      repair("2026-03-01", of: "carpet", cost: 60, paid_by: "Dev"),
    ])

    expect run_command("report -", input: history) == CommandResult {
      stdout: """
        Protected deposit: 1500.00

        Tenant  Room     Share  Held back
        Ann     (left)   20.00       0.00
        Bob     box     400.00       0.00
        Cat     garden  500.00       0.00
        Dev     attic   580.00       0.00

        Repair  Paid by   Cost  Borne by
        carpet  Dev      60.00  Ann 60.00

        Dev owes Ann 20.00

        """,
    }
  })
}

test "a report lists repair debts after the debts for rooms" with scenarios {
  with_tool(() => {
    history = history_of(usual_house, [
      handover("2026-02-01", leaving: "Ann", arriving: "Dev", damage: [
        note("carpet", 80, room: "attic"),
        note("oven", 90),
      ]),
      buyout("2026-02-03", buyer: "Dev", seller: "Ann", amount: 490),
      repair("2026-03-01", of: "carpet", cost: 120, paid_by: "Dev"),
      repair("2026-03-01", of: "oven", cost: 100, paid_by: "Bob"),
    ])

    expect run_command("report -", input: history) == CommandResult {
      stdout: """
        Protected deposit: 1500.00

        Tenant  Room     Share  Held back
        Ann     (left)    0.00       0.00
        Bob     box     430.00       0.00
        Cat     garden  500.00       0.00
        Dev     attic   570.00       0.00

        Repair  Paid by    Cost  Borne by
        carpet  Dev      120.00  Ann 120.00
        oven    Bob      100.00  Ann 33.34, Bob 33.33, Cat 33.33

        Dev owes Bob 30.00
        Ann owes Bob 3.34 for repairs
        Ann owes Dev 40.00 for repairs
        Cat owes Bob 33.33 for repairs

        """,
    }
  })
}

test "a report on a repair that came off the newcomer's price" with scenarios {
  with_tool(() => {
    history = history_of(usual_house, [
      handover("2026-02-01", leaving: "Ann", arriving: "Dev", damage: [
        note("carpet", 80, room: "attic"),
        note("oven", 90),
      ]),
      repair("2026-03-01", of: "carpet", cost: 120, paid_by: "Dev"),
    ])

    expect run_command("report -", input: history) == CommandResult {
      stdout: """
        Protected deposit: 1500.00

        Tenant  Room     Share  Held back
        Ann     (left)  480.00      30.00
        Bob     box     400.00       0.00
        Cat     garden  500.00       0.00
        Dev     attic   120.00       0.00

        Damage  Dated       Estimate  Answerable
        oven    2026-02-01     90.00  Ann 30.00, Bob 30.00, Cat 30.00

        Repair  Paid by    Cost  Borne by
        carpet  Dev      120.00  Ann 120.00

        Dev owes Ann 450.00

        """,
    }
  })
}

test "a report leaves out repair debts that are offset or paid back" with scenarios {
  with_tool(() => {
    history = history_of(usual_house, [
      repair("2026-03-01", of: "oven", cost: 90, paid_by: "Ann", damage: [note("oven", 90)]),
      repair("2026-03-01", of: "fridge", cost: 60, paid_by: "Bob", damage: [note("fridge", 45)]),
      payback("2026-04-01", from: "Cat", to: "Ann", amount: 30),
      payback("2026-04-01", from: "Cat", to: "Bob", amount: 12.5),
    ])

    expect run_command("report -", input: history) == CommandResult {
      stdout: """
        Protected deposit: 1500.00

        Tenant  Room     Share  Held back
        Ann     attic   600.00       0.00
        Bob     box     400.00       0.00
        Cat     garden  500.00       0.00

        Repair  Paid by   Cost  Borne by
        oven    Ann      90.00  Ann 30.00, Bob 30.00, Cat 30.00
        fridge  Bob      60.00  Ann 20.00, Bob 20.00, Cat 20.00

        Bob owes Ann 10.00 for repairs
        Cat owes Bob 7.50 for repairs

        """,
    }
  })
}

test "a report after the end keeps the paid repairs and their debts" with scenarios {
  with_tool(() => {
    history = history_of(usual_house, [
      handover("2026-02-01", leaving: "Ann", arriving: "Dev", damage: [
        note("carpet", 80, room: "attic"),
        note("oven", 90),
      ]),
      buyout("2026-02-03", buyer: "Dev", seller: "Ann", amount: 490),
      repair("2026-03-01", of: "carpet", cost: 120, paid_by: "Dev"),
      repair("2026-03-01", of: "oven", cost: 100, paid_by: "Bob"),
      payback("2026-04-01", from: "Ann", to: "Dev", amount: 15),
      end("2026-12-31", damage: [note("cleaning", 90)], deductions: [("cleaning", 90)]),
    ])

    expect run_command("report -", input: history) == CommandResult {
      stdout: """
        Protected deposit: 1500.00
        Kept by the landlord: 90.00

        Tenant   Share   Kept  Refund
        Ann       0.00   0.00    0.00
        Bob     430.00  30.00  400.00
        Cat     500.00  30.00  470.00
        Dev     570.00  30.00  540.00

        Deduction  Charged to  Amount
        cleaning   Bob          30.00
        cleaning   Cat          30.00
        cleaning   Dev          30.00

        Repair  Paid by    Cost  Borne by
        carpet  Dev      120.00  Ann 120.00
        oven    Bob      100.00  Ann 33.34, Bob 33.33, Cat 33.33

        Ann owes Bob 3.34 for repairs
        Ann owes Dev 25.00 for repairs
        Cat owes Bob 33.33 for repairs

        """,
    }
  })
}

test "repair debts come after what's owed to housemates and the landlord" with scenarios {
  with_tool(() => {
    history = history_of(usual_house, [
      handover("2026-02-01", leaving: "Ann", arriving: "Dev", damage: [
        note("carpet", 80, room: "attic"),
      ]),
      repair("2026-03-01", of: "carpet", cost: 700, paid_by: "Bob"),
      end("2026-12-31", damage: [note("cleaning", 1530)], deductions: [("cleaning", 1530)]),
    ])

    expect run_command("report -", input: history).stdout.lines().last_items(5) == [
      "",
      "Cat owes Bob 10.00",
      "Dev owes Bob 480.00",
      "Dev owes the landlord 30.00 for cleaning",
      "Ann owes Bob 100.00 for repairs",
    ]
  })
}

test "a refused bill or payback says why" with scenarios {
  with_tool(() => {
    history = history_of(usual_house, [
      repair("2026-03-01", of: "oven", cost: 90, paid_by: "Ann", damage: [note("oven", 90)]),
      repair("2026-03-01", of: "fridge", cost: 60, paid_by: "Bob", damage: [note("fridge", 45)]),
      payback("2026-04-01", from: "Bob", to: "Ann", amount: 30),
    ])

    expect run_command("report -", input: history) == CommandResult {
      exit_code: 1,
      stderr: "handovers: event 3, on 2026-04-01: Bob owes Ann only 10.00 for repairs\n",
    }

    by_ann = history_of(usual_house, [
      handover("2026-02-01", leaving: "Ann", arriving: "Dev", damage: [
        note("carpet", 80, room: "attic"),
      ]),
      repair("2026-03-01", of: "carpet", cost: 60, paid_by: "Ann"),
    ])

    expect run_command("report -", input: by_ann) == CommandResult {
      exit_code: 1,
      stderr: "handovers: event 2, on 2026-03-01: Ann doesn't live here\n",
    }

    half = history_of(usual_house, [
      handover("2026-02-01", leaving: "Ann", arriving: "Dev", damage: [
        note("carpet", 80, room: "attic"),
      ]),
      each(
        repair("2026-03-01", of: "carpet", paid_by: "Ann"),
        repair("2026-03-01", of: "carpet", cost: 60),
      ),
    ])

    expect run_command("report -", input: half) == CommandResult {
      exit_code: 1,
      stderr: "handovers: event 2, on 2026-03-01: "
        + "the repair of carpet has to give both cost and paid_by, or neither\n",
    }
  })
}

test "a quote lists the repair debts that come off the price" with scenarios {
  with_tool(() => {
    history = history_of(usual_house, [
      repair("2026-03-01", of: "oven", cost: 90, paid_by: "Ann", damage: [note("oven", 90)]),
      repair("2026-03-01", of: "fridge", cost: 60, paid_by: "Bob", damage: [note("fridge", 45)]),
      inspection("2026-05-01", [note("flood", 460, room: "garden")]),
    ])

    expect run_command("quote - --on 2026-05-01 --leaving Cat --arriving Eve", input: history)
      == CommandResult {
        stdout: """
          Cat's share: 500.00

          Damage  Cat's part  Off the price  Outcome
          flood       460.00         460.00  held back from Cat

          Eve owes Ann 30.00
          Eve owes Bob 10.00
          Cat owes Ann 0.00 for repairs (was 30.00)
          Cat owes Bob 10.00 for repairs (was 20.00)

          """,
      }
  })
}

test "a quote for a returning tenant lists what another leaver then pays them" with scenarios {
  with_tool(() => {
    history = history_of(usual_house, [
      repair("2026-03-01", of: "oven", cost: 90, paid_by: "Ann", damage: [note("oven", 90)]),
      repair("2026-03-01", of: "fridge", cost: 60, paid_by: "Bob", damage: [note("fridge", 45)]),
      move_out("2026-04-01", tenant: "Ann"),
      handover("2026-04-02", leaving: "Bob", arriving: "Dev"),
    ])

    arguments = "quote - --on 2026-05-01 --leaving Cat --arriving Ann"
    expect run_command(arguments, input: history) == CommandResult {
      stdout: """
        Cat's share: 500.00

        Ann owes Cat 470.00
        Dev owes Ann 10.00 (was 0.00)
        Dev owes Bob 390.00 (was 400.00)
        Bob owes Ann 0.00 for repairs (was 10.00)
        Cat owes Ann 0.00 for repairs (was 30.00)

        """,
    }
  })
}
