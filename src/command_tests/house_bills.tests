// House bills, as reports and quotes give them.
import server/scenarios { CommandResult, run_command }
import ../main { with_tool }
import ./histories {
  buyout, end, handover, history_of, inspection, move_out, note, payback, repair, usual_house,
}

test "a report on a house bill" with scenarios {
  with_tool(() => {
    history = history_of(usual_house, [
      inspection("2025-10-01", [note("hob", 120, caused_by: ["Bob"])]),
      repair("2025-10-08", of: "hob", cost: 90, paid_by: "Cat", house_bill: true),
    ])

    expect run_command("report -", input: history) == CommandResult {
      stdout: """
        Protected deposit: 1500.00

        Tenant  Room     Share  Held back
        Ann     attic   600.00       0.00
        Bob     box     400.00       0.00
        Cat     garden  500.00       0.00

        Repair  Paid by   Cost  Borne by
        hob     Cat      90.00  Ann 30.00, Bob 30.00, Cat 30.00

        Ann owes Cat 30.00 for repairs
        Bob owes Cat 30.00 for repairs

        """,
    }
  })
}

test "a repair whose house_bill is false falls on those answerable" with scenarios {
  with_tool(() => {
    history = history_of(usual_house, [
      inspection("2025-10-01", [note("hob", 120, caused_by: ["Bob"])]),
      repair("2025-10-08", of: "hob", cost: 90, paid_by: "Cat", house_bill: false),
    ])

    expect run_command("report -", input: history) == CommandResult {
      stdout: """
        Protected deposit: 1500.00

        Tenant  Room     Share  Held back
        Ann     attic   600.00       0.00
        Bob     box     400.00       0.00
        Cat     garden  500.00       0.00

        Repair  Paid by   Cost  Borne by
        hob     Cat      90.00  Bob 90.00

        Bob owes Cat 90.00 for repairs

        """,
    }
  })
}

test "a report on a house bill with odd pennies, after a handover" with scenarios {
  with_tool(() => {
    history = history_of(usual_house, [
      handover("2026-02-01", leaving: "Ann", arriving: "Dev"),
      buyout("2026-02-03", buyer: "Dev", seller: "Ann", amount: 600),
      repair("2026-03-01", of: "window", cost: 100.01, paid_by: "Dev", house_bill: true, damage: [
        note("window", 100, room: "attic"),
      ]),
    ])

    expect run_command("report -", input: history) == CommandResult {
      stdout: """
        Protected deposit: 1500.00

        Tenant  Room     Share  Held back
        Ann     (left)    0.00       0.00
        Bob     box     400.00       0.00
        Cat     garden  500.00       0.00
        Dev     attic   600.00       0.00

        Repair  Paid by    Cost  Borne by
        window  Dev      100.01  Bob 33.34, Cat 33.34, Dev 33.33

        Bob owes Dev 33.34 for repairs
        Cat owes Dev 33.34 for repairs

        """,
    }
  })
}

test "a report on a house bill that frees a leaver's holdback" with scenarios {
  with_tool(() => {
    history = history_of(usual_house, [
      move_out("2026-02-01", tenant: "Ann", damage: [
        note("carpet", 80, room: "attic"),
        note("blind", 25, room: "attic"),
      ]),
      repair("2026-02-10", of: "carpet", cost: 60, paid_by: "Bob", house_bill: true),
    ])

    expect run_command("report -", input: history) == CommandResult {
      stdout: """
        Protected deposit: 1500.00

        Tenant  Room     Share  Held back
        Ann     (left)  600.00      25.00
        Bob     box     400.00       0.00
        Cat     garden  500.00       0.00

        Damage  Dated       Estimate  Answerable
        blind   2026-02-01     25.00  Ann 25.00

        Repair  Paid by   Cost  Borne by
        carpet  Bob      60.00  Bob 30.00, Cat 30.00

        The next tenant of attic will owe Ann 575.00
        Cat owes Bob 30.00 for repairs

        """,
    }
  })
}

test "a quote takes a leaver's part of a house bill off the price" with scenarios {
  with_tool(() => {
    history = history_of(usual_house, [
      inspection("2025-10-01", [note("hob", 120, caused_by: ["Bob"])]),
      repair("2025-10-08", of: "hob", cost: 90, paid_by: "Cat", house_bill: true),
    ])

    expect run_command("quote - --on 2026-02-01 --leaving Ann --arriving Dev", input: history)
      == CommandResult {
        stdout: """
          Ann's share: 600.00

          Dev owes Ann 570.00
          Dev owes Cat 30.00
          Ann owes Cat 0.00 for repairs (was 30.00)

          """,
      }
  })
}

test "a report after the end offsets two house bills and a payback" with scenarios {
  with_tool(() => {
    history = history_of(usual_house, [
      inspection("2025-10-01", [note("hob", 120, caused_by: ["Bob"])]),
      repair("2025-10-08", of: "hob", cost: 90, paid_by: "Cat", house_bill: true),
      repair("2026-01-05", of: "door", cost: 150, paid_by: "Ann", house_bill: true, damage: [
        note("door", 150, room: "garden"),
      ]),
      payback("2026-01-20", from: "Bob", to: "Cat", amount: 30),
      end("2026-08-31"),
    ])

    expect run_command("report -", input: history) == CommandResult {
      stdout: """
        Protected deposit: 1500.00
        Kept by the landlord: 0.00

        Tenant   Share  Kept  Refund
        Ann     600.00  0.00  600.00
        Bob     400.00  0.00  400.00
        Cat     500.00  0.00  500.00

        Repair  Paid by    Cost  Borne by
        hob     Cat       90.00  Ann 30.00, Bob 30.00, Cat 30.00
        door    Ann      150.00  Ann 50.00, Bob 50.00, Cat 50.00

        Bob owes Ann 50.00 for repairs
        Cat owes Ann 20.00 for repairs

        """,
    }
  })
}

test "a house bill with no cost is told that it needs one" with scenarios {
  with_tool(() => {
    history = history_of(usual_house, [
      inspection("2025-10-01", [note("hob", 120, caused_by: ["Bob"])]),
      each(
        repair("2025-10-08", of: "hob", house_bill: true),
        repair("2025-10-08", of: "hob", paid_by: "Cat", house_bill: true),
      ),
    ])

    expect run_command("report -", input: history) == CommandResult {
      exit_code: 1,
      stderr: "handovers: event 2, on 2025-10-08: "
        + "the repair of hob is a house bill, so it needs a cost\n",
    }
  })
}

test "a house bill that nobody here may bear says why" with scenarios {
  with_tool(() => {
    history = history_of(usual_house, [
      inspection("2025-10-01", [note("hob", 120, caused_by: ["Bob"])]),
      move_out("2025-10-02", tenant: "Ann"),
      move_out("2025-10-02", tenant: "Bob"),
      handover("2025-10-02", leaving: "Cat", arriving: "Dev"),
      repair("2025-10-08", of: "hob", cost: 90, paid_by: "Dev", house_bill: true),
    ])

    expect run_command("report -", input: history) == CommandResult {
      exit_code: 1,
      stderr: "handovers: event 5, on 2025-10-08: "
        + "hob can't be a house bill, as no present tenant lived here when it happened\n",
    }
  })
}

test "a payback after the end is refused" with scenarios {
  with_tool(() => {
    history = history_of(usual_house, [
      inspection("2025-10-01", [note("hob", 120, caused_by: ["Bob"])]),
      repair("2025-10-08", of: "hob", cost: 90, paid_by: "Cat", house_bill: true),
      end("2026-08-31"),
      payback("2026-09-02", from: "Bob", to: "Cat", amount: 30),
    ])

    expect run_command("report -", input: history) == CommandResult {
      exit_code: 1,
      stderr: "handovers: event 4, on 2026-09-02: "
        + "the tenancy has ended, and its deposit has been divided\n",
    }
  })
}

test "a newcomer who pays a house bill for older damage is owed all of it" with scenarios {
  with_tool(() => {
    history = history_of(usual_house, [
      inspection("2025-10-01", [note("hob", 120, caused_by: ["Bob"])]),
      handover("2026-02-01", leaving: "Ann", arriving: "Dev"),
      buyout("2026-02-03", buyer: "Dev", seller: "Ann", amount: 600),
      repair("2026-03-01", of: "hob", cost: 90.01, paid_by: "Dev", house_bill: true),
    ])

    expect run_command("report -", input: history) == CommandResult {
      stdout: """
        Protected deposit: 1500.00

        Tenant  Room     Share  Held back
        Ann     (left)    0.00       0.00
        Bob     box     400.00       0.00
        Cat     garden  500.00       0.00
        Dev     attic   600.00       0.00

        Repair  Paid by   Cost  Borne by
        hob     Dev      90.01  Bob 45.01, Cat 45.00

        Bob owes Dev 45.01 for repairs
        Cat owes Dev 45.00 for repairs

        """,
    }
  })
}
