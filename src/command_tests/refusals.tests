// Histories and options that the command refuses, and what it says of them.
import server/scenarios { CommandResult, run_command }
import ../main { example_text, with_tool }
import ./histories {
  acceptance, buyout, end, handover, history_of, house_with_dearer_box, inspection, move_in,
  move_out, note, payback, rent_change, repair, room_swap, usual_house,
}

test "each kind of failure has its message and exit code" with scenarios {
  with_tool(() => {
    expect run_command("report -", input: example_text().replace("490", "491")) == CommandResult {
      exit_code: 1,
      stderr: "handovers: event 2, on 2026-02-03: Ann has only 490.00 for sale\n",
    }

    expect run_command("report -", input: example_text().replace("490", "-1")) == CommandResult {
      exit_code: 1,
      stderr: "handovers: \"events[1].amount\": must be at least 0\n",
    }

    expect run_command("quote house.json --on 2026-03-01 --leaving Ann --arriving Eve")
      == CommandResult { exit_code: 1, stderr: "handovers: Ann doesn't live here\n" }
    expect run_command("report gone")
      == CommandResult { exit_code: 2, stderr: "handovers: \"gone\": no such file or folder\n" }
    expect run_command("quote house.json").exit_code == 2
  })
}

test "a mistyped year can't get a share that was bought out quoted again" with scenarios {
  with_tool(() => {
    history = example_text().replace("2026-02-03", "2062-02-03")
    expect run_command("quote - --on 2026-09-30 --leaving Dev --arriving Eve", input: history)
      == CommandResult {
        exit_code: 1,
        stderr: "handovers: event 3, on 2026-05-01: events have to be in date order, "
          + "and there's one on 2062-02-03\n",
      }
  })
}

test "a newcomer with an empty name is refused" with scenarios {
  with_tool(() => {
    history = history_of(house_with_dearer_box, [
      room_swap("2026-01-10", tenant: "Ann", room: "garden"),
      inspection("2026-03-01", [note("flood", 450, room: "garden")]),
    ])

    arguments = `quote - --on 2026-03-31 --leaving Ann --arriving ""`
    result = run_command(arguments, input: history)
    expect result.exit_code == 1 and result.stdout == "" and result.stderr.contains("empty")
  })
}

test "a history is refused if any one name or id in it is empty, even in an event that's left out"
    with scenarios {
  // This has every field that holds a name or an id.
  history = history_of(usual_house, [
    inspection("2025-10-01", [note("door", 9, caused_by: ["Bob"])]),
    move_out("2025-10-02", tenant: "Bob"),
    acceptance("2025-10-03", tenant: "Cat", from: "Bob", of: "door"),
    repair("2025-10-04", of: "door", cost: 9, paid_by: "Ann"),
    payback("2025-10-04", from: "Cat", to: "Ann", amount: 9),
    move_in("2025-10-05", tenant: "Bob", room: "box"),
    rent_change("2025-10-06", repayments: [("Bob", 0)]),
    handover("2026-02-01", leaving: "Ann", arriving: "Dev", accepts: ["oven"], damage: [
      note("carpet", 80, room: "attic"),
      note("oven", 90),
    ]),
    buyout("2026-02-03", buyer: "Dev", seller: "Ann", amount: 490),
    room_swap("2026-05-01", tenant: "Bob", room: "garden", damage: [
      note("blind", 25, room: "garden"),
    ]),
    buyout("2026-05-02", buyer: "Bob", seller: "Cat", amount: 100),
    rent_change("2026-09-01", rents: [("attic", 650)], top_ups: [("Dev", 50)]),
    handover("2026-10-01", leaving: "Cat", arriving: "Eve"),
    buyout("2026-10-01", buyer: "Eve", seller: "Cat", amount: 300),
    end("2026-12-31", damage: [note("cleaning", 100)], deductions: [
      ("carpet", 120),
      ("oven", 60),
      ("cleaning", 100),
    ]),
  ])

  names = "Ann Bob Cat Dev Eve attic box garden door carpet oven blind cleaning".words().list()
  pieces = history.split('"').list()
  with_tool(() => {
    arguments = each("report -", "report - --on 2025-09-01")
    expect run_command(arguments, input: history).exit_code == 0
    for at, piece in pieces {
      if not names.has(piece) { continue }
      emptied = pieces[..at].join(`"`) + `""` + pieces[at + 1..].join(`"`)
      result = run_command(arguments, input: emptied)
      expect result.exit_code == 1 and result.stdout == "" and result.stderr.contains("empty")
    }
  })
}

test "a quote is refused if any name or id in its options is empty" with scenarios {
  with_tool(() => {
    arguments = "quote house.json --on 2026-09-30 --leaving Cat --arriving Eve --accept blind"
    result = run_command(arguments.replace(each("Cat", "Eve", "blind"), `""`))
    expect result.exit_code == 1 and result.stdout == "" and result.stderr.contains("empty")
  })
}

test "damage that's accepted twice in one handover is said to be listed twice" with scenarios {
  with_tool(() => {
    history = history_of(house_with_dearer_box, [
      room_swap("2026-01-10", tenant: "Ann", room: "garden"),
      inspection("2026-03-01", [note("flood", 450, room: "garden")]),
    ])

    arguments = "quote - --on 2026-03-31 --leaving Ann --arriving Dev --accept flood --accept flood"
    expect run_command(arguments, input: history)
      == CommandResult { exit_code: 1, stderr: "handovers: the damage flood is listed twice\n" }
  })
}

test "a newcomer can't be blamed for damage on the day they arrive" with scenarios {
  with_tool(() => {
    history = history_of(usual_house, [
      handover("2026-02-01", leaving: "Ann", arriving: "Dev"),
      inspection("2026-02-01", [note("door", 50, room: "attic", caused_by: ["Dev"])]),
    ])

    expect run_command("report -", input: history) == CommandResult {
      exit_code: 1,
      stderr: "handovers: event 2, on 2026-02-01: Dev didn't live here when door happened\n",
    }
  })
}
