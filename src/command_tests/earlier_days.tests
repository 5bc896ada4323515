// Answers for an earlier day, and what they say of the events that they leave out.
import server/scenarios { CommandResult, run_command }
import ../main { with_tool }
import ./histories {
  buyout, end, handover, history_of, house_with_dearer_box, inspection, note, usual_house,
}

test "a quote says that it left out a buyout whose year was mistyped" with scenarios {
  with_tool(() => {
    history = history_of(usual_house, [
      handover("2026-02-01", leaving: "Ann", arriving: "Dev"),
      buyout("2062-02-03", buyer: "Dev", seller: "Ann", amount: 600),
    ])

    expect run_command("quote - --on 2026-06-30 --leaving Dev --arriving Eve", input: history)
      == CommandResult {
        stdout: """
          Dev's share: 0.00

          Eve owes Ann 600.00

          Later events left out: 1, starting 2062-02-03

          """,
      }
  })
}

test "a report on an earlier day says how many events it left out" with scenarios {
  with_tool(() => {
    history = history_of(house_with_dearer_box, [
      handover("2026-02-01", leaving: "Ann", arriving: "Dev"),
      buyout("2026-02-03", buyer: "Dev", seller: "Ann", amount: 600),
      end("2026-08-31"),
    ])

    expect run_command("report - --on 2026-02-01", input: history) == CommandResult {
      stdout: """
        Protected deposit: 1500.00

        Tenant  Room     Share  Held back
        Ann     (left)  600.00       0.00
        Bob     box     500.00       0.00
        Cat     garden  400.00       0.00
        Dev     attic     0.00       0.00

        Dev owes Ann 600.00

        Later events left out: 2, starting 2026-02-03

        """,
    }
  })
}

type Year = Int where 2026 <= it <= 2030

test "an answer is that of the events up to its day, and then owns up to all the others" (
  years: List<Year>,
  last_year: Year,
  has_end: Bool,
  is_quote: Bool,
) with scenarios {
  dates = years.sorted().map(year => "{year}-06-30")
  var events = List<Text>()
  for at, date in dates {
    is_end = has_end and at == dates.size - 1
    events.push(if is_end { end(date) } else { inspection(date, [note("mark {at}", 3)]) })
  }

  command = if is_quote { "quote - --leaving Ann --arriving Dev" } else { "report -" }
  arguments = "{command} --on {last_year}-06-30"
  kept = years.count(year => year <= last_year)
  with_tool(() => {
    var expected = run_command(arguments, input: history_of(usual_house, events[..kept]))
    expect expected.exit_code
      == if is_quote and has_end and kept > 0 and kept == dates.size { 1 } else { 0 }
    expect not expected.stdout.contains("left out")
    if dates.get(kept) is some(first) {
      expected.stdout.add("\nLater events left out: {dates.size - kept}, starting {first}\n")
    }

    expect run_command(arguments, input: history_of(usual_house, events)) == expected
  })
}

test "a report on an earlier day is refused if the events are out of date order" with scenarios {
  with_tool(() => {
    history = history_of(usual_house, [
      handover("2026-02-01", leaving: "Ann", arriving: "Dev"),
      buyout("2062-02-03", buyer: "Dev", seller: "Ann", amount: 600),
      inspection("2026-05-01"),
    ])

    expect run_command("report - --on 2026-06-30", input: history) == CommandResult {
      exit_code: 1,
      stderr: "handovers: event 3, on 2026-05-01: events have to be in date order, "
        + "and there's one on 2062-02-03\n",
    }
  })
}
