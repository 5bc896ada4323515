// Runs the command on the example. Its other tests are in command_tests/, by subject.
import server/scenarios { CommandResult, run_command }

const example: [u8] = embed "../examples/elm-road.json"

pub fn example_text() -> Text { example.utf8() else panic("the example is text") }

// Runs the scene on a machine that has the command, and the example as house.json.
pub fn with_tool(scene: fn()) {
  scenarios.run(main, autostart: false, files: [("house.json", example_text())], scene)
}

test "a report on a running tenancy" with scenarios {
  with_tool(() => {
    expect run_command("report house.json --on 2026-10-01") == CommandResult {
      stdout: """
        Protected deposit: 1550.00

        Tenant  Room     Share  Held back
        Ann     (left)   80.00      80.00
        Bob     garden  500.00       0.00
        Cat     (left)  100.00      55.00
        Dev     attic   570.00       0.00
        Eve     box     300.00       0.00

        Damage  Dated       Estimate  Answerable
        carpet  2026-02-01     80.00  Ann 80.00
        oven    2026-02-01     90.00  Dev 30.00, Bob 30.00, Cat 30.00
        blind   2026-05-01     25.00  Cat 25.00

        Eve owes Cat 45.00

        Later events left out: 1, starting 2026-12-31

        """,
    }
  })
}

test "a report on a tenancy that has ended" with scenarios {
  with_tool(() => {
    expect run_command("report house.json") == CommandResult {
      stdout: """
        Protected deposit: 1550.00
        Kept by the landlord: 280.00

        Tenant   Share   Kept  Refund
        Ann      80.00  80.00    0.00
        Bob     500.00  87.26  412.74
        Cat     100.00  26.08   73.92
        Dev     570.00  53.33  516.67
        Eve     300.00  33.33  266.67

        Deduction  Charged to  Amount
        cleaning   Bob          33.34
        cleaning   Dev          33.33
        cleaning   Eve          33.33
        carpet     Ann         120.00
        oven       Dev          20.00
        oven       Bob          20.00
        oven       Cat          20.00

        Ann owes Bob 33.92
        Ann owes Cat 6.08

        """,
    }
  })
}

test "a quote" with scenarios {
  with_tool(() => {
    arguments = "quote house.json --on 2026-09-30 --leaving Cat --arriving Eve --accept blind"
    expect run_command(arguments) == CommandResult {
      stdout: """
        Cat's share: 400.00

        Damage  Cat's part  Off the price  Outcome
        oven         30.00          30.00  held back from Cat
        blind        25.00          25.00  passes to Eve

        Eve owes Cat 345.00

        Later events left out: 3, starting 2026-10-01

        """,
    }
  })
}

test "a name can't send escapes to the terminal" with scenarios {
  with_tool(() => {
    hostile = example_text().replace("Ann", `A\u001bnn`)
    result = run_command("report -", input: hostile)
    expect result.exit_code == 0 and not result.stdout.bytes.has(27)
  })
}
