// Checks that the walk-through in README.md runs as shown.
import server/scenarios { CommandResult, run_command, write_file }
import ../main { with_tool }

const readme: [u8] = embed "../../README.md"
const history: [u8] = embed "../../examples/ann-leaves.json"

// Returns what's inside each of the README's code blocks that opens with that word.
fn blocks(language: Str) -> List<Text> {
  text = readme.utf8() else panic("the README is text")
  text.split_text("```").filter_map(piece => Text(try piece.strip_prefix("{language}\n")))
}

test "the README shows the example's history, and what each command prints" with scenarios {
  expect blocks("json") == [history.utf8_lossy()]
  sessions = blocks("console")
  expect sessions.size == 3
  with_tool(() => {
    write_file("examples/ann-leaves.json", history)
    for session in sessions {
      (command, printed) = session.cut('\n')
      expect run_command(command.trim_prefix("$ tmp/main "))
        == CommandResult { stdout: printed else panic("the output follows the command") }
    }
  })
}
