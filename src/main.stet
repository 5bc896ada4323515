// A command that drives the library in handovers/. It only reads the history that it's given.
import cli
import io
import system
import time { Date }
import ./handovers/events { Handover }
import ./handovers/history { History }
import ./handovers/quote { Quote }
import ./handovers/terms { DamageId, Tenant }
import ./report

// Resettles a shared rental deposit, from a tenancy's history in JSON.
data Options { command: Command }

type Command =
  | report(file: cli.FileOrDash, ReportOptions)  // show shares and debts, or the settlement
  | quote(file: cli.FileOrDash, QuoteOptions)    // work out a handover that isn't recorded yet

data ReportOptions {
  on: Date?,  // leave out events after this day
}

data QuoteOptions {
  on: Date,  // the day of the handover; later events are left out
  leaving: Text,
  arriving: Text,
  accept: List<Text>,  // damage that the newcomer takes on
}

Options is cli.Cli { command as "COMMAND" }
ReportOptions is cli.Cli { on as "--on DATE" }

QuoteOptions is cli.Cli {
  on as "--on DATE"
  leaving as "--leaving NAME"
  arriving as "--arriving NAME"
  accept as "--accept DAMAGE"
}

// This refuses the handover, so it isn't a wrong argument.
type EmptyOption { name: Text }

EmptyOption is Shown {
  fn text(self) -> Text { "{@name} can't be empty" }
}

fn read_history(file: cli.FileOrDash) -> History {
  History.read(io.reader_or_stdin(file.path()).read_all())
}

fn run(command: Command) -> Text {
  match command {
    :report(file, options) => {
      history = read_history(file)
      answer = report.of_tenancy(history.replay(options.on))
      report.with_left_out(answer, history.left_out(options.on))
    }
    :quote(file, options) => {
      history = read_history(file)
      handover = Handover {
        leaving: Tenant.of(options.leaving) else fail EmptyOption { name: "--leaving" },
        arriving: Tenant.of(options.arriving) else fail EmptyOption { name: "--arriving" },
        accepts: options.accept.map(id => DamageId.of(id)
          else fail EmptyOption { name: "--accept" }),
      }

      quote = Quote.new(history.replay(options.on), options.on, handover)
      report.with_left_out(report.of_quote(handover, quote), history.left_out(options.on))
    }
  }
}

fn complain(exit_code: u8, message: Str) -> u8 {
  io.report(exit_code, "handovers: {system.unquoted_line(message)}")
}

fn main() -> u8 {
  options = cli.read<Options>("handovers") catch e { return cli.report(e) }
  output = run(options.command) catch e {
    return complain(if e is io.Error(_) { 2 } else { 1 }, "{e}")
  }

  io.with_stdout(add => add(output)) catch e { return complain(3, "output was lost: {e}") }
  0
}
