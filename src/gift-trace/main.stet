// Reads a viewer's history as JSON, and prints a receipt for each gift in it, or a statement.

// This covers the library too.
must only panic explicitly

import cli
import dates { Day, Period, are_in_order }
import history { History }
import io
import json
import report
import statement { Statement }
import system

// Shows where the money behind each of a viewer's gifts goes.
data Options {
  file: cli.File?,     // the viewer's history, as JSON (standard input if it's left out)
  as_json: Bool,       // print the receipts or the statement as JSON
  as_statement: Bool,  // print one statement instead of receipts
  from: Day?,          // the statement's first day, as YYYY-MM-DD
  to: Day?,            // the statement's last day, as YYYY-MM-DD
}
  where as_statement or (from is none and to is none), "--from and --to need --statement",
    are_in_order(from, to), "--from is later than --to"

Options is cli.Cli {
  file as "FILE",
  as_json as "--json",
  as_statement as "--statement",
  from as "--from DATE",
  to as "--to DATE"
}

fn main() -> u8 {
  options = cli.read<Options>("gift-trace") catch e { return cli.report(e) }
  input = io.reader_or_stdin(options.file?.path()).read_all() catch e {
    return report_error(2, "{e}")
  }

  output = output_for(input, options) catch e {
    message = match e {
      json.Error(problem) => describe(problem)
      else => "{e}"
    }

    return report_error(1, message)
  }

  io.write_stdout(output) catch e { return report_error(3, "the output is incomplete: {e}") }
  0
}

fn output_for(take input: List<u8>, options: Options) -> Text {
  if options.as_statement {
    statement = Statement.of(read_history(input), Period { from: options.from, to: options.to })
    if options.as_json { return "{json.pretty(json.encode(statement))}\n" }
    return report.statement_text(statement)
  }

  receipts = read_history(input).receipts()
  if options.as_json { return "{json.pretty(json.encode(receipts))}\n" }
  receipts.map(receipt => report.text(receipt)).join("\n")
}

// The reading is strict, so that a misspelled fee is refused and isn't taken as no fee.
// This takes the input, so that its memory is freed before the output is built.
fn read_history(take input: List<u8>) -> History { json.decode_strict<History>(input) }

// An error's own text is meant for a log, and has a * for any part of the path that may be private.
// The viewer wrote the history, so they're shown that part too.
fn describe(problem: json.Error) -> Text {
  if problem.logged_path().has('*') { problem.public_message() } else { "{problem}" }
}

fn report_error(exit_code: u8, message: Str) -> u8 {
  io.report(exit_code, "gift-trace: {system.unquoted_line(message)}")
}
