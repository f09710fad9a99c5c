// Reads a viewer's history as JSON, and prints a receipt for each gift in it.

// This covers the library too.
must only panic explicitly

import cli
import history { History }
import io
import json
import report
import system

// Shows where the money behind each of a viewer's gifts goes.
data Options {
  file: cli.File?,  // the viewer's history, as JSON (standard input if it's left out)
  as_json: Bool,    // print the receipts as JSON
}

Options is cli.Cli { file as "FILE", as_json as "--json" }

fn main() -> u8 {
  options = cli.read<Options>("gift-trace") catch e { return cli.report(e) }
  input = io.reader_or_stdin(options.file?.path()).read_all() catch e {
    return report_error(2, "{e}")
  }

  // The reading is strict, so that a misspelled fee is refused and isn't taken as no fee.
  receipts = json.decode_strict<History>(input).receipts() catch e { return report_error(1, "{e}") }

  output = if options.as_json {
    "{json.pretty(json.encode(receipts))}\n"
  } else {
    receipts.map(receipt => report.text(receipt)).join("\n")
  }

  io.write_stdout(output) catch e { return report_error(3, "the output is incomplete: {e}") }
  0
}

fn report_error(exit_code: u8, message: Str) -> u8 {
  io.report(exit_code, "gift-trace: {system.unquoted_line(message)}")
}
