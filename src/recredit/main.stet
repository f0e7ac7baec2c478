// The command that drives the library.
import cli
import io
import json
import recredit { Case, recalculate }
import system
import ./summary { summarize }

// Recalculates service credits after tickets are regraded, merged or reattributed.
data Options {
  file: cli.FileOrDash?,  // the case, in JSON (standard input if it's left out)
  as_json: Bool,          // print the full statements as JSON
}

Options is cli.Cli { file as "FILE", as_json as "--json" }

fn report_error(exit_code: u8, message: Str) -> u8 {
  io.report(exit_code, "recredit: {system.unquoted_line(message)}")
}

fn main() -> u8 {
  options = cli.read<Options>("recredit") catch e { return cli.report(e) }
  input = io.reader_or_stdin(options.file?.path()).read_all() catch e {
    return report_error(2, "{e}")
  }

  statements = recalculate(json.decode_strict<Case>(input)) catch e {
    return report_error(1, "{e}")
  }

  output = if options.as_json {
    json.pretty(json.encode(statements)) + "\n"
  } else {
    statements.map(summarize).join("\n")
  }

  io.with_stdout(add => add(output)) catch e {
    return report_error(3, "the output is incomplete: {e}")
  }

  0
}
