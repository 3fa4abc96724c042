// load-ledger LAYOUT SEQUENCE
//
// Exits with 0 if every step is allowed, 1 if any is refused, 2 if the arguments or the files are
// bad, and 3 if the report couldn't be written.

must be proved

import cli
import io
import system
import ./input
import ./report

// Reports the wrist's load after each step of a pick sequence.
data Options {
  layout: cli.File,    // the wrist's limit, and each tool's components and pockets
  sequence: cli.File,  // the picks, releases and tool changes, one on each line
}

Options is cli.Cli { layout as "LAYOUT", sequence as "SEQUENCE" }

type BadInput { message: Text }

fn parse_file<T: Owned>(path: Path, parse: fn(Str) -> T fails input.BadLine) -> T fails BadInput {
  text = io.read_text(path) catch e { fail BadInput { message: "{e.unquoted()}" } }
  parse(text) catch line {
    fail BadInput { message: "{path}:{line.number}: {line.problem.message}" }
  }
}

fn report_on(layout_path: Path, sequence_path: Path) -> report.Report fails BadInput {
  layout = parse_file(layout_path, text => input.parse_layout(text))
  steps = parse_file(sequence_path, text => input.parse_sequence(text, layout))
  report.run(layout, steps)
}

fn main() -> u8 {
  options = cli.read<Options>("load-ledger") catch e { return cli.report(e) }
  loads = report_on(options.layout.path(), options.sequence.path()) catch e {
    return io.report(2, "load-ledger: {system.unquoted_line(e.message)}")
  }

  io.write_stdout(loads.text) catch e {
    return io.report(3, "load-ledger: the report is incomplete: {e}")
  }

  if loads.has_refusal { 1 } else { 0 }
}
