// load-ledger LAYOUT SEQUENCE
//
// Exits with 0 if every step is allowed, 1 if any is refused, 2 if the arguments or the files are
// bad, and 3 if the report couldn't be written. A sequence with no steps is a bad file.

must be proved
must not panic

import cli
import io
import system
import ./input
import ./report

// Reports the wrist's load after each step of a pick sequence.
data Options {
  layout: cli.File,    // the wrist's ratings, and each tool's components and pockets
  sequence: cli.File,  // the picks, releases, tool changes and limits, one on each line
}

Options is cli.Cli { layout as "LAYOUT", sequence as "SEQUENCE" }

type BadInput { message: Text }

fn parse_file<T: Owned>(path: Path, parse: fn(Str) -> T fails input.BadLine) -> T fails BadInput {
  text = io.read_text(path) catch e { fail BadInput { message: "{e.unquoted()}" } }
  parse(text) catch line {
    fail BadInput { message: "{path}:{line.number}: {line.problem.message}" }
  }
}

spec fn was_read_from(path: Path, text: Str) -> Bool {
  any io.read_text(from, _) returned contents { from == path and contents == text }
}

fn report_on(layout_path: Path, sequence_path: Path) -> report.Report fails BadInput {
  // It reports on what each file holds, and on nothing else.
  claim before input.parse_layout(text) { was_read_from(layout_path, text) }
  claim before input.parse_sequence(text, _) { was_read_from(sequence_path, text) }
  claim before input.parse_sequence(_, layout) {
    any input.parse_layout(_) returned parsed { identical(parsed, layout) }
  }

  claim if succeeds {
    any report.run(layout, sequence) returned made {
      made == result
        and (any input.parse_layout(_) returned parsed { identical(parsed, layout) })
        and any input.parse_sequence(_, _) returned parsed { parsed == sequence }
    }
  }

  // Two good files always get their report.
  claim if fails {
    io.read_text failed _ or input.parse_layout failed _ or input.parse_sequence failed _
  }

  layout = parse_file(layout_path, text => input.parse_layout(text))
  sequence = parse_file(sequence_path, text => input.parse_sequence(text, layout))
  report.run(layout, sequence)
}

fn main() -> u8 {
  claim report_on.calls.size <= 1
  claim if report_on failed _ { result == 2 and io.write_stdout never called }
  claim if io.write_stdout failed _ { result == 3 }
  claim if io.write_stdout never failed {
    every report_on(_, _) returned made {
      io.printed() == made.text.bytes and result == if made.has_refusal { 1 } else { 0 }
    }
  }

  // Only `--help` or a bad argument ends it without a report being tried.
  claim report_on called or cli.read failed _

  options = cli.read<Options>("load-ledger") catch e { return cli.report(e) }
  loads = report_on(options.layout.path(), options.sequence.path()) catch e {
    return io.report(2, "load-ledger: {system.unquoted_line(e.message)}")
  }

  io.write_stdout(loads.text) catch e {
    return io.report(3, "load-ledger: the report is incomplete: {e}")
  }

  if loads.has_refusal { 1 } else { 0 }
}
