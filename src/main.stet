// The `grid` command. It exits with 1 for a mistake in formulas, a configuration or a stream, and
// with 2 for a wrong option or a file that can't be read or written.

import cli
import io
import ./config
import ./dataflow { Dataflow }
import ./emulator { Emulator }
import ./formulas
import ./layout { Layout }
import ./report
import ./ring { Margin }
import ./row_reader { BadLine }
import ./spool_file { FolderNotOurs }
import ./statements { FileError }
import ./stream
import ./timing { Count, OutOfTicks }

const max_formula_bytes = 10_000_000

// Emulates a grid of reconfigurable arithmetic cells.
type Command =
  | run(Run)                 // run a stream of samples through a configuration
  | words(config: cli.File)  // check a configuration, and list its words' bits and meanings
  | layout(file: cli.File)   // print a configuration that computes a file of formulas

data Run {
  config: cli.File,          // the configuration
  samples: cli.FileOrDash?,  // a line for each row of samples; standard input if it's left out
  formulas: Bool,            // CONFIG is a file of formulas, to lay out first
  queue: Count = 2,          // how many results each output can hold
  read_every: Count = 1,     // read each output at most once in N ticks
  ticks: Bool,               // follow each result with the tick that it left in
  ring: Margin?,             // join the ends: add the last N rows before, and the first N after
}

Command is cli.Cli
Run is cli.Cli { config as "CONFIG", samples as "SAMPLES" }

fn load(file: cli.File) -> Dataflow { Dataflow(config.parse(io.read_text(file.path()))) }

fn lay_out(file: cli.File) -> Layout {
  text = io.read_text(file.path(), max_formula_bytes) catch io.Error { reason: :too_large, .. } {
    message = "too large: the file has over {max_formula_bytes} bytes"
    fail FileError { kind: :formulas, message }
  }

  layout.lay_out(formulas.parse(text))
}

fn run(options: Run) {
  flow = if options.formulas { lay_out(options.config).flow } else { load(options.config) }
  var emulator = Emulator(flow, options.queue, options.read_every)
  input = io.reader_or_stdin(options.samples?.path())
  stream.run(edit emulator, input, options.ticks, options.ring)

  // The report is one of the run's outputs, so it's an error to lose it.
  if Stderr.write(report.run(emulator)) is :failed(reason) {
    fail io.Error { path: "standard error", reason }
  }
}

fn main() -> u8 {
  {
    command = cli.read<Command>("grid", prints_help: false) catch e {
      if e.reason != :help { return cli.report(e) }
      io.write_stdout(e.help.map(line => "{line}\n").join(""))
      return 0
    }

    match command {
      :run(options) => run(options)
      :words(file) => io.write_stdout(report.words(load(file).config))
      :layout(file) => io.write_stdout(lay_out(file).text)
    }
  } catch failure {
    return match failure {
      FileError(e) => io.report(1, "grid: {e.kind.name}: {e}")
      BadLine(e) => io.report(1, "grid: samples: line {e.line_number}: {e.error.message}")
      OutOfTicks(_) => io.report(1, "grid: the run would last over 10^18 ticks")
      FolderNotOurs(e) => {
        Log.line(
          "grid: the temporary folder is owned by another user, so set TMPDIR or give a file"
        )
        io.report(2, "grid: {e.denial}")
      }
      io.Error(e) => if e.reason is :closed { 141 } else { io.report(2, "grid: {e}") }
    }
  }

  0
}
