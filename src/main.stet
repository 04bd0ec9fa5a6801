// slips [--seed N] [SCRIPT]
//
// Plays the named script, or standard input if there's none, and prints the trace.
import cli
import io
import system
import ./script
import ./simulation

// Simulates offices that pass applications along, and traces every slip.
data Options {
  script: cli.File?,  // the script to play, or else standard input
  seed: Int = 1,      // chooses the faults of the script's chaos line
}

Options is cli.Cli { script as "SCRIPT" }

// Prints the message on standard error, with any control characters escaped, and returns the code.
fn report_error(exit_code: u8, message: Str) -> u8 {
  io.report(exit_code, "slips: {system.unquoted_line(message)}")
}

fn main() -> u8 {
  options = cli.read<Options>("slips") catch e { return cli.report(e) }
  input = io.reader_or_stdin(options.script?.path()).read_all() catch e {
    return report_error(2, "{e}")
  }

  text = input.utf8() else return report_error(2, "the script isn't UTF-8")
  parsed = script.parse(text) catch e {
    return report_error(2, "line {e.line_number}: {e.problem}")
  }

  io.with_stdout(add => simulation.run(parsed, options.seed, lines => add(lines))) catch e {
    return report_error(3, "the output is incomplete: {e.text()}")
  }

  0
}
