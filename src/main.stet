// bulk-edits [--seed N] [SCRIPT]
//
// Reads a script from the named file or standard input, and runs it on simulated nodes.
import cli
import io
import system
import ./script { ScriptError }
import ./session { Session }

// Runs a script of edits, faults and crashes on simulated catalog replicas.
data Options {
  script: cli.File?,
  seed: u64 = 1,  // decides which messages are lost and when nodes crash
}

Options is cli.Cli { script as "SCRIPT", seed as "--seed N" }

fn run(text: Str, seed: u64) {
  // No line runs unless the whole script was read without a mistake.
  claim before Session.run(_, _) { script.parse(text) returned _ }

  parsed = script.parse(text)
  var session = Session(parsed.nodes, seed)
  for step in parsed.steps {
    output = session.run(step)
    if not output.is_empty() { io.write_stdout(output) }
  }
}

// Prints the message on standard error, with any control characters escaped, and returns the code.
fn report_error(exit_code: u8, message: Str) -> u8 {
  io.report(exit_code, "bulk-edits: {system.unquoted_line(message)}")
}

fn main() -> u8 {
  options = cli.read<Options>("bulk-edits") catch e { return cli.report(e) }
  bytes = io.reader_or_stdin(options.script?.path()).read_all() catch e {
    return report_error(2, "{e}")
  }

  text = bytes.utf8() else return report_error(2, "the script isn't UTF-8")
  run(text, options.seed) catch e {
    return match e {
      ScriptError(mistake) => report_error(1, "line {mistake.line_number}: {mistake.message}")
      io.Error(lost) => report_error(3, "the output is incomplete: {lost.text()}")
    }
  }

  0
}
