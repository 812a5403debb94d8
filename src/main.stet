// retrace: replays a trace of file calls on simulated storage devices.
import cli
import io
import system
import ./parse { Parser }
import ./trace { BadLine, Trace }

// Reads a trace of file calls.
data Options { trace: cli.FileOrDash }

Options is cli.Cli { trace as "TRACE" }

fn read_trace(file: cli.FileOrDash) -> Trace {
  var parser = Parser()
  io.reader_or_stdin(file.path()).each_line(line => parser.add_line(line))
  parser.finish()
}

fn report_error(exit_code: u8, message: Str) -> u8 {
  io.report(exit_code, "retrace: {system.unquoted_line(message)}")
}

fn main() -> u8 {
  options = cli.read<Options>("retrace") catch e { return cli.report(e) }
  recording = read_trace(options.trace) catch failure {
    return match failure {
      BadLine(bad) => report_error(1, "line {bad.line}: {bad.problem}")
      io.Error(e) => report_error(2, "{e}")
    }
  }

  Console.print(recording.calls.size.with_noun("call", "calls"))
  0
}
