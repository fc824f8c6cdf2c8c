// airtime [LOG]
//
// Replays a captured log, and prints each station's share and the order in which they were served.

must be proved
must only panic explicitly

import airtime
import cli
import io
import system
import ./capture
import ./replay { Replay }

// Replays a log of wireless transmissions, and prints each station's share of the airtime and the
// order in which stations were served. Each line of the log is one of:
//
//   station NUMBER QUANTUM_US
//   leave NUMBER
//   active NUMBER
//   idle NUMBER
//   weight NUMBER WEIGHT
//   tx NUMBER BITS_PER_SECOND FRAME_BYTES RETRIES PREAMBLE_US
//   next
//
// A station that has left joins again by another station line, and keeps its weight. A weight is
// from 1 to 1,000, and starts at 100. A # starts a comment.
data Options {
  log: cli.FileOrDash?,  // the log to replay, or else standard input
}

Options is cli.Cli { log as "LOG" }

fn report_error(exit_code: u8, message: Str) -> u8 {
  io.report(exit_code, "airtime: {system.unquoted_line(message)}")
}

// Returns the exit code.
fn print_output(text: Str) -> u8 {
  io.with_stdout(add => add(text)) catch e {
    return report_error(3, "the output is incomplete: {e}")
  }

  0
}

fn main() -> u8 {
  options = cli.read<Options>("airtime", prints_help: false) catch e {
    if e.reason is not :help { return cli.report(e) }
    return print_output(e.help.map(line => "{line}\n").join(""))
  }

  var replay = Replay.new(), line_number = 0
  io.reader_or_stdin(options.log?.path()).each_line(line => {
    line_number += 1
    if capture.parse(line) is some(event) { replay.apply(event, line_number) }
  }) catch e {
    return match e {
      capture.BadLine(problem) => report_error(1, "line {line_number}: {problem.message}")
      airtime.Refusal(refusal) => report_error(1, "line {line_number}: {refusal}")
      io.Error(error) => report_error(2, "{error}")
    }
  }

  // This waits for the end of the log, so that a replay that's stopped prints only its error.
  if replay.warning() is some(warning) { Log.line("airtime: {system.unquoted_line(warning)}") }

  print_output(replay.report())
}
