// agenda [FILE] [--absent WHO]... [--absences N | --replay AGENDA]
//
// Reads a meeting's file, and reports whether the order of voting would settle the outcome.
import cli
import io
import system
import ./absence_report
import ./apologies
import ./meeting_file
import ./outlook { Limit }
import ./replay
import ./report

// Counts the voting orders that each proposal would win. FILE, or standard input, has lines like:
//   proposals: A, B, C
//   majority: simple
//   order: A before C
//   member Ann: A > B > C
//   3 members: C > A = B
// A majority may also be a share, as in "2/3" or "more than 60% of all members".
// Or it may be a number, as in "5 votes". A challenger always needs more for than against.
data Options {
  file: cli.FileOrDash?,
  absent: List<Text>,  // a member who stays away, by name or as "line:5" for a shared ranking
  absences: Limit?,    // show instead whether 1, 2 or 3 more absences could change who can win
  replay: Text?,       // show the votes of one agenda instead, such as "B, A, C"
} where absences is none or replay is none, "--absences can't be used with --replay"

Options is cli.Cli {
  file as "FILE", absent as "--absent WHO", absences as "--absences N", replay as "--replay AGENDA"
}

// The ways that a run can fail. Each one holds the message for the user.
type Failure = mistake(Text) | read_failed(Text) | write_failed(Text)

fn run(options: Options) {
  input = io.reader_or_stdin(options.file?.path()).read_all() catch e {
    fail Failure.read_failed("{e}")
  }

  var meeting = meeting_file.read(input) catch mistake {
    place = if mistake.line is some(line) { "line {line}: " } else { "" }
    fail Failure.mistake("{place}{mistake.problem.message()}")
  }

  apologies.record(edit meeting, options.absent) catch problem {
    fail Failure.mistake("--absent: {problem.message()}")
  }

  output = if options.replay is some(agenda) {
    replay.write(meeting, agenda) catch problem {
      fail Failure.mistake("--replay: {problem.message()}")
    }
  } else if options.absences is some(limit) {
    absence_report.write(meeting, limit)
  } else {
    report.write(meeting)
  }

  io.with_stdout(add => add(output)) catch e {
    fail Failure.write_failed("the output is incomplete: {e.text()}")
  }
}

// Prints the message on standard error, with any control characters escaped, and returns the code.
fn report_error(exit_code: u8, message: Str) -> u8 {
  io.report(exit_code, "agenda: {system.unquoted_line(message)}")
}

fn main() -> u8 {
  options = cli.read<Options>("agenda") catch e { return cli.report(e) }
  run(options) catch failure {
    return match failure {
      :mistake(message) => report_error(1, message)
      :read_failed(message) => report_error(2, message)
      :write_failed(message) => report_error(3, message)
    }
  }

  0
}
