// These tests run the real main on a simulated machine, and cover its input, options and exit
// codes. What it prints is tested beside the module that writes it, by the helpers here.
import server/scenarios { CommandResult, run_command, start_command }
import ./samples { amendment }

with scenarios

pub const wire_format: [u8] = embed "../examples/wire-format.txt"
const wire_format_report: [u8] = embed "../examples/wire-format.out"

// Starts a fresh machine, whose file `in` is the example from README.md.
fn with_tool(scene: fn()) {
  scenarios.run(main, autostart: false, () => {
    scenarios.write_file("in", wire_format)
    scene()
  })
}

fn run_tool(arguments: Str, input: [u8] = []) -> CommandResult {
  var ended = CommandResult {}
  with_tool(() => { ended = run_command(arguments, input) })
  ended
}

// What a run prints. It has to exit with 0, and print no error.
pub fn output_of(arguments: Str, input: [u8] = []) -> Text {
  ended = run_tool(arguments, input)
  expect ended.exit_code == 0 and ended.stderr == ""
  ended.stdout
}

// The reason that a run gives for refusing. It has to exit with 1, and print nothing else.
pub fn refusal_of(arguments: Str, input: [u8] = []) -> Text {
  ended = run_tool(arguments, input)
  reason = ended.stderr.trim_prefix("agenda: ").trim_suffix("\n")
  expect ended == CommandResult { exit_code: 1, stderr: "agenda: {reason}\n" }
  reason
}

test "reports on a file, or on standard input" {
  expected = CommandResult { stdout: wire_format_report.utf8_lossy() }
  expect run_tool("in") == expected
  expect run_tool("", input: wire_format) == expected
  expect run_tool("-", input: wire_format) == expected
}

test "a mistake in the file exits with 1, and prints no report" {
  expect refusal_of("", input: "proposals: A, B\nmember Ann: A > C")
    == "line 2: 'C' isn't one of the proposals"
  expect refusal_of("", input: "") == "there's no 'proposals:' line"
}

test "orders that contradict each other exit with 1, and give the line that closes the loop" {
  file = """
    proposals: A, B, C
    majority: simple
    order: A before B before C
    order: C before A
    4 members: A > B > C
    3 members: B > C > A
    2 members: C > A > B

    """

  expect refusal_of("", input: file) == "line 4: no agenda can have A before B before C before A"
}

test "missing rankings are reported before too many votes" {
  expect refusal_of("", input: "proposals: A, B\nmajority: 5 votes\n")
    == "there are no rankings, such as 'member Ann: A > B'"
}

test "a number of votes that can't be exits with 1, and gives its line" {
  too_many = "proposals: A, B\n\nmajority: 4 votes\nmember Ann: B > A\n2 members: A > B\n"
  expect refusal_of("", input: too_many)
    == "line 3: this needs 4 votes, but the file has only 3 members"

  rest = each(
    "majority: 0 votes\nmember Ann: B > A\n",
    "majority: 2 votes of all members\nmember Ann: B > A\n2 members: A > B\n",
  )
  expect refusal_of("", input: "proposals: A, B\n{rest}")
    == "line 2: expected just 'N votes' or 'at least N votes', where N is 1 or more, in digits"
}

test "an absence that can't be exits with 1, and prints no report" {
  expect refusal_of("--absent line:6 --absent line:6 --absent line:6", input: amendment)
    == "--absent: 'line:6' is given too often, since that ranking has 2 members"
}

test "a missing file or a wrong option exits with 2" {
  expect run_tool("x")
    == CommandResult { exit_code: 2, stderr: "agenda: \"x\": no such file or folder\n" }
  expect run_tool("--nonsense").exit_code == 2
  expect run_tool("--help").stdout.contains("proposals: A, B, C")
  expect run_tool("--help").stdout.contains("5 votes")
}

test "--absences with another number, or with --replay, is a wrong option" {
  for rest in ["0", "4", "-1", "two", "1.5", "", "1 --replay JSON,CBOR,Protobuf,XML"] {
    ended = run_tool("in --absences {rest}")
    expect ended.exit_code == 2 and ended.stdout == "" and ended.stderr.contains("--absences")
  }
}

test "a reader that goes away ends the tool with 141" {
  with_tool(() => {
    process = start_command("in")
    process.close_output()
    expect process.wait_for_exit(1m) == 141
  })
}
