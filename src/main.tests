// These tests run the real main on a simulated machine.
import server/scenarios { CommandResult, run_command, start_command }

with scenarios

pub const wire_format: [u8] = embed "../examples/wire-format.txt"
const wire_format_report: [u8] = embed "../examples/wire-format.out"

// Starts a fresh machine, whose file `in` is the example from README.md.
fn with_tool(scene: fn()) {
  scenarios.run(main, autostart: false, () => {
    scenarios.write_file("in", wire_format)
    scene()
  })
}

fn run_tool(arguments: Str, input: [u8] = []) -> CommandResult {
  var ended = CommandResult {}
  with_tool(() => { ended = run_command(arguments, input) })
  ended
}

// What a run prints. It has to exit with 0, and print no error.
pub fn output_of(arguments: Str, input: [u8] = []) -> Text {
  ended = run_tool(arguments, input)
  expect ended.exit_code == 0 and ended.stderr == ""
  ended.stdout
}

// The reason that a run gives for refusing. It has to exit with 1, and print nothing else.
pub fn refusal_of(arguments: Str, input: [u8] = []) -> Text {
  ended = run_tool(arguments, input)
  reason = ended.stderr.trim_prefix("agenda: ").trim_suffix("\n")
  expect ended == CommandResult { exit_code: 1, stderr: "agenda: {reason}\n" }
  reason
}

test "reports on a file, or on standard input" {
  expected = CommandResult { stdout: wire_format_report.utf8_lossy() }
  expect run_tool("in") == expected
  expect run_tool("", input: wire_format) == expected
  expect run_tool("-", input: wire_format) == expected
}

test "replays an agenda vote by vote" {
  expect output_of("in --replay json,protobuf,cbor,xml") == """
    To displace the survivor: more than 1/2 of the votes cast

    JSON opens.
    Protobuf displaces JSON, 6 to 2.
    CBOR displaces Protobuf, 5 to 3.
    XML fails to displace CBOR, 3 to 4.
    CBOR wins.

    """
}

test "only a whole, permitted agenda is replayed" {
  expect refusal_of("in --replay CBOR,XML,JSON,Protobuf")
    == "--replay: this agenda isn't permitted: JSON must come before CBOR"
  expect refusal_of("in --replay JSON,CBOR,XML")
    == "--replay: every proposal has to be listed, and this leaves out Protobuf"
  expect refusal_of("in --replay JSON,CBOR,XML,XML") == "--replay: 'XML' is listed twice"
  expect refusal_of("in --replay JSON,YAML") == "--replay: 'YAML' isn't one of the proposals"
}

test "a mistake in the file exits with 1, and prints no report" {
  expect refusal_of("", input: "proposals: A, B\nmember Ann: A > C")
    == "line 2: 'C' isn't one of the proposals"
  expect refusal_of("", input: "") == "there's no 'proposals:' line"
}

test "a missing file or a wrong option exits with 2" {
  expect run_tool("x")
    == CommandResult { exit_code: 2, stderr: "agenda: \"x\": no such file or folder\n" }
  expect run_tool("--nonsense").exit_code == 2
  expect run_tool("--help").stdout.contains("proposals: A, B, C")
  expect run_tool("--help").stdout.contains("5 votes")
}

test "reports on the votes of those present" {
  expect output_of("in --absent line:8 --absent ann --absent line:8") == """
    The result is independent of the agenda: Protobuf wins under every permitted agenda.

    Members: 8
    Absent: Ann; line:8; line:8
    To displace the survivor: more than 1/2 of the votes cast
    Required order: JSON before CBOR

    Proposal       Agendas won   Share
    Protobuf                12  100.0%
    JSON                     0    0.0%
    CBOR                     0    0.0%
    XML                      0    0.0%
    All permitted           12

    Example agendas
      Protobuf wins with: JSON, CBOR, Protobuf, XML

    Why the order doesn't matter
      Protobuf displaces every rival head to head.

    Members who prefer the row to the column (* is enough to displace it)
                     (1)  (2)  (3)  (4)
      (1)  JSON       -    4*   1    2
      (2)  CBOR       1    -    2    1
      (3)  Protobuf   4*   3*   -    4*
      (4)  XML        3*   3*   1    -

    """
}

const amendment = """
  proposals: Keep, Amend, Drop
  majority: simple of all members
  member Ann: Amend > Keep > Drop
  member Lee, Bo: Amend > Drop > Keep
  member Cy: Amend > Drop > Keep
  2 members: Drop > Keep > Amend

  """

test "a replay says who is absent, and they count among all members" {
  arguments = "--absent 'Lee, Bo' --absent line:6 --replay 'Keep, Amend, Drop'"
  expect output_of(arguments, input: amendment) == """
    Absent: Lee, Bo; line:6
    To displace the survivor: more than 1/2 of all members

    Keep opens.
    Amend fails to displace Keep, 2 to 1.
    Drop fails to displace Keep, 2 to 1.
    Keep wins.

    """
}

test "an absence that can't be exits with 1, and prints no report" {
  expect refusal_of("--absent line:6 --absent line:6 --absent line:6", input: amendment)
    == "--absent: 'line:6' is given too often, since that ranking has 2 members"
}

test "says whose absence would change who can win" {
  file = """
    proposals: Red, Green, Blue, Grey
    majority: simple
    member Ann: Green > Red > Blue > Grey
    member Bo: Red > Blue > Green > Grey
    3 members: Red > Green > Blue > Grey
    2 members: Green > Blue > Red > Grey

    """

  expect output_of("--absences 2", input: file) == """
    Who can win could change with 1 absent.

    Members: 7
    To displace the survivor: more than 1/2 of the votes cast
    Can win now: Red

    Red couldn't win without Bo; line:5
    Green could win without Bo
      Green wins with: Green, Red, Blue, Grey

    """
}

test "says when no absences would change who can win" {
  file = """
    proposals: Old, New
    majority: 2/3
    order: Old before New
    member Ann: Old > New
    member Bo: Old > New
    member Cy: Old > New
    member Di: New > Old

    """

  expect output_of("--absences 2", input: file) == """
    Who can win is the same with up to 2 absent.

    Members: 4
    To displace the survivor: at least 2/3 of the votes cast
    Required order: Old before New
    Can win now: Old

    """
}

test "further absences leave out those that are known" {
  expect output_of("in --absent Bo --absences 3") == """
    Who can win could change with 1 absent.

    Members: 8
    Absent: Bo
    To displace the survivor: more than 1/2 of the votes cast
    Required order: JSON before CBOR
    Can win now: CBOR, Protobuf

    CBOR couldn't win without Ann
    Protobuf couldn't win without Ann; line:9

    """
}

test "one member always remains" {
  file = """
    proposals: A, B, C
    majority: simple
    member Ann: A > B > C
    member Bo: B > A > C

    """

  expect output_of("--absences 3", input: file) == """
    Who can win could change with 1 absent.

    Members: 2
    To displace the survivor: more than 1/2 of the votes cast
    Can win now: A, B

    A couldn't win without Ann
    B couldn't win without Bo

    """
}

test "--absences with another number, or with --replay, is a wrong option" {
  for rest in ["0", "4", "-1", "two", "1.5", "", "1 --replay JSON,CBOR,Protobuf,XML"] {
    ended = run_tool("in --absences {rest}")
    expect ended.exit_code == 2 and ended.stdout == "" and ended.stderr.contains("--absences")
  }
}

test "reports by a number of votes" {
  file = wire_format.utf8_lossy().replace("majority: simple", "majority: 5 votes")
  expect output_of("", input: file) == """
    The agenda decides: 2 proposals can win, depending on the order.

    Members: 8
    To displace the survivor: at least 5 votes
    Required order: JSON before CBOR

    Proposal       Agendas won  Share
    CBOR                     8  66.7%
    Protobuf                 4  33.3%
    JSON                     0   0.0%
    XML                      0   0.0%
    All permitted           12

    Example agendas
      CBOR wins with: JSON, Protobuf, CBOR, XML
      Protobuf wins with: JSON, CBOR, Protobuf, XML

    Why the order matters
      No proposal can displace every rival.
      A proposal can win only if each rival that displaces it is knocked out before they meet.

      Circle: Protobuf, JSON, CBOR
        Protobuf displaces JSON, 6 to 2.
        JSON displaces CBOR, 5 to 3.
        CBOR displaces Protobuf, 5 to 3.

    Members who prefer the row to the column (* is enough to displace it)
                     (1)  (2)  (3)  (4)
      (1)  JSON       -    5*   2    5*
      (2)  CBOR       3    -    5*   4
      (3)  Protobuf   6*   3    -    7*
      (4)  XML        3    3    1    -

    """
}

const four_of_five = """
  proposals: Keep, Amend, Drop
  majority: At  Least 4 VOTES
  member Ann: Amend > Keep > Drop
  member Bo: Amend > Drop > Keep
  2 members: Amend > Keep = Drop
  member Cy: Drop > Keep > Amend

  """

test "absences don't lower a number of votes, so the opener wins if too few are present" {
  arguments = "--absent Bo --absent Cy --replay 'Keep, Amend, Drop'"
  expect output_of(arguments, input: four_of_five) == """
    Absent: Bo; Cy
    To displace the survivor: at least 4 votes

    Keep opens.
    Amend fails to displace Keep, 3 to 0.
    Drop fails to displace Keep, 0 to 1.
    Keep wins.

    """
}

test "--absences goes by a number of votes" {
  expect output_of("--absences 2", input: four_of_five) == """
    Who can win could change with 1 absent.

    Members: 5
    To displace the survivor: at least 4 votes
    Can win now: Amend

    Keep could win without Ann
      Keep wins with: Keep, Amend, Drop
    Drop could win without Ann
      Drop wins with: Drop, Keep, Amend

    """
}

test "a large number of votes, given after the rankings" {
  file =
    "proposals: Old, New\n1200 members: New > Old\n300 members: Old > New\nmajority: 1200 votes\n"
  expect output_of("--replay 'Old, New'", input: file) == """
    To displace the survivor: at least 1,200 votes

    Old opens.
    New displaces Old, 1,200 to 300.
    New wins.

    """
}

test "a majority of one vote" {
  file = "proposals: A, B\nmajority: 1 vote\nmember Ann: B > A\n"
  expect output_of("--replay 'A, B'", input: file) == """
    To displace the survivor: at least 1 vote

    A opens.
    B displaces A, 1 to 0.
    B wins.

    """
}

test "a minority with the number of votes doesn't displace the survivor" {
  file = "proposals: A, B\nmajority: 3 votes\n5 members: A > B\n3 members: B > A\n"
  expect output_of("--replay 'A, B'", input: file) == """
    To displace the survivor: at least 3 votes, and more for than against

    A opens.
    B fails to displace A, 3 to 5.
    A wins.

    """
}

test "a number that a tie could reach is stated with more for than against" {
  file = "proposals: A, B\nmajority: 4 votes\n4 members: A > B\n4 members: B > A\n"
  expect output_of("--replay 'A, B'", input: file) == """
    To displace the survivor: at least 4 votes, and more for than against

    A opens.
    B fails to displace A, 4 to 4.
    A wins.

    """
}

test "those who are absent count toward whether a number is half the members" {
  file = """
    proposals: Old, New
    majority: 2 votes
    member Ann: New > Old
    member Bo: New > Old
    member Cy: Old > New
    member Di: Old > New

    """

  expect output_of("--absent Di --absences 1", input: file) == """
    Who can win could change with 1 absent.

    Members: 4
    Absent: Di
    To displace the survivor: at least 2 votes, and more for than against
    Can win now: New

    Old could win without Ann
      Old wins with: Old, New

    """
}

test "a member isn't counted again under another spelling" {
  (name, twin) =
    each(("Yılmaz", "YILMAZ"), ("İpek", "ipek"), ("Νίκος", "ΝΙΚΟΣ"), ("O'Brien", "O’Brien"))
  rankings = "member {name}: A > B\nmember Bo: B > A\nmember {twin}: A > B\n"
  expect refusal_of("", input: "proposals: A, B\nmajority: simple\n{rankings}")
    == "line 5: '{twin}' already has a ranking"
}

test "members and proposals are found under other spellings, and printed as entered" {
  file = """
    proposals: Kırmızı, Mavi
    majority: simple
    member İpek: Mavi > Kırmızı
    member Νίκος: mavi > kirmizi
    member O’Brien: MAVİ > KIRMIZI
    member José: KIRMIZI > MAVİ
    member Jose: Kırmızı > Mavi
    member Bo: Mavi > Kırmızı

    """

  arguments = `--absent ΝΙΚΟΣ --absent "o'brien" --absent ipek --replay "MAVİ, KIRMIZI"`
  expect output_of(arguments, input: file) == """
    Absent: İpek; Νίκος; O’Brien
    To displace the survivor: more than 1/2 of the votes cast

    Mavi opens.
    Kırmızı displaces Mavi, 2 to 1.
    Kırmızı wins.

    """
}

test "a share with spaces in it is stated without them" {
  fraction = "majority: more than 2 / 3 of all members\n4 members: B > A\n2 members: A = B\n"
  percentage = "majority: 60 %\n3 members: B > A\n2 members: A > B\n"
  expect output_of("--replay 'A, B'", input: "proposals: A, B\n{fraction}") == """
    To displace the survivor: more than 2/3 of all members

    A opens.
    B fails to displace A, 4 to 0.
    A wins.

    """

  expect output_of("--replay 'A, B'", input: "proposals: A, B\n{percentage}") == """
    To displace the survivor: at least 60% of the votes cast

    A opens.
    B displaces A, 3 to 2.
    B wins.

    """
}

test "a reader that goes away ends the tool with 141" {
  with_tool(() => {
    process = start_command("in")
    process.close_output()
    expect process.wait_for_exit(1m) == 141
  })
}

test "a number of votes that can't be exits with 1, and gives its line" {
  too_many = "proposals: A, B\n\nmajority: 4 votes\nmember Ann: B > A\n2 members: A > B\n"
  expect refusal_of("", input: too_many)
    == "line 3: this needs 4 votes, but the file has only 3 members"

  rest = each(
    "majority: 0 votes\nmember Ann: B > A\n",
    "majority: 2 votes of all members\nmember Ann: B > A\n2 members: A > B\n",
  )
  expect refusal_of("", input: "proposals: A, B\n{rest}")
    == "line 2: expected just 'N votes' or 'at least N votes', where N is 1 or more, in digits"
}
