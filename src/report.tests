// Checks the printed report, first in whole runs of the tool.
import server/scenarios
import ./main { output_of, wire_format }
import ./model { Faction, Group, Rule, letters, names, random_group }
import ./replay
import ./samples { UpToSix, enter }

test "reports on the votes of those present" with scenarios {
  expect output_of("in --absent line:8 --absent ann --absent line:8") == """
    The result is independent of the agenda: Protobuf wins under every permitted agenda.

    Members: 8
    Absent: Ann; line:8; line:8
    To displace the survivor: more than 1/2 of the votes cast
    Required order: JSON before CBOR

    Proposal       Agendas won   Share
    Protobuf                12  100.0%
    JSON                     0    0.0%
    CBOR                     0    0.0%
    XML                      0    0.0%
    All permitted           12

    Example agendas
      Protobuf wins with: JSON, CBOR, Protobuf, XML

    Why the order doesn't matter
      Protobuf displaces every rival head to head.

    Members who prefer the row to the column (* is enough to displace it)
                     (1)  (2)  (3)  (4)
      (1)  JSON       -    4*   1    2
      (2)  CBOR       1    -    2    1
      (3)  Protobuf   4*   3*   -    4*
      (4)  XML        3*   3*   1    -

    """
}

test "reports by a number of votes" with scenarios {
  file = wire_format.utf8_lossy().replace("majority: simple", "majority: 5 votes")
  expect output_of("", input: file) == """
    The agenda decides: 2 proposals can win, depending on the order.

    Members: 8
    To displace the survivor: at least 5 votes
    Required order: JSON before CBOR

    Proposal       Agendas won  Share
    CBOR                     8  66.7%
    Protobuf                 4  33.3%
    JSON                     0   0.0%
    XML                      0   0.0%
    All permitted           12

    Example agendas
      CBOR wins with: JSON, Protobuf, CBOR, XML
      Protobuf wins with: JSON, CBOR, Protobuf, XML

    Why the order matters
      No proposal can displace every rival.
      A proposal can win only if each rival that displaces it is knocked out before they meet.

      Circle: Protobuf, JSON, CBOR
        Protobuf displaces JSON, 6 to 2.
        JSON displaces CBOR, 5 to 3.
        CBOR displaces Protobuf, 5 to 3.

    Members who prefer the row to the column (* is enough to displace it)
                     (1)  (2)  (3)  (4)
      (1)  JSON       -    5*   2    5*
      (2)  CBOR       3    -    5*   4
      (3)  Protobuf   6*   3    -    7*
      (4)  XML        3    3    1    -

    """
}

test "reports a circle with a standoff" with scenarios {
  file = """
    proposals: A, B, C
    majority: 2/3
    4 members: A > B > C
    3 members: B > C > A
    2 members: C > A > B

    """

  expect output_of("", input: file) == """
    The agenda decides: 2 proposals can win, depending on the order.

    Members: 9
    To displace the survivor: at least 2/3 of the votes cast

    Proposal       Agendas won  Share
    A                        5  83.3%
    B                        1  16.7%
    C                        0   0.0%
    All permitted            6

    Example agendas
      A wins with: A, B, C
      B wins with: C, A, B

    Why the order matters
      No proposal can displace every rival.
      A proposal can win only if each rival that displaces it is knocked out before they meet.
      In a standoff, whichever is already the survivor stays.

      Circle with a standoff: B, C, A
        B displaces C, 7 to 2.
        C and A split 5 to 4, so neither displaces the other.
        A displaces B, 6 to 3.

    Members who prefer the row to the column (* is enough to displace it)
              (1)  (2)  (3)
      (1)  A   -    6*   4
      (2)  B   3    -    7*
      (3)  C   5    2    -

    """
}

test "reports a winner that the required order makes certain" with scenarios {
  file = """
    proposals: A, B, C
    majority: simple
    order: A, B before C
    4 members: A > B > C
    3 members: B > C > A
    2 members: C > A > B

    """

  expect output_of("", input: file) == """
    The result is independent of the agenda: C wins under every permitted agenda.

    Members: 9
    To displace the survivor: more than 1/2 of the votes cast
    Required order: A before C
    Required order: B before C

    Proposal       Agendas won   Share
    C                        2  100.0%
    A                        0    0.0%
    B                        0    0.0%
    All permitted            2

    Example agendas
      C wins with: A, B, C

    Why the order doesn't matter
      The required order settles it. Without that, C could lose:
        B displaces C, 7 to 2.

    Members who prefer the row to the column (* is enough to displace it)
              (1)  (2)  (3)
      (1)  A   -    6*   4
      (2)  B   3    -    7*
      (3)  C   5*   2    -

    """
}

// The rest of this file checks each section of the report against the model.

fn expected_verdict(winners: [Int]) -> Text {
  if winners is [winner] {
    name = letters[winner]
    return "The result is independent of the agenda: {name} wins under every permitted agenda."
  }

  "The agenda decides: {winners.size} proposals can win, depending on the order."
}

fn expected_share(part: Int, whole: Int) -> Text {
  var tenths = 1000 * part / whole
  twice_the_rest = 2 * (1000 * part % whole)
  if twice_the_rest > whole or twice_the_rest == whole and tenths % 2 == 1 { tenths += 1 }
  if tenths == 0 and part != 0 { return "<0.1%" }
  if tenths == 1000 and part != whole { return ">99.9%" }
  "{(F64(tenths) / 10.0).to_fixed(1)}%"
}

// Most wins first, and ties as they were listed.
fn expected_ranks(wins: [Int]) -> List<Int> {
  var ranked = List.filled(wins.size, 0)
  for proposal, won in wins {
    ahead = wins.count(other => other > won) + wins[..proposal].count(other => other == won)
    ranked[ahead] = proposal
  }

  ranked
}

fn expected_counts(wins: [Int]) -> List<Text> {
  var lines: List<Text> = ["Proposal Agendas won Share"]
  for proposal in expected_ranks(wins) {
    won = wins[proposal]
    lines.push("{letters[proposal]} {won.with_commas()} {expected_share(won, wins.sum())}")
  }

  lines + ["All permitted {wins.sum().with_commas()}"]
}

fn expected_grid(group: Group) -> List<Text> {
  var lines: List<Text> = [
    "Members who prefer the row to the column (* is enough to displace it)",
    group.proposals().map(column => "({column + 1})").join(" "),
  ]
  for row in group.proposals() {
    var line = "({row + 1}) {letters[row]}"
    for column in group.proposals() {
      line.add(if row == column { " -" } else { " {group.preferring(row, column).with_commas()}" })
      if group.displaces(row, column) { line.add("*") }
    }

    lines.push(line)
  }

  lines
}

// A table's lines without their padding, which the sample in examples/ checks.
fn unpadded(section: Str) -> List<Text> {
  section.lines().map(line => line.words().list().join(" "))
}

fn expect_same_as_model(group: Group) {
  won = group.agendas_by_winner()
  wins = won.map(agendas => agendas.size)
  winners = group.proposals().filter(proposal => wins[proposal] > 0)
  entered = enter(group)
  report = write(entered)
  sections = report.split_text("\n\n")
  expect sections[0] == expected_verdict(winners)
  expect "{sections[1]}\n" == group.ground_rules()
  expect unpadded(sections[2]) == expected_counts(wins)
  expect unpadded(sections[sections.size - 1]) == expected_grid(group)

  var examples = "Example agendas"
  for proposal in expected_ranks(wins) {
    example = won[proposal].first() else continue
    examples.add("\n  {letters[proposal]} wins with: {names(example)}")
    expect replay.write(entered, names(example)).ends_with("\n{letters[proposal]} wins.\n")
  }

  expect sections[3] == examples
}

test "the report agrees with holding every meeting" (size: UpToSix, rule: Rule, seed: u32) {
  expect_same_as_model(random_group(size, rule, seed))
}

test "the report agrees with holding every meeting, at each size up to fifteen" {
  size = each(7..=15)
  expect_same_as_model(random_group(size, each(Rule.all), u32(size)))
}

test "the report goes by those present" (size: UpToSix, rule: Rule, seed: u32) {
  expect_same_as_model(random_group(size, rule, seed).with_random_absences(seed))
}

test "an absent member's ranking affects nothing" (size: UpToSix, rule: Rule, seed: u32) {
  var group = random_group(size, rule, seed)
  group.factions.push(Faction { members: 2, scores: group.proposals(), absent: 2 })
  before = write(enter(group))
  group.factions[group.factions.size - 1].scores.reverse()
  expect write(enter(group)) == before
}
