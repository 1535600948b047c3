// Checks how the majority is stated, first in whole runs of the tool.
import server/scenarios
import ./absence_report
import ./main { output_of }
import ./model { Faction, Group, Rule }
import ./replay
import ./report
import ./samples { enter }

test "a share with spaces in it is stated without them" with scenarios {
  fraction = "majority: more than 2 / 3 of all members\n4 members: B > A\n2 members: A = B\n"
  percentage = "majority: 60 %\n3 members: B > A\n2 members: A > B\n"
  expect output_of("--replay 'A, B'", input: "proposals: A, B\n{fraction}") == """
    To displace the survivor: more than 2/3 of all members

    A opens.
    B fails to displace A, 4 to 0.
    A wins.

    """

  expect output_of("--replay 'A, B'", input: "proposals: A, B\n{percentage}") == """
    To displace the survivor: at least 60% of the votes cast

    A opens.
    B displaces A, 3 to 2.
    B wins.

    """
}

test "a majority of one vote" with scenarios {
  file = "proposals: A, B\nmajority: 1 vote\nmember Ann: B > A\n"
  expect output_of("--replay 'A, B'", input: file) == """
    To displace the survivor: at least 1 vote

    A opens.
    B displaces A, 1 to 0.
    B wins.

    """
}

test "a large number of votes, given after the rankings" with scenarios {
  file =
    "proposals: Old, New\n1200 members: New > Old\n300 members: Old > New\nmajority: 1200 votes\n"
  expect output_of("--replay 'Old, New'", input: file) == """
    To displace the survivor: at least 1,200 votes

    Old opens.
    New displaces Old, 1,200 to 300.
    New wins.

    """
}

test "a minority with the number of votes doesn't displace the survivor" with scenarios {
  file = "proposals: A, B\nmajority: 3 votes\n5 members: A > B\n3 members: B > A\n"
  expect output_of("--replay 'A, B'", input: file) == """
    To displace the survivor: at least 3 votes, and more for than against

    A opens.
    B fails to displace A, 3 to 5.
    A wins.

    """
}

test "a number that a tie could reach is stated with more for than against" with scenarios {
  file = "proposals: A, B\nmajority: 4 votes\n4 members: A > B\n4 members: B > A\n"
  expect output_of("--replay 'A, B'", input: file) == """
    To displace the survivor: at least 4 votes, and more for than against

    A opens.
    B fails to displace A, 4 to 4.
    A wins.

    """
}

test "those who are absent count toward whether a number is half the members" with scenarios {
  file = """
    proposals: Old, New
    majority: 2 votes
    member Ann: New > Old
    member Bo: New > Old
    member Cy: Old > New
    member Di: Old > New

    """

  expect output_of("--absent Di --absences 1", input: file) == """
    Who can win could change with 1 absent.

    Members: 4
    Absent: Di
    To displace the survivor: at least 2 votes, and more for than against
    Can win now: New

    Old could win without Ann
      Old wins with: Old, New

    """
}

test "if everyone abstains the survivor stays, and a share is stated with nothing added"
    with scenarios {
  file = """
    proposals: A, B
    majority: 2/3
    3 members: A = B

    """

  expect output_of("", input: file) == """
    The agenda decides: 2 proposals can win, depending on the order.

    Members: 3
    To displace the survivor: at least 2/3 of the votes cast

    Proposal       Agendas won  Share
    A                        1  50.0%
    B                        1  50.0%
    All permitted            2

    Example agendas
      A wins with: A, B
      B wins with: B, A

    Why the order matters
      No proposal can displace every rival.
      In a standoff, whichever is already the survivor stays.

      Standoff: A, B
        A and B split 0 to 0, so neither displaces the other.

    Members who prefer the row to the column (* is enough to displace it)
              (1)  (2)
      (1)  A   -    0
      (2)  B   0    -

    """
}

// The rest of this file reads the rule that's printed, as a member would, and checks each vote
// against just those words.

fn rule_in(output: Str) -> Text {
  rules = output.lines().filter_map(line => line.strip_prefix("To displace the survivor: "))
  [rule] = rules[..] else panic("the rule is stated once")
  rule
}

fn number_in(text: Str) -> Int { text.to_int() else panic("it's a number") }

fn meets_clause(clause: Str, yes: Int, no: Int, members: Int) -> Bool {
  match clause.words().list()[..] {
    ["more", "for", "than", "against"] => yes > no
    ["at", "least", count, "vote" | "votes"] => yes >= number_in(count)
    [bound, _, share, "of", base, ..] => {
      (part, some(whole)) = share.replace("%", "/100").cut('/') else panic("it's a share")
      voters = if base == "all" { members } else { yes + no }
      surplus = yes * number_in(whole) - voters * number_in(part)

      // If no votes are cast, nobody has a share of them.
      voters > 0 and if bound == "more" { surplus > 0 } else { surplus >= 0 }
    }
    else => panic("a reader knows no other words")
  }
}

test "a challenger displaces the survivor just when it meets the rule as printed" {
  (rule, yes, no) = (each(Rule.all), each(0..=4), each(0..=4))
  for (abstaining, absent) in [(0, 0), (1, 0), (0, 1), (0, 3), (2, 2)] {
    if yes + no + abstaining == 0 { continue }
    factions: List<Faction> = [
      Faction { members: yes + absent, scores: [0, 1], absent },
      Faction { members: no, scores: [1, 0] },
      Faction { members: abstaining, scores: [0, 0] },
    ]
    group = Group {
      size: 2,
      rule,
      factions: factions.filter(faction => faction.members > 0),
      required: [],
    }

    meeting = enter(group)
    minutes = replay.write(meeting, "A, B")
    stated = rule_in(minutes)
    is_met =
      stated.split_text(", and ").all(clause => meets_clause(clause, yes, no, group.members()))
    expect minutes.contains("B displaces A") == is_met
    expect rule_in(report.write(meeting)) == stated
    expect rule_in(absence_report.write(meeting, 1)) == stated
  }
}
