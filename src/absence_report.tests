// Checks what --absences prints, first in whole runs of the tool.
import server/scenarios
import ./apologies
import ./main { output_of }
import ./model { Group, Rule, letters, names, random_group }
import ./replay
import ./report
import ./samples { UpToEight, UpToFour, enter, four_of_five }

test "says whose absence would change who can win" with scenarios {
  file = """
    proposals: Red, Green, Blue, Grey
    majority: simple
    member Ann: Green > Red > Blue > Grey
    member Bo: Red > Blue > Green > Grey
    3 members: Red > Green > Blue > Grey
    2 members: Green > Blue > Red > Grey

    """

  expect output_of("--absences 2", input: file) == """
    Who can win could change with 1 absent.

    Members: 7
    To displace the survivor: more than 1/2 of the votes cast
    Can win now: Red

    Red couldn't win without Bo; line:5
    Green could win without Bo
      Green wins with: Green, Red, Blue, Grey

    """
}

test "says when no absences would change who can win" with scenarios {
  file = """
    proposals: Old, New
    majority: 2/3
    order: Old before New
    member Ann: Old > New
    member Bo: Old > New
    member Cy: Old > New
    member Di: New > Old

    """

  expect output_of("--absences 2", input: file) == """
    Who can win is the same with up to 2 absent.

    Members: 4
    To displace the survivor: at least 2/3 of the votes cast
    Required order: Old before New
    Can win now: Old

    """
}

test "further absences leave out those that are known" with scenarios {
  expect output_of("in --absent Bo --absences 3") == """
    Who can win could change with 1 absent.

    Members: 8
    Absent: Bo
    To displace the survivor: more than 1/2 of the votes cast
    Required order: JSON before CBOR
    Can win now: CBOR, Protobuf

    CBOR couldn't win without Ann
    Protobuf couldn't win without Ann; line:9

    """
}

test "one member always remains" with scenarios {
  file = """
    proposals: A, B, C
    majority: simple
    member Ann: A > B > C
    member Bo: B > A > C

    """

  expect output_of("--absences 3", input: file) == """
    Who can win could change with 1 absent.

    Members: 2
    To displace the survivor: more than 1/2 of the votes cast
    Can win now: A, B

    A couldn't win without Ann
    B couldn't win without Bo

    """
}

test "--absences goes by a number of votes" with scenarios {
  expect output_of("--absences 2", input: four_of_five) == """
    Who can win could change with 1 absent.

    Members: 5
    To displace the survivor: at least 4 votes
    Can win now: Amend

    Keep could win without Ann
      Keep wins with: Keep, Amend, Drop
    Drop could win without Ann
      Drop wins with: Drop, Keep, Amend

    """
}

test "an entry may take members from several lines with one ranking" with scenarios {
  file = """
    proposals: A, B, C
    majority: simple
    2 members: A > B > C
    member Ann: B > A > C
    2 members: A > B > C

    """

  expect output_of("--absences 3", input: file) == """
    Who can win could change with 3 absent.

    Members: 5
    To displace the survivor: more than 1/2 of the votes cast
    Can win now: A

    B could win without line:3; line:3; line:5
      B wins with: B, A, C

    """
}

// The rest of this file checks what's printed against the model, and against the report with those
// people absent.

fn expected_output(group: Group, limit: Int) -> Text {
  now = group.winners()
  var entries = "", fewest = limit
  for proposal, change in group.smallest_changes(limit) {
    away = change else continue
    (name, people) = (letters[proposal], away.map(number => group.who(number)).join("; "))
    fewest = min(fewest, away.size)
    if now.has(proposal) {
      entries.add("{name} couldn't win without {people}\n")
    } else {
      example = group.without(away).agendas_by_winner()[proposal][0]
      entries.add("{name} could win without {people}\n  {name} wins with: {names(example)}\n")
    }
  }

  rules = "{group.ground_rules()}Can win now: {names(now)}\n"
  if entries.is_empty() {
    return "Who can win is the same with up to {limit} absent.\n\n{rules}"
  }

  "Who can win could change with {fewest} absent.\n\n{rules}\n{entries}"
}

// Gives each entry's people as apologies, as a secretary would to check it.
fn expect_borne_out(meeting: Meeting, output: Str) {
  lines = output.lines()
  for at, line in lines {
    (start, some(people)) = line.cut_text(" win without ") else continue
    (name, some(verb)) = start.cut(' ') else panic("an entry begins with a proposal")
    var smaller = copy meeting
    apologies.record(edit smaller, people.split_text("; ").map(who => "{who}"))
    example = report.write(smaller).lines().filter(other => other.starts_with("  {name} wins with"))
    if verb == "couldn't" {
      expect example.is_empty()
    } else {
      expect example == [lines[at + 1]]
      agenda = lines[at + 1].trim_prefix("  {name} wins with: ")
      expect replay.write(smaller, agenda).ends_with("\n{name} wins.\n")
    }
  }
}

test "agrees with trying every absence" (size: UpToFour, rule: Rule, limit: Limit, seed: u32) {
  group = random_group(size, rule, seed).with_random_absences(seed)
  expect write(enter(group), limit) == expected_output(group, limit)
}

test "every entry is borne out" (size: UpToEight, rule: Rule, limit: Limit, seed: u32) {
  meeting = enter(random_group(size, rule, seed).with_random_absences(seed))
  expect_borne_out(meeting, write(meeting, limit))
}

// Otherwise a change to the model could leave the tests above with nothing hard to check.
test "the model's groups have each verdict, and both kinds of entry" {
  var printed = ""
  for seed in 0..100 {
    printed.add(write(enter(random_group(4, Rule.all[seed % Rule.all.size], u32(seed))), 3))
  }

  phrases = ["the same", "with 1", "with 2", "with 3", "could win", "couldn't win", "; line:"]
  expect phrases.all(phrase => printed.contains(phrase))
}
