// Checks the minutes of a replay, first in whole runs of the tool.
import server/scenarios
import ./main { output_of, refusal_of }
import ./meeting_file
import ./model { Group, Rule, letters, names, random_group }
import ./samples { UpToFive, all_orders, amendment, enter, four_of_five }

test "replays an agenda vote by vote" with scenarios {
  expect output_of("in --replay json,protobuf,cbor,xml") == """
    To displace the survivor: more than 1/2 of the votes cast

    JSON opens.
    Protobuf displaces JSON, 6 to 2.
    CBOR displaces Protobuf, 5 to 3.
    XML fails to displace CBOR, 3 to 4.
    CBOR wins.

    """
}

test "only a whole, permitted agenda is replayed" with scenarios {
  expect refusal_of("in --replay CBOR,XML,JSON,Protobuf")
    == "--replay: this agenda isn't permitted: JSON must come before CBOR"
  expect refusal_of("in --replay JSON,CBOR,XML")
    == "--replay: every proposal has to be listed, and this leaves out Protobuf"
  expect refusal_of("in --replay JSON,CBOR,XML,XML") == "--replay: 'XML' is listed twice"
  expect refusal_of("in --replay JSON,YAML") == "--replay: 'YAML' isn't one of the proposals"
}

test "a replay that breaks the required order is refused" with scenarios {
  file = """
    proposals: A, B, C
    majority: simple
    order: B before C
    4 members: A > B > C
    3 members: B > C > A
    2 members: C > A > B

    """

  expect refusal_of("--replay 'C, A, B'", input: file)
    == "--replay: this agenda isn't permitted: B must come before C"
}

test "a replay says who is absent, and they count among all members" with scenarios {
  arguments = "--absent 'Lee, Bo' --absent line:6 --replay 'Keep, Amend, Drop'"
  expect output_of(arguments, input: amendment) == """
    Absent: Lee, Bo; line:6
    To displace the survivor: more than 1/2 of all members

    Keep opens.
    Amend fails to displace Keep, 2 to 1.
    Drop fails to displace Keep, 2 to 1.
    Keep wins.

    """
}

test "absences don't lower a number of votes, so the opener wins if too few are present"
    with scenarios {
  arguments = "--absent Bo --absent Cy --replay 'Keep, Amend, Drop'"
  expect output_of(arguments, input: four_of_five) == """
    Absent: Bo; Cy
    To displace the survivor: at least 4 votes

    Keep opens.
    Amend fails to displace Keep, 3 to 0.
    Drop fails to displace Keep, 0 to 1.
    Keep wins.

    """
}

// The rest of this file replays every order of a group's proposals, and checks the minutes against
// the model.

fn expected_minutes(group: Group, agenda: [Int]) -> Text {
  var minutes = group.absent_line()
  minutes.add("To displace the survivor: {group.printed_rule()}\n\n{letters[agenda[0]]} opens.\n")
  for at in 1..agenda.size {
    (survivor, challenger) = (group.winner(agenda[..at]), agenda[at])
    (yes, no) = (group.preferring(challenger, survivor), group.preferring(survivor, challenger))
    verb = if group.displaces(challenger, survivor) { "displaces" } else { "fails to displace" }
    minutes.add("{letters[challenger]} {verb} {letters[survivor]}, ")
    minutes.add("{yes.with_commas()} to {no.with_commas()}.\n")
  }

  minutes + "{letters[group.winner(agenda)]} wins.\n"
}

// The refusal has to name a required order that this agenda really breaks.
fn expect_refused(group: Group, entered: Meeting, agenda: [Int]) {
  reason = write(entered, names(agenda)) catch problem { problem.message() }
  expect group.required.any(((earlier, later)) => {
    is_broken = agenda[..agenda.find(earlier) else panic("it lists them all")].has(later)
    rule = "{letters[earlier]} must come before {letters[later]}"
    is_broken and reason == "this agenda isn't permitted: {rule}"
  })
}

test "permitted agendas are replayed, and no others" (size: UpToFive, rule: Rule, seed: u32) {
  group = random_group(size, rule, seed)
  entered = meeting_file.read(group.file())
  permitted = Set.of(group.agendas())
  for agenda in all_orders(size) {
    if permitted.has(agenda) {
      expect write(entered, names(agenda)) == expected_minutes(group, agenda)
    } else {
      expect_refused(group, entered, agenda)
    }
  }
}

test "a replay goes by those present" (size: UpToFive, rule: Rule, seed: u32) {
  group = random_group(size, rule, seed).with_random_absences(seed)
  entered = enter(group)
  for agenda in group.agendas() {
    expect write(entered, names(agenda)) == expected_minutes(group, agenda)
  }
}

test "an order that's broken anywhere among fifteen proposals is refused" {
  chain = List.filled_by(14, earlier => (earlier, earlier + 1))
  group = Group { ..random_group(15, :two_thirds, 1), required: chain }
  entered = meeting_file.read(group.file())
  expect write(entered, names(group.proposals())) == expected_minutes(group, group.proposals())
  for (earlier, later) in chain {
    var agenda = group.proposals()
    agenda.swap(earlier, later)
    expect_refused(group, entered, agenda)
  }
}

test "more for than against doesn't displace the survivor if a larger majority is needed" {
  entered = meeting_file.read("proposals: A, B\nmajority: 2/3\n3 members: B > A\n2 members: A > B")
  expect write(entered, "A, B").ends_with("B fails to displace A, 3 to 2.\nA wins.\n")
}
