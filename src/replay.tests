// Replays every order of a group's proposals, and checks the minutes against the model.
import ./meeting_file
import ./model { Group, Rule, letters, names, random_group }
import ./samples { all_orders, enter }

fn expected_minutes(group: Group, agenda: [Int]) -> Text {
  var minutes = group.absent_line()
  minutes.add("To displace the survivor: {group.printed_rule()}\n\n{letters[agenda[0]]} opens.\n")
  for at in 1..agenda.size {
    (survivor, challenger) = (group.winner(agenda[..at]), agenda[at])
    (yes, no) = (group.preferring(challenger, survivor), group.preferring(survivor, challenger))
    verb = if group.displaces(challenger, survivor) { "displaces" } else { "fails to displace" }
    minutes.add("{letters[challenger]} {verb} {letters[survivor]}, ")
    minutes.add("{yes.with_commas()} to {no.with_commas()}.\n")
  }

  minutes + "{letters[group.winner(agenda)]} wins.\n"
}

// The refusal has to name a required order that this agenda really breaks.
fn expect_refused(group: Group, entered: Meeting, agenda: [Int]) {
  reason = write(entered, names(agenda)) catch problem { problem.message() }
  expect group.required.any(((earlier, later)) => {
    is_broken = agenda[..agenda.find(earlier) else panic("it lists them all")].has(later)
    rule = "{letters[earlier]} must come before {letters[later]}"
    is_broken and reason == "this agenda isn't permitted: {rule}"
  })
}

type FewProposals = Int where 1 <= it <= 5

test "permitted agendas are replayed, and no others" (size: FewProposals, rule: Rule, seed: u32) {
  group = random_group(size, rule, seed)
  entered = meeting_file.read(group.file())
  permitted = Set.of(group.agendas())
  for agenda in all_orders(size) {
    if permitted.has(agenda) {
      expect write(entered, names(agenda)) == expected_minutes(group, agenda)
    } else {
      expect_refused(group, entered, agenda)
    }
  }
}

test "a replay goes by those present" (size: FewProposals, rule: Rule, seed: u32) {
  group = random_group(size, rule, seed).with_random_absences(seed)
  entered = enter(group)
  for agenda in group.agendas() {
    expect write(entered, names(agenda)) == expected_minutes(group, agenda)
  }
}

test "an order that's broken anywhere among fifteen proposals is refused" {
  chain = List.filled_by(14, earlier => (earlier, earlier + 1))
  group = Group { ..random_group(15, :two_thirds, 1), required: chain }
  entered = meeting_file.read(group.file())
  expect write(entered, names(group.proposals())) == expected_minutes(group, group.proposals())
  for (earlier, later) in chain {
    var agenda = group.proposals()
    agenda.swap(earlier, later)
    expect_refused(group, entered, agenda)
  }
}

test "more for than against doesn't displace the survivor if a larger majority is needed" {
  entered = meeting_file.read("proposals: A, B\nmajority: 2/3\n3 members: B > A\n2 members: A > B")
  expect write(entered, "A, B").ends_with("B fails to displace A, 3 to 2.\nA wins.\n")
}
