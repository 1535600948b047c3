import ./meeting_file
import ./model { Faction, Group, Rule, random_group }
import ./samples { UpToFour, enter }

fn absentees_for(rankings: Str, limit: Limit) -> List<List<Int>?> {
  search(meeting_file.read("proposals: A, B\nmajority: simple\n{rankings}"), limit).absentees
}

test "fewer absentees are taken over some that come earlier" {
  // Without 0 and 1 it's a tie, as it is without just 1.
  rankings = "member 0: A = B\nmember 1: A > B\nmember 2: A > B\nmember 3: B > A"
  expect absentees_for(rankings, 1) == [none, [1]]
  expect absentees_for(rankings, each(2, 3)) == [[1, 2], [1]]
}

test "several members may stay away from each line that has the same ranking" {
  rankings = "2 members: A > B\nmember Ann: B > A\n2 members: A > B"
  expect absentees_for(rankings, 2) == [none, none]
  expect absentees_for(rankings, 3) == [none, [0, 0, 2]]
}

test "the last member never stays away" {
  expect absentees_for(each("member Ann: A > B", "3 members: A > B"), 3) == [none, none]
}

test "the most members that a file can have" {
  half = Int.max_value() / 2
  expect absentees_for("{half + 1} members: A > B\n{half} members: B > A", 3) == [[0, 0], [0]]
}

fn expect_same_as_model(group: Group, limit: Limit) {
  expect search(enter(group), limit)
    == Outlook { winners: group.winners(), absentees: group.smallest_changes(limit) }
}

test "agrees with trying every absence" (size: UpToFour, rule: Rule, limit: Limit, seed: u32) {
  expect_same_as_model(random_group(size, rule, seed).with_random_absences(seed), limit)
}

test "agrees with trying every absence, if rankings are repeated" (
  size: UpToFour,
  rule: Rule,
  seed: u32,
) {
  var group = random_group(size, rule, seed)
  first_few = group.factions.first_items(3).map(faction => Faction { ..faction, members: 1 })
  group.factions = first_few + group.factions.first_items(2) + first_few
  expect_same_as_model(group.with_random_absences(seed), 3)
}
