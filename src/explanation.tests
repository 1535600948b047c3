import ./meeting_file
import ./model { Faction, Group, Rule, letters, random_group }
import ./report
import ./samples { UpToSix, enter }

fn why_for(file: Str) -> Text {
  meeting = meeting_file.read(file)
  contest = meeting.contest()
  why(meeting, contest, counting.count(contest))
}

const rotated = """
  proposals: A, B, C
  4 members: A > B > C
  3 members: B > C > A
  2 members: C > A > B

  """

test "a circle is shown with its votes" {
  expect why_for(rotated + "majority: simple") == """
    Why the order matters
      No proposal can displace every rival.
      A proposal can win only if each rival that displaces it is knocked out before they meet.

      Circle: B, C, A
        B displaces C, 7 to 2.
        C displaces A, 5 to 4.
        A displaces B, 6 to 3.

    """
}

test "a larger majority turns close votes into standoffs" {
  expect why_for(rotated + "majority: 2/3") == """
    Why the order matters
      No proposal can displace every rival.
      A proposal can win only if each rival that displaces it is knocked out before they meet.
      In a standoff, whichever is already the survivor stays.

      Circle with a standoff: B, C, A
        B displaces C, 7 to 2.
        C and A split 5 to 4, so neither displaces the other.
        A displaces B, 6 to 3.

    """
}

test "a proposal in a circle isn't promised a win that it can't have" {
  // Only B displaces C. The agenda A, B, C knocks B out before they meet, and C still loses.
  meeting = meeting_file.read(rotated + "majority: 2/3")
  expect counting.count(meeting.contest()).wins[2] == 0
  expect not why_for(rotated + "majority: 2/3").contains("can win if")
}

test "a majority that nobody reaches leaves only standoffs" {
  expect why_for(rotated + "majority: 80%") == """
    Why the order matters
      No proposal can displace every rival.
      In a standoff, whichever is already the survivor stays.

      Standoff: A, B
        A and B split 6 to 3, so neither displaces the other.

      Standoff: A, C
        A and C split 4 to 5, so neither displaces the other.

    """
}

test "a circle isn't blamed if the required order keeps two of its proposals apart" {
  // B, C, A is a circle too, but D puts C out before B comes up, so B and C never meet.
  file = """
    proposals: A, B, C, D
    majority: simple
    order: C before D before B
    1 member: A > B > D > C
    1 member: B > D > C > A
    1 member: D > C > A > B
    """
  expect why_for(file).ends_with("""

      Circle: B, D, A
        B displaces D, 2 to 1.
        D displaces A, 2 to 1.
        A displaces B, 2 to 1.

    """)
}

test "a standoff isn't blamed if the required order lets it go only one way" {
  // B is never the survivor when C comes up. It wins because A holds off C, and B displaces A.
  file = """
    proposals: A, B, C
    majority: simple
    order: C before B
    1 member: B > A > C
    1 member: C > B > A
    """
  expect why_for(file).ends_with("""

      Circle with a standoff: B, A, C
        B displaces A, 2 to 0.
        A and C split 1 to 1, so neither displaces the other.
        C and B split 1 to 1, so neither displaces the other.

    """)
}

test "a winner that displaces every rival" {
  expect why_for(rotated + "majority: simple\n2 members: A > B = C")
    == "Why the order doesn't matter\n  A displaces every rival head to head.\n"
}

test "a winner that's only certain because of the required order" {
  expect why_for(rotated + "majority: simple\norder: A, B before C") == """
    Why the order doesn't matter
      The required order settles it. Without that, C could lose:
        B displaces C, 7 to 2.

    """
}

test "a lone proposal" {
  expect why_for("proposals: A\nmajority: simple\n1 member: A")
    == "Why the order doesn't matter\n  A is the only proposal.\n"
}

test "a winner in a standoff isn't said to displace every rival" {
  expect why_for("proposals: A, B\nmajority: simple\norder: A before B\n1 member: A = B") == """
    Why the order doesn't matter
      The required order settles it. Without that, A could lose:
        B and A split 0 to 0, so neither displaces the other.

    """
}

// The rest of this file reads the explanation out of the whole report, as a member would, and
// checks what it says against the model.

fn expected_step(group: Group, first: Int, second: Int) -> Text {
  (one, other) = (letters[first], letters[second])
  (yes, no) = (group.preferring(first, second), group.preferring(second, first))
  votes = "{yes.with_commas()} to {no.with_commas()}"
  expect not group.displaces(second, first)
  if group.displaces(first, second) { return "    {one} displaces {other}, {votes}." }
  "    {one} and {other} split {votes}, so neither displaces the other."
}

fn expected_certainty(group: Group, winner: Int) -> Text {
  heading = "Why the order doesn't matter\n"
  name = letters[winner]
  if group.size == 1 { return "{heading}  {name} is the only proposal." }
  rivals = group.proposals().filter(rival => rival != winner)
  if rivals.all(rival => group.displaces(winner, rival)) {
    return "{heading}  {name} displaces every rival head to head."
  }

  expect not group.required.is_empty()
  var text = "{heading}  The required order settles it. Without that, {name} could lose:"
  for rival in rivals {
    if group.winner([rival, winner]) == rival {
      text.add("\n{expected_step(group, rival, winner)}")
    }
  }

  text
}

type PrintedCircle { proposals: List<Int>, standoffs: Int }

// Reads one paragraph, and expects its title and each of its steps to be true.
fn read_circle(group: Group, paragraph: Str) -> PrintedCircle {
  (title, some(listed)) = paragraph.lines()[0].cut(':') else panic("a circle has a title")
  proposals = listed.split(',').map(name => letters.find(name.trim()) else panic("it's a proposal"))
  expect Set.of(proposals).size == proposals.size >= 2

  var steps = List<Text>(), standoffs = 0
  for at, proposal in proposals {
    next = proposals[(at + 1) % proposals.size]
    steps.push(expected_step(group, proposal, next))
    if not group.displaces(proposal, next) { standoffs += 1 }
  }

  if proposals.size == 2 {
    expect title == "  Standoff"
    steps.truncate(1)
  } else {
    expect title == if standoffs == 0 { "  Circle" } else { "  Circle with a standoff" }
  }

  expect paragraph.lines()[1..].join("\n") == steps.join("\n")
  PrintedCircle { proposals, standoffs }
}

fn expected_introduction(shown: [PrintedCircle]) -> Text {
  var text = "Why the order matters\n  No proposal can displace every rival."
  if shown.any(circle => circle.proposals.size > 2) {
    text.add(
      "\n  A proposal can win only if each rival that displaces it is knocked out before they meet."
    )
  }

  if shown.any(circle => circle.standoffs > 0) {
    text.add("\n  In a standoff, whichever is already the survivor stays.")
  }

  text
}

// Each circle has to link winners that those above it don't, and in the end they are all linked.
fn expect_just_enough_to_link(shown: [PrintedCircle], winners: [Int]) {
  var islands = winners.map(winner => Set.of([winner]))
  for circle in shown {
    on_circle = Set.of(circle.proposals)
    touched = islands.filter(island => island.has_any(on_circle))
    expect touched.size >= 2
    islands.retain(island => not island.has_any(on_circle))
    islands.push(Set.of(touched.flat_map(island => island.keys())))
  }

  expect islands.size == 1
}

// Returns the circles that were shown.
fn expect_explained(group: Group, winners: [Int]) -> List<PrintedCircle> {
  printed = report.write(enter(group))
  sections = printed.split_text("\n\n")
  paragraphs = sections[4..sections.size - 1]
  if winners is [winner] {
    expect paragraphs.join("\n\n") == expected_certainty(group, winner)
    return []
  }

  shown = paragraphs[1..].map(paragraph => read_circle(group, paragraph))
  expect paragraphs[0] == expected_introduction(shown)
  for proposal in group.proposals() {
    expect group.proposals()
      .any(rival => rival != proposal and not group.displaces(proposal, rival))
  }

  expect winners.all(winner => shown.any(circle => circle.proposals.has(winner)))
  expect_just_enough_to_link(shown, winners)
  expect shown.map(circle => (circle.standoffs > 0, circle.proposals.size)).is_sorted()
  shown
}

fn expect_true_explanation(group: Group) -> List<PrintedCircle> {
  won = group.agendas_by_winner()
  shown = expect_explained(group, group.proposals().filter(proposal => won[proposal].size > 0))

  // Each step is a vote that some permitted agenda holds, with that result.
  knockouts = group.knockouts()
  for circle in shown {
    for at, proposal in circle.proposals {
      expect knockouts.has((proposal, circle.proposals[(at + 1) % circle.proposals.size]))
    }
  }

  shown
}

test "the explanation is true, and covers every winner" (size: UpToSix, rule: Rule, seed: u32) {
  _ = expect_true_explanation(random_group(size, rule, seed))
}

test "the explanation is true, and covers every winner, at each size up to fifteen" {
  size = each(7..=15)
  rule = each(Rule.simple, :over_sixty)
  _ = expect_true_explanation(random_group(size, rule, u32(size)))
}

test "the explanation goes by those present" (size: UpToSix, rule: Rule, seed: u32) {
  _ = expect_true_explanation(random_group(size, rule, seed).with_random_absences(seed))
}

test "fifteen possible winners are all explained" {
  // There are too many agendas for the model, but by symmetry every proposal can win.
  factions = List.filled_by(15, turn => {
    Faction { members: 1, scores: List.filled_by(15, proposal => (proposal + turn) % 15) }
  })

  group = Group { size: 15, rule: each(:simple, :two_thirds, :unanimous), factions, required: [] }
  _ = expect_explained(group, group.proposals())
}

// Otherwise a change to the model could leave the tests above with nothing hard to check.
test "the model's groups have long circles of each kind, and many standoffs" {
  var shown = List<PrintedCircle>(), most_at_once = 0
  for seed in 0..100 {
    found = expect_true_explanation(random_group(6, Rule.all[seed % Rule.all.size], u32(seed)))
    most_at_once = max(most_at_once, found.size)
    shown.append(found)
  }

  expect most_at_once == 5
  expect shown.any(circle => circle.proposals.size > 3 and circle.standoffs == 0)
  expect shown.any(circle => circle.proposals.size > 2 and circle.standoffs > 0)
}
