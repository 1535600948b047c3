// Checks what's printed against a model that starts from the same rankings, holds every meeting
// vote by vote, and calls none of the program's code.
import random
import ./meeting_file
import ./replay
import ./samples { all_orders }

const letters = ["A", "B", "C", "D", "E"]

table Rule     | text: Str {
  simple       | "simple"
  two_thirds   | "2/3"
  over_sixty   | "more than 60%"
  most_members | "simple of all members"
  unanimous    | "100%"
}

table carries(rule: Rule, yes: Int, no: Int, members: Int) -> Bool {
  :simple       | _ | _ | _ => yes > no
  :two_thirds   | _ | _ | _ => yes > 0 and yes >= 2 * no
  :over_sixty   | _ | _ | _ => 2 * yes > 3 * no
  :most_members | _ | _ | _ => 2 * yes > members
  :unanimous    | _ | _ | _ => yes > 0 and no == 0
}

type Group {
  size: Int,
  rule: Rule,
  scores: List<List<Int>>,  // Each member's liking for each proposal. Higher is better.
  required: List<(Int, Int)>,
}

fn random_group(size: Int, rule: Rule, seed: u32) -> Group {
  var rng = random.new(seed), required = List<(Int, Int)>()
  var one_permitted = List.filled_by(size, proposal => proposal)
  rng.shuffle(edit one_permitted)
  for at, later in one_permitted {
    for earlier in one_permitted[..at] {
      if rng.below(5) == 0 { required.push((earlier, later)) }
    }
  }

  scores = List.filled_by(1 + rng.below(7), _ => List.filled_by(size, _ => Int(rng.below(8))))
  Group { size, rule, scores, required }
}

fn Group.file(self) -> Text {
  var file = "proposals: {letters[..@size].join(", ")}\nmajority: {@rule.text}\n"
  for (earlier, later) in @required {
    file.add("order: {letters[earlier]} before {letters[later]}\n")
  }

  for member, scores in @scores {
    best_first =
      List.filled_by(@size, proposal => proposal).sorted_by(proposal => -scores[proposal])
    file.add("member {member}: {letters[best_first[0]]}")
    for at in 1..@size {
      sign = if scores[best_first[at]] == scores[best_first[at - 1]] { "=" } else { ">" }
      file.add(" {sign} {letters[best_first[at]]}")
    }

    file.add("\n")
  }

  file
}

fn Group.permits(self, agenda: [Int]) -> Bool {
  @required.all(
    ((earlier, later)) => agenda[..agenda.find(later) else panic("it lists them all")].has(earlier)
  )
}

fn Group.winner(self, agenda: [Int]) -> Int {
  var survivor = agenda[0]
  for challenger in agenda[1..] {
    yes = @scores.count(scores => scores[challenger] > scores[survivor])
    no = @scores.count(scores => scores[challenger] < scores[survivor])
    if carries(@rule, yes, no, @scores.size) { survivor = challenger }
  }

  survivor
}

fn rest_of_line(report: Str, start: Str) -> Text? {
  line = try report.lines().first_where(line => line.starts_with(start))
  line.trim_prefix(start).trim()
}

type FewProposals = Int where 1 <= it <= 5

test "the report agrees with holding every meeting" (size: FewProposals, rule: Rule, seed: u32) {
  group = random_group(size, rule, seed)
  agendas = all_orders(size).filter(agenda => group.permits(agenda))
  entered = meeting_file.read(group.file())
  report = write(entered)
  expect rest_of_line(report, "All permitted") == "{agendas.size}"

  var winners = List<Str>()
  for proposal, name in letters[..size] {
    won = agendas.filter(agenda => group.winner(agenda) == proposal)
    row = rest_of_line(report, "{name}  ") else panic("every proposal has a row")
    expect row.starts_with("{won.size} ")

    example = rest_of_line(report, "  {name} wins with:")
    expect example == won.first().map(agenda => agenda.map(item => letters[item]).join(", "))
    if example is some(agenda) {
      expect replay.write(entered, agenda).ends_with("\n{name} wins.\n")
      winners.push(name)
    }
  }

  expect report.lines()[0]
    == if winners.size == 1 {
      "The result is independent of the agenda: {winners[0]} wins under every permitted agenda."
    } else {
      "The agenda decides: {winners.size} proposals can win, depending on the order."
    }
}
