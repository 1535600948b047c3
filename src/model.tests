// A slow model of a working group. It starts from the members' likings, holds every meeting vote by
// vote, and calls none of the program's code.
import random

pub const letters = ["A", "B", "C", "D", "E", "F", "G", "H", "I", "J", "K", "L", "M", "N", "O"]

// N stands for a number of votes, which depends on the size of the group.
pub table Rule | text: Str                 | printed: Str {
  simple       | "simple"                  | "more than 1/2 of the votes cast"
  two_thirds   | "2/3"                     | "at least 2/3 of the votes cast"
  over_sixty   | "more than 60%"           | "more than 60% of the votes cast"
  most_members | "simple of all members"   | "more than 1/2 of all members"
  three_fifths | "at least 3/5 of members" | "at least 3/5 of all members"
  unanimous    | "100%"                    | "at least 100% of the votes cast"
  few_votes    | "N votes"                 | "at least N"
  most_votes   | "at least N votes"        | "at least N"
  all_but_one  | "N votes"                 | "at least N"
}

// A tie or a minority can reach the first, and two absences put the last out of reach.
table votes_needed(rule: Rule, members: Int) -> Int? {
  :few_votes   | _ => (members + 2) / 3
  :most_votes  | _ => members / 2 + 1
  :all_but_one | _ => max(members - 1, 1)
  _            | _ => none
}

table carries(rule: Rule, yes: Int, no: Int, members: Int) -> Bool {
  :simple       | _ | _ | _ => yes > no
  :two_thirds   | _ | _ | _ => yes > 0 and yes >= 2 * no
  :over_sixty   | _ | _ | _ => 2 * yes > 3 * no
  :most_members | _ | _ | _ => 2 * yes > members
  :three_fifths | _ | _ | _ => 5 * yes >= 3 * members
  :unanimous    | _ | _ | _ => yes > 0 and no == 0
  _             | _ | _ | _ => votes_needed(rule, members) is some(n) and yes >= n and yes > no
}

// Members who think alike, and their liking for each proposal. Higher is better.
pub data Faction { members: Int, scores: List<Int>, absent: Int = 0 }

// The working group: its members, who is absent, and what they vote on.
pub data Group { size: Int, rule: Rule, factions: List<Faction>, required: List<(Int, Int)> }

// How many proposals can come anywhere in a chain of the rest, and leave under 2,000 agendas.
table loose_proposals(size: Int) -> Int {
  0..=6  => size
  7..=8  => 4
  9..=13 => 3
  else   => 2
}

fn random_order(size: Int, edit rng: random.Rng) -> List<(Int, Int)> {
  var one_permitted = List.filled_by(size, proposal => proposal), required = List<(Int, Int)>()
  rng.shuffle(edit one_permitted)
  for at in 1..size - loose_proposals(size) {
    required.push((one_permitted[at - 1], one_permitted[at]))
  }

  if rng.below(3) == 0 { return required }
  for at, later in one_permitted {
    for earlier in one_permitted[..at] {
      if rng.below(max(size, 5)) == 0 { required.push((earlier, later)) }
    }
  }

  required
}

pub fn random_group(size: Int, rule: Rule, seed: u32) -> Group {
  var rng = random.new(seed), factions = List<Faction>()
  scale = if rng.below(8) == 0 { 1000 } else { 1 }

  // Rankings that are rotations of each other make circles, which chance alone seldom does.
  is_rotated = rng.below(2) == 0
  for faction in 0..1 + rng.below(8) {
    scores = List.filled_by(size, proposal => {
      if is_rotated { (proposal + faction) % size } else { Int(rng.below(size + 3)) }
    })

    factions.push(Faction { members: scale * (if rng.below(4) == 0 { 2 } else { 1 }), scores })
  }

  Group { size, rule, factions, required: random_order(size, edit rng) }
}

pub fn names(proposals: [Int]) -> Text { proposals.map(proposal => letters[proposal]).join(", ") }

pub fn Group.proposals(self) -> List<Int> { List.filled_by(@size, proposal => proposal) }

fn Group.entered_rule(self) -> Text {
  needed = votes_needed(@rule, @members()) else return @rule.text
  @rule.text.replace("N", "{needed}")
}

pub fn Group.printed_rule(self) -> Text {
  needed = votes_needed(@rule, @members()) else return @rule.printed
  votes = if needed == 1 { "1 vote" } else { "{needed.with_commas()} votes" }
  rest = if 2 * needed <= @members() { ", and more for than against" } else { "" }
  @rule.printed.replace("N", votes) + rest
}

pub fn Group.file(self) -> Text {
  var file = "proposals: {names(@proposals())}\nmajority: {@entered_rule()}\n"
  for (earlier, later) in @required {
    file.add("order: {letters[earlier]} before {letters[later]}\n")
  }

  for number, faction in @factions {
    scores = faction.scores
    best_first = @proposals().sorted_by(proposal => -scores[proposal])
    label = if faction.members == 1 { "member {number}" } else { "{faction.members} members" }
    file.add("{label}: {letters[best_first[0]]}")
    for at in 1..@size {
      sign = if scores[best_first[at]] == scores[best_first[at - 1]] { "=" } else { ">" }
      file.add(" {sign} {letters[best_first[at]]}")
    }

    file.add("\n")
  }

  file
}

pub fn Group.members(self) -> Int { @factions.sum(faction => faction.members) }

pub fn Group.present(self) -> Int { @members() - @factions.sum(faction => faction.absent) }

// The same group with one more member of each of these factions away.
pub fn Group.without(take self, away: [Int]) -> Group {
  for number in away { @factions[number].absent += 1 }
  self
}

// Sends up to three members away, though never the last one.
pub fn Group.with_random_absences(take self, seed: u32) -> Group {
  var rng = random.new(~seed)
  for _ in 0..rng.below(4) {
    number = rng.below(@factions.size)
    faction = @factions[number]
    if faction.absent < faction.members and @present() > 1 { @factions[number].absent += 1 }
  }

  self
}

// What a member of this faction is called.
pub fn Group.who(self, number: Int) -> Text {
  if @factions[number].members == 1 { "{number}" } else { "line:{3 + @required.size + number}" }
}

pub fn Group.absentees(self) -> List<Text> {
  var people = List<Text>()
  for number, faction in @factions {
    for _ in 0..faction.absent { people.push(@who(number)) }
  }

  people
}

pub fn Group.absent_line(self) -> Text {
  if @present() == @members() { "" } else { "Absent: {@absentees().join("; ")}\n" }
}

pub fn Group.ground_rules(self) -> Text {
  var text = "Members: {@members().with_commas()}\n{@absent_line()}"
  text.add("To displace the survivor: {@printed_rule()}\n")
  for earlier in @proposals() {
    later = @proposals().filter(proposal => @required.has((earlier, proposal)))
    if later.size > 0 {
      text.add("Required order: {letters[earlier]} before {names(later)}\n")
    }
  }

  text
}

pub fn Group.preferring(self, better: Int, worse: Int) -> Int {
  var members = 0
  for faction in @factions {
    if faction.scores[better] > faction.scores[worse] {
      members += faction.members - faction.absent
    }
  }

  members
}

pub fn Group.displaces(self, challenger: Int, survivor: Int) -> Bool {
  carries(@rule, @preferring(challenger, survivor), @preferring(survivor, challenger), @members())
}

// Every permitted agenda, in dictionary order.
pub fn Group.agendas(self) -> List<List<Int>> {
  var starts: List<List<Int>> = [[]]
  for _ in 0..@size {
    var longer = List<List<Int>>()
    for start in starts {
      for next in 0..@size {
        if start.has(next) { continue }
        if @required.all(((earlier, later)) => later != next or start.has(earlier)) {
          longer.push(start + [next])
        }
      }
    }

    starts = longer
  }

  starts
}

pub fn Group.winner(self, agenda: [Int]) -> Int {
  var survivor = agenda[0]
  for challenger in agenda[1..] {
    if @displaces(challenger, survivor) { survivor = challenger }
  }

  survivor
}

// The permitted agendas that each proposal wins.
pub fn Group.agendas_by_winner(self) -> List<List<List<Int>>> {
  var won = List.filled(@size, List<List<Int>>())
  for agenda in @agendas() { won[@winner(agenda)].push(agenda) }
  won
}

// Who knocks out whom, in all the votes of all the permitted agendas.
pub fn Group.knockouts(self) -> Set<(Int, Int)> {
  var knockouts = Set<(Int, Int)>()
  for agenda in @agendas() {
    var survivor = agenda[0]
    for challenger in agenda[1..] {
      if @displaces(challenger, survivor) {
        knockouts.add((challenger, survivor))
        survivor = challenger
      } else {
        knockouts.add((survivor, challenger))
      }
    }
  }

  knockouts
}

pub fn Group.winners(self) -> List<Int> {
  won = @agendas_by_winner()
  @proposals().filter(proposal => won[proposal].size > 0)
}

// Every way in which up to `limit` more members could stay away and leave somebody, as the numbers
// of their factions. The smaller come first, and those of one size are in dictionary order.
fn Group.ways_to_stay_away(self, limit: Int) -> List<List<Int>> {
  var all = List<List<Int>>(), latest: List<List<Int>> = [[]]
  for _ in 0..limit {
    var larger = List<List<Int>>()
    for away in latest {
      for next in (away.last() else 0)..@factions.size {
        after = @without(away + [next])
        if after.present() > 0 and after.factions[next].absent <= after.factions[next].members {
          larger.push(away + [next])
        }
      }
    }

    all.extend(larger)
    latest = larger
  }

  all
}

// For each proposal, the first of those ways that changes whether it can win.
pub fn Group.smallest_changes(self, limit: Int) -> List<List<Int>?> {
  now = @winners()
  var first = List<List<Int>?>.filled(@size, none)
  for away in @ways_to_stay_away(limit) {
    then = @without(away).winners()
    for proposal in 0..@size {
      if first[proposal] is none and then.has(proposal) != now.has(proposal) {
        first[proposal] = away
      }
    }
  }

  first
}
