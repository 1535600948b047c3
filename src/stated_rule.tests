// Reads the rule that's printed, as a member would, and checks each vote against just those words.
import ./absence_report
import ./model { Faction, Group, Rule }
import ./replay
import ./report
import ./samples { enter }

fn rule_in(output: Str) -> Text {
  rules = output.lines().filter_map(line => line.strip_prefix("To displace the survivor: "))
  [rule] = rules[..] else panic("the rule is stated once")
  rule
}

fn number_in(text: Str) -> Int { text.to_int() else panic("it's a number") }

fn meets_clause(clause: Str, yes: Int, no: Int, members: Int) -> Bool {
  match clause.words().list()[..] {
    ["more", "for", "than", "against"] => yes > no
    ["at", "least", count, "vote" | "votes"] => yes >= number_in(count)
    [bound, _, share, "of", base, ..] => {
      (part, some(whole)) = share.replace("%", "/100").cut('/') else panic("it's a share")
      voters = if base == "all" { members } else { yes + no }
      surplus = yes * number_in(whole) - voters * number_in(part)

      // If no votes are cast, nobody has a share of them.
      voters > 0 and if bound == "more" { surplus > 0 } else { surplus >= 0 }
    }
    else => panic("a reader knows no other words")
  }
}

test "a challenger displaces the survivor just when it meets the rule as printed" {
  (rule, yes, no) = (each(Rule.all), each(0..=4), each(0..=4))
  for (abstaining, absent) in [(0, 0), (1, 0), (0, 1), (0, 3), (2, 2)] {
    if yes + no + abstaining == 0 { continue }
    factions: List<Faction> = [
      Faction { members: yes + absent, scores: [0, 1], absent },
      Faction { members: no, scores: [1, 0] },
      Faction { members: abstaining, scores: [0, 0] },
    ]
    group = Group {
      size: 2,
      rule,
      factions: factions.filter(faction => faction.members > 0),
      required: [],
    }

    meeting = enter(group)
    minutes = replay.write(meeting, "A, B")
    stated = rule_in(minutes)
    is_met =
      stated.split_text(", and ").all(clause => meets_clause(clause, yes, no, group.members()))
    expect minutes.contains("B displaces A") == is_met
    expect rule_in(report.write(meeting)) == stated
    expect rule_in(absence_report.write(meeting, 1)) == stated
  }
}
