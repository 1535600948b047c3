// The majority that a challenger needs to displace a survivor.

pub type Members = Int where it >= 0

// One vote. Members who rank the two proposals equally abstain.
pub data Tally { in_favor: Members, against: Members, members: Members }
  where in_favor <= members - against

pub fn Tally.describe(self) -> Text { "{@in_favor.with_commas()} to {@against.with_commas()}" }

pub table Bound | words: Str {
  more_than     | "more than"
  at_least      | "at least"
}

// What the share is a share of.
pub table Base | words: Str {
  votes_cast   | "the votes cast"
  all_members  | "all members"
}

pub data Majority { bound: Bound, numerator: Int, denominator: Int, base: Base }
  where is_majority(bound, numerator, denominator)

pub const simple = Majority { bound: :more_than, numerator: 1, denominator: 2, base: :votes_cast }

// Whether half falls short of a share, and everyone together meets it.
pub fn is_majority(bound: Bound, numerator: Int, denominator: Int) -> Bool {
  if not (0 < numerator <= denominator) { return false }
  rest = denominator - numerator
  match bound {
    :more_than => 0 < rest <= numerator
    :at_least => rest < numerator
  }
}

pub spec fn Majority.is_reached(self, in_favor: Int, against: Int, members: Int) -> Bool {
  counted = if @base == :all_members { members } else { in_favor + against }
  surplus = in_favor * @denominator - counted * @numerator
  in_favor > 0 and (surplus > 0 or surplus == 0 and @bound == :at_least)
}

pub fn Majority.is_met(self, tally: Tally) -> Bool {
  claim result == @is_reached(tally.in_favor, tally.against, tally.members)

  // Whatever the rule, a tie or a minority never displaces the survivor, and everyone together
  // does.
  claim if result { tally.in_favor > tally.against }
  claim if tally.in_favor == tally.members and tally.members > 0 { result }

  // With no votes cast, none would be "at least two thirds" of them.
  if tally.in_favor == 0 { return false }
  voters = match @base {
    :votes_cast => tally.in_favor + tally.against
    :all_members => tally.members
  }

  support = i128(tally.in_favor) * i128(@denominator)
  threshold = i128(voters) * i128(@numerator)
  match @bound {
    :more_than => support > threshold
    :at_least => support >= threshold
  }
}

pub fn Majority.describe(self) -> Text {
  share = if @denominator == 100 { "{@numerator}%" } else { "{@numerator}/{@denominator}" }
  "{@bound.words} {share} of {@base.words}"
}
