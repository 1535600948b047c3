// The majority that a challenger needs to displace a survivor.

pub type Members = Int where it >= 0

// One vote. Members who rank the two proposals equally abstain.
pub data Tally { in_favor: Members, against: Members, members: Members }
  where in_favor <= members - against

pub fn Tally.describe(self) -> Text { "{@in_favor.with_commas()} to {@against.with_commas()}" }

pub table Bound | words: Str {
  more_than     | "more than"
  at_least      | "at least"
}

// What the share is a share of.
pub table Base | words: Str {
  votes_cast   | "the votes cast"
  all_members  | "all members"
}

pub data Share { bound: Bound, numerator: Int, denominator: Int, base: Base }
  where is_majority(bound, numerator, denominator)

pub type VoteCount = Int where it >= 1

pub type Majority =
  | share(Share)
  | votes(VoteCount)  // At least this many in favor, however many abstain or are absent.

pub const over_half = Share { bound: :more_than, numerator: 1, denominator: 2, base: :votes_cast }

// Whether half falls short of a share, and everyone together meets it.
pub fn is_majority(bound: Bound, numerator: Int, denominator: Int) -> Bool {
  if not (0 < numerator <= denominator) { return false }
  rest = denominator - numerator
  match bound {
    :more_than => 0 < rest <= numerator
    :at_least => rest < numerator
  }
}

pub spec fn Share.is_reached(self, in_favor: Int, against: Int, members: Int) -> Bool {
  counted = if @base == :all_members { members } else { in_favor + against }
  surplus = in_favor * @denominator - counted * @numerator
  in_favor > 0 and (surplus > 0 or surplus == 0 and @bound == :at_least)
}

fn Share.is_met(self, tally: Tally) -> Bool {
  claim result == @is_reached(tally.in_favor, tally.against, tally.members)

  // With no votes cast, none would be "at least two thirds" of them.
  if tally.in_favor == 0 { return false }
  voters = match @base {
    :votes_cast => tally.in_favor + tally.against
    :all_members => tally.members
  }

  support = i128(tally.in_favor) * i128(@denominator)
  threshold = i128(voters) * i128(@numerator)
  match @bound {
    :more_than => support > threshold
    :at_least => support >= threshold
  }
}

fn Share.describe(self) -> Text {
  share = if @denominator == 100 { "{@numerator}%" } else { "{@numerator}/{@denominator}" }
  "{@bound.words} {share} of {@base.words}"
}

pub spec fn Majority.is_reached(self, in_favor: Int, against: Int, members: Int) -> Bool {
  match self {
    :share(share) => share.is_reached(in_favor, against, members)
    :votes(needed) => in_favor >= needed and in_favor > against
  }
}

// A challenger that has the majority keeps it with more in favor, or fewer against.
pub proof fn support_never_hurts(
  rule: Majority,
  in_favor: Int,
  against: Int,
  more: Int,
  fewer: Int,
  members: Int,
) {
  require in_favor <= more, fewer <= against
  claim if rule.is_reached(in_favor, against, members) { rule.is_reached(more, fewer, members) }
}

// Whether it asks for no more votes than there are members.
pub spec fn Majority.is_within_reach(self, members: Int) -> Bool {
  if self is :votes(needed) { needed <= members } else { true }
}

pub fn Majority.is_met(self, tally: Tally) -> Bool {
  claim result == @is_reached(tally.in_favor, tally.against, tally.members)

  // Whatever the rule, a tie or a minority never displaces the survivor, and everyone together
  // does, if the rule doesn't ask for more than everyone.
  claim if result { tally.in_favor > tally.against }
  claim if tally.in_favor == tally.members
      and tally.members > 0
      and @is_within_reach(tally.members) {
    result
  }

  // A number that's over half of the members is all that a challenger needs.
  claim if self is :votes(needed) and 2 * needed > tally.members {
    result == (tally.in_favor >= needed)
  }

  match self {
    :share(share) => share.is_met(tally)
    // Half of the members or fewer can reach a small number, even in a vote that they lose.
    :votes(needed) => tally.in_favor >= needed and tally.in_favor > tally.against
  }
}

// All that a challenger needs in a group of this many members, counting any who are absent.
pub fn Majority.describe(self, members: Int) -> Text {
  match self {
    :share(share) => share.describe()
    :votes(needed) if needed <= members / 2 =>
      "at least {needed.with_noun("vote")}, and more for than against"
    :votes(needed) => "at least {needed.with_noun("vote")}"
  }
}
