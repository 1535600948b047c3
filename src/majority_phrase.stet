// Reads what comes after "majority:".
import ./majority { Base, Bound, Majority, Share, VoteCount, is_majority }
import ./problem { Problem }
import ./spellings { tidy }

// Reads "2/3" or "60%", with or without spaces beside the sign.
fn read_share(text: Str) -> (Int, Int)? {
  if text.strip_suffix("%") is some(percent) { return (try percent.trim().to_int(), 100) }
  (numerator, denominator) = text.cut('/')
  (try numerator.trim().to_int(), try (try denominator).trim().to_int())
}

// Reads the "5" or "at least 5" that comes before "votes".
fn read_vote_count(text: Str) -> VoteCount? {
  VoteCount.of(try text.trim_prefix("at least ").parse_digits(10))
}

// Reads a number of votes, "simple", or a share with an optional bound before it and an optional
// base after it.
pub fn read_majority(text: Str) -> Majority {
  phrase = tidy(text).lower_ascii()
  (amount, base_words) = phrase.cut_text(" of ")
  base: Base = match base_words else "votes cast" {
    "votes cast" | "the votes cast" => :votes_cast
    "members" | "all members" => :all_members
    else => fail Problem.bad_majority
  }

  if amount.cut_last(' ') is (count, some("vote" | "votes")) {
    if base_words is not none { fail Problem.bad_vote_count }
    return :votes(read_vote_count(count) else fail Problem.bad_vote_count)
  }

  if amount == "simple" { return :share(Share { ..majority.over_half, base }) }
  bound: Bound = if amount.starts_with("more than ") { :more_than } else { :at_least }
  share = amount.trim_prefix("{bound.words} ")
  (numerator, denominator) = read_share(share) else fail Problem.bad_majority
  if not is_majority(bound, numerator, denominator) { fail Problem.not_a_majority }
  :share(Share { bound, numerator, denominator, base })
}
