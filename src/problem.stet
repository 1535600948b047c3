// The mistakes that a secretary can make, and how each is explained.
import ./contest { max_proposals }

pub type Problem =
  | not_utf8
  | control_character
  | unknown_line
  | repeated_line(Text)
  | missing_line(Text)
  | proposals_not_first
  | too_many_proposals(Int)
  | blank_name
  | bad_name(Text)
  | unknown_proposal(Text)
  | repeated_proposal(Text)
  | left_out(List<Text>)
  | repeated_member(Text)
  | bad_member_count
  | no_rankings
  | bad_majority
  | not_a_majority
  | bad_vote_count
  | too_many_votes(Int, Int)
  | bad_order
  | ambiguous_order
  | circular_order(List<Text>)
  | out_of_order(Text, Text)
  | unknown_member(Text)
  | no_shared_ranking(Text)
  | repeated_absence(Text)
  | too_many_absent(Text, Int)
  | nobody_left(Text)

pub fn Problem.message(self) -> Text {
  match self {
    :not_utf8 => "this isn't UTF-8 text"
    :control_character => "there's a control character in it"
    :unknown_line => "expected 'proposals:', 'majority:', 'order:', 'member NAME:' or 'N members:'"
    :repeated_line(label) => "there's already a '{label}:' line"
    :missing_line(label) => "there's no '{label}:' line"
    :proposals_not_first => "the 'proposals:' line has to come before this one"
    :too_many_proposals(count) => "there are {count} proposals, and the most is {max_proposals}"
    :blank_name => "a name is missing"
    :bad_name(name) => "'{name}' can't be a name, since '>', '=' and 'before' separate names"
    :unknown_proposal(name) => "'{name}' isn't one of the proposals"
    :repeated_proposal(name) => "'{name}' is listed twice"
    :left_out(names) => "every proposal has to be listed, and this leaves out {names.join(", ")}"
    :repeated_member(name) => "'{name}' already has a ranking"
    :bad_member_count => "expected 1 or more members, and at most {Int.max_value()} in all"
    :no_rankings => "there are no rankings, such as 'member Ann: A > B'"
    :bad_majority =>
      "expected a majority such as 'simple', '5 votes', '2/3' or 'more than 60% of all members'"
    :not_a_majority => "a majority has to be over half, and no more than everyone"
    :bad_vote_count =>
      "expected just 'N votes' or 'at least N votes', where N is 1 or more, in digits"
    :too_many_votes(votes, members) =>
      "this needs {votes.with_noun("vote")}, but the file has only {members.with_noun("member")}"
    :bad_order => "expected an order such as 'A before B'"
    :ambiguous_order => "this could be one chain or several, so give each 'before' its own line"
    :circular_order(names) => "no agenda can have {names.join(" before ")}"
    :out_of_order(earlier, later) =>
      "this agenda isn't permitted: {earlier} must come before {later}"
    :unknown_member(who) => "'{who}' isn't one of the members"
    :no_shared_ranking(who) =>
      "'{who}' isn't a line with a shared ranking, such as '3 members: A > B'"
    :repeated_absence(who) => "'{who}' is already absent"
    :too_many_absent(who, members) =>
      "'{who}' is given too often, since that ranking has {members.with_noun("member", "members")}"
    :nobody_left(who) => "'{who}' would leave nobody present"
  }
}
