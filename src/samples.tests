// Contests and meetings for the tests of several modules.
import ./apologies
import ./contest { Contest, ProposalCount, Relation, no_pairs }
import ./meeting { Meeting }
import ./meeting_file
import ./model { Group }

// How many proposals a generated test draws. Each limit is set by the work that one draw takes.

// For a model that holds every agenda again for each way of staying away.
pub type UpToFour = ProposalCount where it <= 4

// For replaying every order, of which there are 120.
pub type UpToFive = ProposalCount where it <= 5

// For a model that holds every agenda once, of which there are 720.
pub type UpToSix = ProposalCount where it <= 6

// For tests with no model, whose counting doubles with each proposal.
pub type UpToEight = ProposalCount where it <= 8

pub const amendment = """
  proposals: Keep, Amend, Drop
  majority: simple of all members
  member Ann: Amend > Keep > Drop
  member Lee, Bo: Amend > Drop > Keep
  member Cy: Amend > Drop > Keep
  2 members: Drop > Keep > Amend

  """

pub const four_of_five = """
  proposals: Keep, Amend, Drop
  majority: At  Least 4 VOTES
  member Ann: Amend > Keep > Drop
  member Bo: Amend > Drop > Keep
  2 members: Amend > Keep = Drop
  member Cy: Drop > Keep > Amend

  """

fn relation_of(pairs: [(Int, Int)]) -> Relation {
  var relation = no_pairs
  for (first, second) in pairs { relation[first][second] = true }
  relation
}

pub fn contest_of(size: ProposalCount, displaces: [(Int, Int)], precedes: [(Int, Int)]) -> Contest {
  Contest { size, displaces: relation_of(displaces), precedes: relation_of(precedes) }
}

// 0 displaces 1, which displaces 2, which displaces 0.
pub fn circle_of_three(precedes: [(Int, Int)]) -> Contest {
  contest_of(3, [(0, 1), (1, 2), (2, 0)], precedes)
}

// Every order of the numbers below `size`, in dictionary order.
pub fn all_orders(size: Int) -> List<List<Int>> {
  var orders: List<List<Int>> = [[]]
  for _ in 0..size {
    var longer = List<List<Int>>()
    for order in orders {
      for next in 0..size {
        if not order.has(next) { longer.push(order + [next]) }
      }
    }

    orders = longer
  }

  orders
}

// Enters one of the model's groups as a secretary would, with the apologies out of order.
pub fn enter(group: Group) -> Meeting {
  var meeting = meeting_file.read(group.file())
  apologies.record(edit meeting, group.absentees().reversed())
  meeting
}
