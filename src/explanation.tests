import ./meeting_file

fn why_for(file: Str) -> Text {
  meeting = meeting_file.read(file)
  contest = meeting.contest()
  why(meeting, contest, counting.count(contest))
}

const rotated = """
  proposals: A, B, C
  4 members: A > B > C
  3 members: B > C > A
  2 members: C > A > B

  """

test "a circle is shown with its votes" {
  expect why_for(rotated + "majority: simple") == """
    Why the order matters
      No proposal can displace every rival.
      In a circle, a proposal can win if its threat is knocked out before they meet.

      Circle: B, C, A
        B displaces C, 7 to 2.
        C displaces A, 5 to 4.
        A displaces B, 6 to 3.

    """
}

test "a larger majority turns close votes into standoffs" {
  expect why_for(rotated + "majority: 2/3") == """
    Why the order matters
      No proposal can displace every rival.
      In a circle, a proposal can win if its threat is knocked out before they meet.
      In a standoff, whichever is already the survivor stays.

      Circle with a standoff: B, C, A
        B displaces C, 7 to 2.
        C and A split 5 to 4, so neither displaces the other.
        A displaces B, 6 to 3.

    """
}

test "a majority that nobody reaches leaves only standoffs" {
  expect why_for(rotated + "majority: 80%") == """
    Why the order matters
      No proposal can displace every rival.
      In a standoff, whichever is already the survivor stays.

      Standoff: A, B
        A and B split 6 to 3, so neither displaces the other.

      Standoff: A, C
        A and C split 4 to 5, so neither displaces the other.

    """
}

test "a winner that displaces every rival" {
  expect why_for(rotated + "majority: simple\n2 members: A > B = C")
    == "Why the order doesn't matter\n  A displaces every rival head to head.\n"
}

test "a winner that's only certain because of the required order" {
  expect why_for(rotated + "majority: simple\norder: A, B before C") == """
    Why the order doesn't matter
      The required order settles it. Without that, C could lose:
        B displaces C, 7 to 2.

    """
}

test "a lone proposal" {
  expect why_for("proposals: A\nmajority: simple\n1 member: A")
    == "Why the order doesn't matter\n  A is the only proposal.\n"
}
