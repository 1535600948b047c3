import ./meeting_file
import ./wording { absent_line }

const file = """
  proposals: A, B
  majority: simple
  # A comment and a blank line are lines too.

  member Lee, Bo: A > B
  2 members: B > A
  member Café: A = B
  1 member: A > B
  """

// The line that lists them, or the reason that they're refused.
fn absent(apologies: [Text]) -> Text {
  var meeting = meeting_file.read(file)
  record(edit meeting, apologies) catch problem { return problem.message() }
  absent_line(meeting)
}

test "people are listed in the file's order and spelling" {
  expect absent([]) == ""
  expect absent(["line:6", "CAFÉ", "line:6", "lee, bo"])
    == "Absent: Lee, Bo; line:6; line:6; Café\n"
}

test "a line is given in any case and spacing, even if one member has it" {
  expect absent([each("line:8", "LINE:8", " Line : 8 ")]) == "Absent: line:8\n"
}

test "an unknown member is refused" {
  who = each("Bo", "", "A", "6", "line 6", "row:6", "lıne:6", "member Café")
  expect absent([who]) == "'{who}' isn't one of the members"
}

test "a line with no shared ranking is refused" {
  who = "line:" + each("0", "1", "4", "5", "9", "-6", "", "six", "6:6", "99999999999999999999")
  expect absent([who]) == "'{who}' isn't a line with a shared ranking, such as '3 members: A > B'"
}

test "nobody is absent twice" {
  expect absent(["Café", "line:6", "café"]) == "'café' is already absent"
  expect absent(["line:6", "line:6", "Line:6"])
    == "'Line:6' is given too often, since that ranking has 2 members"
  expect absent(["line:8", "line:8"])
    == "'line:8' is given too often, since that ranking has 1 member"
}

test "somebody has to remain" {
  expect absent(["line:6", "line:8", "Café", "Lee, Bo", "line:6"])
    == "'line:6' would leave nobody present"
}
