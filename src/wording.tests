import ./meeting_file

const file = """
  proposals: A, B, C
  majority: simple

  member Ann Lee: A > B = C
  3 members: C > B > A
  """

test "people are listed by name as the file spells it, or else by line" {
  var meeting = meeting_file.read(file)
  expect absent_line(meeting) == ""
  for person in [1, 0, 1] { meeting.mark_absent(person) }
  expect absent_line(meeting) == "Absent: Ann Lee; line:5; line:5\n"
}
