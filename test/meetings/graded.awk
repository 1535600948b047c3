# Each of `members` gives each proposal one of `grades` at random, and ties those with the same one.
# So every vote is split about evenly, with some abstaining.
BEGIN {
  print heading()
  for (m = 0; m < members; m++) {
    for (p = 0; p < proposals; p++) place[p] = int(grades * random())
    print_member(m, place)
  }
}
