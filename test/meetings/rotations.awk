# `members` hold the rotations of one list in turn, so that each proposal stands as well as any
# other.
BEGIN {
  print heading()
  for (m = 0; m < members; m++) {
    for (p = 0; p < proposals; p++) place[(m + p) % proposals] = p
    print_member(m, place)
  }
}
